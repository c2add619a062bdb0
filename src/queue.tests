const start = Moment.epoch()

// A queue with a message of 10 bytes for each of these keys, and two messages to a segment.
fn queue_of(keys: [Str]) -> Queue {
  var queue = Queue(Settings { segment_size: 20 })
  for key in keys {
    queue.apply(:put(key, 10, start)) catch _ { panic("a put is never refused") }
  }

  queue
}

fn Queue.take_next(edit self) -> Receipt {
  key = @next_key() else fail Refusal.nothing_ready
  @apply(:offer(key, start + 30s))
  @receipt(key) else panic("it was just offered")
}

test "a key's next message waits for the one that's out, and other keys go past it" {
  var queue = queue_of(["a", "a", "b", "c"])
  first = queue.take_next()
  expect first == Receipt { key: "a", id: 1, attempt: 1 }
  expect queue.take_next().id == 3
  expect queue.apply(:offer("a", start)) fails :nothing_ready

  queue.apply(:acknowledge(first))
  expect queue.take_next() == Receipt { key: "a", id: 2, attempt: 1 }
  expect queue.take_next().id == 4
  expect queue.next_key() is none
}

test "a receipt is good once, and only for a message that's out" {
  var queue = queue_of(["a", "a"])
  expect queue.apply(:acknowledge(Receipt { key: "a", id: 1, attempt: 0 })) fails :stale_receipt

  receipt = queue.take_next()
  queue.apply(:acknowledge(receipt))
  _ = queue.take_next()
  expect queue.apply(:acknowledge(receipt)) fails :stale_receipt
}

test "the main log's segments go as their messages are acknowledged" {
  var queue = queue_of(["a", "b", "a"])
  for segments_left in [2, 1, 0] {
    queue.apply(:acknowledge(queue.take_next()))
    expect queue.state.segments.in_use.size == segments_left
  }

  expect queue.state.lanes.is_empty()
}
