const start = Moment.epoch()

// A queue with a message of 10 bytes for each of these keys, and two messages to a segment.
fn queue_of(keys: [Str]) -> Queue {
  var queue = Queue(Settings { segment_size: 20 })
  for key in keys {
    queue.apply(:put(key, 10, start)) catch _ { panic("a put is never refused") }
  }

  queue
}

fn Queue.take_next(edit self, now: Moment = start) -> Receipt {
  while @due_change(now) is some(change) { @apply(change) }
  key = @next_key() else fail Refusal.nothing_ready
  @apply(:offer(key, now + 30s))
  @receipt(key) else panic("it was just offered")
}

test "a key's next message waits for the one that's out, and other keys go past it" {
  var queue = queue_of(["a", "a", "b", "c"])
  first = queue.take_next()
  expect first == Receipt { key: "a", id: 1, attempt: 1 }
  expect queue.take_next().id == 3
  expect queue.apply(:offer("a", start)) fails :nothing_ready

  queue.apply(:acknowledge(first))
  expect queue.take_next() == Receipt { key: "a", id: 2, attempt: 1 }
  expect queue.take_next().id == 4
  expect queue.next_key() is none
}

test "a receipt is good once, and only for a message that's out" {
  var queue = queue_of(["a", "a"])
  expect queue.apply(:acknowledge(Receipt { key: "a", id: 1, attempt: 0 })) fails :stale_receipt

  receipt = queue.take_next()
  queue.apply(:acknowledge(receipt))
  _ = queue.take_next()
  expect queue.apply(:acknowledge(receipt)) fails :stale_receipt
}

test "the main log's segments go as their messages are acknowledged" {
  var queue = queue_of(["a", "b", "a"])
  for segments_left in [2, 1, 0] {
    queue.apply(:acknowledge(queue.take_next()))
    expect queue.state.segments.in_use.size == segments_left
  }

  expect queue.state.lanes.is_empty()
}

fn Queue.fail_next(edit self, now: Moment = start) { @apply(:reject(@take_next(now), now, "bad")) }

test "a failure blocks its key alone, until the message is acknowledged" {
  var queue = queue_of(["a", "a", "b"])
  queue.fail_next()
  expect queue.take_next().key == "b"
  expect queue.take_next(start + 999ms) fails :nothing_ready
  expect queue.apply(:wake("a", start + 999ms)) fails :nothing_ready

  retry = queue.take_next(start + 1s)
  expect retry == Receipt { key: "a", id: 1, attempt: 2 }
  expect queue.state.lanes["a"].blockage == Blockage { since: start, failures: 1, reason: "bad" }

  queue.apply(:acknowledge(retry))
  expect queue.state.lanes["a"].blockage is none
  expect queue.take_next(start + 1s) == Receipt { key: "a", id: 2, attempt: 1 }
}

test "the delay doubles up to its limit, and stays there" {
  var queue = queue_of(["a"]), now = start
  for seconds in [1, 2, 4, 8, 16, 32, 64, 128, 256, 512] + List.filled(100, 600) {
    queue.fail_next(now)
    now += 1s * seconds
    expect queue.stage("a") == :resting(now)
  }
}

test "a lease that runs out is a failure, and its receipt is no longer good" {
  var queue = queue_of(["a"])
  late = queue.take_next()
  expect queue.due_change(start + 29s) is none
  expect queue.take_next(start + 30s) fails :nothing_ready
  expect queue.take_next(start + 31s).attempt == 2
  expect queue.apply(:acknowledge(late)) fails :stale_receipt
  expect queue.apply(:reject(late, start, "")) fails :stale_receipt
}

test "a lease and a delay last to their final microsecond" {
  var queue = queue_of(["a"])
  receipt = queue.take_next()
  expect queue.due_change(start + 30s - 1us) is none
  expect queue.due_change(start + each(30s, 1h))
    == :reject(receipt, start + 30s, "the lease ran out")

  queue.apply(:reject(receipt, start, "bad"))
  expect queue.due_change(start + 1s - 1us) is none
  expect queue.due_change(start + 1s) == :wake("a", start + 1s)
}

test "retries and new messages take alternate turns" {
  var queue = queue_of(["a", "b", "c", "x", "y"])
  for _ in 0..3 { queue.fail_next() }
  for key in ["a", "x", "b", "y", "c"] { expect queue.take_next(start + 1s).key == key }
}

fn Queue.park_all(edit self) {
  for key in @keys_to_park() { @apply(:park(key)) }
}

fn Queue.bytes_in(self, place: segments.Place) -> Int {
  @state.segments.in_use.map((id, it) => if id.place == place { it.live_bytes } else { 0 }).sum()
}

test "a blocked key's messages leave the main log, until the key has caught up" {
  var queue = queue_of(["a", "b", "a"])
  expect queue.apply(:park("a")) fails :not_blocked
  queue.fail_next()
  queue.park_all()
  queue.apply(:put("a", 10, start))
  expect queue.bytes_in(:main) == 10 and queue.bytes_in(:parked) == 30

  for id in 1..=4 {
    receipt = queue.take_next(start + 1s)
    expect receipt.id == id
    queue.apply(:acknowledge(receipt))
  }

  queue.apply(:put("a", 10, start))
  expect queue.bytes_in(:main) == 10 and queue.bytes_in(:parked) == 0
}

test "parked keys drain in rotation, between new messages" {
  var queue = queue_of(["a", "b", "a", "a", "b", "x", "x", "y", "x"])
  for _ in 0..2 { queue.fail_next() }
  queue.park_all()
  for key in ["a", "x", "b", "x", "a", "y", "b", "x", "a"] {
    receipt = queue.take_next(start + 1s)
    expect receipt.key == key
    queue.apply(:acknowledge(receipt))
  }
}

test "keys that keep failing don't starve one that has recovered" {
  var queue = queue_of(["a", "b", "healed", "healed", "healed"]), now = start
  for _ in 0..3 { queue.fail_next() }
  queue.park_all()

  // The worker is so slow that a failed key's delay is always over by the next take.
  for key in ["a", "b", "healed", "a", "b", "healed", "a", "b", "healed"] {
    now += 1h
    receipt = queue.take_next(now)
    expect receipt.key == key
    queue.apply(if key == "healed" { :acknowledge(receipt) } else { :reject(receipt, now, "bad") })
  }
}

test "a key that's third in its line is passed over five times, which is the most allowed" {
  var queue = queue_of(["a", "b", "c", "x", "y", "z", "last"])
  for _ in 0..3 { queue.fail_next() }
  while queue.due_change(start + 1s) is some(change) { queue.apply(change) }

  offers = ["a", "x", "b", "y", "c", "z", "last"].map(key => Change.offer(key, start))
  expect times_passed_over(queue, "z", offers) == 5
}

test "a saved state is restored, unless it contradicts itself" {
  var queue = queue_of(["a", "a", "b"])
  queue.fail_next()
  state = queue.state
  restored = Queue.restore(state) else panic("it's a queue's state")
  expect restored.state == state
  expect restored.next_key() == "b" and restored.keys_to_park() == ["a"]

  expect Queue.restore(State { ..state, last_id: 2 }) is none
  expect Queue.restore(State { ..state, lanes: Map() }) is none
  expect Queue.restore(State { ..state, segments: Segments(20) }) is none

  // Nobody has been given either of these places in a line.
  var lanes = copy state.lanes
  lanes["b"].stage = each(Stage.fresh(1), :returning(1))
  expect Queue.restore(State { ..state, lanes }) is none
}

test "a kept message is finished, and holds a segment of its own until it's discarded" {
  var queue = queue_of(["a"])
  expect queue.apply(:skip_and_keep("a", 1, 10, start)) fails :not_blocked
  queue.fail_next()
  queue.apply(:skip_and_keep("a", 1, 10, start + 1h))
  expect queue.state.lanes.is_empty() and queue.next_key() is none
  expect queue.bytes_in(:main) == 0 and queue.bytes_in(:skipped) == 10
  Kept { put_at, skipped_at, failures, reason, .. } = queue.state.kept[1]
  expect (put_at, skipped_at, failures, reason) == (start, start + 1h, 1, "bad")

  expect queue.apply(:discard("b", 1)) fails :not_skipped
  queue.apply(:discard("a", 1))
  expect queue.apply(:discard("a", 1)) fails :not_skipped
  expect queue.state.segments.in_use.is_empty()
}

test "kept messages are restored in their order, with or without their bodies" {
  var queue = queue_of(["a", "b", "c"])
  for _ in 0..3 { queue.fail_next() }
  queue.apply(:skip_and_keep("c", 3, 10, start))
  queue.apply(:skip_and_keep("a", 1, none, start))

  restored = Queue.restore(queue.state) else panic("it's a queue's state")
  expect restored.kept_order.ids(none, after: 0, limit: 9) == [1, 3]
  expect restored.kept_order.ids(none, after: 0, limit: 1) == [1]
  expect restored.kept_order.ids(none, after: 1, limit: 9) == [3]
  expect restored.kept_order.ids("c", after: 0, limit: 9) == [3]
  expect restored.kept_order.ids("b", after: 0, limit: 9) == []
  expect Queue.restore(State { ..queue.state, kept: Map() }) is none
}

test "a purge takes what's at least that old, and 0s takes all even if the clock went back" {
  var queue = queue_of(["a"])
  queue.fail_next()
  queue.apply(:skip_and_keep("a", 1, 10, start + 1h))
  expect queue.kept_for(1h, now: start + 2h - 1us) == []
  expect queue.kept_for(1h, now: start + 2h) == [1]
  expect queue.kept_for(1us, now: start) == []
  expect queue.kept_for(0s, now: start) == [1]
  expect queue.kept_for(Duration.from_ms(Int.max_value()), now: start + 2h) == []
}

test "a retry cuts a delay short, and leaves the blockage as it was" {
  var queue = queue_of(["a", "b", "c"])
  for _ in 0..2 { queue.fail_next() }
  expect queue.apply(:retry(each("c", "nobody"))) fails :not_blocked

  queue.apply(:retry("b"))
  expect queue.state.lanes["b"].blockage == Blockage { since: start, failures: 1, reason: "bad" }
  expect queue.stage("a") == :resting(start + 1s)
  expect queue.take_next() == Receipt { key: "b", id: 2, attempt: 2 }
  expect queue.apply(:retry("b")) fails :being_retried
}

test "retries can't starve a key that's ready" {
  var queue = queue_of(["a", "b"])
  for _ in 0..2 { queue.fail_next() }
  for key in ["a", "b", "a"] { queue.apply(:retry(key)) }
  expect queue.next_key() == "a"
}
