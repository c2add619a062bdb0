// The proof that a key that's ready is served within a bounded number of takes. keyq never runs it.
part of queue

// The key's messages that have yet to be served from the line of new ones.
spec fn Queue.new_ids(self, key: Text) -> [Int] {
  if @place(key) != :main { return [] }
  if @is_in(key, :fresh) { @unfinished(key) } else { @unfinished(key)[1..] }
}

// How many places `key` has in the line of `stage`, up to that stage's own. The rotation has a
// place for each key, and the line of new messages has one for each message.
spec fn Queue.places_up_to(self, stage: Stage, key: Text) -> Int {
  claim result >= 0
  claim if @stage(key) is some(own) and own.line() == stage.line() and own.rank() <= stage.rank() {
    stage is :resting(_) | :out(_) or result > 0
  } by {
    prove if @stage(key) is some(:fresh(own)) { @new_ids(key).size > 0 and @new_ids(key)[0] == own }
  }

  match stage {
    :returning(turn) => if @stage(key) is some(:returning(own)) and own <= turn { 1 } else { 0 }
    :fresh(id) => @new_ids(key).count(own => own <= id)
    else => 0
  }
}

spec fn Queue.places_of(self, keys: [Text], stage: Stage) -> Int {
  keys.sum(key => @places_up_to(stage, key))
}

// Makes any changes at all, as long as each offer is of the key that the queue chose, and counts
// the offers that go to other keys while `key` waits. It stops if an operator changes that key.
pub fn times_passed_over(start: Queue, key: Text, changes: [Change]) -> Int {
  require start.is_in(key, :fresh) or start.is_in(key, :returning)

  // A key that's nth in its line is served by the 2nth take.
  claim result < 2 * start.places_of(start.state.lanes.keys(), start.state.lanes[key].stage)

  spec stage = start.state.lanes[key].stage
  spec keys = start.state.lanes.keys()
  var queue = copy start, passed_over = 0
  for change in changes {
    // Serving the key's own line moves it up, and serving the other gives its line the next turn.
    invariant queue.stage(key) == stage
    invariant every other: Text { keys.has(other) or queue.places_up_to(stage, other) == 0 }
    invariant passed_over + 2 * queue.places_of(keys, stage) - queue.head_start(stage)
      <= 2 * start.places_of(keys, stage)

    if change is :skip_and_discard(changed, _)
          | :skip_and_keep(changed, _, _, _)
          | :replace(changed, _, _)
        and changed == key {
      break
    }

    if change is :offer(offered, _) {
      if queue.next_key() != offered { continue }
      if offered == key { break }
      passed_over += 1
    }

    spec before = queue
    apply_while_waiting(edit queue, change, key)
    prove queue.places_of(keys, stage) <= before.places_of(keys, stage)
    prove if change is :offer(offered, _) and before.is_in(offered, stage.line()) {
      before.places_up_to(stage, offered) > 0
        and keys.has(offered)
        and queue.places_of(keys, stage) < before.places_of(keys, stage)
    }
  }

  prove queue.places_up_to(stage, key) >= 1 and keys.has(key)
  prove queue.places_of(keys, stage) >= 1
  passed_over
}

// It's 1 if the line of `stage` is the next to be served.
spec fn Queue.head_start(self, stage: Stage) -> Int {
  if @state.served_fresh_last == (stage is :returning(_)) { 1 } else { 0 }
}

// One change, while `key` is ready.
fn apply_while_waiting(edit queue: Queue, change: Change, key: Text) {
  proved require queue.is_in(key, :fresh) or queue.is_in(key, :returning)
  spec stage = (old queue).state.lanes[key].stage

  // Nobody gains a place ahead of `key`, and whoever is served from there loses one.
  claim every other: Text {
    queue.places_up_to(stage, other) <= (old queue).places_up_to(stage, other)
  }

  claim if change is :offer(offered, _) and (old queue).next_key() == offered {
    if (old queue).is_in(offered, stage.line()) {
      queue.places_up_to(stage, offered) < (old queue).places_up_to(stage, offered)
    }
  }

  spec before = queue
  queue.apply(change) catch _ { return }
  prove if change is :put(k, _, _) | :requeue(k, _, _, _) {
    queue.new_ids(k) == before.new_ids(k) + [queue.state.last_id]
      or queue.new_ids(k) == before.new_ids(k)
      or queue.new_ids(k) == []
  }

  proof lanes.last_has_largest_id(before.state.lanes[key])
  prove if stage is :fresh(id) { id <= before.state.last_id }
  prove if change is :put(k, _, _) | :requeue(k, _, _, _) {
    queue.places_up_to(stage, k) <= before.places_up_to(stage, k)
  }

  prove if change is :offer(k, _) and before.stage(k) is some(:fresh(id)) {
    before.new_ids(k) == [id] + queue.new_ids(k)
  }
}
