// The queue's rules. It knows each unfinished message's key, id and location, but not its body, and
// it uses no files and no clock. Applying the same changes again gives the same queue.
import bytes { Bytes }
import ./lanes { Lane, Message, Stage }
import ./schedule { Schedule }
import ./segments { SegmentSize, Segments }

pub data Settings { segment_size: SegmentSize }

// Names one delivery of a message, so that an answer to an earlier one isn't taken for its answer.
pub data Receipt { key: Text, id: Int, attempt: Int }

pub type Change =
  | put(key: Text, size: Size, at: Moment)
  | offer(key: Text, until: Moment)
  | acknowledge(Receipt)

pub table Refusal | why: Str {
  nothing_ready   | "no message is ready"
  stale_receipt   | "that delivery is over, or never happened"
}

pub data State {
  settings: Settings,
  lanes: Map<Text, Lane> = Map(),
  segments: Segments,
  last_id: Size = 0,
}

pub State is Bytes { is_saved = true }
pub Change is Bytes { is_saved = true }

pub type Queue { pub readonly state: State, schedule: Schedule }
  claim every _, lane in @state.lanes { lane.is_in_order(@state.last_id) }
  claim every key: Text, stage: Stage {
    @schedule.has(key, stage) == (@state.lanes.get(key)?.stage == stage)
  }

pub fn Queue.new(settings: Settings) -> Queue {
  state = State { settings, segments: Segments(settings.segment_size) }
  Queue { state, schedule: Schedule() }
}

// Rebuilds a queue from its saved state. Returns none if no queue could have had that state.
pub fn Queue.restore(take state: State) -> Queue? {
  var schedule = Schedule()
  for key, lane in state.lanes {
    invariant every k: Text, stage: Stage {
      schedule.has(k, stage) == (not _rest.has(k) and state.lanes.get(k)?.stage == stage)
    }

    if not lane.is_in_order(state.last_id) { return none }
    schedule.add(key, lane.stage)
  }

  Queue { state, schedule }
}

// The ids of a key's unfinished messages.
pub spec fn Queue.unfinished(self, key: Text) -> [Int] {
  if @state.lanes.get(key) is some(lane) { lane.ids() } else { [] }
}

pub fn Queue.is_ready(self, key: Text) -> Bool { @state.lanes.get(key)?.stage is some(:fresh(_)) }

// The key to serve next.
pub fn Queue.next_key(self) -> Text? {
  claim if result is some(key) { @is_ready(key) }

  // Whatever state the other keys are in, a ready key is enough.
  claim every key: Text {
    if @is_ready(key) { result is not none }
  }

  @schedule.first_fresh()?.key
}

// The receipt of the key's message that a worker has now.
pub fn Queue.receipt(self, key: Text) -> Receipt? {
  lane = try @state.lanes.get(key)
  if lane.stage is not :out(_) { return none }
  Receipt { key, id: lane.first().id, attempt: lane.attempts }
}

pub fn Queue.apply(edit self, change: Change) {
  claim if fails { identical(self, old self) }

  // A message joins its key at the end, and only leaves from the front, when it's acknowledged.
  claim if succeeds {
    every key: Text {
      before = (old self).unfinished(key)
      match change {
        :put(k, _, _) if k == key => @unfinished(key) == before + [@state.last_id]
        :acknowledge(receipt) if receipt.key == key => before == [receipt.id] + @unfinished(key)
        else => @unfinished(key) == before
      }
    }
  }

  match change {
    :put(key, size, at) => @put(key, size, at)
    :offer(key, until) => @offer(key, until)
    :acknowledge(receipt) => {
      if @receipt(receipt.key) != receipt { fail Refusal.stale_receipt }
      @finish_first(receipt.key)
    }
  }
}

fn Queue.put(edit self, key: Text, size: Size, at: Moment) {
  @state.last_id += 1
  location = @state.segments.allocate(:main, size)
  message = Message { id: @state.last_id, put_at: at, location }
  if edit @state.lanes.get(key) is some(lane) {
    lane.messages.push_back(message)
  } else {
    @state.lanes[key] = Lane { messages: Deque.of([message]), stage: :fresh(message.id) }
    @schedule.add(key, :fresh(message.id))
  }
}

fn Queue.offer(edit self, key: Text, until: Moment) {
  if not @is_ready(key) { fail Refusal.nothing_ready }
  @state.lanes[key].attempts += 1
  @set_stage(key, :out(until))
}

fn Queue.finish_first(edit self, key: Text) {
  edit lane = @state.lanes[key]
  @state.segments.release(lane.first().location)
  lane.messages.pop_front()
  if lane.messages.is_empty() {
    @schedule.remove(key, lane.stage)
    _ = @state.lanes.swap_remove(key)
    return
  }

  lane.attempts = 0
  @set_stage(key, :fresh(lane.first().id))
}

fn Queue.set_stage(edit self, key: Text, stage: Stage) {
  earlier = replace(edit @state.lanes[key].stage, stage)
  @schedule.remove(key, earlier)
  @schedule.add(key, stage)
}
