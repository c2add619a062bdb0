// The queue's rules. It knows each message's key, id and location, but not its body, and
// it uses no files and no clock. Applying the same changes again gives the same queue.
part fairness, overlap, skip_rules, totals

import bytes { Bytes }
import ./kept_message { Kept, Order }
import ./lanes { Blockage, Lane, Line, Message, Stage }
import ./schedule { Schedule }
import ./segments { Address, Place, RecordSize, SegmentId, SegmentSize, Segments }

pub type Period = Duration where it > 0s, "must be above 0"

pub const default_first_delay: Period = 1s
pub const default_max_delay: Period = 10m

pub data Settings {
  segment_size: SegmentSize,
  first_delay: Period = default_first_delay,  // It doubles with each further failure.
  max_delay: Period = default_max_delay,
} where first_delay <= max_delay

fn Settings.delay_after(self, failures: Int) -> Duration {
  claim @first_delay <= result <= @max_delay

  var delay: Duration = @first_delay
  for _ in 1..failures {
    if delay == @max_delay { break }
    delay = min(delay + delay, @max_delay)
  }

  delay
}

// A key's blockage after one more failure, and the end of the delay that follows.
fn Settings.after_failure(self, earlier: Blockage?, at: Moment, reason: Str) -> (Blockage, Moment) {
  failures = (earlier?.failures else 0) + 1
  (Blockage { since: earlier?.since else at, failures, reason }, at + @delay_after(failures))
}

const lease_ran_out = "the lease ran out"

// Names one delivery of a message, so that an answer to an earlier one isn't taken for its answer.
pub data Receipt { key: Text, id: Int, attempt: Int }

pub type Change =
  | put(key: Text, size: RecordSize, at: Moment)
  | offer(key: Text, until: Moment)
  | acknowledge(Receipt)
  | reject(Receipt, at: Moment, reason: Text)
  | wake(key: Text, at: Moment)
  | park(key: Text)  // for a key that's parked already, this moves its messages together
  | seal_parked
  | skip_and_discard(key: Text, id: Int)
  | replace(key: Text, id: Int, size: RecordSize)
  | seal_main
  | seal_skipped
  | skip_and_keep(key: Text, id: Int, size: RecordSize?, at: Moment)
  | discard(key: Text, id: Int)
  | requeue(key: Text, id: Int, size: RecordSize, at: Moment)
  | move_kept(id: Int)
  | retry(key: Text)
  | shorten_reason(key: Text)

spec fn Change.is_about(self, key: Text) -> Bool {
  match self {
    :put(k, _, _) | :offer(k, _) | :wake(k, _) | :park(k) | :retry(k) | :shorten_reason(k) =>
      k == key
    :skip_and_discard(k, _)
      | :skip_and_keep(k, _, _, _)
      | :replace(k, _, _)
      | :requeue(k, _, _, _) => k == key
    :acknowledge(receipt) | :reject(receipt, _, _) => receipt.key == key
    :seal_main | :seal_parked | :seal_skipped | :discard(_, _) | :move_kept(_) => false
  }
}

pub table Refusal | why: Str {
  nothing_ready   | "no message is ready"
  stale_receipt   | "that delivery is over, or never happened"
  not_blocked     | "that key isn't blocked"
  not_first       | "that isn't the message that blocks the key"
  being_retried   | "a worker has that message now"
  not_skipped     | "no such message is kept"
  not_earliest    | "that key has an earlier skipped message"
  no_body         | "that message's body is lost"
  disk_full       | "the disk is too full"
}

pub data State {
  settings: Settings,
  lanes: Map<Text, Lane> = Map(),
  segments: Segments,
  last_id: Size = 0,
  last_turn: Size = 0,
  served_fresh_last: Bool = false,
  kept: Map<Int, Kept> = Map(),         // by id
  original_ids: Map<Int, Int> = Map(),  // of the requeued messages alone, so others take no room
}

spec fn State.is_consistent(self) -> Bool {
  (every _, lane in @lanes {
    lane.last().id <= @last_id and @allows_stage(lane, lane.stage)
  })
    and (every id, kept in @kept { @allows_kept(id, kept) })
    and every id: SegmentId { @segments.live_bytes(id) == @bytes_in(id) }
}

spec fn State.bytes_in(self, id: SegmentId) -> Int {
  @lanes.values().sum(lane => lane.bytes_in(id)) + @kept.values().sum(kept => kept.bytes_in(id))
}

// The order of the two lines of ready keys rests on these numbers.
fn State.allows_stage(self, lane: Lane, stage: Stage) -> Bool {
  match stage {
    :fresh(id) => id == lane.first().id and lane.blockage is none and lane.place == :main
    :returning(turn) => turn <= @last_turn
    :resting(_) | :out(_) => true
  }
}

// It's below 0 if two messages have that byte, or if one has it although it's free.
pub spec fn State.spare(self, address: Address) -> Int {
  @segments.spent(address)
    - @lanes.values().sum(lane => lane.uses(address))
    - @kept.values().sum(kept => kept.uses(address))
}

pub State is Bytes { is_saved = true }

// Journals have these cases under their earlier names.
pub Change is Bytes {
  is_saved = true
  skip_and_discard as "skip"
  skip_and_keep as "keep"
}

// The fields after `state` are indexes and totals of its lanes and its kept messages.
pub type Queue {
  pub readonly state: State,
  schedule: Schedule,
  to_park: Set<Text> = Set(),
  pub readonly kept_order: Order = Order(),
  pub readonly totals: Totals = Totals {},
}
  claim @state.is_consistent()
  claim @totals.messages == @state.lanes.values().sum(lane => lane.messages.size)
  claim @totals.keys == @state.lanes.size
  claim @totals.key_bytes == @state.lanes.keys().sum(key => key.size)
  claim @totals.reason_excess == @state.lanes.values().sum(lane => lane.reason_excess())
  claim @totals.kept_messages == @state.kept.size
  claim @totals.kept_bytes == @state.kept.values().sum(kept => kept.text_size())
  claim every key: Text, stage: Stage {
    @schedule.has(key, stage) == (@state.lanes.get(key)?.stage == stage)
  }
  claim every key: Text {
    @to_park.has(key) == (@state.lanes.get(key) is some(lane) and lane.needs_parking())
  }
  claim every key: Text, original_id: Int, id: Int {
    @kept_order.has(key, original_id, id) == @state.keeps(key, original_id, id)
  }

pub fn Queue.new(settings: Settings) -> Queue {
  claim every address: Address { result.state.spare(address) >= 0 }

  state = State { settings, segments: Segments(settings.segment_size) }
  Queue { state, schedule: Schedule() }
}

// Rebuilds a queue from its saved state. Returns none if no queue could have had that state.
pub fn Queue.restore(take state: State) -> Queue? {
  claim if result is some(queue) { identical(queue.state, old state) }
  claim if (old state).is_consistent() { result is not none }

  var schedule = Schedule(), to_park = Set<Text>()
  var messages = 0, key_bytes = 0, reason_excess = 0
  for key, lane in state.lanes {
    invariant every k: Text, stage: Stage {
      schedule.has(k, stage) == (not _rest.has(k) and state.lanes.get(k)?.stage == stage)
    }

    invariant every k: Text {
      to_park.has(k) == (not _rest.has(k) and state.lanes.get(k) is some(it) and it.needs_parking())
    }

    if lane.last().id > state.last_id or not state.allows_stage(lane, lane.stage) { return none }
    if lane.needs_parking() { _ = to_park.add(key) }
    schedule.add(key, lane.stage)
    messages += lane.messages.size
    key_bytes += key.size
    reason_excess += lane.reason_excess()
  }

  if not state.kept.all((id, kept) => state.allows_kept(id, kept)) { return none }
  if not state.segments.agrees_with(tally_bytes(state)) { return none }

  totals = Totals {
    messages,
    keys: state.lanes.size,
    key_bytes,
    reason_excess,
    kept_messages: state.kept.size,
    kept_bytes: state.kept_bytes(),
  }

  kept_order = state.kept_order()
  Queue { state, schedule, to_park, kept_order, totals }
}

// Every queue's state is accepted, and comes back as it was.
pub proof fn any_queue_can_be_restored(queue: Queue) {
  claim Queue.restore(queue.state) is some(restored) and identical(restored.state, queue.state)
}

// A checkpoint and a change read back from their bytes.
pub proof fn saved_values_read_back(state: State, change: Change) {
  claim bytes.try_decode<State>(bytes.encode(state)) == state
  claim bytes.try_decode<Change>(bytes.encode(change)) == change
}

fn tally_bytes(state: State) -> Map<SegmentId, Int> {
  claim every id: SegmentId { (result.get(id) else 0) == state.bytes_in(id) }

  var tally = Map<SegmentId, Int>()
  for _, lane in state.lanes { lane.add_to(edit tally) }
  for _, kept in state.kept {
    if kept.location is some(location) { tally.get_or_insert(location.segment, 0) += location.size }
  }

  tally
}

// The ids of a key's unfinished messages.
pub spec fn Queue.unfinished(self, key: Text) -> [Int] {
  if @state.lanes.get(key) is some(lane) { lane.ids() } else { [] }
}

pub fn Queue.stage(self, key: Text) -> Stage? { @state.lanes.get(key)?.stage }

spec fn Queue.place(self, key: Text) -> Place? { @state.lanes.get(key)?.place }

pub spec fn Queue.blockage(self, key: Text) -> Blockage? { @state.lanes.get(key)?.blockage }

pub spec fn Queue.is_blocked(self, key: Text) -> Bool {
  @state.lanes.get(key) is some(lane) and lane.blockage is not none
}

pub fn Queue.is_in(self, key: Text, line: Line) -> Bool {
  @stage(key) is some(stage) and stage.line() == line
}

// The key to serve next.
pub fn Queue.next_key(self) -> Text? {
  claim if result is some(key) { @is_in(key, :fresh) or @is_in(key, :returning) }

  // Whatever state the other keys are in, a ready key is enough.
  claim every key: Text {
    if @is_in(key, :fresh) or @is_in(key, :returning) { result is not none }
  }

  // A line that has a key waiting is never passed over twice in a row.
  claim every key: Text {
    passed_over = if @state.served_fresh_last { Line.returning } else { Line.fresh }
    if @is_in(key, passed_over) { result is some(next) and @is_in(next, passed_over) }
  }

  // Nobody jumps their line.
  claim every key: Text {
    if result is some(next) and @stage(next) is some(chosen) and @stage(key) is some(other) {
      if chosen.line() == other.line() { chosen.rank() <= other.rank() }
    }
  }

  (first, second) = if @state.served_fresh_last {
    (Line.returning, Line.fresh)
  } else {
    (Line.fresh, Line.returning)
  }

  (@schedule.first(first) else @schedule.first(second))?.key
}

// The next change that the passing of time calls for. A lease that has run out is a failure.
pub fn Queue.due_change(self, now: Moment) -> Change? {
  // None is overlooked.
  claim every key: Text {
    if @stage(key) is some(:out(until) | :resting(until)) and until <= now { result is not none }
  }

  // None is early. A lease's failure dates from its end, however late that's noticed.
  claim match result {
    some(:reject(receipt, at, _)) =>
      @receipt(receipt.key) == receipt and @stage(receipt.key) == :out(at) and at <= now
    some(:wake(key, at)) => @stage(key) is some(:resting(until)) and until <= at and at == now
    some(_) => false
    none => true
  }

  if @schedule.first(:out) is some(entry) and entry.stage is :out(until) and until <= now {
    receipt = @receipt(entry.key) else panic("a key in that line has a message out")
    return :reject(receipt, until, lease_ran_out)
  }

  if @schedule.first(:resting) is some(entry) and entry.stage is :resting(until) and until <= now {
    return :wake(entry.key, now)
  }

  none
}

// A lane's blockage and stage, counting a lease that has run out as the failure that `due_change`
// would make of it. Returns none if its key isn't blocked.
pub fn State.blockage_at(self, lane: Lane, now: Moment) -> (Blockage, Stage)? {
  claim (result is not none) == lane.is_blocked_at(now)

  if lane.stage is :out(end) and end <= now {
    (blockage, until) = @settings.after_failure(lane.blockage, end, lease_ran_out)
    return (blockage, :resting(until))
  }

  (try lane.blockage, lane.stage)
}

// The blocked keys whose messages are still in the main log.
pub fn Queue.keys_to_park(self) -> List<Text> {
  // No other blocked key has a message there.
  claim every key, lane in @state.lanes {
    result.has(key)
      or lane.blockage is none
      or every message in lane.messages { message.location.segment.place == :parked }
  }

  @to_park.keys()
}

// The blocked keys whose messages no worker has, in the order of the `blocked` report.
pub fn Queue.keys_to_retry(self) -> List<Text> {
  claim every key: Text {
    result.has(key) == (@is_blocked(key) and not @is_in(key, :out))
  }

  var keys = List<Text>()
  for key, lane in @state.lanes {
    if lane.blockage is not none and lane.stage is not :out(_) { keys.push(key) }
  }

  keys.sort_by(key => {
    lane = @state.lanes[key]
    lanes.blocked_rank(lane.blockage?.since else panic("it's blocked"), lane.first().id)
  })

  keys
}

// The receipt of the key's message that a worker has now.
pub fn Queue.receipt(self, key: Text) -> Receipt? {
  lane = try @state.lanes.get(key)
  if lane.stage is not :out(_) { return none }
  Receipt { key, id: lane.first().id, attempt: lane.attempts }
}

pub fn Queue.apply(edit self, change: Change) {
  claim if fails { identical(self, old self) }
  claim never fails Refusal.disk_full

  // A message joins its key at the end, and only leaves from the front, when it's acknowledged or
  // skipped.
  claim if succeeds {
    every key: Text {
      before = (old self).unfinished(key)
      match change {
        :put(k, _, _) | :requeue(k, _, _, _) if k == key =>
          @unfinished(key) == before + [@state.last_id]
        :acknowledge(receipt) if receipt.key == key => before == [receipt.id] + @unfinished(key)
        :skip_and_discard(k, id) | :skip_and_keep(k, id, _, _) if k == key =>
          before == [id] + @unfinished(key)
        else => @unfinished(key) == before
      }
    }
  }

  // What happens to one key leaves every other just as it was.
  claim every key: Text {
    change.is_about(key) or identical(@state.lanes.get(key), (old @state).lanes.get(key))
  }

  // No message gains a byte that's spent, and no such byte becomes free again. So messages never
  // overlap. That isn't a claim on the type, since `restore` would have to sort them all to check
  // it.
  claim every address: Address { @state.spare(address) >= (old @state).spare(address) }

  claim every address: Address {
    @state.segments.spent(address) >= (old @state).segments.spent(address)
  }

  // These are the locations that the store goes on to write.
  claim if succeeds {
    room = (old @state).segments
    match change {
      :put(key, _, _) | :requeue(key, _, _, _) =>
        room.is_free_from(@state.lanes[key].last().location)
      :replace(key, _, _) => room.is_free_from(@state.lanes[key].first().location)
      :park(key) => every it in @state.lanes[key].messages { room.is_free_from(it.location) }
      :skip_and_keep(_, id, _, _) | :move_kept(id) => @has_new_record(id, old self)
      else => true
    }
  }

  // A message is kept from its skip until it's requeued or discarded, and only its location
  // changes.
  claim if succeeds {
    every id: Int {
      match change {
        :skip_and_keep(key, i, size, at) if i == id => @has_just_kept(key, id, size, at, old self)
        :requeue(_, i, _, _) | :discard(_, i) if i == id => not @state.kept.has(id)
        :move_kept(i) if i == id => @has_only_moved(id, old self)
        else => @state.kept.get(id) == (old @state).kept.get(id)
      }
    }
  }

  claim if change is :discard(key, id) { succeeds == ((old @state).kept.get(id)?.key == key) }

  // A key's earliest kept message can be requeued, and no other. It keeps its original id.
  claim if change is :requeue(key, id, _, _) { succeeds == (old @state).is_earliest_kept(key, id) }

  claim if succeeds and change is :requeue(_, id, _, _) {
    @state.original_ids.get(@state.last_id) == (old @state).kept[id].original_id
  }

  // A put is never refused, and a message that's ready can be offered. It's its key's earliest.
  claim if change is :put(_, _, _) { succeeds }
  claim if change is :offer(key, _) {
    succeeds == ((old self).is_in(key, :fresh) or (old self).is_in(key, :returning))
  }

  claim if succeeds and change is :offer(key, until) {
    @stage(key) == :out(until) and @receipt(key)?.id == @unfinished(key).first()
  }

  // Only an offer passes the turn to the other line.
  claim @state.served_fresh_last
    == if succeeds and change is :offer(key, _) {
      (old self).is_in(key, :fresh)
    } else {
      old @state.served_fresh_last
    }

  // A key joins the rotation behind all that are in it, and so does a new message its line.
  claim every key: Text {
    if @stage(key) is some(:returning(turn)) and @stage(key) != (old self).stage(key) {
      turn > old @state.last_turn
    }
  }

  claim if succeeds and change is :put(_, _, _) | :requeue(_, _, _, _) {
    @state.last_id == old @state.last_id + 1
  }

  // A message is new only once, and a parked key doesn't go back to the main log.
  claim every key: Text {
    if @is_in(key, :fresh)
        and (old self).stage(key) is not none
        and not (old self).is_in(key, :fresh) {
      change is :acknowledge(Receipt { key: k, .. })
          | :skip_and_discard(k, _)
          | :skip_and_keep(k, _, _, _)
        and k == key
    }
  }

  claim every key: Text {
    if (old self).place(key) == :parked { @place(key) != :main }
  }

  // A key that's ready keeps its place until it's offered, unless an operator changes it.
  claim every key: Text {
    if (old self).stage(key) is some(:fresh(_) | :returning(_))
        and @stage(key) != (old self).stage(key) {
      change is :offer(k, _)
          | :skip_and_discard(k, _)
          | :skip_and_keep(k, _, _, _)
          | :replace(k, _, _)
        and k == key
    }
  }

  // An answer counts if, and only if, it's for the delivery that's out. Nothing else ends that.
  claim if change is :acknowledge(receipt) | :reject(receipt, _, _) {
    succeeds == ((old self).receipt(receipt.key) == receipt)
  }

  claim every key: Text {
    if (old self).is_in(key, :out) and change is not :acknowledge(_) | :reject(_, _, _) {
      @receipt(key) == (old self).receipt(key) and @stage(key) == (old self).stage(key)
    }
  }

  // An operator can change a message if, and only if, it blocks its key and no worker has it.
  claim if change is :skip_and_discard(key, id)
      | :skip_and_keep(key, id, _, _)
      | :replace(key, id, _) {
    succeeds
      == ((old self).is_blocked(key)
        and (old self).unfinished(key).first() == id
        and not (old self).is_in(key, :out))
  }

  // It's the same for a retry, which makes that message ready and leaves its failures as they were.
  claim if change is :retry(key) {
    succeeds == ((old self).is_blocked(key) and not (old self).is_in(key, :out))
  }

  claim if succeeds and change is :retry(key) { @is_in(key, :returning) }
  claim if change is :retry(key) | :wake(key, _) { @blockage(key) == (old self).blockage(key) }

  claim if change is :retry(key) | :wake(key, _) | :reject(Receipt { key, .. }, _, _) {
    @has_same_records(key, old self)
  }

  // A key is blocked from a message's failure until that same message is finished.
  claim if succeeds {
    every key: Text {
      match change {
        :reject(receipt, _, _) if receipt.key == key => @is_blocked(key)
        :acknowledge(Receipt { key: k, .. }) | :skip_and_discard(k, _) | :skip_and_keep(k, _, _, _)
          if k == key => not @is_blocked(key)
        else => @is_blocked(key) == (old self).is_blocked(key)
      }
    }
  }

  // A failure blocks the key for a delay, which only its end or an operator can cut short.
  claim if succeeds and change is :reject(receipt, at, _) {
    @state.lanes.get(receipt.key) is some(lane)
      and lane.blockage is not none
      and lane.stage is :resting(until)
      and at + @state.settings.first_delay <= until <= at + @state.settings.max_delay
  }

  claim every key: Text {
    if (old self).stage(key) is some(:resting(until)) and @stage(key) != :resting(until) {
      change is :skip_and_discard(_, _) | :skip_and_keep(_, _, _, _) | :replace(_, _, _) | :retry(_)
        or (change is :wake(_, at) and until <= at)
    }
  }

  // A key is held back only by a failure of its own, or while a worker has its message.
  claim every key: Text {
    if @is_in(key, :resting) and not (old self).is_in(key, :resting) { change is :reject(_, _, _) }
  }

  claim every key: Text {
    if @is_in(key, :out) and not (old self).is_in(key, :out) { change is :offer(_, _) }
  }

  match change {
    :put(key, size, at) => @put(key, size, at)
    :offer(key, until) => @offer(key, until)
    :acknowledge(receipt) => {
      if @receipt(receipt.key) != receipt { fail Refusal.stale_receipt }
      @finish_first(receipt.key)
    }
    :reject(receipt, at, reason) => {
      if @receipt(receipt.key) != receipt { fail Refusal.stale_receipt }
      @block(receipt.key, at, reason)
    }
    :wake(key, at) => {
      if not (@stage(key) is some(:resting(until)) and until <= at) { fail Refusal.nothing_ready }
      @join_rotation(key)
    }
    :park(key) => @park(key)
    :seal_main => @state.segments.seal(:main)
    :seal_parked => @state.segments.seal(:parked)
    :seal_skipped => @state.segments.seal(:skipped)
    :skip_and_discard(key, id) => {
      @check_offender(key, id)
      @finish_first(key)
    }
    :replace(key, id, size) => {
      @check_offender(key, id)
      @replace_first(key, size)
      @join_rotation(key)
    }
    :skip_and_keep(key, id, size, at) => {
      @check_offender(key, id)
      @keep_first(key, size, at)
    }
    :discard(key, id) => {
      @check_kept(key, id)
      _ = @remove_kept(id)
    }
    :requeue(key, id, size, at) => {
      @check_requeue(key, id)
      @requeue(key, id, size, at)
    }
    :move_kept(id) => @move_kept(id)
    :retry(key) => {
      lane = @state.lanes.get(key) else fail Refusal.not_blocked
      @check_offender(key, lane.first().id)

      // A key that's ready keeps its place, or repeated retries could starve it.
      if @is_in(key, :resting) { @join_rotation(key) }
    }
    :shorten_reason(key) => @shorten_reason(key)
  }
}

// An operator may change only the message that blocks a key. While a worker has it, that would let
// two of the key's messages be handled at once.
fn Queue.check_offender(self, key: Text, id: Int) {
  lane = @state.lanes.get(key) else fail Refusal.not_blocked
  if lane.blockage is none { fail Refusal.not_blocked }
  if lane.first().id != id { fail Refusal.not_first }
  if lane.stage is :out(_) { fail Refusal.being_retried }
}

// The helpers below claim all that `apply` needs of them, which keeps its proof small.
spec fn Queue.changed_only(self, key: Text, before: Queue) -> Bool {
  (every k: Text {
    k == key or identical(@state.lanes.get(k), before.state.lanes.get(k))
  }) and @reused_no_byte(before)
}

spec fn Queue.reused_no_byte(self, before: Queue) -> Bool {
  every address: Address {
    @state.spare(address) >= before.state.spare(address)
      and @state.segments.spent(address) >= before.state.segments.spent(address)
  }
}

spec fn Queue.has_same_unfinished(self, key: Text, before: Queue) -> Bool {
  @unfinished(key) == before.unfinished(key)
    and (@place(key) == before.place(key) or @place(key) == :parked)
}

// The key's messages have the same ids and the same records, and so the same bodies.
pub spec fn Queue.has_same_records(self, key: Text, before: Queue) -> Bool {
  identical(@state.lanes.get(key)?.messages, before.state.lanes.get(key)?.messages)
}

spec fn Queue.has_put(self, key: Text, before: Queue) -> Bool {
  @state.last_id == before.state.last_id + 1
    and @is_blocked(key) == before.is_blocked(key)
    and @unfinished(key) == before.unfinished(key) + [@state.last_id]
    and @stage(key) == (before.stage(key) else :fresh(@state.last_id))
    and @place(key) == (before.place(key) else :main)
    and @state.lanes.get(key) is some(lane)
    and before.state.segments.is_free_from(lane.last().location)
    and @receipt(key) == before.receipt(key)
}

fn Queue.put(edit self, key: Text, size: RecordSize, at: Moment) {
  claim @changed_only(key, old self) and @has_put(key, old self)

  @state.last_id += 1
  @totals.messages += 1
  if edit @state.lanes.get(key) is some(lane) {
    lane.push(edit @state.segments, @state.last_id, size, at)
  } else {
    lane = Lane(edit @state.segments, @state.last_id, size, at)
    @schedule.add(key, lane.stage)
    @state.lanes[key] = lane
    @totals.keys += 1
    @totals.key_bytes += key.size
  }
}

fn Queue.offer(edit self, key: Text, until: Moment) {
  claim succeeds == ((old self).is_in(key, :fresh) or (old self).is_in(key, :returning))
  claim if fails { identical(self, old self) }
  claim @changed_only(key, old self) and @has_same_unfinished(key, old self)
  claim @is_blocked(key) == (old self).is_blocked(key)
  claim if succeeds {
    @stage(key) == :out(until) and @state.served_fresh_last == (old self).is_in(key, :fresh)
  }

  if not @is_in(key, :fresh) and not @is_in(key, :returning) { fail Refusal.nothing_ready }
  @state.served_fresh_last = @is_in(key, :fresh)
  @state.lanes[key].attempts += 1
  @set_stage(key, :out(until))
}

spec fn Queue.has_finished_first(self, key: Text, before: Queue) -> Bool {
  not @is_blocked(key)
    and before.state.lanes.get(key) is some(lane)
    and before.unfinished(key) == [lane.first().id] + @unfinished(key)
    and match @stage(key) {
      none => true
      some(:fresh(_)) => before.place(key) == :main
      some(:returning(turn)) => turn > before.state.last_turn and @place(key) == :parked
      some(_) => false
    }
}

fn Queue.finish_first(edit self, key: Text) {
  proved require not @is_in(key, :fresh)
  claim @changed_only(key, old self) and @has_finished_first(key, old self)
  claim if @state.lanes.get(key) is some(rest) {
    rest.first().id > (old @state).lanes[key].first().id
  }

  _ = @to_park.swap_remove(key)
  @totals.messages -= 1
  @totals.reason_excess -= @state.lanes[key].reason_excess()
  edit lane = @state.lanes[key]
  _ = @state.original_ids.swap_remove(lane.first().id)
  if lane.messages.size == 1 {
    @state.segments.release(lane.first().location)
    @schedule.remove(key, lane.stage)
    _ = @state.lanes.swap_remove(key)
    @totals.keys -= 1
    @totals.key_bytes -= key.size
    return
  }

  lane.advance(edit @state.segments)
  prove @changed_only(key, old self)
  prove (old self).unfinished(key) == [(old @state).lanes[key].first().id] + @unfinished(key)
  match lane.place {
    :main => @set_stage(key, :fresh(lane.first().id))
    :parked => @join_rotation(key)
    :skipped => panic("only kept messages are there")
  }
}

fn Queue.block(edit self, key: Text, at: Moment, reason: Text) {
  proved require @is_in(key, :out)
  claim @changed_only(key, old self) and @has_same_unfinished(key, old self)
  claim @state.lanes.get(key) is some(lane)
    and lane.blockage is not none
    and lane.stage is :resting(until)
    and at + @state.settings.first_delay <= until <= at + @state.settings.max_delay

  (blockage, until) = @state.settings.after_failure(@state.lanes[key].blockage, at, reason)
  @totals.reason_excess += lanes.excess_bytes(reason) - @state.lanes[key].reason_excess()
  @state.lanes[key].blockage = blockage
  if @state.lanes[key].place == :main { _ = @to_park.add(key) }

  @set_stage(key, :resting(until))
}

fn Queue.shorten_reason(edit self, key: Text) {
  claim if fails { identical(self, old self) }
  claim @changed_only(key, old self) and @has_same_unfinished(key, old self)
  claim @is_blocked(key) == (old self).is_blocked(key)
  claim @stage(key) == (old self).stage(key) and @receipt(key) == (old self).receipt(key)

  blockage = @state.lanes.get(key)?.blockage else fail Refusal.not_blocked
  @totals.reason_excess -= lanes.excess_bytes(blockage.reason)
  @state.lanes[key].blockage = Blockage { ..blockage, reason: lanes.shorten(blockage.reason) }
}

fn Queue.park(edit self, key: Text) {
  claim if fails { identical(self, old self) }
  claim @changed_only(key, old self) and @has_same_unfinished(key, old self)
  claim @is_blocked(key) == (old self).is_blocked(key)
  claim @stage(key) == (old self).stage(key) and @receipt(key) == (old self).receipt(key)
  claim if succeeds { @place(key) == :parked }
  claim if succeeds {
    every it in @state.lanes[key].messages { (old @state).segments.is_free_from(it.location) }
  }

  lane = @state.lanes.get(key) else fail Refusal.not_blocked
  if lane.blockage is none and lane.place == :main { fail Refusal.not_blocked }
  @state.lanes[key].park(edit @state.segments)
  _ = @to_park.swap_remove(key)
}

fn Queue.replace_first(edit self, key: Text, size: RecordSize) {
  claim @changed_only(key, old self) and @has_same_unfinished(key, old self)
  claim @is_blocked(key) == (old self).is_blocked(key)
  claim (old @state).segments.is_free_from(@state.lanes[key].first().location)

  @state.lanes[key].replace_first(edit @state.segments, size)
}

fn Queue.join_rotation(edit self, key: Text) {
  claim @changed_only(key, old self) and @has_same_unfinished(key, old self)
  claim @is_blocked(key) == (old self).is_blocked(key)
  claim @stage(key) == :returning(@state.last_turn) and @state.last_turn > old @state.last_turn
  claim @state.lanes[key].first() == (old @state).lanes[key].first()

  @state.last_turn += 1
  @set_stage(key, :returning(@state.last_turn))
}

fn Queue.set_stage(edit self, key: Text, stage: Stage) {
  proved require if @state.lanes.get(key) is some(lane) { @state.allows_stage(lane, stage) }
  claim @changed_only(key, old self) and @has_same_unfinished(key, old self)

  earlier = replace(edit @state.lanes[key].stage, stage)
  @schedule.remove(key, earlier)
  @schedule.add(key, stage)
}

// The store deletes only segments that aren't in use, so this says that it deletes no message.
pub proof fn messages_keep_their_segments(queue: Queue) {
  claim every _, lane in queue.state.lanes {
    every message in lane.messages { queue.state.segments.in_use.has(message.location.segment) }
  }

  claim every _, kept in queue.state.kept {
    if kept.location is some(location) { queue.state.segments.in_use.has(location.segment) }
  }
}

pub proof fn only_messages_keep_a_segment(queue: Queue, id: SegmentId) {
  require queue.state.segments.in_use.has(id)
  claim if id.place == :skipped {
    any _, kept in queue.state.kept { kept.location?.segment == id }
  } else {
    any _, lane in queue.state.lanes {
      any message in lane.messages { message.location.segment == id }
    }
  }
}
