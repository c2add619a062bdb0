// The queue's rules for the messages that it keeps after a skip.
part of queue

// A kept message is earlier than all of its key's unfinished ones, and shares no segment with any.
fn State.allows_kept(self, id: Int, kept: Kept) -> Bool {
  @is_finished(kept.key, id) and kept.location?.segment.place is none | some(:skipped)
}

fn State.is_finished(self, key: Text, id: Int) -> Bool {
  id <= @last_id and not (@lanes.get(key) is some(lane) and lane.first().id <= id)
}

pub proof fn kept_messages_are_finished(queue: Queue, id: Int) {
  require queue.state.kept.has(id)
  claim not queue.unfinished(queue.state.kept[id].key).has(id)

  if queue.state.lanes.get(queue.state.kept[id].key) is some(lane) {
    lanes.first_has_smallest_id(lane)
  }
}

spec fn State.keeps(self, key: Text, original_id: Int, id: Int) -> Bool {
  @kept.get(id) is some(kept) and kept.key == key and kept.original_id == original_id
}

pub spec fn State.is_earliest_kept(self, key: Text, id: Int) -> Bool {
  @kept.get(id) is some(kept)
    and kept.key == key
    and every _, other in @kept { other.key != key or kept.original_id <= other.original_id }
}

fn State.kept_order(self) -> Order {
  claim every k: Text, o: Int, i: Int { result.has(k, o, i) == @keeps(k, o, i) }

  var order = Order()
  for id, kept in @kept {
    invariant every k: Text, o: Int, i: Int {
      order.has(k, o, i) == (not _rest.has(i) and @keeps(k, o, i))
    }

    order.add(kept.key, kept.original_id, id)
  }

  order
}

fn State.kept_bytes(self) -> Int {
  claim result == @kept.values().sum(kept => kept.text_size())

  var total = 0
  for _, kept in @kept { total += kept.text_size() }
  total
}

// The ids of the messages that were skipped at least `age` ago. An age of 0 means all of them, even
// if the clock has been set back.
pub fn Queue.kept_for(self, age: Duration, now: Moment) -> List<Int> {
  claim every id: Int {
    result.has(id)
      == (@state.kept.get(id) is some(kept) and (age == 0s or now - kept.skipped_at >= age))
  }

  var ids = List<Int>()
  for id, kept in @state.kept {
    if age == 0s or now - kept.skipped_at >= age { ids.push(id) }
  }

  ids
}

// The kept messages that have records in each of these segments.
pub fn Queue.kept_in(self, ids: Set<SegmentId>) -> Map<SegmentId, Deque<Message>> {
  var found = Map<SegmentId, Deque<Message>>()
  for id, kept in @state.kept {
    if kept.message(id) is some(message) and ids.has(message.location.segment) {
      found.get_or_insert(message.location.segment, Deque()).push_back(message)
    }
  }

  found
}

// Fails unless that key has a kept message with that id.
fn Queue.check_kept(self, key: Text, id: Int) {
  if not (@state.kept.get(id) is some(kept) and kept.key == key) { fail Refusal.not_skipped }
}

pub fn Queue.check_requeue(self, key: Text, id: Int) {
  claim succeeds == @state.is_earliest_kept(key, id)

  @check_kept(key, id)
  (earliest, _) = @kept_order.first(key) else panic("it has that one at least")
  prove every i, other in @state.kept { @kept_order.has(other.key, other.original_id, i) }
  if earliest < @state.kept[id].original_id { fail Refusal.not_earliest }
}

// The id that an unfinished message first had.
pub fn State.original_id(self, id: Int) -> Int { @original_ids.get(id) else id }

// What a skip would keep of a blocked key's first message, apart from its record.
pub fn State.first_as_kept(self, key: Text, now: Moment) -> Kept {
  Message { id, put_at, .. } = @lanes[key].first()
  (Blockage { failures, reason, .. }, _) = @blockage_at(@lanes[key], now) else panic("it's blocked")
  Kept {
    key,
    original_id: @original_id(id),
    put_at,
    skipped_at: now,
    failures,
    reason,
    location: none,
  }
}

spec fn Queue.has_just_kept(
  self,
  key: Text,
  id: Int,
  size: RecordSize?,
  at: Moment,
  before: Queue,
) -> Bool {
  not before.state.kept.has(id)
    and @state.keeps(key, before.state.original_id(id), id)
    and @state.kept[id].skipped_at == at
    and @state.kept[id].location?.size == size
}

spec fn Queue.has_only_moved(self, id: Int, before: Queue) -> Bool {
  @state.kept.get(id) is some(kept)
    and before.state.kept.get(id) is some(earlier)
    and kept == Kept { ..earlier, location: kept.location }
    and kept.location?.size == earlier.location?.size
}

spec fn Queue.has_new_record(self, id: Int, before: Queue) -> Bool {
  @state.kept.get(id) is some(kept)
    and if kept.location is some(location) { before.state.segments.is_free_from(location) }
}

pub spec fn Queue.keeps_others(self, id: Int, before: Queue) -> Bool {
  every other: Int {
    other == id or @state.kept.get(other) == before.state.kept.get(other)
  }
}

// Finishes a blocked key's first message, and keeps it. It has no record if `size` is none.
fn Queue.keep_first(edit self, key: Text, size: RecordSize?, at: Moment) {
  proved require not @is_in(key, :fresh)
  spec first_id = (old @state).lanes[key].first().id
  claim @changed_only(key, old self) and @has_finished_first(key, old self)
  claim @keeps_others(first_id, old self) and @has_new_record(first_id, old self)
  claim @has_just_kept(key, first_id, size, at, old self)

  id = @state.lanes[key].first().id
  kept = @state.first_as_kept(key, at)
  proof lanes.last_has_largest_id(@state.lanes[key])
  @finish_first(key)
  @add_kept(id, kept, size)
}

fn Queue.requeue(edit self, key: Text, id: Int, size: RecordSize, at: Moment) {
  claim @changed_only(key, old self) and @has_put(key, old self)
  claim @keeps_others(id, old self) and not @state.kept.has(id)
  claim @state.original_ids.get(@state.last_id) == (old @state).kept[id].original_id

  kept = @remove_kept(id)
  @put(key, size, at)
  @state.original_ids[@state.last_id] = kept.original_id
}

fn Queue.move_kept(edit self, id: Int) {
  claim if fails { identical(self, old self) }
  claim @reused_no_byte(old self) and @keeps_others(id, old self)
  claim if succeeds {
    @has_only_moved(id, old self) and @has_new_record(id, old self)
  }

  if not @state.kept.has(id) { fail Refusal.not_skipped }
  kept = @remove_kept(id)
  @add_kept(id, kept, kept.location?.size)
}

fn Queue.add_kept(edit self, id: Int, kept: Kept, size: RecordSize?) {
  require not @state.kept.has(id)
  proved require @state.is_finished(kept.key, id)
  claim @reused_no_byte(old self) and @keeps_others(id, old self) and @has_new_record(id, old self)
  claim @state.kept.get(id) is some(it)
    and it == Kept { ..kept, location: it.location }
    and it.location?.size == size

  location = if size is some(bytes) { @state.segments.allocate(:skipped, bytes) } else { none }
  @kept_order.add(kept.key, kept.original_id, id)
  @totals.kept_messages += 1
  @totals.kept_bytes += kept.text_size()
  @state.kept[id] = Kept { ..kept, location }
}

fn Queue.remove_kept(edit self, id: Int) -> Kept {
  claim @reused_no_byte(old self) and @keeps_others(id, old self)
  claim (old @state).kept.get(id) == result and not @state.kept.has(id)

  kept = @state.kept.swap_remove(id) else panic("it's kept")
  if kept.location is some(location) { @state.segments.release(location) }
  @kept_order.remove(kept.key, kept.original_id, id)
  @totals.kept_messages -= 1
  @totals.kept_bytes -= kept.text_size()
  kept
}
