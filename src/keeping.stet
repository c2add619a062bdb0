// The queue's rules for the messages that it keeps after a skip.
part of queue

pub fn State.kept_size(self) -> Int {
  claim result == @kept.values().sum(kept => kept.saved_size())

  var total = 0
  for _, kept in @kept { total += kept.saved_size() }
  total
}

// The ids of the messages that were skipped at least `age` ago. An age of 0 means all of them, even
// if the clock has been set back.
pub fn Queue.kept_for(self, age: Duration, now: Moment) -> List<Int> {
  @state.kept.filter_map((id, kept) => if age == 0s or now - kept.skipped_at >= age {
    id
  } else {
    none
  })
}

// The kept messages that have records in each of these segments.
pub fn Queue.kept_in(self, ids: Set<SegmentId>) -> Map<SegmentId, Deque<Message>> {
  var found = Map<SegmentId, Deque<Message>>()
  for id, kept in @state.kept {
    if kept.message(id) is some(message) and ids.has(message.location.segment) {
      found.get_or_insert(message.location.segment, Deque()).push_back(message)
    }
  }

  found
}

// Fails unless that key has a kept message with that id.
fn Queue.check_kept(self, key: Text, id: Int) {
  if not (@state.kept.get(id) is some(kept) and kept.key == key) { fail Refusal.not_skipped }
}

pub fn Queue.check_requeue(self, key: Text, id: Int) {
  @check_kept(key, id)
  if @kept_order.has_earlier(key, @state.kept[id].original_id) { fail Refusal.not_earliest }
}

// The id that an unfinished message first had.
pub fn State.original_id(self, id: Int) -> Int { @original_ids.get(id) else id }

// What a skip would keep of a blocked key's first message, apart from its record.
fn State.first_as_kept(self, key: Text, now: Moment) -> Kept {
  Message { id, put_at, .. } = @lanes[key].first()
  (Blockage { failures, reason, .. }, _) = @blockage_at(@lanes[key], now) else panic("it's blocked")
  Kept {
    key,
    original_id: @original_id(id),
    put_at,
    skipped_at: now,
    failures,
    reason,
    location: none,
  }
}

pub fn Queue.backlog_after_keep(self, key: Text, now: Moment) -> Backlog {
  var backlog = @backlog()
  backlog.messages -= 1
  backlog.kept_size += @state.first_as_kept(key, now).saved_size()
  if @state.lanes[key].messages.size == 1 {
    backlog.keys -= 1
    backlog.key_bytes -= key.size
  }

  backlog
}

pub fn Queue.backlog_after_requeue(self, key: Text, id: Int) -> Backlog {
  var backlog = @backlog_after_put(key)
  backlog.kept_size -= @state.kept[id].saved_size()
  backlog
}

// Finishes a blocked key's first message, and keeps it. It has no record if `size` is none.
fn Queue.keep_first(edit self, key: Text, size: RecordSize?, at: Moment) {
  proved require not @is_in(key, :fresh)

  id = @state.lanes[key].first().id
  kept = @state.first_as_kept(key, at)
  @finish_first(key)
  @add_kept(id, kept, size)
}

fn Queue.requeue(edit self, key: Text, id: Int, size: RecordSize, at: Moment) {
  kept = @remove_kept(id)
  @put(key, size, at)
  @state.original_ids[@state.last_id] = kept.original_id
}

fn Queue.move_kept(edit self, id: Int) {
  if not @state.kept.has(id) { fail Refusal.not_skipped }
  kept = @remove_kept(id)
  @add_kept(id, kept, kept.location?.size)
}

fn Queue.add_kept(edit self, id: Int, take kept: Kept, size: RecordSize?) {
  require not @state.kept.has(id)

  kept.location = if size is some(bytes) { @state.segments.allocate(:skipped, bytes) } else { none }
  @kept_order.add(kept.key, kept.original_id, id)
  @kept_size += kept.saved_size()
  @state.kept[id] = kept
}

fn Queue.remove_kept(edit self, id: Int) -> Kept {
  kept = @state.kept.swap_remove(id) else panic("it's kept")
  if kept.location is some(location) { @state.segments.release(location) }
  @kept_order.remove(kept.key, kept.original_id, id)
  @kept_size -= kept.saved_size()
  kept
}
