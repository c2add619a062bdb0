// The queue's rules for the messages that it keeps after a skip.
part of queue

// The ids of the messages that were skipped at least `age` ago. An age of 0 means all of them, even
// if the clock has been set back.
pub fn Queue.kept_for(self, age: Duration, now: Moment) -> List<Int> {
  @state.kept.filter_map((id, kept) => if age == 0s or now - kept.skipped_at >= age {
    id
  } else {
    none
  })
}

// Fails unless that key has a kept message with that id.
fn Queue.check_kept(self, key: Text, id: Int) {
  if not (@state.kept.get(id) is some(kept) and kept.key == key) { fail Refusal.not_skipped }
}

// Finishes a blocked key's first message, and keeps it. It has no record if `size` is none.
fn Queue.keep_first(edit self, key: Text, size: RecordSize?, at: Moment) {
  proved require not @is_in(key, :fresh)

  Message { id, put_at, .. } = @state.lanes[key].first()
  Blockage { failures, reason, .. } = @state.lanes[key].blockage else panic("it's blocked")
  kept = Kept { key, original_id: id, put_at, skipped_at: at, failures, reason, location: none }
  @finish_first(key)
  @add_kept(id, kept, size)
}

fn Queue.add_kept(edit self, id: Int, take kept: Kept, size: RecordSize?) {
  require not @state.kept.has(id)

  kept.location = if size is some(bytes) { @state.segments.allocate(:skipped, bytes) } else { none }
  @kept_order.add(kept.key, kept.original_id, id)
  @state.kept[id] = kept
}

fn Queue.remove_kept(edit self, id: Int) -> Kept {
  kept = @state.kept.swap_remove(id) else panic("it's kept")
  if kept.location is some(location) { @state.segments.release(location) }
  @kept_order.remove(kept.key, kept.original_id, id)
  kept
}
