// The changes that save a body or a reason, and so have to find room on the disk.
part of store

// Whether this many more bytes would leave the reserve for these totals.
pub fn Transaction.has_room(edit self, size: Int, totals: Totals) -> Bool {
  needed = size + @changes.size + reserve.size(totals, @head.size + @changes.size)
  @files.free_room(@folder) >= needed
}

// Refuses a record that would use the reserve.
pub fn Transaction.check_room(edit self, record: [u8], totals: Totals) {
  if not @has_room(record.size, totals) and @changes.is_empty() {
    // No tidying follows a refusal, so a killed command's leftovers could otherwise stay for good.
    @discard_leftovers() catch _ {}  // What can't be removed just counts as room that's in use.
    @files = records.Files()
  }

  if not @has_room(record.size, totals) { fail Refusal.disk_full }
}

// Fails a delivery. A long reason is shortened if it would use the reserve.
pub fn Transaction.reject(edit self, receipt: Receipt, now: Moment, reason: Str) {
  whole = Change.reject(receipt, now, reason)
  if reason.size <= lanes.short_reason_size { return @apply(whole) }

  // What the journal gains, the reserve does too.
  needed = 2 * bytes.encode(whole).size
  fits = @has_room(needed, @queue.totals_after_failure(receipt.key, reason))
  @apply(if fits { whole } else { :reject(receipt, now, lanes.shorten(reason)) })
}

// Returns the new message's id.
pub fn Transaction.put(edit self, key: Text, body: Str, now: Moment) -> Int {
  claim before records.Files.write(_, _, location, _) {
    (old @queue).state.segments.is_free_from(location)
  }

  claim before records.Files.write(_, _, _, record) {
    record == records.encode((old @queue).state.last_id + 1, key, body)[..]
  }

  claim before records.Files.write(_, _, _, written) {
    Transaction.check_room(record: written) returned _
  }

  claim if succeeds { records.Files.write returned _ }

  id = @queue.state.last_id + 1
  record = records.encode(id, key, body)
  @check_room(record, @queue.totals_after_put(key))
  @avoid_lost_segment(@queue.state.lanes.get(key)?.place else :main)
  @apply(:put(key, record.size, now))
  @files.write(@folder, @queue.state.lanes[key].last().location, record)
  id
}

pub fn Transaction.replace(edit self, key: Text, id: Int, body: Str) {
  claim before records.Files.write(_, _, location, _) {
    (old @queue).state.segments.is_free_from(location)
  }

  claim before records.Files.write(_, _, _, record) { record == records.encode(id, key, body)[..] }
  claim if succeeds { records.Files.write returned _ }

  if @queue.state.lanes.get(key)?.place is some(place) { @avoid_lost_segment(place) }
  record = records.encode(id, key, body)
  @apply(:replace(key, id, record.size))
  @files.write(@folder, @queue.state.lanes[key].first().location, record)
}

// Skips a message and keeps it. There's no record if its body is lost.
pub fn Transaction.keep(edit self, key: Text, id: Int, record: List<u8>?, now: Moment) {
  proved require if record is some(it) { checksums.verified(it) is not none }
  claim before records.Files.write(_, _, location, _) {
    (old @queue).state.segments.is_free_from(location)
  }

  claim before records.Files.write(_, _, _, written) { record is some(it) and written == it[..] }
  claim if succeeds and record is not none { records.Files.write returned _ }

  saved = record else return @apply(:skip_and_keep(key, id, none, now))
  @avoid_lost_segment(:skipped)
  @apply(:skip_and_keep(key, id, saved.size, now))
  @files.write(@folder, @queue.state.kept[id].location else panic("it has a body"), saved)
}

// Puts a kept message again with this body, and returns its new id.
pub fn Transaction.requeue(edit self, key: Text, id: Int, body: Str, now: Moment) -> Int {
  claim before records.Files.write(_, _, location, _) {
    (old @queue).state.segments.is_free_from(location)
  }

  claim before records.Files.write(_, _, _, record) {
    record == records.encode((old @queue).state.last_id + 1, key, body)[..]
  }

  claim before records.Files.write(_, _, _, written) {
    Transaction.check_room(record: written) returned _
  }

  claim if succeeds { records.Files.write returned _ }

  new_id = @queue.state.last_id + 1
  record = records.encode(new_id, key, body)
  @check_room(record, @queue.totals_after_requeue(key, id))
  @avoid_lost_segment(@queue.state.lanes.get(key)?.place else :main)
  @apply(:requeue(key, id, record.size, now))
  @files.write(@folder, @queue.state.lanes[key].last().location, record)
  new_id
}
