// The changes that save a body or a reason. Each checks here that it leaves the reserve, and a body
// that wouldn't is refused, while a reason is cut.
part of store

// Whether this many more bytes would leave the reserve for these totals.
fn Transaction.has_room(edit self, size: Int, totals: Totals) -> Bool {
  needed = size + @changes.size + reserve.size(totals, @head.size + @changes.size)
  @files.free_room(@folder) >= needed
}

// Refuses a record that would use the reserve.
pub fn Transaction.check_room(edit self, record: [u8], totals: Totals) {
  if not @has_room(record.size, totals) and @changes.is_empty() {
    // No tidying follows a refusal, so a killed command's leftovers could otherwise stay for good.
    @discard_leftovers() catch _ {}  // What can't be removed just counts as room that's in use.
    @files = records.Files()
  }

  if not @has_room(record.size, totals) { fail Refusal.disk_full }
}

// Cuts a reason that would use the reserve. `size` and `totals` are as they'd be with all of it.
fn Transaction.fit_reason(edit self, reason: Str, size: Int, totals: Totals) -> Str {
  if @has_room(size, totals) { reason } else { lanes.shorten(reason) }
}

// Fails a delivery.
pub fn Transaction.reject(edit self, receipt: Receipt, now: Moment, reason: Str) {
  whole = Change.reject(receipt, now, reason)
  if reason.size <= lanes.short_reason_size { return @apply(whole) }  // There's nothing to cut.

  // What the journal gains, the reserve does too.
  size = 2 * bytes.encode(whole).size
  fitted = @fit_reason(reason, size, @queue.totals_after_failure(receipt.key, reason))
  @apply(:reject(receipt, now, fitted))
}

// Adds a message, and returns its id. For a requeue, `kept_id` names the kept one that it replaces.
// It's inlined because the call would add 2% to the work of a batch of puts.
pub inline fn Transaction.put(
  edit self,
  key: Text,
  body: Str,
  now: Moment,
  kept_id: Int? = none,
) -> Int {
  claim before records.Files.write(_, _, location, _) {
    (old @queue).state.segments.is_free_from(location)
  }

  claim before records.Files.write(_, _, _, record) {
    record == records.encode((old @queue).state.last_id + 1, key, body)[..]
  }

  claim before records.Files.write(_, _, _, written) {
    Transaction.check_room(record: written) returned _
  }

  claim if succeeds { records.Files.write returned _ }

  new_id = @queue.state.last_id + 1
  record = records.encode(new_id, key, body)
  @check_room(record, @queue.totals_after_put(key, kept_id))
  @avoid_lost_segment(@queue.state.lanes.get(key)?.place else :main)
  @apply(match kept_id {
    none => :put(key, record.size, now)
    some(id) => :requeue(key, id, record.size, now)
  })

  @files.write(@folder, @queue.state.lanes[key].last().location, record)
  new_id
}

// Whether an operator can change this message, once the leases that are over have been ended.
fn is_offender(queue: Queue, key: Text, id: Int, now: Moment) -> Bool {
  claim result == (queue.unfinished(key).first() == id and has_failed(queue, key, now))

  lane = queue.state.lanes.get(key) else return false
  lane.first().id == id and lane.is_blocked_at(now) and not lane.is_out_at(now)
}

// It finds its room before any lease is ended, so that that refusal changes nothing. A replacement
// that's going to be refused for another reason needs no room.
pub fn Transaction.replace(edit self, key: Text, id: Int, body: Str, now: Moment) {
  spec start = old @queue
  claim has_same_messages(start, @queue) and honors_leases(start, @queue, now)
  claim if succeeds {
    start.unfinished(key).first() == id and has_failed(start, key, now)
  }

  claim if fails Refusal.disk_full { @is_as_it_was(old self) }

  claim before records.Files.write(_, _, location, _) {
    (old @queue).state.segments.is_free_from(location)
  }

  claim before records.Files.write(_, _, _, record) { record == records.encode(id, key, body)[..] }
  claim before records.Files.write(_, _, _, written) {
    Transaction.check_room(record: written) returned _
  }

  claim if succeeds { records.Files.write returned _ }

  record = records.encode(id, key, body)
  if is_offender(@queue, key, id, now) { @check_room(record, @queue.totals) }

  @pass_time(now)
  if @queue.state.lanes.get(key)?.place is some(place) { @avoid_lost_segment(place) }
  @apply(:replace(key, id, record.size))
  @files.write(@folder, @queue.state.lanes[key].first().location, record)
}

// A plain skip. Like a replace, it finds its room before any lease is ended.
pub fn Transaction.skip_and_keep(edit self, key: Text, id: Int, now: Moment) {
  spec start = old @queue
  claim honors_leases(start, @queue, now)
  claim if fails Refusal(_) { has_same_messages(start, @queue) }
  claim if succeeds {
    has_failed(start, key, now)
      and start.unfinished(key) == [id] + @queue.unfinished(key)
      and leaves_other_keys(start, @queue, key)
      and @queue.keeps_others(id, start)
      and @queue.state.kept.get(id) is some(kept)
      and kept.key == key
      and kept.skipped_at == now
  }

  claim if fails Refusal.disk_full { @is_as_it_was(old self) }
  claim before records.Files.write(_, _, _, written) {
    Transaction.check_room(record: written) returned _
  }

  // A body is never given up for lost unless it has been looked for.
  claim if succeeds { Transaction.body_noting_damage returned _ }

  var record: List<u8>? = none, is_reason_cut = false
  if is_offender(@queue, key, id, now) {
    body = @body_noting_damage(key, @queue.state.lanes[key].first())
    record = body.map(text => records.encode(id, key, text))
    reason = @queue.state.first_as_kept(key, now).reason
    @check_room(record else [], @queue.totals_after_keep(key, lanes.shorten(reason)))

    fitted = @fit_reason(reason, record?.size else 0, @queue.totals_after_keep(key, reason))
    is_reason_cut = fitted != reason
  }

  @pass_time(now)
  if is_reason_cut { @apply(:shorten_reason(key)) }
  @keep_record(key, id, record, now)
}

// There's no record if the message's body is lost.
fn Transaction.keep_record(edit self, key: Text, id: Int, record: List<u8>?, now: Moment) {
  proved require if record is some(it) { checksums.verified(it) is not none }
  claim before records.Files.write(_, _, location, _) {
    (old @queue).state.segments.is_free_from(location)
  }

  claim before records.Files.write(_, _, _, written) { record is some(it) and written == it[..] }
  claim if succeeds and record is not none { records.Files.write returned _ }

  saved = record else return @apply(:skip_and_keep(key, id, none, now))
  @avoid_lost_segment(:skipped)
  @apply(:skip_and_keep(key, id, saved.size, now))
  @files.write(@folder, @queue.state.kept[id].location else panic("it has a body"), saved)
}
