// A queue in a folder. Any number of processes may use it, and they take turns by locking the
// folder for each transaction.
import bytes
import io
import ./checksums
import ./journal { Head, Version }
import ./lanes { Message }
import ./layout
import ./locking
import ./queue { Change, Queue, Receipt, Refusal, Settings, Totals }
import ./records
import ./reserve
import ./segments { Place, SegmentId }
import ./setbacks { Setbacks, Wait }
import ./survey { Depth, Obstacle, Survey }

// The folder has this file, which is a queue's or is named like one.
pub data AlreadyExists { name: Text }

pub fn create(path: Path, settings: Settings) {
  folder = io.Folder.open_or_create(path)
  _lock = locking.lock_in_turn(folder)

  if folder.exists(layout.head_name) {
    folder.sync()  // The run that created it may not have got this far.
    fail AlreadyExists { name: layout.head_name }
  }

  // A new queue would delete these, which are a damaged queue's or someone else's.
  for name in folder.list_names() {
    if layout.is_deleted_if_unused(name) and not journal.is_left_by_create(folder, name) {
      fail AlreadyExists { name }
    }
  }

  journal.create(folder, settings)
}

// `known` saves reading the whole journal again for each transaction.
pub type Store { folder: io.Folder, known: Version? = none }

pub fn Store.open(path: Path) -> Store { Store { folder: io.Folder.open_to_edit(path) } }

// Runs `work` on the latest state, and commits what it changed. If anything fails, the state in
// memory is dropped, since it may be ahead of the files.
pub fn Store.transact<E>(edit self, work: fn(edit Transaction) fails E) {
  var warnings = List<Text>()
  @transact_locked(edit warnings, work) catch io.Error(error) {
    print_warnings(warnings)
    fail error
  }

  print_warnings(warnings)
}

fn print_warnings(warnings: [Text]) {
  for warning in warnings { io.print_error("keyq: warning: {warning}") }
}

fn Store.transact_locked<E>(
  edit self,
  edit warnings: List<Text>,
  work: fn(edit Transaction) fails E,
) {
  // Whoever is at the other end of a stream could keep the lock held for good.
  claim never uses Stdin
  claim never uses Stdout
  claim never uses Stderr

  _lock = locking.lock_in_turn(@folder)
  var transaction = begin(@folder, @known.take()), has_changed = false
  {
    work(edit transaction)
    has_changed = transaction.has_changes()
    if has_changed { transaction.commit() }
  } catch io.Error(error) {
    give_back_room(@folder, error, edit warnings)
    fail error
  }

  // The work is saved, so a failure here mustn't be reported as its failure.
  {
    if has_changed { transaction.tidy(edit warnings) }
    transaction.save_setbacks()
  } catch error {
    warnings.push(warning_for("{error}"))
    give_back_room(@folder, error, edit warnings, was_tidying: true)
    return
  }

  @known = Version { head: transaction.head, queue: take transaction.queue }
}

fn warning_for(why: Str) -> Text { "tidying up is put off: {why}" }

fn begin(folder: io.Folder, take known: Version?) -> Transaction {
  last_seen = known?.head
  Version { head, queue } = journal.read_latest(folder, known)

  // Whoever saved that head may have been stopped before it was durable. Nothing may be reported or
  // deleted on the strength of a commit that a power cut could still undo.
  if head != last_seen { folder.sync() }

  Transaction { folder, head, queue, setbacks: head.setbacks }
}

// A write that filled the disk would leave no room for the acknowledgements that can free some.
fn give_back_room(
  folder: io.Folder,
  cause: io.Error,
  edit warnings: List<Text>,
  was_tidying: Bool = false,
) {
  if cause.reason is not :full { return }
  failed_at = Clock.now()
  {
    var transaction = begin(folder, none)
    transaction.discard_leftovers()
    if was_tidying {
      transaction.setbacks.put_off(:every_job, Wait(folder, failed_at, lost: none))
    }

    transaction.save_setbacks() catch _ {}  // Then the next change just tries again.
  } catch _ {
    warnings.push("what was partly written couldn't be removed")
  }
}

pub type Transaction {
  folder: read io.Folder,
  head: Head,
  pub readonly queue: Queue,
  changes: List<u8> = [],  // those that aren't committed yet, as the journal will have them
  setbacks: Setbacks,      // as the next head will have them
  newly_blocked: Set<Text> = Set(),
  files: records.Files = records.Files(),
}

pub spec fn Transaction.is_as_it_was(self, before: Transaction) -> Bool {
  identical(@queue, before.queue) and @changes == before.changes
}

pub spec fn Transaction.has_only_looked(self, before: Transaction) -> Bool {
  @is_as_it_was(before) and identical(@setbacks, before.setbacks)
}

// Makes a change. One that needs a record written has a method of its own, which calls this.
pub fn Transaction.apply(edit self, change: Change) {
  // The bound on how long a ready key waits rests on this.
  proved require if change is :offer(key, _) { @queue.next_key() == key }

  if change is :reject(receipt, _, _) and @queue.state.lanes.get(receipt.key)?.blockage is none {
    _ = @newly_blocked.add(receipt.key)
  }

  @queue.apply(change)
  bytes.encode_to(change, edit @changes)
}

pub fn Transaction.has_changes(self) -> Bool { not @changes.is_empty() }

// Whether it's time to commit, since the reserve has no room for many more changes at once.
pub fn Transaction.is_large(self) -> Bool { @changes.size >= reserve.large_commit }

fn Transaction.seal(edit self, place: Place) {
  change: Change = match place {
    :main => :seal_main
    :parked => :seal_parked
    :skipped => :seal_skipped
  }

  @apply(change) catch _ { panic("sealing is never refused") }
}

// Has the place's next record start a new segment, if the file that it would go in is lost or
// damaged. A backup that's put in its place wouldn't have that record.
fn Transaction.avoid_lost_segment(edit self, place: Place) {
  id = @queue.state.segments.growing(place) else return
  if @setbacks.is_suspect(id) { return @seal(place) }
  if @files.is_adding_to(id) { return }
  if not records.can_grow(@folder, id, @queue.state.segments.in_use[id].size) { @seal(place) }
}

// Whether this many more bytes would leave the reserve for these totals.
pub fn Transaction.has_room(edit self, size: Int, totals: Totals) -> Bool {
  needed = size + @changes.size + reserve.size(totals, @head.size + @changes.size)
  @files.free_room(@folder) >= needed
}

// Refuses a record that would use the reserve.
pub fn Transaction.check_room(edit self, record: [u8], totals: Totals) {
  if not @has_room(record.size, totals) and @changes.is_empty() {
    // No tidying follows a refusal, so a killed command's leftovers could otherwise stay for good.
    @discard_leftovers() catch _ {}  // What can't be removed just counts as room that's in use.
    @files = records.Files()
  }

  if not @has_room(record.size, totals) { fail Refusal.disk_full }
}

// Fails a delivery. A long reason is shortened if it would use the reserve.
pub fn Transaction.reject(edit self, receipt: Receipt, now: Moment, reason: Str) {
  whole = Change.reject(receipt, now, reason)
  if reason.size <= lanes.short_reason_size { return @apply(whole) }

  // What the journal gains, the reserve does too.
  needed = 2 * bytes.encode(whole).size
  fits = @has_room(needed, @queue.totals_after_failure(receipt.key, reason))
  @apply(if fits { whole } else { :reject(receipt, now, lanes.shorten(reason)) })
}

// Returns the new message's id.
pub fn Transaction.put(edit self, key: Text, body: Str, now: Moment) -> Int {
  claim before records.Files.write(_, _, location, _) {
    (old @queue).state.segments.is_free_from(location)
  }

  claim before records.Files.write(_, _, _, record) {
    record == records.encode((old @queue).state.last_id + 1, key, body)[..]
  }

  claim before records.Files.write(_, _, _, written) {
    Transaction.check_room(record: written) returned _
  }

  claim if succeeds { records.Files.write returned _ }

  id = @queue.state.last_id + 1
  record = records.encode(id, key, body)
  @check_room(record, @queue.totals_after_put(key))
  @avoid_lost_segment(@queue.state.lanes.get(key)?.place else :main)
  @apply(:put(key, record.size, now))
  @files.write(@folder, @queue.state.lanes[key].last().location, record)
  id
}

pub fn Transaction.replace(edit self, key: Text, id: Int, body: Str) {
  claim before records.Files.write(_, _, location, _) {
    (old @queue).state.segments.is_free_from(location)
  }

  claim before records.Files.write(_, _, _, record) { record == records.encode(id, key, body)[..] }
  claim if succeeds { records.Files.write returned _ }

  if @queue.state.lanes.get(key)?.place is some(place) { @avoid_lost_segment(place) }
  record = records.encode(id, key, body)
  @apply(:replace(key, id, record.size))
  @files.write(@folder, @queue.state.lanes[key].first().location, record)
}

// Skips a message and keeps it. There's no record if its body is lost.
pub fn Transaction.keep(edit self, key: Text, id: Int, record: List<u8>?, now: Moment) {
  proved require if record is some(it) { checksums.verified(it) is not none }
  claim before records.Files.write(_, _, location, _) {
    (old @queue).state.segments.is_free_from(location)
  }

  claim before records.Files.write(_, _, _, written) { record is some(it) and written == it[..] }
  claim if succeeds and record is not none { records.Files.write returned _ }

  saved = record else return @apply(:skip_and_keep(key, id, none, now))
  @avoid_lost_segment(:skipped)
  @apply(:skip_and_keep(key, id, saved.size, now))
  @files.write(@folder, @queue.state.kept[id].location else panic("it has a body"), saved)
}

// Puts a kept message again with this body, and returns its new id.
pub fn Transaction.requeue(edit self, key: Text, id: Int, body: Str, now: Moment) -> Int {
  claim before records.Files.write(_, _, location, _) {
    (old @queue).state.segments.is_free_from(location)
  }

  claim before records.Files.write(_, _, _, record) {
    record == records.encode((old @queue).state.last_id + 1, key, body)[..]
  }

  claim before records.Files.write(_, _, _, written) {
    Transaction.check_room(record: written) returned _
  }

  claim if succeeds { records.Files.write returned _ }

  new_id = @queue.state.last_id + 1
  record = records.encode(new_id, key, body)
  @check_room(record, @queue.totals_after_requeue(key, id))
  @avoid_lost_segment(@queue.state.lanes.get(key)?.place else :main)
  @apply(:requeue(key, id, record.size, now))
  @files.write(@folder, @queue.state.lanes[key].last().location, record)
  new_id
}

pub fn Transaction.kept_body_noting_damage(edit self, id: Int) -> Text? {
  kept = @queue.state.kept[id]
  @body_noting_damage(kept.key, try kept.message(id))
}

// Returns none if the message's record is damaged or missing. A segment where it meets damage gets
// no more records.
pub fn Transaction.body_noting_damage(edit self, key: Text, message: Message) -> Text? {
  saved = @files.read(@folder, message.location) catch error {
    @setbacks.suspect(message.location.segment)
    fail error
  }

  body = records.body_in(try saved, message.id, key)
  if body is none { @setbacks.suspect(message.location.segment) }
  body
}

// The same for a report, which mustn't change what happens next.
pub fn Transaction.body_leaving_no_trace(edit self, key: Text, message: Message) -> Text? {
  records.body_in(try @files.read(@folder, message.location), message.id, key)
}

pub fn Transaction.has_file(self, id: SegmentId) -> Bool { @folder.exists(layout.segment_name(id)) }

fn Transaction.commit(edit self) {
  // The journal never names a record that a power cut could lose.
  claim before journal.append(_, _, _) { records.Files.sync returned _ }
  claim if succeeds { journal.append returned _ }

  @files.sync()
  @setbacks.refresh(@folder, @queue.state.segments)
  @head = journal.append(@folder, Head { ..@head, setbacks: @setbacks }, @changes)
  @changes.clear()
}

// Commits in another way, by starting a new journal from the whole state.
fn Transaction.checkpoint(edit self) {
  claim before journal.start(_, _, _) { records.Files.sync returned _ }

  @files.sync()
  @head = journal.start(@folder, @head.generation + 1, @queue, @setbacks)
  @changes.clear()
}

// Saves those that no commit has, as when a refused request has met damage.
fn Transaction.save_setbacks(edit self) {
  if @setbacks == @head.setbacks { return }
  @head.setbacks = @setbacks
  journal.save_head(@folder, @head)
}

// The work that follows a commit. Each part is a commit of its own, so that a backlog with no room
// to be copied can't stop other keys' messages.
fn Transaction.tidy(edit self, edit warnings: List<Text>) {
  @remove_unused_files()
  if @setbacks.is_waiting(:every_job) { return }

  if @head.needs_checkpoint(@queue) {
    @checkpoint()
    @remove_unused_files()
  }

  @park_blocked_keys(edit warnings)
  if @queue.state.segments.needs_repacking(:parked) and not @setbacks.is_waiting(:parked_repack) {
    @repack(edit warnings)
  }

  // On a disk that's nearly full, each round frees room for the next.
  is_waiting = @setbacks.is_waiting(:kept_repack)
  while @queue.state.segments.needs_repacking(:skipped) {
    @repack_kept(edit warnings, is_waiting)
    if @changes.is_empty() { return }
    @commit()
    @remove_unused_files()
  }
}

fn Transaction.new_survey(self) -> Survey {
  Survey(@folder, reserve.size(@queue.totals, @head.size), @queue.state.settings.segment_size)
}

// While parking waits, a key that has just been blocked still gets one try.
fn Transaction.keys_to_try(self) -> List<Text> {
  if not @setbacks.is_waiting(:parking) { return @queue.keys_to_park() }
  @newly_blocked.keys().filter(key => {
    @queue.state.lanes.get(key) is some(lane)
      and lane.needs_parking()
      and not @setbacks.has_tried(key)
  })
}

// A key that can't be parked stays in the main log for now, and the others go without it.
fn Transaction.park_blocked_keys(edit self, edit warnings: List<Text>) {
  keys = @keys_to_try()
  if keys.is_empty() { return }

  var survey = @new_survey()
  for key in keys {
    lane = @queue.state.lanes[key]
    survey.admit(@folder, edit @setbacks, lane.messages, _ => key) catch obstacle {
      if not @setbacks.is_waiting(:parking) {
        why = "the key of message {lane.first().id} can't be parked: {obstacle.describe()}"
        warnings.push(warning_for(why))
        @setbacks.put_off(:parking, survey.wait_for(@folder, obstacle))
      }

      @setbacks.note_tried(key)
      continue
    }

    @park(key)
  }

  if @changes.is_empty() { return }
  @commit()
  @remove_unused_files()
}

// Copies every parked message to new segments, which frees all the old ones. If a key were left
// out, its segments could call for another repack after every change.
fn Transaction.repack(edit self, edit warnings: List<Text>) {
  // No key's records are all read until it's clear that no other has a known obstacle.
  for depth in [Depth.suspects, :everything] {
    var survey = @new_survey()
    for key, lane in @queue.state.lanes {
      if lane.place != :parked { continue }
      survey.admit(@folder, edit @setbacks, lane.messages, depth, _ => key) catch obstacle {
        warnings.push(warning_for("the parked segments can't be repacked: {obstacle.describe()}"))
        return @setbacks.put_off(:parked_repack, survey.wait_for(@folder, obstacle))
      }
    }
  }

  keys = @queue.state.lanes.keys().filter(key => @queue.state.lanes[key].place == :parked)
  @seal(:parked)
  for key in keys { @park(key) }
  @checkpoint()  // Replaying the moves would slow down every later start.
  @remove_unused_files()
}

fn Transaction.park(edit self, key: Text) {
  claim before records.Files.write(_, _, location, _) {
    (old @queue).state.segments.is_free_from(location)
  }

  // The old records are given up once this is committed, so nothing may stand in for one.
  claim before records.Files.write(_, _, _, record) {
    last records.Files.read returned found and found is some(saved) and saved[..] == record
  }

  @avoid_lost_segment(:parked)
  originals = copy @queue.state.lanes[key].messages
  @apply(:park(key)) catch _ { panic("a blocked or parked key can be parked") }

  for at, original in originals {
    record = @record_to_copy(key, original)
    @files.write(@folder, @queue.state.lanes[key].messages[at].location, record)
  }
}

// A survey has just found it intact, so it fails only if the file has changed since.
fn Transaction.record_to_copy(edit self, key: Str, message: Message) -> List<u8> {
  found = @files.read(@folder, message.location)
  if take found is some(record) and records.is_intact(record, message.id, key) { return record }
  fail @folder.error(layout.segment_name(message.location.segment), :changed)
}

// Empties the sparse segments of kept messages, as far as it can. Nothing ever has to finish a kept
// message, so waiting for a segment that's lost could hold the others' room for good.
// If `is_waiting`, it has lately met such segments, and passes over them without looking.
fn Transaction.repack_kept(edit self, edit warnings: List<Text>, is_waiting: Bool) {
  var survey = @new_survey(), chosen = Set<SegmentId>(), lacks_room = false
  for id, segment in @queue.state.segments.in_use {
    if id.place != :skipped or not segment.is_sparse() { continue }
    if is_waiting and @setbacks.is_suspect(id) { continue }
    match survey.obstacle_to(@folder, id, segment) {
      none => _ = chosen.add(id)
      some(:no_room) => lacks_room = true
      some(loss) => {
        @setbacks.suspect(id)
        @setbacks.put_off(:kept_repack, survey.wait_for(@folder, loss))
      }
    }
  }

  if chosen.is_empty() {
    if lacks_room and not is_waiting {
      warnings.push(
        warning_for("the skipped segments can't be repacked: {Obstacle.no_room.describe()}")
      )
      @setbacks.put_off(:kept_repack, survey.wait_for(@folder, :no_room))
    }

    return
  }

  for _, messages in @queue.kept_in(chosen) {
    survey.admit(
      @folder,
      edit @setbacks,
      messages,
      id => @queue.state.kept[id].key,
    ) catch obstacle {
      @setbacks.put_off(:kept_repack, survey.wait_for(@folder, obstacle))
      continue
    }

    if @changes.is_empty() { @seal(:skipped) }
    for message in messages { @move_kept(message) }
  }
}

fn Transaction.move_kept(edit self, message: Message) {
  claim before records.Files.write(_, _, location, _) {
    (old @queue).state.segments.is_free_from(location)
  }

  claim before records.Files.write(_, _, _, record) {
    last records.Files.read returned found and found is some(saved) and saved[..] == record
  }

  record = @record_to_copy(@queue.state.kept[message.id].key, message)
  @apply(:move_kept(message.id)) catch _ { panic("a kept message can be moved") }
  @files.write(@folder, @queue.state.kept[message.id].location else panic("it has a body"), record)
}

fn Transaction.remove_unused_files(self) {
  require @changes.is_empty()  // Until they're committed, the saved state may need more files.
  claim before io.Folder.remove(_, removed, _) {
    layout.is_deleted_if_unused(removed)
      and removed != layout.head_name
      and removed != layout.journal_name(@head.generation)
      and every id, _ in @queue.state.segments.in_use { removed != layout.segment_name(id) }
  }

  var needed = Set.of(@queue.state.segments.in_use.map((id, _) => layout.segment_name(id)))
  _ = needed.add(layout.journal_name(@head.generation))
  for name in @folder.list_names() {
    if layout.is_deleted_if_unused(name) and not needed.has(name) {
      @folder.remove(name, durable: false)
    }
  }
}

fn Transaction.discard_leftovers(self) {
  @remove_unused_files()
  layout.cut_to(@folder, layout.journal_name(@head.generation), @head.size)
  for id, segment in @queue.state.segments.in_use {
    layout.cut_to(@folder, layout.segment_name(id), segment.size)
  }
}
