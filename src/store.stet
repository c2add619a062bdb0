// A queue in a folder. Any number of processes may use it, and they take turns by locking the
// folder for each transaction. This file begins and commits transactions.
part tidying, writing

import bytes
import io
import ./checksums
import ./journal { Head, Version }
import ./lanes { Message }
import ./layout
import ./locking
import ./outcomes {
  has_failed, has_same_kept, has_same_messages, honors_leases, is_undisturbed, leaves_other_keys,
  only_time_passed,
}
import ./queue { Change, Queue, Receipt, Refusal, Settings, Totals }
import ./records
import ./reserve
import ./segments { Address, Place, SegmentId }
import ./setbacks { Job, Setbacks, Wait }
import ./survey { Depth, Obstacle, Survey }

// The folder has this file, which is a queue's or is named like one.
pub data AlreadyExists { name: Text }

pub fn create(path: Path, settings: Settings) {
  folder = io.Folder.open_or_create(path)
  _lock = locking.lock_in_turn(folder)

  if folder.exists(layout.head_name) {
    folder.sync()  // The run that created it may not have got this far.
    fail AlreadyExists { name: layout.head_name }
  }

  // A new queue would delete these, which are a damaged queue's or someone else's.
  for name in folder.list_names() {
    if layout.is_deleted_if_unused(name) and not journal.is_left_by_create(folder, name) {
      fail AlreadyExists { name }
    }
  }

  journal.create(folder, settings)
}

// `known` saves reading the whole journal again for each transaction.
pub type Store { folder: io.Folder, known: Version? = none }

pub fn Store.open(path: Path) -> Store { Store { folder: io.Folder.open_to_edit(path) } }

// Runs `work` on the latest state, and commits what it changed. If anything fails, the state in
// memory is dropped, since it may be ahead of the files.
pub fn Store.transact<E>(edit self, work: fn(edit Transaction) fails E) {
  var warnings = List<Text>()
  @transact_locked(edit warnings, work) catch io.Error(error) {
    print_warnings(warnings)
    fail error
  }

  print_warnings(warnings)
}

fn print_warnings(warnings: [Text]) {
  for warning in warnings { io.print_error("keyq: warning: {warning}") }
}

fn Store.transact_locked<E>(
  edit self,
  edit warnings: List<Text>,
  work: fn(edit Transaction) fails E,
) {
  // Whoever is at the other end of a stream could keep the lock held for good.
  claim never uses Stdin
  claim never uses Stdout
  claim never uses Stderr

  _lock = locking.lock_in_turn(@folder)
  var transaction = begin(@folder, @known.take()), has_changed = false
  {
    work(edit transaction)
    has_changed = transaction.has_changes()
    if has_changed { transaction.commit() }
  } catch io.Error(error) {
    if error.reason is :full { _ = give_back_room(@folder, edit warnings) }
    fail error
  }

  // The work is saved, so a failure here mustn't be reported as its failure.
  {
    if has_changed { transaction.tidy(edit warnings) }
    transaction.save_setbacks()
  } catch error {
    warnings.push(warning_for("{error}"))
    if error.reason is :full { put_off_every_job(@folder, edit warnings) }
    return
  }

  @known = Version { head: transaction.head, queue: take transaction.queue }
}

fn begin(folder: io.Folder, take known: Version?) -> Transaction {
  last_seen = known?.head
  Version { head, queue } = journal.read_latest(folder, known)

  // Whoever saved that head may have been stopped before it was durable. Nothing may be reported or
  // deleted on the strength of a commit that a power cut could still undo.
  if head != last_seen { folder.sync() }

  Transaction { folder, head, queue, setbacks: head.setbacks }
}

// A write that filled the disk would leave no room for the acknowledgements that can free some.
// Returns a new transaction, unless this has failed too.
fn give_back_room(folder: io.Folder, edit warnings: List<Text>) -> Transaction? {
  {
    transaction = begin(folder, none)
    transaction.discard_leftovers()
    transaction
  } catch _ {
    warnings.push("what was partly written couldn't be removed")
    none
  }
}

pub type Transaction {
  folder: read io.Folder,
  head: Head,
  pub readonly queue: Queue,
  changes: List<u8> = [],  // those that aren't committed yet, as the journal will have them
  setbacks: Setbacks,      // as the next head will have them
  newly_blocked: Set<Text> = Set(),
  files: records.Files = records.Files(),
}

pub spec fn Transaction.is_as_it_was(self, before: Transaction) -> Bool {
  identical(@queue, before.queue) and @changes == before.changes
}

pub spec fn Transaction.has_only_looked(self, before: Transaction) -> Bool {
  @is_as_it_was(before) and identical(@setbacks, before.setbacks)
}

// Makes a change. One that needs a record written has a method of its own, which calls this.
pub fn Transaction.apply(edit self, change: Change) {
  // The bound on how long a ready key waits rests on this.
  proved require if change is :offer(key, _) { @queue.next_key() == key }

  if change is :reject(receipt, _, _) and @queue.state.lanes.get(receipt.key)?.blockage is none {
    _ = @newly_blocked.add(receipt.key)
  }

  @queue.apply(change)
  bytes.encode_to(change, edit @changes)
}

// Ends the leases and the delays that are over. A worker's own answer doesn't come through here, so
// a late one still counts if nobody has needed the message meanwhile.
pub fn Transaction.pass_time(edit self, now: Moment) {
  claim succeeds and @queue.due_change(now) is none
  claim has_same_kept(old @queue, @queue)
  claim only_time_passed(old @queue, @queue, now)
  claim every key: Text {
    has_failed(@queue, key, now) == has_failed(old @queue, key, now)
  }

  claim is_undisturbed(old @queue, @queue, now)

  // So a record that's written afterward still goes where nothing has been.
  claim every address: Address {
    @queue.state.segments.spent(address) >= (old @queue).state.segments.spent(address)
  }

  spec start = @queue
  while @queue.due_change(now) is some(change) {
    invariant is_undisturbed(start, @queue, now)
    invariant every key: Text {
      if @queue.is_in(key, :out) { @queue.stage(key) == start.stage(key) }
    }

    @apply(change)
  }
}

pub fn Transaction.has_changes(self) -> Bool { not @changes.is_empty() }

// Whether it's time to commit, since the reserve has no room for many more changes at once.
pub fn Transaction.is_large(self) -> Bool { @changes.size >= reserve.large_commit }

fn Transaction.seal(edit self, place: Place) {
  change: Change = match place {
    :main => :seal_main
    :parked => :seal_parked
    :skipped => :seal_skipped
  }

  @apply(change) catch _ { panic("sealing is never refused") }
}

// Has the place's next record start a new segment, if the file that it would go in is lost or
// damaged. A backup that's put in its place wouldn't have that record.
fn Transaction.avoid_lost_segment(edit self, place: Place) {
  id = @queue.state.segments.growing(place) else return
  if @setbacks.is_suspect(id) { return @seal(place) }
  if @files.is_adding_to(id) { return }
  if not records.can_grow(@folder, id, @queue.state.segments.in_use[id].size) { @seal(place) }
}

pub fn Transaction.kept_body_noting_damage(edit self, id: Int) -> Text? {
  kept = @queue.state.kept[id]
  @body_noting_damage(kept.key, try kept.message(id))
}

// Returns none if the message's record is damaged or missing. A segment where it meets damage gets
// no more records.
pub fn Transaction.body_noting_damage(edit self, key: Text, message: Message) -> Text? {
  saved = @files.read(@folder, message.location) catch error {
    @setbacks.suspect(message.location.segment)
    fail error
  }

  body = records.body_in(try saved, message.id, key)
  if body is none { @setbacks.suspect(message.location.segment) }
  body
}

// The same for a report, which mustn't change what happens next.
pub fn Transaction.body_leaving_no_trace(edit self, key: Text, message: Message) -> Text? {
  records.body_in(try @files.read(@folder, message.location), message.id, key)
}

pub fn Transaction.has_file(self, id: SegmentId) -> Bool { @folder.exists(layout.segment_name(id)) }

fn Transaction.commit(edit self) {
  // The journal never names a record that a power cut could lose.
  claim before journal.append(_, _, _) { records.Files.sync returned _ }
  claim if succeeds { journal.append returned _ }

  @files.sync()
  @setbacks.refresh(@folder, @queue.state.segments)
  @head = journal.append(@folder, Head { ..@head, setbacks: @setbacks }, @changes)
  @changes.clear()
}

// Commits in another way, by starting a new journal from the whole state.
fn Transaction.checkpoint(edit self) {
  claim before journal.start(_, _, _) { records.Files.sync returned _ }

  @files.sync()
  @head = journal.start(@folder, @head.generation + 1, @queue, @setbacks)
  @changes.clear()
}

// Saves those that no commit has, as when a refused request has met damage.
fn Transaction.save_setbacks(edit self) {
  if @setbacks == @head.setbacks { return }
  @head.setbacks = @setbacks
  journal.save_head(@folder, @head)
}

fn Transaction.remove_unused_files(self) {
  require @changes.is_empty()  // Until they're committed, the saved state may need more files.
  claim before io.Folder.remove(_, removed, _) {
    layout.is_deleted_if_unused(removed)
      and removed != layout.head_name
      and removed != layout.journal_name(@head.generation)
      and every id, _ in @queue.state.segments.in_use { removed != layout.segment_name(id) }
  }

  var needed = Set.of(@queue.state.segments.in_use.map((id, _) => layout.segment_name(id)))
  _ = needed.add(layout.journal_name(@head.generation))
  for name in @folder.list_names() {
    if layout.is_deleted_if_unused(name) and not needed.has(name) {
      @folder.remove(name, durable: false)
    }
  }
}

fn Transaction.discard_leftovers(self) {
  @remove_unused_files()
  layout.cut_to(@folder, layout.journal_name(@head.generation), @head.size)
  for id, segment in @queue.state.segments.in_use {
    layout.cut_to(@folder, layout.segment_name(id), segment.size)
  }
}
