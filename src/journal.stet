// Saves the queue's state. The journal file has a checkpoint, followed by the changes since then.
//
// The small file `head` says how much of the journal counts, and replacing it is what commits a
// change. So bytes past that size are leftovers, and a wrong byte before it is damage. Neither can
// be taken for the other.
import bytes { Bytes }
import crc
import io
import ./checksums
import ./layout
import ./queue { Change, Queue, Settings, State }
import ./setbacks { Setbacks }

pub data Head {
  generation: Size,  // which journal file is in use
  checkpoint_size: Size,
  size: Size,
  checksum: u32,        // of the journal's first `size` bytes
  kept_size: Size = 0,  // the checkpoint's `Totals.kept_size`
  setbacks: Setbacks = Setbacks(),
}

Head is Bytes { is_saved = true }

const min_checkpoint_gap = 1 << 16

// Waiting until the changes are half the checkpoint's size keeps the cost of checkpoints in
// proportion to the work. A queue with tiny segments gets a tiny journal too.
pub fn Head.needs_checkpoint(self, queue: Queue) -> Bool {
  kept_size = queue.totals.kept_size()

  // A large journal could keep puts refused, and an empty queue has no other change to come.
  if queue.totals.keys == 0 and @size > min_checkpoint_gap + 2 * kept_size { return true }

  // A discard is far smaller than the entry that it undoes, which each run would go on loading.
  undone = max(@kept_size - kept_size, 0)
  least_gap = min(queue.state.settings.segment_size, min_checkpoint_gap)

  // A repack ends with a checkpoint. While one waits, each run would replay the draining that
  // called for it.
  gap = @checkpoint_size / if @setbacks.is_waiting(:parked_repack) { 10 } else { 2 }
  @size - @checkpoint_size + undone > gap + least_gap
}

// The queue as it was when `head` was saved.
pub data Version { head: Head, queue: Queue }

pub type Problem = no_queue | damaged(file: Text)

// Returns the latest version. Given an earlier one, it reads only what has been added since.
pub fn read_latest(folder: io.Folder, take known: Version?) -> Version {
  head = read_head(folder)
  if take known is some(version) {
    if version.head == head { return version }
    if added_since(folder, version.head, head) is some(added) {
      return replay(take version.queue, added, head)
    }
  }

  saved = read_journal(folder, head, 0) else fail damaged(head)
  if crc.crc32c(0, saved) != head.checksum { fail damaged(head) }

  var at = 0
  state = bytes.try_decode_at<State>(saved, edit at) else fail damaged(head)
  queue = Queue.restore(state) else fail damaged(head)
  replay(queue, saved[at..], head)
}

fn damaged(head: Head) -> Problem { :damaged(layout.journal_name(head.generation)) }

fn read_head(folder: io.Folder) -> Head {
  saved = folder.read(layout.head_name) catch io.Error { reason: :missing, .. } {
    fail Problem.no_queue
  }

  payload = checksums.verified(saved) else fail Problem.damaged(layout.head_name)
  bytes.try_decode<Head>(payload) else fail Problem.damaged(layout.head_name)
}

// Returns none if the file is too short.
fn read_journal(folder: io.Folder, head: Head, from: Size) -> List<u8>? {
  file = folder.open(layout.journal_name(head.generation))
  if file.size() < head.size { return none }
  file.read_exact(from, head.size - from)
}

// Returns none unless the journal that `latest` describes goes on from the one that `known` does.
fn added_since(folder: io.Folder, known: Head, latest: Head) -> List<u8>? {
  if known.generation != latest.generation or known.size > latest.size { return none }
  added = try read_journal(folder, latest, known.size)
  if crc.crc32c(known.checksum, added) == latest.checksum { added } else { none }
}

fn replay(take queue: Queue, changes: [u8], head: Head) -> Version {
  var at = 0
  while at < changes.size {
    change = bytes.try_decode_at<Change>(changes, edit at) else fail damaged(head)
    queue.apply(change) catch _ { fail damaged(head) }
  }

  Version { head, queue }
}

// Commits changes, which are encoded one after another, and returns the new head.
pub fn append(folder: io.Folder, head: Head, added: [u8]) -> Head {
  next = Head { ..head, size: head.size + added.size, checksum: crc.crc32c(head.checksum, added) }
  commit_bytes(folder, added, next)
  next
}

// Commits a new journal that has just a checkpoint, and returns the new head.
pub fn start(folder: io.Folder, generation: Size, queue: Queue, setbacks: Setbacks) -> Head {
  saved = bytes.encode(queue.state)
  head = Head { ..head_of_checkpoint(generation, saved, queue.totals.kept_size()), setbacks }
  commit_bytes(folder, saved, head)
  head
}

fn head_of_checkpoint(generation: Size, saved: [u8], kept_size: Size) -> Head {
  Head {
    generation,
    checkpoint_size: saved.size,
    size: saved.size,
    checksum: crc.crc32c(0, saved),
    kept_size,
  }
}

const first_generation = 1

// Commits an empty queue. Its journal appears whole, so that `is_left_by_create` can recognize it.
pub fn create(folder: io.Folder, settings: Settings) {
  saved = bytes.encode(Queue(settings).state)
  folder.save(layout.journal_name(first_generation), saved)
  save_head(folder, head_of_checkpoint(first_generation, saved, kept_size: 0))
}

// Whether a file is what `create` leaves if it's stopped before it has saved the head.
pub fn is_left_by_create(folder: io.Folder, name: Str) -> Bool {
  name == layout.journal_name(first_generation)
    and bytes.try_decode<State>(folder.read(name)) is some(state)
    and state == Queue(state.settings).state
}

// Writes `added` as the end of the journal that `head` describes, and then saves `head`.
fn commit_bytes(folder: io.Folder, added: [u8], head: Head) {
  claim before io.Folder.save(_, _, _, _, _) {
    io.File.write_at returned _ and after io.File.write_at returned _ { io.File.sync returned _ }
  }

  claim if succeeds { io.Folder.save returned _ }

  at = head.size - added.size
  file = layout.open_at_end(folder, layout.journal_name(head.generation), at)
  file.write_at(at, added)
  file.sync()
  save_head(folder, head)
}

pub fn save_head(folder: io.Folder, head: Head) {
  folder.save(layout.head_name, checksums.with_checksum(bytes.encode(head)))
}
