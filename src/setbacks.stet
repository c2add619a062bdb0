// What the queue remembers of its trouble with files and room. It's saved in `head`, so every run
// knows what the others have met.
import bytes { Bytes }
import crc
import io
import ./layout
import ./reserve
import ./segments { SegmentId, Segments }

// The parts of tidying that can be put off. A wait for `every_job` holds up checkpoints too.
pub type Job = parking | parked_repack | kept_repack | every_job

// A saved `head` has these cases under their earlier names.
pub Job is Bytes {
  every_job as "tidying"
  parked_repack as "repack"
}

// Finding that a job is held up can take as long as a thousand changes, so it then waits.
pub type Wait {
  since: Moment,
  free_room: Int,
  lost: SegmentId?,  // the segment that was in its way, if one was
  file_stamp: u32?,
}

pub Wait is Bytes

// README.md promises another try within ten seconds.
const longest_wait = 9s

pub fn Wait.new(folder: io.Folder, since: Moment, lost: SegmentId?) -> Wait {
  Wait { since, free_room: reserve.free_room(folder), lost, file_stamp: file_stamp(folder, lost) }
}

// It ends early if the clock is set back, or if someone has plainly seen to the obstacle.
fn Wait.is_over(self, folder: io.Folder, now: Moment) -> Bool {
  not (@since <= now < @since + longest_wait)
    or reserve.free_room(folder) / 2 > @free_room
    or file_stamp(folder, @lost) != @file_stamp
}

// It changes when a segment's file is put back or rewritten.
fn file_stamp(folder: io.Folder, id: SegmentId?) -> u32? {
  name = layout.segment_name(try id)
  stat = folder.open(name).stat() catch _ { return none }
  crc.crc32c(0, "{stat.inode} {stat.size} {stat.modified}")
}

// This keeps `head` small. If more keys than this take turns to fail, each has little to survey.
const max_tried_keys = 100

pub type Setbacks {
  // Each has had a record that was damaged or couldn't be read, though it may since be restored.
  suspects: Set<SegmentId> = Set(),
  waits: Map<Job, Wait> = Map(),

  // Checksums of the latest keys that couldn't be parked, since parking began to wait.
  tried_keys: List<u32> = [],
}

pub Setbacks is Bytes

pub fn Setbacks.new() -> Setbacks { Setbacks {} }

pub fn Setbacks.suspect(edit self, id: SegmentId) { _ = @suspects.add(id) }

pub fn Setbacks.is_suspect(self, id: SegmentId) -> Bool { @suspects.has(id) }

// A wait that has begun is never made longer.
pub fn Setbacks.put_off(edit self, job: Job, wait: Wait) { _ = @waits.get_or_insert(job, wait) }

pub fn Setbacks.is_waiting(self, job: Job) -> Bool { @waits.has(job) }

pub fn Setbacks.note_tried(edit self, key: Str) {
  if @tried_keys.size >= max_tried_keys { _ = @tried_keys.remove(0) }
  @tried_keys.push(crc.crc32c(0, key))
}

pub fn Setbacks.has_tried(self, key: Str) -> Bool { @tried_keys.has(crc.crc32c(0, key)) }

// Forgets the segments that are finished, and the waits that are over.
pub fn Setbacks.refresh(edit self, folder: io.Folder, segments: Segments) {
  @suspects.retain(id => segments.in_use.has(id))
  @waits.retain((_, wait) => not wait.is_over(folder, Clock.now()))
  if not @is_waiting(:parking) { @tried_keys.clear() }
}
