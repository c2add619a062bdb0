// The names of the files in a queue's folder, and the one way in which they grow.
import io
import ./segments { Place, SegmentId }

pub const head_name = "head"

pub fn journal_name(generation: Int) -> Text { "journal-{generation.zero_pad(8)}" }

pub fn segment_name(id: SegmentId) -> Text { "{id.place.name}-{id.number.zero_pad(8)}" }

pub fn is_journal_name(name: Str) -> Bool { is_numbered(name, "journal") }

pub fn is_segment_name(name: Str) -> Bool { Place.all.any(place => is_numbered(name, place.name)) }

pub fn is_deleted_if_unused(name: Str) -> Bool { is_segment_name(name) or is_journal_name(name) }

fn is_numbered(name: Str, kind: Str) -> Bool {
  digits = name.strip_prefix("{kind}-") else return false
  digits.size >= 8 and digits.bytes.all(byte => byte.is_digit())
}

// Opens a file to add to it at `end`, which is its committed size. Anything past that was left by a
// command that didn't finish, and is cut off. After a failed sync those bytes read back but may not
// be on the disk, so they can't just be written over.
//
// It fails if the file is missing or too short, since the real one may yet be put back.
pub fn open_at_end(folder: io.Folder, name: Str, end: Size) -> io.File {
  file = folder.open_to_write(name, create: end == 0)
  size = file.size()
  if size < end { fail file.error(:changed) }
  if size > end { file.resize(end) }
  file
}

// Cuts off whatever a file has past its committed size.
pub fn cut_to(folder: io.Folder, name: Str, end: Size) {
  if folder.stat(name) is some(stat) and stat.size > end { _ = open_at_end(folder, name, end) }
}

// Each segment has a file of its own.
pub proof fn names_differ(a: SegmentId, b: SegmentId, generation: Size) {
  require a.number >= 0 and b.number >= 0
  claim if segment_name(a) == segment_name(b) { a == b }
  claim segment_name(a) != journal_name(generation) and segment_name(a) != head_name
}
