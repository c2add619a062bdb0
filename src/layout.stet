// The names of the files in a queue's folder, and the one way in which they grow.
import io
import ./segments { SegmentId }

pub const head_name = "head"

pub fn journal_name(generation: Int) -> Text { "journal-{generation.zero_pad(8)}" }

pub fn segment_name(id: SegmentId) -> Text { "{id.place.name}-{id.number.zero_pad(8)}" }

// Opens a file to add to it at `end`, which is its committed size. Anything past that was left by a
// command that didn't finish, and is cut off. After a failed sync those bytes read back but may not
// be on the disk, so they can't just be written over.
pub fn open_at_end(folder: io.Folder, name: Str, end: Size) -> io.File {
  file = folder.open_to_write(name, durable: end == 0)
  if file.size() != end { file.resize(end) }
  file
}
