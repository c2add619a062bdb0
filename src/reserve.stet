// The room that new records and copies leave free, so that the backlog can be finished, and the
// kept messages discarded.
//
// Finishing a message writes only to the journal. At its largest, that's a checkpoint, changes of
// half its size, one more commit, and the next checkpoint beside them. So the reserve has room for
// two and a half checkpoints in which every key is blocked, and for that commit.
import io
import ./queue { Totals }

// For the changes that even a small journal gathers, a large commit, `head`, and the files' last
// blocks.
const fixed_room = 256 << 10

// A commit takes no more requests once its changes are this large.
pub const large_commit = 128 << 10

// A checkpoint has up to 80 bytes for a message, if that has a segment to itself.
const room_per_message = 200

// It has some 75 bytes for a key, besides its name and a reason of up to 256 bytes. One take can
// end every key's lease and delay, and offer and fail its message, each of which names it again.
const room_per_key = 1024
const room_per_key_byte = 8

// A kept message is in each checkpoint too, and one purge can name them all again. So it gets four
// times what `Totals.kept_size` counts for it.
const room_per_kept_message = 512
const room_per_kept_byte = 4

// The journal's size counts because its checkpoint, which decides how far it grows, may be from a
// much larger backlog. A long reason is in the journal already, so counting the rest of it once
// more gives it room for three copies.
pub fn size(totals: Totals, journal_size: Int) -> Int {
  fixed_room
    + journal_size
    + totals.messages * room_per_message
    + totals.keys * room_per_key
    + totals.key_bytes * room_per_key_byte
    + totals.reason_excess
    + totals.kept_messages * room_per_kept_message
    + totals.kept_bytes * room_per_kept_byte
}

pub fn free_room(folder: io.Folder) -> Int {
  match Disk.free_space(folder.handle) {
    :ok(free) => free
    :failed(_) => Int.max_value()  // Some file systems don't say, and then only a write can tell.
  }
}
