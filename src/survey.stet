// Finds out which messages can be copied, before any are. A copy that fails partway takes its
// whole commit with it, and would be made again after every change.
import io
import ./lanes { Message }
import ./layout
import ./records
import ./reserve
import ./segments { Location, Segment, SegmentId, SegmentSize }
import ./setbacks { Setbacks, Wait }

pub type Obstacle = no_room | unreadable(SegmentId) | damaged(SegmentId)

pub fn Obstacle.describe(self) -> Text {
  match self {
    :no_room => "the disk is too full"
    :unreadable(id) => "a record in {layout.segment_name(id)} is missing or can't be read"
    :damaged(id) => "a record in {layout.segment_name(id)} is damaged"
  }
}

// A disk gives a file whole blocks, so small segments take far more room than their records.
const block_size = 4096

// Which records to read. Any other obstacle is found without reading them.
pub type Depth = suspects | everything

// It's good until the next commit.
pub type Survey {
  began_at: Moment,
  room: Int,  // what's left for more copies
  segment_size: SegmentSize,
  left_in_segment: Int = 0,  // what the last of the copies' segments can still take
  file_sizes: Map<SegmentId, Size> = Map(),
  files: records.Files = records.Files(),
}

// The copies have to leave `spare` bytes free.
pub fn Survey.new(folder: io.Folder, spare: Int, segment_size: SegmentSize) -> Survey {
  Survey { began_at: Clock.now(), room: reserve.free_room(folder) - spare, segment_size }
}

// Deleting a file frees no room while it's open.
pub fn Survey.close_files(edit self) { @files = records.Files() }

pub fn Survey.wait_for(self, folder: io.Folder, obstacle: Obstacle) -> Wait {
  Wait(folder, @began_at, if obstacle is :unreadable(id) | :damaged(id) { id } else { none })
}

// Sets room aside for a copy of the messages' records, or fails with what's in its way.
pub fn Survey.admit(
  edit self,
  folder: io.Folder,
  edit setbacks: Setbacks,
  messages: Deque<Message>,
  depth: Depth = :everything,
  key_of: fn(Int) -> Str,
) {
  var size = 0, left_in_segment = @left_in_segment
  for message in messages {
    if message.location.size > left_in_segment {
      size += block_size
      left_in_segment = @segment_size
    }

    size += message.location.size
    left_in_segment -= message.location.size
  }

  if size > @room { fail Obstacle.no_room }

  // Lost files and known damage come first, so that a long backlog isn't read up to them each time.
  for message in messages {
    segment = message.location.segment
    if not @has_file_for(folder, message.location) { fail Obstacle.unreadable(segment) }
    if setbacks.is_suspect(segment) {
      @check_record(folder, edit setbacks, key_of(message.id), message)
    }
  }

  if depth is :everything {
    for message in messages {
      @check_record(folder, edit setbacks, key_of(message.id), message)
    }
  }

  @room -= size
  @left_in_segment = left_in_segment
}

// A damaged record stays where it is, so that its segment can still be restored.
fn Survey.check_record(
  edit self,
  folder: io.Folder,
  edit setbacks: Setbacks,
  key: Str,
  message: Message,
) {
  segment = message.location.segment
  found = @files.read(folder, message.location) catch _ { none }
  if found is some(record) and records.is_intact(record, message.id, key) { return }

  setbacks.suspect(segment)
  fail if found is none { Obstacle.unreadable(segment) } else { Obstacle.damaged(segment) }
}

// This and `has_whole_file` say what they can of a segment without finding its messages.
pub fn Survey.has_room_to_empty(self, segment: Segment) -> Bool {
  block_size + segment.live_bytes <= @room
}

pub fn Survey.has_whole_file(
  edit self,
  folder: io.Folder,
  id: SegmentId,
  segment: Segment,
) -> Bool {
  @has_file_for(folder, Location { segment: id, offset: 0, size: segment.size })
}

fn Survey.has_file_for(edit self, folder: io.Folder, location: Location) -> Bool {
  readable = @file_sizes.get_or_insert_by(location.segment, () => {
    folder.open(layout.segment_name(location.segment)).size() catch _ { 0 }
  })

  location.offset + location.size <= readable
}
