// Writes and reads the messages themselves, as records in segment files.
import bytes { Bytes }
import io
import ./checksums
import ./layout
import ./reserve
import ./segments { Location, SegmentId }

// A record has its id and its key, so that one message can never be delivered as another.
data Record { id: Int, key: Str, body: Str }

Record is Bytes { is_saved = true }

pub fn encode(id: Int, key: Str, body: Str) -> List<u8> {
  checksums.with_checksum(bytes.encode(Record { id, key, body }))
}

// Returns none unless `saved` is the intact record of this message.
pub fn body_in(saved: [u8], id: Int, key: Str) -> Text? { copy (try decode(saved, id, key)).body }

pub fn is_intact(saved: [u8], id: Int, key: Str) -> Bool { decode(saved, id, key) is not none }

fn decode(saved: [u8], id: Int, key: Str) -> Record? {
  record = try bytes.try_decode<Record>(try checksums.verified(saved))
  if record.id == id and record.key == key { record } else { none }
}

// A record gives back its body, and is never taken for another message's.
pub proof fn record_reads_back(id: Int, key: Text, body: Text, other_id: Int, other_key: Text) {
  claim body_in(encode(id, key, body), id, key) == body
  claim if other_id != id or other_key != key {
    body_in(encode(id, key, body), other_id, other_key) is none
  }
}

// Every record begins alike. std/bytes gives it one byte that counts its three fields, and then two
// bytes for each field's name.
const record_start_size = 1 + 3 * 2
const record_start: List<u8> = copy encode(id: 0, key: "", body: "")[..record_start_size]

// Whether a segment is still there to be added to, with all of its committed size. Reading it all
// would be too slow, but one that has been overwritten shows that at its start.
pub fn can_grow(folder: io.Folder, id: SegmentId, end: Size) -> Bool {
  file = folder.open_to_write(layout.segment_name(id), create: false) catch error {
    if error.reason is :missing | :denied | :link { return false }
    fail error
  }

  file.size() >= end and (file.read_exact(0, record_start.size) catch _ { none }) == record_start
}

const buffer_size = 1 << 20

// A segment that's being added to. `buffer` goes after the `written` bytes that its file has.
type Tail { segment: SegmentId, file: io.File, written: Size, buffer: List<u8> = [] }

// A record is either all in the buffer or all in the file.
fn Tail.buffered(self, location: Location) -> [u8]? {
  if location.segment != @segment or location.offset < @written { return none }
  start = location.offset - @written
  @buffer[start..start + location.size]
}

fn Tail.flush(edit self) {
  if @buffer.is_empty() { return }
  @file.write_at(@written, @buffer)
  @written += @buffer.size
  @buffer.clear()
}

fn Tail.close(take self) {
  claim if succeeds { io.File.sync returned _ }

  @flush()
  @file.sync()
}

// The segment files that one transaction has open.
pub type Files {
  main_tail: Tail? = none,
  parked_tail: Tail? = none,
  skipped_tail: Tail? = none,
  last_read: (SegmentId, io.File)? = none,
  free_on_disk: Int? = none,  // It's kept until a file is next written.
}

pub fn Files.new() -> Files { Files {} }

pub fn Files.is_adding_to(self, id: SegmentId) -> Bool {
  @main_tail?.segment == id or @parked_tail?.segment == id or @skipped_tail?.segment == id
}

// The room that the disk will have once the buffered records are written.
pub fn Files.free_room(edit self, folder: io.Folder) -> Int {
  free = @free_on_disk else reserve.free_room(folder)
  @free_on_disk = free
  free
    - (@main_tail?.buffer.size else 0)
    - (@parked_tail?.buffer.size else 0)
    - (@skipped_tail?.buffer.size else 0)
}

// Records have to be written in the order that their locations were allocated.
pub fn Files.write(edit self, folder: io.Folder, location: Location, record: [u8]) {
  require record.size == location.size

  // A copy takes its original's place, so one that's damaged could never be restored.
  proved require checksums.verified(record) is not none

  edit slot = match location.segment.place {
    :main => @main_tail
    :parked => @parked_tail
    :skipped => @skipped_tail
  }

  if slot?.segment != location.segment {
    if slot.take() is some(full) { full.close() }
    file = layout.open_at_end(folder, layout.segment_name(location.segment), location.offset)
    slot = Tail { segment: location.segment, file, written: location.offset }
    @free_on_disk = none
  }

  edit tail = slot else panic("it was just opened")
  if tail.written + tail.buffer.size != location.offset { panic("a record is out of order") }
  tail.buffer.extend(record)
  if tail.buffer.size >= buffer_size {
    tail.flush()
    @free_on_disk = none
  }
}

// Returns none if the segment's file is missing or too short.
pub fn Files.read(edit self, folder: io.Folder, location: Location) -> List<u8>? {
  // A failure here blocks the message's key, so it mustn't be a write's failure.
  claim never uses io.File.write_at

  if @main_tail is some(tail) and tail.buffered(location) is some(record) { return copy record }
  if @parked_tail is some(tail) and tail.buffered(location) is some(record) { return copy record }
  if @skipped_tail is some(tail) and tail.buffered(location) is some(record) { return copy record }

  if @last_read?.0 != location.segment {
    name = layout.segment_name(location.segment)
    file = folder.open(name) catch io.Error { reason: :missing, .. } { return none }
    @last_read = (location.segment, file)
  }

  (_, file) = @last_read else panic("it was just opened")
  file.read_exact(location.offset, location.size)
}

// Makes all that has been written durable.
pub fn Files.sync(edit self) {
  if @main_tail.take() is some(tail) { tail.close() }
  if @parked_tail.take() is some(tail) { tail.close() }
  if @skipped_tail.take() is some(tail) { tail.close() }
  @last_read = none  // Its file may be deleted next, which frees no room while it's open.
  @free_on_disk = none
}
