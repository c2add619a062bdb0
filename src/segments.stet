// Keeps account of the room in the segment files. It decides where each record goes, and knows
// which segments no longer hold anything that's needed.
import bytes { Bytes }

pub type Place = main | parked | skipped

// Segments of all places are numbered from one sequence, and a number is never used again.
pub data SegmentId { place: Place, number: Int }

// Where a record is. `size` counts the whole record, and not just the message's body.
pub data Location { segment: SegmentId, offset: Size, size: RecordSize }

pub type RecordSize = Size where it > 0

pub spec fn Location.bytes_in(self, id: SegmentId) -> Int {
  if @segment == id { @size } else { 0 }
}

// One byte of a segment's file.
pub data Address { segment: SegmentId, offset: Size }

// It's 1 if the record has that byte.
pub spec fn Location.uses(self, address: Address) -> Int {
  if @segment == address.segment and @offset <= address.offset < @offset + @size { 1 } else { 0 }
}

// `live_bytes` is the part of `size` that belongs to unfinished or kept messages.
pub data Segment { size: Size = 0, live_bytes: Size = 0 }

pub type SegmentSize = Int where it >= 1

pub type Segments {
  target_size: SegmentSize,
  pub readonly in_use: Map<SegmentId, Segment> = Map(),
  last_number: Size = 0,
  growing_main: Int? = none,
  growing_parked: Int? = none,
  growing_skipped: Int? = none,
}
  claim every _, segment in @in_use { segment.live_bytes > 0 }
  claim every id, _ in @in_use { id.number <= @last_number }
  // No byte ever becomes free again, so neither does the number of a segment that's out of use.
  claim every method {
    every address: Address { @spent(address) >= (old self).spent(address) }
  }

pub Segments is Bytes

pub fn Segments.new(target_size: SegmentSize) -> Segments { Segments { target_size } }

pub spec fn Segments.live_bytes(self, id: SegmentId) -> Int { @in_use.get(id)?.live_bytes else 0 }

// It's 0 if the byte is still free, and 1 if it has been given out or its segment is finished.
pub spec fn Segments.spent(self, address: Address) -> Int {
  is_free = match @in_use.get(address.segment) {
    some(segment) => address.offset >= segment.size
    none => address.segment.number > @last_number
  }

  if is_free { 0 } else { 1 }
}

// Whether a file can be cut at the start of this location, and written from there, with no loss.
pub spec fn Segments.is_free_from(self, location: Location) -> Bool {
  @spent(Address { segment: location.segment, offset: location.offset }) == 0
}

// Whether these are the live bytes of every segment.
pub fn Segments.agrees_with(self, tally: Map<SegmentId, Int>) -> Bool {
  claim result == every id: SegmentId { @live_bytes(id) == (tally.get(id) else 0) }

  @in_use.all((id, segment) => tally.get(id) == segment.live_bytes)
    and tally.all((id, bytes) => bytes == 0 or @in_use.has(id))
}

// Finds room for a record. One that's larger than the target size gets a segment to itself.
pub fn Segments.allocate(edit self, place: Place, size: RecordSize) -> Location {
  claim result.segment.place == place and result.size == size
  claim every id: SegmentId {
    @live_bytes(id) == (old self).live_bytes(id) + result.bytes_in(id)
  }

  // The record goes after all that its segment holds, so it overwrites nothing.
  claim result.offset == ((old @in_use).get(result.segment)?.size else 0)
  claim @in_use.get(result.segment)?.size == result.offset + size
  claim (old self).is_free_from(result)

  claim every address: Address {
    @spent(address) >= (old self).spent(address) + result.uses(address)
  }

  edit growing = match place {
    :main => @growing_main
    :parked => @growing_parked
    :skipped => @growing_skipped
  }

  var id = SegmentId { place, number: growing else 0 }
  if not (@in_use.get(id) is some(current) and current.size + size <= @target_size) {
    @last_number += 1
    growing = @last_number
    id = SegmentId { place, number: @last_number }
  }

  edit segment = @in_use.get_or_insert(id, Segment {})
  offset = segment.size
  segment.size += size
  segment.live_bytes += size
  Location { segment: id, offset, size }
}

// Gives up a record. Its segment goes out of use with its last live record.
pub fn Segments.release(edit self, location: Location) {
  claim every id: SegmentId {
    @live_bytes(id) == (old self).live_bytes(id) - location.bytes_in(id)
  }

  edit segment = @in_use.get(location.segment) else panic("a live record's segment is in use")
  segment.live_bytes -= location.size
  if segment.live_bytes == 0 { _ = @in_use.swap_remove(location.segment) }
}

// A key that stays blocked, or a message that stays kept, can hold a segment that's otherwise
// finished. This is true once such waste is more than what's live, plus a segment at each end.
pub fn Segments.needs_repacking(self, place: Place) -> Bool {
  var live = 0, wasted = 0
  for id, segment in @in_use {
    if id.place != place { continue }
    live += segment.live_bytes
    wasted += segment.size - segment.live_bytes
  }

  (wasted - live) / 2 > @target_size
}

// The place's segments that are over half finished.
pub fn Segments.sparse_in(self, place: Place) -> List<(SegmentId, Segment)> {
  @in_use.filter_map((id, segment) => {
    if id.place == place and 2 * segment.live_bytes < segment.size { (id, segment) } else { none }
  })
}

// The segment that the place's next record is added to, if it fits.
pub fn Segments.growing(self, place: Place) -> SegmentId? {
  number = match place {
    :main => @growing_main
    :parked => @growing_parked
    :skipped => @growing_skipped
  }

  id = SegmentId { place, number: try number }
  if @in_use.has(id) { id } else { none }
}

// The place's next record will start a new segment.
pub fn Segments.seal(edit self, place: Place) {
  match place {
    :main => @growing_main = none
    :parked => @growing_parked = none
    :skipped => @growing_skipped = none
  }
}
