// What the queue remembers of its trouble with the segment files. It's saved in `head`, so every
// run knows what the others have met.
import bytes { Bytes }
import ./segments { SegmentId, Segments }

pub type Setbacks {
  // Each has had a record that was damaged or couldn't be read, though it may since be restored.
  suspects: Set<SegmentId> = Set(),
}

pub Setbacks is Bytes

pub fn Setbacks.new() -> Setbacks { Setbacks {} }

pub fn Setbacks.suspect(edit self, id: SegmentId) { _ = @suspects.add(id) }

pub fn Setbacks.is_suspect(self, id: SegmentId) -> Bool { @suspects.has(id) }

pub fn Setbacks.forget_finished(edit self, segments: Segments) {
  @suspects.retain(id => segments.in_use.has(id))
}
