fn at(place: Place, number: Int, offset: Size, size: Size) -> Location {
  Location { segment: SegmentId { place, number }, offset, size }
}

test "each place fills a segment of its own, and then starts another" {
  var segments = Segments(100)
  expect segments.allocate(:main, 60) == at(:main, 1, 0, 60)
  expect segments.allocate(:parked, 10) == at(:parked, 2, 0, 10)
  expect segments.allocate(:main, 40) == at(:main, 1, 60, 40)
  expect segments.allocate(:main, 1) == at(:main, 3, 0, 1)
  expect segments.allocate(:parked, 500) == at(:parked, 4, 0, 500)
  expect segments.allocate(:parked, 1) == at(:parked, 5, 0, 1)
  expect segments.allocate(:skipped, 1) == at(:skipped, 6, 0, 1)
  expect segments.allocate(:skipped, 1) == at(:skipped, 6, 1, 1)
}

test "a segment goes with its last record, and its number isn't used again" {
  var segments = Segments(100)
  first = segments.allocate(:main, 10)
  second = segments.allocate(:main, 20)

  segments.release(first)
  expect segments.in_use.values() == [Segment { size: 30, live_bytes: 20 }]
  segments.release(second)
  expect segments.in_use.is_empty()
  expect segments.allocate(:main, 10) == at(:main, 2, 0, 10)
}
