import system { FakeDisk }
import ./segments { Place, Segments }

with Fs, Disk, FileInfo, FileControl = FakeDisk.new()

test "a record gives back its body, but only as its own message" (id: u32, key: Text, body: Text) {
  record = encode(id, key, body)
  expect body_in(record, id, key) == body
  expect body_in(record, Int(id) + 1, key) is none
  expect body_in(record, id, "{key}x") is none
}

test "records read back before a sync, and survive a power cut after it" (places: List<Place>) {
  folder = io.Folder.open_or_create("q")
  var files = Files(), segments = Segments(60), written = List<(Location, List<u8>)>()
  for id, place in places {
    record = encode(id, "key", "body {id}")
    location = segments.allocate(place, record.size)
    files.write(folder, location, record)
    if id % 3 == 0 { expect files.read(folder, location) == record }
    written.push((location, record))
  }

  files.sync()
  Disk.restart(0)

  reopened = io.Folder.open_to_read("q")
  files = Files()
  for (location, record) in written { expect files.read(reopened, location) == record }
}

test "a record in a missing or shortened file isn't found" {
  folder = io.Folder.open_or_create("q")
  location = Location { segment: SegmentId { place: :main, number: 1 }, offset: 2, size: 3 }
  var files = Files()
  expect files.read(folder, location) is none
  folder.save("main-00000001", "1234")
  expect files.read(folder, location) is none
}

test "every record begins alike" (id: Int, key: Text, body: Text) {
  expect encode(id, key, body).starts_with(record_start)
}
