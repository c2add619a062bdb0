// Holds up each kind of copying with each kind of obstacle, and counts what changes cost meanwhile.
import clock { FakeClock }
import io
import system { FakeDisk }
import tasks
import ./client { Client }
import ./losses { Loss, lose }
import ./requests { Request }
import ./segments { Place }

with Fs, Disk, FileInfo, FileControl = FakeDisk.new()

const segment_size = 20_000

// Leaves 20 small messages in that place's segments, each beside a large one. Returns the requests
// after which they're due to be copied.
fn Client.prepare_copy_from(edit self, place: Place) -> List<Request> {
  var last_steps = List<Request>()
  for id in 1..=40 {
    (key, is_large) = (if place is :main { "ann" } else { "{id}" }, id % 2 == 0)
    var steps: List<Request> = [:put(key, "x".repeat(if is_large { 16_000 } else { 3000 }))]
    if place is not :main { steps += [:lend(1h), :reject("{id}.1.{key}", "")] }
    if place is :skipped { steps.push(:skip(key, id, discard: false)) }
    @expect_accepted(steps)
    if is_large {
      last_steps.push(if place is :parked { :skip(key, id, true) } else { :discard(key, id) })
    }
  }

  if place is not :main { return last_steps }
  @expect_accepted([:lend(1h)])
  [:reject("1.1.ann", "")]
}

// The disk doesn't say that it's nearly full if that's `unforeseen`.
type Trouble = lost(Loss) | no_room | unforeseen

const troubles: List<Trouble> = Loss.all.map(loss => Trouble.lost(loss)) + [:no_room, :unforeseen]

// Returns the files that were lost, as they had been.
fn cause(trouble: Trouble, place: Place) -> Map<Text, List<u8>> {
  var backups = Map<Text, List<u8>>()
  if trouble is :lost(loss) {
    for name in io.list_names("q").filter(name => name.starts_with(place.name))[10..18] {
      backups["q/{name}"] = lose(edit Fs.files, "q/{name}", loss, at: 100)
    }
  } else {
    Fs.free_bytes = 30_000
  }

  if trouble is :unforeseen {
    for _ in 0..200 { Disk.free_space.answer_next(:failed(:unsupported)) }
  }

  backups
}

// How often files were opened, read or written, and warnings were printed.
fn cost_of<E>(work: fn() fails E) -> Int {
  before = calls_so_far()
  work()
  calls_so_far() - before
}

fn calls_so_far() -> Int {
  Disk.open.calls.size
    + Disk.read_at.calls.size
    + Disk.write_at.calls.size
    + Stderr.write.calls.size
}

fn Client.bytes_in(edit self, place: Place) -> Int {
  :status(status) = @ask(:status) else panic("status always reports")
  match place {
    :main => status.main.bytes
    :parked => status.parked.bytes
    :skipped => status.skipped.bytes
  }
}

test "whatever holds up a copy, changes cost no more, and it's made ten seconds after that's gone" {
  (place, trouble) = (each(Place.all), each(troubles))
  var client = Client(segment_size, is_batch: each(true, false))
  last_steps = client.prepare_copy_from(place)
  client.expect_accepted([:put("bo", "x"), :lend(1h), :reject("41.1.bo", "")])
  healthy = cost_of(() => for _ in 0..10 { client.expect_accepted([:retry("bo")]) })

  backups = cause(trouble, place)
  client.expect_accepted(last_steps)
  warnings = Stderr.write.calls.size
  waiting = cost_of(() => for _ in 0..10 { client.expect_accepted([:retry("bo")]) })
  expect waiting <= healthy * 3 / 2 and Stderr.write.calls.size == warnings
  expect client.bytes_in(place) > 150_000

  Fs.free_bytes = 1_000_000_000
  for path, backup in backups { Fs.files[path] = backup }
  _ = tasks.sleep(10s)
  client.expect_accepted([:retry("bo")])
  expect client.bytes_in(place) < 70_000
}

test "a key that can't be parked isn't looked through again for each message that fails" {
  var client = Client(segment_size, is_batch: each(true, false))
  last_steps = client.prepare_copy_from(:main)
  _ = cause(each(troubles), :main)
  client.expect_accepted(last_steps)
  for id in 1..10 {
    client.expect_accepted([:skip("ann", id, discard: true), :lend(1h)])
    client.expect_accepted([:reject("{id + 1}.1.ann", "")])
  }

  expect Stderr.write.calls.size <= 2
}

test "each later try goes straight to the damage, without reading the backlog" {
  place = each(Place.all)
  var client = Client(segment_size, is_batch: false)
  last_steps = client.prepare_copy_from(place)
  _ = cause(:lost(:wrong_bit), place)
  client.expect_accepted(last_steps)

  _ = tasks.sleep(10s)
  reads_before = Disk.read_at.calls.size
  client.expect_accepted([:put("bo", "x")])
  records_read = Disk.read_at.calls[reads_before..].count(call => {
    call.result is some(:ok(size)) and 3000 < size < 3100
  })

  expect records_read == if place is :skipped { 8 } else { 1 }
}

test "a clock that's set back doesn't make a wait longer" with Clock = FakeClock.new() {
  var client = Client(segment_size, is_batch: true)
  last_steps = client.prepare_copy_from(:main)
  Fs.free_bytes = 600_000
  client.expect_accepted(last_steps)
  Fs.free_bytes = 900_000
  client.expect_accepted([:retry("ann")])
  expect client.bytes_in(:parked) == 0

  Clock.ms -= 3_600_000
  client.expect_accepted([:retry("ann")])
  expect client.bytes_in(:main) == 0
}
