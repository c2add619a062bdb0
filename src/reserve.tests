// Fills small disks, and checks that workers can finish whatever was accepted.
import system { FakeDisk }
import ./queue { Settings }
import ./requests { Delivery, Reply, Request, Stored }
import ./store { Store }

with Fs, Disk, FileInfo, FileControl = FakeDisk.new()

// A queue that has a disk to itself.
type Machine { store: Store, disk_size: Int, now: Moment }

fn Machine.new(disk_size: Int, segment_size: Int = 16 << 20) -> Machine {
  store.create("q", Settings { segment_size, first_delay: 1h, max_delay: 1h })
  Machine { store: Store.open("q"), disk_size, now: Clock.now() }
}

// The fake disk counts bytes, where a real one gives each file whole blocks.
fn Machine.free_room(self) -> Int {
  @disk_size - Fs.files.map((_, contents) => contents.size.round_up(4096)).sum()
}

// The requests share a commit.
fn Machine.ask_all(edit self, asked: [Request]) -> List<Reply> {
  Fs.free_bytes = @free_room()
  var replies = List<Reply>()
  now = @now
  @store.transact(
    (edit it) => for request in asked { replies.push(requests.answer(edit it, request, now)) }
  )

  expect @free_room() >= 0
  replies
}

fn Machine.ask(edit self, request: Request) -> Reply { @ask_all([request])[0] }

// Puts messages under `keys` keys in turn, until one is refused. Returns how many were accepted.
fn Machine.fill(edit self, keys: Int, body_size: Size) -> Int {
  var accepted = 0
  loop {
    reply = @ask(:put("key-{accepted % keys}", "x".repeat(body_size)))
    if reply is :refused(refusal) {
      expect refusal.name == "disk_full"
      return accepted
    }

    accepted += 1
  }
}

fn Machine.take_next(edit self) -> Delivery? {
  if @ask(:lend(30s)) is :delivery(delivery) { delivery } else { none }
}

// Takes and acknowledges each message that's ready, and returns their ids.
fn Machine.drain(edit self) -> List<Int> {
  var ids = List<Int>()
  while @take_next() is some(delivery) {
    expect @ask(:acknowledge(delivery.receipt)) == :done
    ids.push(delivery.id)
  }

  ids
}

fn ids_up_to(last: Size) -> List<Int> { List.filled_by(last, at => at + 1) }

test "a queue that has filled its disk can be drained, and then accepts more" {
  set_time_limit(120s)
  (keys, body_size) = each((50, 1000), (50, 100), (1_000_000, 1000), (1_000_000, 100))
  var machine = Machine(4 << 20)
  accepted = machine.fill(keys, body_size)
  expect accepted >= if keys == 50 { 2000 } else { 1000 }
  expect machine.drain() == ids_up_to(accepted)
  expect machine.ask(:put("ann", "x".repeat(body_size))) == :stored(Stored { id: accepted + 1 })
}

test "on a full disk, other keys drain around those that fail, which drain after a skip" {
  set_time_limit(120s)
  var machine = Machine(4 << 20)
  ids = ids_up_to(machine.fill(50, 1000))
  for _ in 0..10 {
    delivery = machine.take_next() else panic("fifty keys are ready")
    expect machine.ask(:reject(delivery.receipt, "bad")) == :done
  }

  expect machine.drain() == ids.filter(id => (id - 1) % 50 >= 10)
  for id in 1..=10 { expect machine.ask(:skip("key-{id - 1}", id)) == :done }
  expect machine.drain().sorted() == ids.filter(id => id > 10 and (id - 1) % 50 < 10)
}
