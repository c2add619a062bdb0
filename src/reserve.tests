// Fills small disks, and checks that workers can finish whatever was accepted.
import random
import system { FakeDisk }
import ./queue { Settings }
import ./requests { Delivery, Reply, Request, Stored }
import ./store { Store }

with Fs, Disk, FileInfo, FileControl = FakeDisk.new()

// A queue that has a disk to itself.
type Machine { store: Store, disk_size: Int, now: Moment }

fn Machine.new(disk_size: Int, segment_size: Int = 16 << 20) -> Machine {
  store.create("q", Settings { segment_size, first_delay: 1h, max_delay: 1h })
  Machine { store: Store.open("q"), disk_size, now: Clock.now() }
}

// The fake disk counts bytes, where a real one gives each file whole blocks.
fn Machine.free_room(self) -> Int {
  @disk_size - Fs.files.map((_, contents) => contents.size.round_up(4096)).sum()
}

// The requests share a commit.
fn Machine.ask_all(edit self, asked: [Request]) -> List<Reply> {
  Fs.free_bytes = @free_room()
  var replies = List<Reply>()
  now = @now
  @store.transact(
    (edit it) => for request in asked { replies.push(requests.answer(edit it, request, now)) }
  )

  expect @free_room() >= 0
  replies
}

fn Machine.ask(edit self, request: Request) -> Reply { @ask_all([request])[0] }

// Puts messages under `keys` keys in turn, until one is refused. Returns how many were accepted.
fn Machine.fill(edit self, keys: Int, body_size: Size) -> Int {
  var accepted = 0
  loop {
    reply = @ask(:put("key-{accepted % keys}", "x".repeat(body_size)))
    if reply is :refused(refusal) {
      expect refusal == :disk_full
      return accepted
    }

    accepted += 1
  }
}

fn Machine.take_next(edit self) -> Delivery? {
  if @ask(:lend(30s)) is :delivery(delivery) { delivery } else { none }
}

// Takes and acknowledges each message that's ready, and returns their ids.
fn Machine.drain(edit self) -> List<Int> {
  var ids = List<Int>()
  while @take_next() is some(delivery) {
    expect @ask(:acknowledge(delivery.receipt)) == :done
    ids.push(delivery.id)
  }

  ids
}

fn ids_up_to(last: Size) -> List<Int> { List.filled_by(last, at => at + 1) }

test "a queue that has filled its disk can be drained, and then accepts more" {
  set_time_limit(120s)
  (keys, body_size) = each((50, 1000), (50, 100), (1_000_000, 1000), (1_000_000, 100))
  var machine = Machine(4 << 20)
  accepted = machine.fill(keys, body_size)
  expect accepted >= if keys == 50 { 2000 } else { 1000 }
  expect machine.drain() == ids_up_to(accepted)
  expect machine.ask(:put("ann", "x".repeat(body_size))) == :stored(Stored { id: accepted + 1 })
}

test "on a full disk, other keys drain around those that fail, which drain after a skip" {
  set_time_limit(120s)
  var machine = Machine(4 << 20)
  ids = ids_up_to(machine.fill(50, 1000))
  for _ in 0..10 {
    delivery = machine.take_next() else panic("fifty keys are ready")
    expect machine.ask(:reject(delivery.receipt, "bad")) == :done
  }

  expect machine.drain() == ids.filter(id => (id - 1) % 50 >= 10)
  for id in 1..=10 { expect machine.ask(:skip("key-{id - 1}", id)) == :done }
  expect machine.drain().sorted() == ids.filter(id => id > 10 and (id - 1) % 50 < 10)
}

// What a run's messages are like.
data Load { keys: Int, key_size: Size, body_size: Size }

fn Load.requests_per_commit(self) -> Size { 1 + 10_000 / (@key_size + 200) }

fn Machine.ask_many(edit self, load: Load, asked: [Request]) -> List<Reply> {
  var replies = List<Reply>()
  for some_asked in asked.chunks(load.requests_per_commit()) { replies += @ask_all(some_asked) }
  replies
}

// Makes numbered requests until one is refused.
fn Machine.repeat(edit self, load: Load, request: fn(Int) -> Request) -> List<Reply> {
  var replies = List<Reply>()
  while replies.last() is not some(:refused(_)) {
    asked = List.filled_by(load.requests_per_commit(), at => request(replies.size + at))
    replies += @ask_all(asked)
  }

  replies
}

// Waits out every lease and delay, and then takes each key's first message.
fn Machine.take_all(edit self, load: Load) -> List<Delivery> {
  @now += 2h
  @repeat(load, _ => Request.lend(30s))
    .filter_map(reply => if reply is :delivery(delivery) { some(copy delivery) } else { none })
}

// Each but the first is done to every key at once, which is what needs the most room.
type Round = fill | acknowledge | reject | die | skip | replace

const longest_reason = 256  // README.md gives this limit.

fn Machine.play(edit self, load: Load, round: Round) {
  body = "x".repeat(load.body_size)
  match round {
    :fill => _ = @repeat(load, n => Request.put((n % load.keys).zero_pad(load.key_size), body))
    :die => _ = @take_all(load)
    :acknowledge | :reject => {
      reason = "r".repeat(longest_reason)
      answers = @take_all(load).map(it => {
        if round is :reject { Request.reject(it.receipt, reason) } else { :acknowledge(it.receipt) }
      })

      expect @ask_many(load, answers).all(reply => reply is :done)
    }
    :skip | :replace => {
      @now += 2h
      :blocked(rows) = @ask(:blocked) else panic("blocked always reports")
      changes = rows.map(row => {
        if round is :skip { Request.skip(row.key, row.id) } else { :replace(row.key, row.id, body) }
      })

      for reply in @ask_many(load, changes) {
        if reply is :refused(refusal) { expect round is :replace and refusal == :disk_full }
      }
    }
  }
}

fn Machine.expect_to_finish(edit self, load: Load) {
  while @ask(:status) is :status(status) and status.keys > 0 { @play(load, :acknowledge) }
  expect @ask(:put("ann", "next")) is :stored(_)

  // Not even tidying up, which only warns, ran out of room.
  expect Disk.write_at.calls.all(call => call.result == :done)
}

fn one_of(edit rng: random.Rng, sizes: [Size]) -> Size { sizes[rng.below(sizes.size)] }

test "whatever is accepted can be finished, whatever workers and operators do first" (seed: u32) {
  set_time_limit(120s)
  var rng = random.new(seed)
  var machine = Machine(400_000 + rng.below(800_000), one_of(edit rng, [1, 300, 5000, 16 << 20]))
  var load = Load { keys: 1, key_size: one_of(edit rng, [1, 100, 5000]), body_size: 0 }
  for _ in 0..3 {
    load.keys = one_of(edit rng, [10, 100, 1_000_000])
    load.body_size = one_of(edit rng, [0, 100, 3000, 50_000])
    machine.play(load, :fill)
    for _ in 0..6 { machine.play(load, Round.all[rng.below(Round.all.size)]) }
  }

  machine.expect_to_finish(load)
}

// On a larger disk, room that's spare for one purpose can't make up for a lack in another.
test "the backlogs that need the most room for their size can be finished" {
  set_time_limit(120s)
  load = each(
    Load { keys: 50, key_size: 1, body_size: 0 },
    Load { keys: 1_000_000, key_size: 1, body_size: 0 },
    Load { keys: 1_000_000, key_size: 20_000, body_size: 0 },
    Load { keys: 50, key_size: 1, body_size: 50_000 },
  )

  var machine = Machine(6 << 20)
  for round in [Round.fill, :reject, :die, :die, :reject, :replace, :die, :reject, :reject] {
    machine.play(load, round)
  }

  machine.expect_to_finish(load)
}
