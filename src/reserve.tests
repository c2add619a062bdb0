// Fills small disks, and checks that workers can finish whatever was accepted.
import bytes
import random
import system { FakeDisk }
import tasks
import ./client { Client }
import ./losses { lose }
import ./queue { Change, Receipt }
import ./reports { Skipped }
import ./requests { Delivery, Purged, Reply, Request, Retried, Stored }
import ./records

with Fs, Disk, FileInfo, FileControl = FakeDisk.new()

// A queue that has a disk to itself.
type Machine { client: Client, disk_size: Int, now: Moment }

fn Machine.new(disk_size: Int, segment_size: Int = 16 << 20) -> Machine {
  Machine { client: Client(segment_size, is_batch: true), disk_size, now: Clock.now() }
}

// The fake disk counts bytes, where a real one gives each file whole blocks.
fn Machine.free_room(self) -> Int {
  _ = io.open("q/head")  // It keeps a file that was deleted while open, until its next call.
  @disk_size - Fs.files.map((_, contents) => contents.size.round_up(4096)).sum()
}

// The requests share a commit, which has to fit on the disk.
fn Machine.commit(edit self, asked: [Request]) -> List<Reply> {
  Fs.free_bytes = @free_room()
  replies = @client.ask_all(asked, at: @now)
  expect @free_room() >= 0
  replies
}

fn Machine.ask(edit self, request: Request) -> Reply { @commit([request])[0] }

// Puts messages under `keys` keys in turn, until one is refused. Returns how many were accepted.
fn Machine.fill(edit self, keys: Int, body_size: Size) -> Int {
  var accepted = 0
  loop {
    reply = @ask(:put("key-{accepted % keys}", "x".repeat(body_size)))
    if reply is :refused(refusal) {
      expect refusal == :disk_full
      return accepted
    }

    accepted += 1
  }
}

fn Machine.take_next(edit self) -> Delivery? {
  if @ask(:lend(30s)) is :delivery(delivery) { delivery } else { none }
}

// Takes and acknowledges each message that's ready, and returns their ids.
fn Machine.drain(edit self) -> List<Int> {
  var ids = List<Int>()
  while @take_next() is some(delivery) {
    expect @ask(:acknowledge(delivery.receipt)) == :done
    ids.push(delivery.id)
  }

  ids
}

fn ids_up_to(last: Size) -> List<Int> { List.filled_by(last, at => at + 1) }

test "a queue that has filled its disk can be drained, and then accepts more" {
  set_time_limit(120s)
  (keys, body_size) = each((50, 1000), (50, 100), (1_000_000, 1000), (1_000_000, 100))
  var machine = Machine(4 << 20)
  accepted = machine.fill(keys, body_size)
  expect accepted >= if keys == 50 { 2000 } else { 1000 }
  expect machine.drain() == ids_up_to(accepted)
  expect machine.ask(:put("ann", "x".repeat(body_size))) == :stored(Stored { id: accepted + 1 })
}

test "on a full disk, other keys drain around those that fail, which drain after a skip" {
  set_time_limit(120s)
  var machine = Machine(4 << 20)
  ids = ids_up_to(machine.fill(50, 1000))
  for _ in 0..10 {
    delivery = machine.take_next() else panic("fifty keys are ready")
    expect machine.ask(:reject(delivery.receipt, "bad")) == :done
  }

  expect machine.drain() == ids.filter(id => (id - 1) % 50 >= 10)
  for id in 1..=10 {
    expect machine.ask(:skip("key-{id - 1}", id, discard: true)) == :done
  }

  expect machine.drain().sorted() == ids.filter(id => id > 10 and (id - 1) % 50 < 10)
}

// What a run's messages are like.
data Load { keys: Int, key_size: Size, body_size: Size, reason_size: Size = short_reason }

fn Load.requests_per_commit(self) -> Size { 1 + 10_000 / (@key_size + 200) }

fn Machine.ask_many(edit self, load: Load, asked: [Request]) -> List<Reply> {
  var replies = List<Reply>()
  for some_asked in asked.chunks(load.requests_per_commit()) { replies += @commit(some_asked) }
  replies
}

// Makes numbered requests until one is refused.
fn Machine.repeat(edit self, load: Load, request: fn(Int) -> Request) -> List<Reply> {
  var replies = List<Reply>()
  while replies.last() is not some(:refused(_)) {
    asked = List.filled_by(load.requests_per_commit(), at => request(replies.size + at))
    replies += @commit(asked)
  }

  replies
}

// Waits out every lease and delay, and then takes each key's first message.
fn Machine.take_all(edit self, load: Load) -> List<Delivery> {
  @now += 2h
  @repeat(load, _ => Request.lend(30s))
    .filter_map(reply => if reply is :delivery(delivery) { some(copy delivery) } else { none })
}

// Each but the first is done to every key at once, which is what needs the most room.
type Round = fill | acknowledge | reject | die | skip | replace | keep | requeue | retry

const short_reason = 256  // README.md says that one of this size is never cut.

fn Machine.play(edit self, load: Load, round: Round) {
  body = "x".repeat(load.body_size)
  match round {
    :fill => _ = @repeat(load, n => Request.put((n % load.keys).zero_pad(load.key_size), body))
    :die => _ = @take_all(load)
    :acknowledge | :reject => {
      reason = "r".repeat(load.reason_size)
      answers = @take_all(load).map(it => {
        if round is :reject { Request.reject(it.receipt, reason) } else { :acknowledge(it.receipt) }
      })

      expect @ask_many(load, answers).all(reply => reply is :done)
    }
    :skip | :replace => {
      @now += 2h
      :blocked(rows) = @ask(:blocked) else panic("blocked always reports")
      changes = rows.map(row => {
        if round is :skip {
          Request.skip(row.key, row.id, discard: true)
        } else {
          :replace(row.key, row.id, body)
        }
      })

      for reply in @ask_many(load, changes) {
        if reply is :refused(refusal) { expect round is :replace and refusal == :disk_full }
      }
    }
    :keep => {
      @play(load, :reject)
      :blocked(rows) = @ask(:blocked) else panic("blocked always reports")
      skips = rows.map(row => Request.skip(row.key, row.id, discard: false))
      expect @ask_many(load, skips).all(reply => reply is :done | :refused(:disk_full))
    }
    :requeue => {
      requeues = @kept().map(row => Request.requeue(row.key, row.id, none))
      expect @ask_many(load, requeues)
        .all(reply => reply is :stored(_) | :refused(:disk_full | :not_earliest))
    }
    :retry => {
      @play(load, :die)
      @now += 1m
      expect @ask(:retry_all) is :retried(_)
    }
  }
}

fn Machine.expect_to_finish(edit self, load: Load) {
  while @ask(:status) is :status(status) and status.keys > 0 { @play(load, :acknowledge) }
  expect @ask(:purge(0s)) is :purged(_)
  expect @ask(:put("ann", "next")) is :stored(_)

  // Not even tidying up, which only warns, ran out of room.
  expect Disk.write_at.calls.all(call => call.result == :done)
}

fn one_of(edit rng: random.Rng, sizes: [Size]) -> Size { sizes[rng.below(sizes.size)] }

test "whatever is accepted can be finished, whatever workers and operators do first" (seed: u32) {
  set_time_limit(120s)
  var rng = random.new(seed)
  var machine = Machine(400_000 + rng.below(800_000), one_of(edit rng, [1, 300, 5000, 16 << 20]))
  var load = Load { keys: 1, key_size: one_of(edit rng, [1, 100, 5000]), body_size: 0 }
  for _ in 0..3 {
    load.keys = one_of(edit rng, [10, 100, 1_000_000])
    load.body_size = one_of(edit rng, [0, 100, 3000, 50_000])
    load.reason_size = one_of(edit rng, [short_reason, short_reason + 1, 4000, 100_000])
    machine.play(load, :fill)
    for _ in 0..6 { machine.play(load, Round.all[rng.below(Round.all.size)]) }
  }

  machine.expect_to_finish(load)
}

// On a larger disk, room that's spare for one purpose can't make up for a lack in another.
test "the backlogs that need the most room for their size can be finished" {
  set_time_limit(120s)
  load = each(
    Load { keys: 50, key_size: 1, body_size: 0 },
    Load { keys: 1_000_000, key_size: 1, body_size: 0 },
    Load { keys: 1_000_000, key_size: 20_000, body_size: 0 },
    Load { keys: 50, key_size: 1, body_size: 50_000 },
  )

  var machine = Machine(6 << 20)
  for round in [Round.fill, :reject, :die, :die, :reject, :replace, :die, :reject, :reject] {
    machine.play(load, round)
  }

  machine.expect_to_finish(load)
}

test "every key can be retried on a full disk, again and again" {
  set_time_limit(120s)
  load = Load { keys: 1_000_000, key_size: each(1, 20_000), body_size: 0 }
  var machine = Machine(4 << 20)
  for round in [Round.fill, :reject, :retry, :retry, :retry] { machine.play(load, round) }

  :status(status) = machine.ask(:status) else panic("status always reports")
  for _ in 0..10 {
    expect machine.ask(:retry_all) == :retried(Retried { retried: status.keys })
  }

  machine.expect_to_finish(load)
}

fn Machine.kept(edit self) -> List<Skipped> {
  :skipped(rows) = @ask(:skipped(none, 0, 1_000_000)) else panic("skipped always lists")
  rows
}

test "a full disk drains by skips, and keeps just those that it had room for" {
  set_time_limit(120s)
  var machine = Machine(4 << 20), kept_ids = List<Int>()
  accepted = machine.fill(50, 1000)
  for _ in 0..accepted {
    Delivery { receipt, key, id, .. } = machine.take_next() else panic("a key is ready")
    expect machine.ask(:reject(receipt, "r".repeat(short_reason))) == :done
    reply = machine.ask(:skip(key, id, discard: false))
    if reply is :done {
      kept_ids.push(id)
    } else {
      expect reply == :refused(:disk_full) and machine.ask(:skip(key, id, discard: true)) == :done
    }
  }

  expect 0 < kept_ids.size < accepted
  expect machine.kept().map(row => row.id) == kept_ids.sorted()
  expect machine.kept().all(row => row.body == "x".repeat(1000))
  expect machine.ask(:purge(0s)) == :purged(Purged { discarded: kept_ids.size })
  expect machine.ask(:put("ann", "x".repeat(1000))) is :stored(_)
}

// The requests that put a message, which gets this id, and have it kept.
fn steps_to_keep(key: Text, id: Int, body: Text, reason: Text = "") -> List<Request> {
  [:put(key, body), :lend(1h), :reject("{id}.1.{key}", reason), :skip(key, id, discard: false)]
}

test "a disk that's full of kept messages can be drained and purged" {
  set_time_limit(120s)
  load = Load { keys: 1_000_000, key_size: each(1, 20_000), body_size: 0 }
  reason = "r".repeat(each(0, 20_000))
  var machine = Machine(4 << 20)
  replies = machine.repeat(load, n => {
    id = n / 4 + 1
    steps_to_keep(id.zero_pad(load.key_size), id, "", reason)[n % 4]
  })

  expect replies.first_where(reply => reply is :refused(_)) == :refused(:disk_full)

  // Dead workers make the journal as large as it gets.
  for _ in 0..20 { machine.play(load, :die) }
  machine.expect_to_finish(load)
}

const fixed_part = 256 * 1024

fn journal_size() -> Int {
  Fs.files.map((path, it) => if path.starts_with("q/journal-") { it.size } else { 0 }).sum()
}

// The rule in README.md, given each unfinished message's key.
fn stated_reserve(keys: [Text]) -> Int {
  for_keys = Set.of(keys).keys().sum(key => 1024 + 8 * key.size)
  fixed_part + journal_size() + 200 * keys.size + for_keys
}

fn Machine.leave_room(edit self, room: Int) { @disk_size += room - @free_room() }

test "a put or a replace is accepted just when it leaves the reserve that README.md gives" {
  var machine = Machine(4 << 20)
  _ = machine.commit(["done", "ann", "bo", "ann"].map(key => Request.put(key, "x")))
  _ = machine.commit([:lend(1h), :acknowledge("1.1.done"), :lend(1h), :reject("2.1.ann", "bad")])

  body = "x".repeat(1000)
  keys: List<Text> = ["ann", "bo", "ann"]
  (request, record, keys_after) = each(
    (Request.put("bo", body), records.encode(5, "bo", body), keys + ["bo"]),
    (Request.put("new", body), records.encode(5, "new", body), keys + ["new"]),
    (Request.replace("ann", 2, body), records.encode(2, "ann", body), keys),
  )

  needed = record.size + stated_reserve(keys_after)
  machine.leave_room(needed - 1)
  expect machine.ask(request) == :refused(:disk_full)
  machine.leave_room(needed)
  expect machine.ask(request) is :stored(_) | :done
}

fn stated_room_to_keep(key: Str, reason: Str) -> Int { 512 + 4 * (key.size + reason.size) }

test "a plain skip is accepted just when it leaves the reserve that README.md gives" {
  var machine = Machine(4 << 20)
  _ = machine.commit(["kept", "ann", "bo", "ann"].map(key => Request.put(key, "x")))
  _ = machine.commit([:lend(1h), :reject("1.1.kept", "old"), :skip("kept", 1, discard: false)])
  _ = machine.commit([:lend(1h), :reject("2.1.ann", "bad"), :lend(1s)])
  machine.now += 1m

  (request, record, reserve_after) = each(
    (
      Request.skip("ann", 2, discard: false),
      records.encode(2, "ann", "x"),
      stated_reserve(["bo", "ann"]) + stated_room_to_keep("ann", "bad"),
    ),
    (
      Request.skip("bo", 3, discard: false),
      records.encode(3, "bo", "x"),
      stated_reserve(["ann", "ann"]) + stated_room_to_keep("bo", "the lease ran out"),
    ),
  )

  needed = record.size + reserve_after + stated_room_to_keep("kept", "old")
  machine.leave_room(needed - 1)
  before = copy Fs.files
  expect machine.ask(request) == :refused(:disk_full) and Fs.files == before
  machine.leave_room(needed)
  expect machine.ask(request) == :done
}

test "a requeue is accepted just when it leaves the reserve, and room is its last refusal" {
  var machine = Machine(4 << 20)
  machine.keep_many(2, "x")
  needed =
    records.encode(3, "ann", "x").size + stated_reserve(["ann"]) + stated_room_to_keep("ann", "")
  machine.leave_room(needed - 1)
  before = copy Fs.files
  expect machine.commit([3, 2, 1].map(id => Request.requeue("ann", id, none)))
    == [:refused(:not_skipped), :refused(:not_earliest), :refused(:disk_full)]
  expect machine.free_room() == needed - 1 and Fs.files == before
  machine.leave_room(needed)
  expect machine.ask(:requeue("ann", 1, none)) == :stored(Stored { id: 3 })

  Fs.files.retain((path, _) => not path.starts_with("q/skipped-"))
  machine.leave_room(0)
  expect machine.ask(:requeue("ann", 2, none)) == :refused(:no_body)
}

test "puts that share a commit count each other's records, whether or not those are written yet" {
  var machine = Machine(4 << 20, segment_size: each(1, 500_000, 16 << 20))
  machine.leave_room(fixed_part + 3_050_000)
  replies = machine.commit(List.filled(40, Request.put("ann", "x".repeat(100_000))))
  expect replies.count(reply => reply is :stored(_)) == 30
}

test "a put counts what its commit has already added to the journal" {
  var machine = Machine(4 << 20)
  _ = machine.commit([:put("ann", "x"), :lend(1h)])

  // The reason takes room, and adds about twice as much to the reserve.
  spare = each(200_000, 220_000)
  machine.leave_room(stated_reserve(["ann", "bo"]) + spare)
  replies = machine.commit([:reject("1.1.ann", "r".repeat(50_000)), :put("bo", "x".repeat(60_000))])
  expect (replies[1] is :stored(_)) == (spare == 220_000)
}

fn Machine.parked_messages(edit self) -> Int {
  :status(status) = @ask(:status) else panic("status always reports")
  status.parked.messages
}

fn expect_one_warning(id: Int) {
  warning = "tidying up is put off: the key of message {id} can't be parked"
  expect Stderr.write.calls.map(call => call.args.bytes.utf8_lossy())
    == ["keyq: warning: {warning}: the disk is too full\n"]
}

test "keys that are parked together have to fit together" {
  var machine = Machine(100 << 20)
  keys = List.filled_by(20, at => Text(["ann", "bo"][at % 2]))
  _ = machine.commit(keys.map(key => Request.put(key, "x".repeat(1_000_000))))
  _ = machine.commit([:lend(1h), :lend(1h)])

  machine.leave_room(stated_reserve(keys) + 15_000_000)
  expect machine.commit([:reject("1.1.ann", ""), :reject("2.1.bo", "")]) == [:done, :done]
  expect machine.parked_messages() == 10
  expect_one_warning(id: 2)
}

test "the room that parking leaves grows with the journal" {
  set_time_limit(120s)
  var machine = Machine(100 << 20)
  keys = List.filled_by(100_000, at => Text(if at < 10 { "ann" } else { "bo" }))
  _ = machine.commit(keys.map(key => Request.put(key, "x")))
  _ = machine.take_next()

  // It's short by half of all that grows, or by just half of the journal's own size.
  needed = 10 * records.encode(1, "ann", "x").size + stated_reserve(keys)
  machine.leave_room(needed - each(stated_reserve(keys) - fixed_part, journal_size()) / 2)
  expect machine.ask(:reject("1.1.ann", "")) == :done
  expect machine.parked_messages() == 0
  expect_one_warning(id: 1)

  machine.leave_room(needed + 10_000)
  _ = tasks.sleep(10s)
  _ = machine.take_next()
  expect machine.parked_messages() == 10
}

test "parking into small segments leaves the reserve, though each file takes a whole block" {
  var machine = Machine(100 << 20, segment_size: 100)
  key_count = each(2, 200)
  keys = List.filled_by(200, at => "{at % key_count}")
  _ = machine.commit(keys.map(key => Request.put(key, "x")))
  _ = machine.commit(List.filled(key_count, Request.lend(1h)))

  // Every other message is copied, which is under 2,000 bytes, and some 20 files.
  spare = each(40_000, 100_000)
  machine.leave_room(stated_reserve(keys) + spare)
  failures = List.filled_by(key_count / 2, n => Request.reject("{2 * n + 1}.1.{2 * n}", ""))
  expect machine.commit(failures).all(reply => reply is :done)
  expect machine.free_room() >= stated_reserve(keys)
  expect (machine.parked_messages() == 100) == (spare == 100_000)
}

test "a repack waits until it can leave the reserve" {
  var machine = Machine(100 << 20, segment_size: 100_000)
  for id in 1..=10 {
    body = "x".repeat(if id % 2 == 0 { 85_000 } else { 10_000 })
    _ = machine.commit([:put("{id}", body), :lend(1h), :reject("{id}.1.{id}", "")])
  }

  spare = each(40_000, 60_000)
  machine.leave_room(stated_reserve(["1", "3", "5", "7", "9"]) + spare)
  _ = machine.commit([2, 4, 6, 8, 10].map(id => Request.skip("{id}", id, discard: true)))
  expect Fs.files.count((path, _) => path.starts_with("q/parked-"))
    == if spare == 60_000 { 1 } else { 5 }
}

test "what a killed command left doesn't keep puts refused" {
  var machine = Machine(1 << 20)
  _ = machine.ask(:put("ann", "one"))
  name = each("main-00000001", "main-00000002", "journal-00000002")
  io.open_to_write("q/{name}").add("x".repeat(900_000))

  expect machine.ask(:put("ann", "two")) is :stored(_)
  expect machine.drain() == [1, 2]
}

test "a drained queue accepts puts, however large its journal had grown" {
  var machine = Machine(4 << 20)
  _ = machine.commit([:put("ann", "x"), :lend(1h), :reject("1.1.ann", "r".repeat(2_000_000))])
  expect machine.ask(:skip("ann", 1, discard: true)) == :done
  expect machine.ask(:put("ann", "x".repeat(3_000_000))) is :stored(_)
}

fn Machine.keep_many(edit self, count: Size, body: Text, reason: Text = "") {
  _ = @commit(ids_up_to(count).flat_map(id => steps_to_keep("ann", id, body, reason)))
  expect @kept().size == count
}

test "a queue that keeps many messages doesn't save them again each time it drains" {
  var machine = Machine(100 << 20)
  machine.keep_many(1000, "x", "r".repeat(short_reason))
  writes_before = Disk.write_at.calls.size
  _ = machine.ask(:put("bo", "x"))
  expect machine.drain() == [1001]
  expect Disk.write_at.calls[writes_before..].sum(call => call.args.data.size) < 1000
}

test "a purge shrinks the journal, even if the queue isn't drained" {
  var machine = Machine(100 << 20)
  machine.keep_many(1000, "x", "r".repeat(short_reason))
  _ = machine.commit([:put("bo", "x"), :purge(0s)])
  expect journal_size() < 1000
}

fn Machine.skipped_bytes(edit self) -> Int {
  :status(status) = @ask(:status) else panic("status always reports")
  status.skipped.bytes
}

// Discards all of the first `count` messages but every nth.
fn Machine.thin_out(edit self, count: Size, nth: Int, per_commit: Size) {
  discards = ids_up_to(count).filter(id => id % nth != 0).map(id => Request.discard("ann", id))
  for asked in discards.chunks(per_commit) { expect @commit(asked).all(reply => reply is :done) }
}

test "discarding gives room back, even while a segment is away" {
  set_time_limit(120s)
  var machine = Machine(100 << 20, segment_size: 100_000)
  body = "x".repeat(10_000)
  machine.keep_many(1000, body)

  // The third segment has messages 19 to 27.
  path = "q/{io.list_names("q").filter(name => name.starts_with("skipped-"))[2]}"
  taken = if each(false, true) { lose(edit Fs.files, path, :missing) } else { none }
  machine.thin_out(1000, nth: 20, per_commit: each(10, 1000))
  expect machine.skipped_bytes() < 1_500_000 and Stderr.write.calls.is_empty()

  if taken is some(contents) { Fs.files[path] = contents }
  machine.client.reopen()
  expect machine.kept().map(row => row.id) == ids_up_to(50).map(n => 20 * n)
  expect machine.kept().all(row => row.body == body)
}

test "kept messages are repacked as soon as one segment's can leave the reserve" {
  var machine = Machine(100 << 20, segment_size: 100_000)
  machine.keep_many(30, "x".repeat(30_000))
  spare = each(30_000, 40_000)
  machine.leave_room(stated_reserve([]) + 10 * stated_room_to_keep("ann", "") + spare)
  machine.thin_out(30, nth: 3, per_commit: 30)
  expect (machine.skipped_bytes() < 810_000) == (spare == 40_000)
  expect Stderr.write.calls.size == if spare == 40_000 { 0 } else { 1 }
}

const stack_trace: Text = "x" + "é".repeat(2000)
const its_start: Text = "x" + "é".repeat(127)

fn Machine.reasons(edit self) -> List<Text> {
  :blocked(rows) = @ask(:blocked) else panic("blocked always reports")
  rows.map(row => copy row.reason)
}

test "a full disk drains after every key has failed with a stack trace" {
  set_time_limit(120s)
  var machine = Machine(4 << 20)
  accepted = machine.fill(500, 1000)
  while machine.take_next() is some(delivery) {
    expect machine.ask(:reject(delivery.receipt, stack_trace)) == :done
  }

  expect machine.reasons().count(reason => reason == stack_trace or reason == its_start) == 500
  expect machine.ask(:retry_all) == :retried(Retried { retried: 500 })
  expect machine.drain().sorted() == ids_up_to(accepted)
}

test "with plenty of room, a stack trace is kept whole" {
  var machine = Machine(4 << 20)
  _ = machine.commit([:put("ann", "x"), :lend(1h), :reject("1.1.ann", stack_trace)])
  expect machine.reasons() == [stack_trace]
  expect machine.ask(:skip("ann", 1, discard: false)) == :done
  expect machine.kept()[0].reason == stack_trace
}

test "long reasons that were kept whole don't jam a disk that fills later" {
  set_time_limit(120s)
  var machine = Machine(3 << 20)
  count = each(1, 100)
  reason = "r".repeat(800_000 / count)
  for id in 1..=count {
    _ = machine.commit([:put("{id}", "x"), :lend(1h), :reject("{id}.1.{id}", reason)])
  }

  // They stay blocked, while another key's failures take the journal through several checkpoints.
  busy_key = "k".repeat(5000)
  _ = machine.ask(:put(busy_key, "x"))
  while machine.ask(:put("1", "x".repeat(20_000))) is :stored(_) {}
  for _ in 0..100 {
    delivery = machine.take_next() else panic("it was retried")
    _ = machine.commit([:reject(delivery.receipt, ""), :retry(busy_key)])
  }

  expect machine.reasons().count(it => it == reason) == count
  machine.expect_to_finish(Load { keys: 1, key_size: busy_key.size, body_size: 0 })
}

// The replies to a failure and a skip, each with that much room beyond the reserve.
fn fail_and_skip(reason: Text, spare_to_fail: Int, spare_to_skip: Int) -> List<Reply> {
  io.remove_tree("q")
  var machine = Machine(4 << 20)
  _ = machine.commit([:put("ann", "x"), :put("ann", "y"), :lend(1h)])
  machine.leave_room(stated_reserve(["ann", "ann"]) + spare_to_fail)
  failure = machine.ask(:reject("1.1.ann", reason))
  machine.leave_room(stated_reserve(["ann"]) + spare_to_skip)
  skip = machine.ask(:skip("ann", 1, discard: false))

  machine.client.reopen()
  shown = if skip is :done { machine.kept()[0].reason } else { machine.reasons()[0] }
  expect shown == reason or shown == reason.first_bytes(short_reason)
  [failure, skip]
}

test "however little room there is, a long reason gets the replies that its start would" (
  seed: u32,
) {
  var rng = random.new(seed)
  letter = ["r", "é", "€", "😀"][rng.below(4)]
  reason = "x".repeat(rng.below(4)) + letter.repeat(one_of(edit rng, [64, 257, 4000, 300_000]))
  spares: List<Size> = [0, 1000, 2000, 20_000, 200_000]
  (first, second) = (one_of(edit rng, spares), one_of(edit rng, spares))
  expect fail_and_skip(reason, first, second)
    == fail_and_skip(reason.first_bytes(short_reason), first, second)
}

test "a failure's reason is kept whole just when it leaves the reserve that README.md gives" {
  var machine = Machine(4 << 20)
  earlier_reason = "r".repeat(each(0, 3000))
  _ = machine.commit([:put("ann", "x"), :lend(1h), :reject("1.1.ann", earlier_reason)])
  _ = machine.commit([:retry_all, :lend(1h)])

  change = Change.reject(Receipt { key: "ann", id: 1, attempt: 2 }, machine.now, stack_trace)
  added = bytes.encode(change).size
  reserve_after = stated_reserve(["ann"]) + added + stack_trace.size - short_reason
  (lacking, expected) = each((0, stack_trace), (1, its_start))
  machine.leave_room(added + reserve_after - lacking)
  expect machine.ask(:reject("1.2.ann", stack_trace)) == :done and machine.reasons() == [expected]
}

test "a skip keeps a reason whole just when that leaves the reserve" {
  var machine = Machine(4 << 20)
  _ = machine.commit([:put("ann", "x"), :lend(1h), :reject("1.1.ann", stack_trace)])
  reserve_after = stated_reserve([]) + stated_room_to_keep("ann", stack_trace)
  (lacking, expected) = each((0, stack_trace), (1, its_start))
  machine.leave_room(records.encode(1, "ann", "x").size + reserve_after - lacking)
  expect machine.ask(:skip("ann", 1, discard: false)) == :done

  machine.client.reopen()
  expect machine.kept()[0].reason == expected
}
