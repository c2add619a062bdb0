import random
import system { FakeDisk }
import ./losses { Loss, lose }

with Fs, Disk, FileInfo, FileControl = FakeDisk.new()

// Each segment has room for one record.
fn new_store() -> Store {
  create("q", Settings { segment_size: 1 })
  Store.open("q")
}

fn Store.put(edit self, key: Text, body: Str) {
  @transact((edit transaction) => { _ = transaction.put(key, body, Clock.now()) })
}

fn Store.bodies(edit self, key: Text) -> List<Text> {
  var bodies = List<Text>()
  @transact((edit transaction) => {
    lane = transaction.queue.state.lanes.get(key) else return
    for message in copy lane.messages {
      bodies.push(transaction.body_noting_damage(key, message) else "damaged")
    }
  })

  bodies
}

fn Store.finish(edit self, key: Text) {
  @transact((edit transaction) => {
    transaction.apply(:offer(key, Clock.now()))
    transaction.apply(:acknowledge(transaction.queue.receipt(key) else panic("it's out")))
  })
}

test "two stores on one folder see each other's changes" {
  var first = new_store(), second = Store.open("q")
  first.put("a", "one")
  second.put("a", "two")
  first.put("a", "three")
  second.finish("a")
  expect first.bodies("a") == ["two", "three"]
}

test "finished segments and leftovers are deleted, and other people's files are kept" {
  var store = new_store()
  for name in ["main-00000099", "journal-00000099", "main-notes"] { io.save("q/{name}", "x") }
  store.put("a", "one")
  store.put("a", "two")
  store.finish("a")
  journal_name = layout.journal_name(store.known?.head.generation else 0)
  expect io.list_names("q") == ["head", journal_name, "main-00000002", "main-notes"]
}

test "a put that fails leaves no trace in the store that tried it" {
  var store = new_store()
  store.put("a", "one")
  Fs.free_bytes = 0
  expect store.put("a", "refused") fails :disk_full
  Disk.free_space.answer_next(:failed(:unsupported))
  expect store.put("a", "lost") fails io.Error { reason: :full, .. }
  Fs.free_bytes = 1_000_000
  store.put("a", "two")
  expect store.bodies("a") == ["one", "two"]
}

test "where free room can't be learned, a put needs only its own" {
  var store = new_store()
  Fs.free_bytes = 1000
  Disk.free_space.answer_next(:failed(:unsupported))
  store.put("a", "one")
  expect store.bodies("a") == ["one"]
}

test "a commit that's abandoned has overwritten nothing, even in a segment that it finished" {
  create("q", Settings { segment_size: each(1, 1000) })
  var store = Store.open("q")
  store.put("a", "one")
  expect store.transact((edit transaction) => {
    transaction.apply(:offer("a", Clock.now()))
    transaction.apply(:acknowledge(transaction.queue.receipt("a") else panic("it's out")))
    _ = transaction.put("a", "x".repeat(1 << 20), Clock.now())  // This is too long to be buffered.
    transaction.apply(:skip_and_discard("nobody", 1))
  }) fails :not_blocked

  expect store.bodies("a") == ["one"]
}

test "a disk that's briefly full doesn't make a new message look unreadable" {
  var store = new_store()
  store.transact((edit transaction) => {
    _ = transaction.put("a", "one", Clock.now())
    Fs.free_bytes = 0
    expect transaction.body_noting_damage("a", transaction.queue.state.lanes["a"].first()) == "one"
    Fs.free_bytes = 1_000_000
  })

  expect store.bodies("a") == ["one"]
}

test "a long commit reads back both what it has written out and what it still holds" {
  create("q", Settings { segment_size: 10_000_000 })
  var store = Store.open("q")
  bodies = ["x".repeat(1 << 20), "one", "two"]
  store.put("b", "earlier")
  store.transact((edit transaction) => {
    for body in bodies { _ = transaction.put("a", body, Clock.now()) }
    for at, message in copy transaction.queue.state.lanes["a"].messages {
      expect transaction.body_noting_damage("a", message) == bodies[at]
    }
  })
}

test "a queue isn't created over another, even one that has lost its head" {
  var store = new_store()
  expect new_store() fails AlreadyExists { name: "head" }
  store.put("a", "one")
  io.remove("q/head")
  expect new_store() fails AlreadyExists { .. }
}

test "a file that was in the folder before the queue is never changed or deleted" (
  contents: List<u8>,
) {
  kind = each("head", "journal", "main", "parked", "skipped", "notes")
  path = "q/{kind}{each("", "-1", "-00000001", "-00000002", "-20270107", "-20270107.txt")}"
  Fs.files[path] = contents

  {
    var store = new_store()
    for body in ["one", "two"] { store.put("a", body) }
    store.block("a")
  } catch AlreadyExists(_) {
    expect kind != "notes"
  }

  expect Fs.files.get(path) == contents
}

fn Store.block(edit self, key: Text) {
  @transact((edit transaction) => {
    transaction.apply(:offer(key, Clock.now()))
    receipt = transaction.queue.receipt(key) else panic("it's out")
    transaction.apply(:reject(receipt, Clock.now(), "bad"))
  })
}

fn segment_names() -> List<Text> {
  io.list_names("q").filter(name => layout.is_segment_name(name))
}

test "a blocked key's messages move to parked segments, and the main log is deleted" {
  var store = new_store()
  for (key, body) in [("a", "one"), ("b", "two"), ("a", "three")] { store.put(key, body) }
  store.block("a")
  store.put("a", "four")
  store.finish("b")

  expect segment_names() == ["parked-00000004", "parked-00000005", "parked-00000006"]
  var reopened = Store.open("q")
  expect reopened.bodies("a") == ["one", "three", "four"]
}

test "a message whose segment is lost keeps its place when its key is blocked" {
  var store = new_store()
  for body in ["one", "two", "three"] { store.put("a", body) }
  _ = lose(edit Fs.files, "q/main-00000002", :missing)
  store.block("a")
  expect store.bodies("a") == ["one", "damaged", "three"]
}

test "the journal stays small, however many messages pass through" {
  var store = new_store(), other = Store.open("q")
  store.put("stuck", "one")
  store.block("stuck")
  for _ in 0..100 {
    store.put("a", "x")
    other.finish("a")
    journals = io.list("q").filter(entry => layout.is_journal_name(entry.name))
    expect journals.size == 1 and journals[0].stat.size < 600
  }

  expect other.bodies("stuck") == ["one"]
}

test "keys that stay blocked don't keep the room of those that have drained" {
  create("q", Settings { segment_size: 200 })
  var store = Store.open("q")
  for round in 0..20 {
    // Each round leaves one small message in a parked segment that's otherwise finished.
    store.put("stuck {round}", "{round}")
    store.block("stuck {round}")
    store.put("passing", "x".repeat(130))
    store.block("passing")
    store.transact((edit transaction) => {
      transaction.apply(:skip_and_discard("passing", transaction.queue.state.last_id))
    })

    live = (round + 1) * records.encode(99, "stuck 99", "99").size
    expect segment_names().sum(name => Fs.files["q/{name}"].size) <= 2 * live + 2 * 200
  }

  var reopened = Store.open("q")
  for round in 0..20 { expect reopened.bodies("stuck {round}") == ["{round}"] }
}

fn Store.skip(edit self, key: Text) {
  @transact((edit transaction) => {
    transaction.apply(:skip_and_discard(key, transaction.queue.state.lanes[key].first().id))
  })
}

// A file as it was, and what was left in its place.
data Taken { contents: List<u8>, left: List<u8>? }

// What a failed change left isn't the queue's, so the queue may since have written a real file
// there.
fn put_back(taken: Map<Text, Taken>) {
  for path, file in taken {
    if Fs.files.get(path) == file.left { Fs.files[path] = file.contents }
  }
}

test "whichever files are away or cut short for a while, all that was stored is there afterward" (
  seed: u32,
) {
  set_time_limit(120s)
  create("q", Settings { segment_size: 60 })
  var store = Store.open("q"), rng = random.new(seed), taken = Map<Text, Taken>()
  var stored = Map.of(["a", "b", "c"], key => (Text(key), List<Text>())), blocked = Set<Text>()

  for step in 0..60 {
    key = stored.keys()[rng.below(3)]
    {
      match rng.below(10) {
        0..=4 => {
          store.put(key, "body {step}")
          stored[key].push("body {step}")
        }
        5..=7 if blocked.has(key) => {
          store.skip(key)
          _ = stored[key].remove(0)
          _ = blocked.swap_remove(key)
        }
        5..=7 => if not stored[key].is_empty() {
          store.block(key)
          _ = blocked.add(key)
        }
        8 => {
          path = "q/{rng.choice(io.list_names("q")) else "head"}"
          if taken.has(path) { continue }
          loss = [Loss.missing, :cut_short][rng.below(2)]
          contents = lose(edit Fs.files, path, loss, at: rng.below(Fs.files[path].size))
          taken[path] = Taken { contents, left: Fs.files.get(path) }
        }
        else => put_back(replace(edit taken, Map()))
      }
    } catch _ {
      // A lost segment never stops a change.
      expect taken.any((path, _) => not layout.is_segment_name(path.trim_prefix("q/")))
    }
  }

  put_back(taken)
  var reopened = Store.open("q")
  for key, bodies in stored { expect reopened.bodies(key) == bodies }
}

test "a backlog with no room to be parked isn't copied again for each change" {
  var store = new_store()
  store.put("a", "x".repeat(500_000))
  Fs.free_bytes = 400_000
  store.block("a")

  writes_before = Disk.write_at.calls.size
  store.put("b", "one")
  expect Disk.write_at.calls[writes_before..].sum(call => call.args.data.size) < 1000
}

type Condition = healthy | too_large | denied | lost(Loss)
type Conditions = List<Condition> where it.size <= 8

fn Store.place_of(edit self, key: Text) -> Place? {
  var place: Place? = none
  @transact((edit transaction) => { place = transaction.queue.state.lanes.get(key)?.place })
  place
}

// Each key has two messages, and the condition is that of its second.
test "a blocked key is parked as soon as it can be, whatever is wrong with the others" (
  conditions: Conditions,
) {
  var store = new_store(), originals = Map<Text, List<u8>>()
  bodies =
    conditions.map(condition => "x".repeat(if condition is :too_large { 400_000 } else { 10 }))
  for at, condition in conditions {
    store.put("{at}", "first")
    store.put("{at}", bodies[at])
    path = "q/{segment_names().last() else panic("it was just put")}"
    originals[path] = Fs.files[path]
    match condition {
      :healthy | :too_large => {}
      :denied => Fs.denied = Fs.denied + [path]
      :lost(loss) => _ = lose(edit Fs.files, path, loss, at: originals[path].size - 1)
    }
  }

  Fs.free_bytes = 350_000
  for at, condition in conditions {
    store.block("{at}")
    expect store.place_of("{at}") == if condition is :healthy { :parked } else { :main }
  }

  // No copy was begun that couldn't be finished.
  expect segment_names().count(name => name.starts_with("parked-"))
    == 2 * conditions.count(condition => condition is :healthy)

  Fs.denied = []
  Fs.free_bytes = 1_000_000_000
  for path, contents in originals { Fs.files[path] = contents }
  store.put("next", "change")
  for at, body in bodies {
    expect store.place_of("{at}") == :parked and store.bodies("{at}") == ["first", body]
  }
}

test "a repack waits for a parked segment that's away, and then loses nothing" {
  create("q", Settings { segment_size: 200 })
  var store = Store.open("q")
  for round in 0..5 {
    for (key, body) in [("stuck {round}", "{round}"), ("passing {round}", "x".repeat(130))] {
      store.put(key, body)
      store.block(key)
    }
  }

  path = "q/{segment_names()[0]}"
  saved = lose(edit Fs.files, path, :missing)
  var others = segment_names()
  for round in 0..5 { store.skip("passing {round}") }
  others.pop()  // The last of those had a segment to itself.
  expect segment_names() == others

  Fs.files[path] = saved
  store.put("stuck 0", "more")
  expect segment_names().size == 1
  expect store.bodies("stuck 0") == ["0", "more"]
  for round in 1..5 { expect store.bodies("stuck {round}") == ["{round}"] }
}
