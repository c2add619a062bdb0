// Damages segments while the queue is in use, and then restores them.
import io
import random
import system { FakeDisk }
import ./client { Client }
import ./layout
import ./requests { Request }

with Fs, Disk, FileInfo, FileControl = FakeDisk.new()

fn segment_paths() -> List<Text> {
  io.list_names("q").filter(name => layout.is_segment_name(name)).map(name => "q/{name}")
}

const keys: List<Text> = ["ann", "bo", "cy", "di"]

// The body of each message that's unfinished or kept, by its id.
fn Client.all_bodies(edit self) -> Map<Int, Text?> {
  var bodies = Map<Int, Text?>()
  for reply in @ask_all(keys.map(key => Request.show(key, 1000)) + [:skipped(none, 0, 1000)]) {
    match reply {
      :listed(rows) => for row in rows { bodies[row.id] = row.body }
      :skipped(rows) => for row in rows { bodies[row.id] = row.body }
      else => panic("those always list")
    }
  }

  bodies
}

// Does what a user might, and keeps `expected` as `all_bodies` should be once all is restored.
fn Client.use_at_random(edit self, edit rng: random.Rng, edit expected: Map<Int, Text?>) {
  key = keys[rng.below(keys.size)]
  body = "{rng.below(1000)}".pad_end([3, 150][rng.below(2)], 'x')
  :listed(rows) = @ask(:show(key, 1)) else panic("show always lists")
  id = rows.first()?.id else 0
  match rng.below(10) {
    0..=2 => if @ask(:put(key, body)) is :stored(stored) { expected[stored.id] = body }
    3..=5 => if @ask_all([:retry(key), :lend(1h)])[1] is :delivery(delivery) {
      expect @ask(:reject(delivery.receipt, "")) == :done
    }
    6 => if @ask(:replace(key, id, body)) is :done { expected[id] = body }
    7..=8 => if @ask(:skip(key, id, discard: false)) is :done { expected[id] = rows[0].body }
    else => for kept_id, kept_body in copy expected {
      if kept_body?.size == 150 and @ask(:discard(key, kept_id)) is :done {
        _ = expected.swap_remove(kept_id)
      }
    }
  }
}

test "whichever bytes of a segment are damaged for a while, every body comes back" (seed: u32) {
  set_time_limit(120s)
  var client = Client(segment_size: 200, is_batch: false)
  var rng = random.new(seed), expected = Map<Int, Text?>()
  for _ in 0..15 {
    while segment_paths().size < 3 { client.use_at_random(edit rng, edit expected) }
    path = copy (rng.choice(segment_paths()) else panic("there are three"))
    backup = copy Fs.files[path]
    var damaged = copy backup
    from = rng.below(backup.size)
    for at in from..=from + rng.below(backup.size - from) { damaged[at] ^= 1 }
    Fs.files[path] = damaged
    for _ in 0..8 { client.use_at_random(edit rng, edit expected) }

    // An up-to-date copy also has what was added before the queue met the damage.
    current = Fs.files.get(path) else backup
    Fs.files[path] = backup + current[backup.size..]
    expect client.all_bodies() == expected
  }
}

// After `setup`, the body "victim" is in the newest segment, where `adding` would put a record.
data Encounter { setup: List<Request>, meeting: Request, adding: List<Request> }

const victim_out: List<Request> = [:put("ann", "victim"), :put("ann", "x"), :lend(1h)]
const victim_failed: List<Request> = victim_out + [:reject("1.1.ann", "")]

const encounters: List<Encounter> = [
  Encounter { setup: [:put("ann", "victim")], meeting: :lend(1h), adding: [:put("bo", "x")] },
  Encounter { setup: victim_out, meeting: :reject("1.1.ann", ""), adding: [:put("bo", "x")] },
  Encounter {
    setup: victim_failed + [:retry_all],
    meeting: :lend(1h),
    adding: [:replace("ann", 1, "x")],
  },
  Encounter { setup: victim_failed, meeting: :skip("ann", 1, false), adding: [:put("ann", "x")] },
  Encounter {
    setup: victim_failed + [:retry_all],
    meeting: :lend(1h),
    adding: [:put("bo", "x"), :lend(1h), :reject("3.1.bo", "")],
  },
  Encounter {
    setup: victim_failed + [:skip("ann", 1, false)],
    meeting: :requeue("ann", 1, none),
    adding: [:lend(1h), :reject("2.1.ann", ""), :skip("ann", 2, false)],
  },
]

test "however damage is met, no new record goes in its segment" {
  Encounter { setup, meeting, adding } = each(encounters)
  var client = Client(segment_size: 1000, is_batch: false)
  _ = client.ask_all(setup)
  paths = segment_paths()
  path = paths.last_where(it => Fs.files[it].contains("victim")) else panic("it was put")
  damaged = Fs.files[path].replace("victim", "VICTIM")
  Fs.files[path] = damaged

  // A failure meets it only in the parking that follows its commit.
  replies = if meeting is not :reject(_, _) and each(true, false) {
    client.ask_all(List.filled(1, meeting) + adding)
  } else {
    client.ask_all([meeting]) + client.ask_all(adding)
  }

  expect replies[1..].all(reply => reply is not :refused(_))
  expect Fs.files.get(path) == damaged
}

test "a segment that's overwritten gets no new record, even if only a report has seen that" {
  var client = Client(segment_size: 1000, is_batch: false)
  _ = client.ask(:put("ann", "one"))
  backup = copy Fs.files["q/main-00000001"]
  Fs.files["q/main-00000001"] = List.filled(backup.size, each(u8(0), u8(255)))

  before = copy Fs.files
  expect client.all_bodies()[1] is none and Fs.files == before
  _ = client.ask(:put("ann", "two"))
  Fs.files["q/main-00000001"] = backup
  expect client.all_bodies().values() == [some("one"), some("two")]
}
