import system { FakeDisk }
import ./queue { Settings }

with Fs, Disk, FileInfo, FileControl = FakeDisk.new()

const journal_path = "q/journal-00000001"

fn put(key: Str) -> Change { :put(key, 10, Moment.epoch()) }

// A journal that has a checkpoint with the key "a", and then a change for "b".
fn sample(folder: io.Folder) -> Head {
  var queue = Queue(Settings { segment_size: 100 })
  queue.apply(put("a"))
  append(folder, start(folder, 1, queue, Setbacks()), bytes.encode(put("b")))
}

fn Version.keys(self) -> List<Text> { @queue.state.lanes.keys() }

test "a queue is read back from its checkpoint and its changes" {
  folder = io.Folder.open_or_create("q")
  expect read_latest(folder, none) fails Problem.no_queue

  head = sample(folder)
  version = read_latest(folder, none)
  expect version.head == head and version.keys() == ["a", "b"]
  expect version.queue.next_key() == "a"
}

test "an earlier version catches up, even with a journal that has been replaced" {
  folder = io.Folder.open_or_create("q")
  head = sample(folder)
  var version = read_latest(folder, none)

  _ = append(folder, head, bytes.encode(put("c")))
  version = read_latest(folder, version)
  expect version.keys() == ["a", "b", "c"]

  // It's as if a backup had been restored, and then used.
  _ = append(folder, append(folder, head, bytes.encode(put("d"))), bytes.encode(put("e")))
  expect read_latest(folder, version).keys() == ["a", "b", "d", "e"]
}

test "what an unfinished command left is ignored, and then cut off" {
  folder = io.Folder.open_or_create("q")
  head = sample(folder)
  Fs.files[journal_path] = io.read(journal_path) + List.filled(500, u8(7))
  expect read_latest(folder, none).keys() == ["a", "b"]

  next = append(folder, head, bytes.encode(put("c")))
  expect io.read(journal_path).size == next.size
  expect read_latest(folder, none).keys() == ["a", "b", "c"]
}

test "damage to any byte is reported, and never taken for an earlier state" {
  folder = io.Folder.open_or_create("q")
  _ = sample(folder)
  for name in ["head", "journal-00000001"] {
    intact = folder.read(name)
    for at in 0..intact.size {
      var changed = copy intact
      changed[at] ^= 1
      for contents in [changed, copy intact[..at]] {
        Fs.files["q/{name}"] = contents
        expect read_latest(folder, none) fails Problem.damaged(name)
      }
    }

    Fs.files["q/{name}"] = intact
  }
}
