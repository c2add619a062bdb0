import clock { FakeClock }
import system { FakeDisk, FakeStdout }
import ./queue { Settings }

with Fs, Disk, FileInfo, FileControl = FakeDisk.new()
with Clock = FakeClock { step: 1 }, Stdout = FakeStdout.new()

test "workers' requests fit in the reserve, however many arrive together" {
  store.create("q", Settings { segment_size: 1, first_delay: 1us, max_delay: 1us })
  var opened = Store.open("q")
  Fs.free_bytes = 370_000
  expect answer_all(
    edit opened,
    List.filled(3, Request.put("k".repeat(10_000), "x")),
  ) fails :disk_full

  // Each take ends the last one's lease and its delay, and so adds the key to the journal thrice.
  answer_all(edit opened, List.filled(100, Request.lend(1us)))
  opened.transact((edit it) => { expect it.queue.state.lanes.values()[0].attempts == 100 })
}
