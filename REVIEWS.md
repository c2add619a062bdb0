# Reviews

## 2027-01-08, of fbdf55d

One bug, which is about speed. No message was lost, reordered or answered wrongly in ordinary use.

### What was tried
- 300 random runs of 700 rounds each, against a separately written model. They had two open batches and new
  ones on one queue, odd keys and bodies, and segments of 1 to 5,000 bytes.
- A kill, an I/O error and a full disk at each open, read, write, sync, rename and delete of eight commands,
  `retry --all` among them. All 1,227 runs left the change whole or not made.
- Odd command lines and batch lines, closed and full streams, huge leases and delays, and a body of 2.2 GB.
- 100,000 keys to retry, a worker beside a bulk producer, and the program piped into itself.
- Files moved away, cut short, swapped and linked, and one queue inside another.
- Not tried: a real full disk, a real power cut, and setting the clock back.

### Bug: while a repack has to wait, every change is about 200 times slower, for healthy keys too
**Input.** All of it goes through `batch`, after `init --first-delay 1h --max-delay 8h`.
1. Put 1,000,000 messages of 300 bytes, under the keys `k0` to `k999` in turn. Take 1,000, and then fail them
   all. That makes 20 parked segments.
2. Move away the segment that `show k333` names, which is `parked-00000027`.
3. Retry each `kN` where N isn't a multiple of 3, and isn't from 280 to 380. Take and acknowledge all of those
   598 keys' messages. None of them is in that segment. A repack is now due, and has to wait.
4. In one open batch, do this 200 times, waiting for each reply: put a message under the key `new`, take it,
   and acknowledge it.

**The right answer.** Step 4 takes under a second. It took 0.2 s before step 2, 0.3 s between steps 2 and 3, and
0.9 s, with the repack, once the segment was back. NOTES.md says only that the repack waits, and SPEC.md that
blocked keys don't stop other keys. Nothing about the repack changes from one of these requests to the next.

**What it did.** Step 4 took 51 s. That's 4 messages a second in place of 800, or 40 minutes for 10,000, and
it lasts as long as the repack waits. The replies are right, and each comes with the warning that the parked
segments can't be repacked.

**No file has to be lost.** With the segment put back after step 3, and 200 MB free on the disk, step 4 also
took 51 s, and every put was accepted. With 400 MB free it took 0.8 s. So a queue slows down just when its disk
needs it to drain. The free room was faked, by having strace rewrite what `fstatfs` returns.

### For the owner to decide
Each was seen, and could hurt a user. README.md or NOTES.md already names these:
- **Long reasons can jam a full disk.** A simulated 4 MiB disk was filled under 500 keys, which then failed with
  reasons of 4,000 bytes, the size of a stack trace. After 332 of them, every `take` failed for lack of room,
  and so did `skip --discard`. The reserve covers 256 bytes, but a longer reason is neither cut nor refused.
- **Parking can block a healthy key.** Parking 1 GB took 2.4 s, and used up another key's 1 s lease. That key's
  `ack` was refused, and it was blocked for the first delay.
- **A skip while a segment is away loses that body for good,** with exit code 0 and no warning. The failure's
  reason calls the record "damaged", though its file is only missing, which invites the skip.
- **`retry --all` doesn't always follow the order of `blocked`,** as its ticket asks. With ann listed first and
  `delayed`, and bo `ready`, the next take gives bo. It also leaves out a key that a worker has.
- **A dead worker's long lease can't be ended.** After `take --lease 1y`, `blocked` doesn't list the key, and
  `retry` and `skip` get `not_blocked`.
- **A file of your own called `journal-20270108`** in a queue's folder is deleted by the next change.
- **After a retry, the previous build calls the journal damaged,** though it isn't.

Neither names these:
- **Using a hard-linked copy ruins the original.** After `cp -al q copy`, a `put` on q and a `take` on the copy,
  every command on q says that its journal is damaged, and there's no repair.
- **An older `head` that's put back drops the later messages,** with no warning, and their ids are used again.
- **An open batch follows its folder when that's renamed.** After `mv q q.old` and a new `init` of q, its puts
  are accepted, and go to q.old.

### What's called proved
These slips were planted together in a scratch copy, and `stet prove` still passed. README.md now says that
those parts are only tested.
- A key whose delay is over is delayed again, and so never comes back by itself.
- `put` and `replace` trim the body on its way to the store.
- A small transaction is answered, and never committed.

README.md also said that a retry moves no record. The parking that follows one does, for a dead worker's key.
