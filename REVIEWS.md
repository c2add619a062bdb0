# Reviews

## 2027-01-08, of 7d607f3

This looked where the review below didn't, at the same code. Two bugs, both under load. No message was lost or
reordered in ordinary use.

### What was tried
- Up to 200 workers on one queue, as commands and as open batches, with slow syncs, and beside four producers.
- 80 random queues that were handed up through four older builds to this one, and an old batch that stayed open.
- A clock set back a day, to 1966, and thousands of years ahead.
- Signals during a batch, non-blocking pipes, limits on file size and open files, and a killed save's leftovers.
- More odd arguments, durations and JSON, and a batch's memory over a million messages.
- Parking 100,000 keys at once, with a file missing or too little room. Free room and the clock were faked, by
  rewriting what the system calls return.
- Not tried: a real full disk or power cut, a quota, and several users sharing a queue. What README.md calls
  proved wasn't checked again.

### Bug 1: a worker's prompt `ack` waits past its lease while later commands go first, so a healthy key is blocked
**Input.**
1. Run `init` with the defaults. Through `batch`, put 1,000,000 messages of 100 bytes, under `k0` to `k999` in turn.
2. Start 20 workers. For two minutes, each runs `keyq q take`, and at once `keyq q ack` with that receipt.

**The right answer.** Every `ack` is accepted, and no key is blocked. README.md says that any number of commands
may use one queue at once. No worker failed or was slow, and nothing was being parked. A command takes about
0.15 s, so 20 of them need 3 s of a 30 s lease. When the same workers' commands were run in the order that they
came, none took over 3.2 s, and none was refused.

**What it did.** Half of the commands took under 2 s, but one took 72 s. `ack 79.1.k78` waited 31 s while later
commands were served, and then exited with 1: "that delivery is over, or never happened". `blocked` listed k78
with "the lease ran out" and 999 held messages, and message 79 was handled again as `79.2.k78`. Two more keys went
the same way. It's a matter of chance, but all five two-minute runs showed it:

| Workers | Longest wait | Acks refused |
|-|-|-|
| 20, as above | 72 s | 3 |
| 16, twice | 79 s and 86 s | 2 and 1 |
| 200 open batches, twice, with 10 ms of work a message, on 100,000 messages under 5,000 keys | 87 s and 84 s | 5 and 1 |

So keeping a batch open, as README.md advises, only raises the number of workers that it takes. With 8 command
workers or 100 batches, no wait reached 10 s. A waiting command also tells its user to "end the run that has"
the lock, though no run is stuck.

### Bug 2: while keys wait to be parked, every change is up to 40 times slower, for healthy keys too
It's like the bug in the review below, but it needs no repack and no parked segment.

**Input.** All of it goes through `batch`, after `init --first-delay 1h --max-delay 8h`.
1. Put 1,000,000 messages of 300 bytes, under `k0` to `k99999` in turn. Take 100,000, with a lease of an hour.
2. Move away the last three `main-N` files, and then fail all of those deliveries. No key can be parked.
3. In one open batch, do this 200 times, waiting for each reply: put a message under the key `new`, take it, and
   acknowledge it.

**The right answer.** Step 3 takes about as long as it did before step 2, which was 0.5 to 0.7 s. NOTES.md says
only that such keys stay in the main log, and nothing about them changes from one request to the next.

**What it did.** Step 3 took 21 s, in both of two runs. That's 10 messages a second, or 17 minutes for 10,000. The
replies are right.

**No file has to be lost.** With every file in place and 1 MB free, 200 rounds of `retry`, `take` and `fail` on one
key took 11 s. With only 1,000 keys, they took 9 s. Once there was room and the keys were parked, they took 0.6 to
2.4 s.

### For the owner to decide
Each was seen, and could hurt a user.
- **One bad message can keep a drained disk full.** A faked 256 MiB disk was filled with 200 KB messages under 20
  keys in turn. One key kept failing, and all the others were finished. Its 13 MB couldn't be parked, and so held
  266 MB of main log. The 13th new put, for a healthy key, got `disk_full`. Rule 3 allows this, but it's what
  SPEC.md parks messages to prevent.
- **Parking 1 GB can take 33 s, where README.md gives 2.5 s to choose a lease by.** That was 3,000,000 messages of
  300 bytes under 100,000 keys in turn, whose workers had all died. Under one key, they took 6 s. The `take` that
  set it off handed out a healthy key's message with its default lease already over. After one more `take`, its
  `ack` was refused.
- **A damaged segment can't be restored from a backup, and trying deletes the backup.** With `main-00000001`
  overwritten by zeros, one `take` parks the zeros, and `blocked` says "its record in main-00000001 is damaged".
  Move the good file back and run `retry`: the file is deleted with no warning, and the key's bodies stay null.
  A missing file gets the same reason, and NOTES.md says that one can be put back.
- **A very long key can be put by command, but not acknowledged by one.** The receipt for 22,000 `é`s is too long
  to be an argument.

## 2027-01-08, of fbdf55d

One bug, which is about speed. No message was lost, reordered or answered wrongly in ordinary use.

### What was tried
- 300 random runs of 700 rounds each, against a separately written model. They had two open batches and new
  ones on one queue, odd keys and bodies, and segments of 1 to 5,000 bytes.
- A kill, an I/O error and a full disk at each open, read, write, sync, rename and delete of eight commands,
  `retry --all` among them. All 1,227 runs left the change whole or not made.
- Odd command lines and batch lines, closed and full streams, huge leases and delays, and a body of 2.2 GB.
- 100,000 keys to retry, a worker beside a bulk producer, and the program piped into itself.
- Files moved away, cut short, swapped and linked, and one queue inside another.
- Not tried: a real full disk, a real power cut, and setting the clock back.

### Bug: while a repack has to wait, every change is about 200 times slower, for healthy keys too
**Input.** All of it goes through `batch`, after `init --first-delay 1h --max-delay 8h`.
1. Put 1,000,000 messages of 300 bytes, under the keys `k0` to `k999` in turn. Take 1,000, and then fail them
   all. That makes 20 parked segments.
2. Move away the segment that `show k333` names, which is `parked-00000027`.
3. Retry each `kN` where N isn't a multiple of 3, and isn't from 280 to 380. Take and acknowledge all of those
   598 keys' messages. None of them is in that segment. A repack is now due, and has to wait.
4. In one open batch, do this 200 times, waiting for each reply: put a message under the key `new`, take it,
   and acknowledge it.

**The right answer.** Step 4 takes under a second. It took 0.2 s before step 2, 0.3 s between steps 2 and 3, and
0.9 s, with the repack, once the segment was back. NOTES.md says only that the repack waits, and SPEC.md that
blocked keys don't stop other keys. Nothing about the repack changes from one of these requests to the next.

**What it did.** Step 4 took 51 s. That's 4 messages a second in place of 800, or 40 minutes for 10,000, and
it lasts as long as the repack waits. The replies are right, and each comes with the warning that the parked
segments can't be repacked.

**No file has to be lost.** With the segment put back after step 3, and 200 MB free on the disk, step 4 also
took 51 s, and every put was accepted. With 400 MB free it took 0.8 s. So a queue slows down just when its disk
needs it to drain. The free room was faked, by having strace rewrite what `fstatfs` returns.

### For the owner to decide
Each was seen, and could hurt a user. README.md or NOTES.md already names these:
- **Long reasons can jam a full disk.** A simulated 4 MiB disk was filled under 500 keys, which then failed with
  reasons of 4,000 bytes, the size of a stack trace. After 332 of them, every `take` failed for lack of room,
  and so did `skip --discard`. The reserve covers 256 bytes, but a longer reason is neither cut nor refused.
- **Parking can block a healthy key.** Parking 1 GB took 2.4 s, and used up another key's 1 s lease. That key's
  `ack` was refused, and it was blocked for the first delay.
- **A skip while a segment is away loses that body for good,** with exit code 0 and no warning. The failure's
  reason calls the record "damaged", though its file is only missing, which invites the skip.
- **`retry --all` doesn't always follow the order of `blocked`,** as its ticket asks. With ann listed first and
  `delayed`, and bo `ready`, the next take gives bo. It also leaves out a key that a worker has.
- **A dead worker's long lease can't be ended.** After `take --lease 1y`, `blocked` doesn't list the key, and
  `retry` and `skip` get `not_blocked`.
- **A file of your own called `journal-20270108`** in a queue's folder is deleted by the next change.
- **After a retry, the previous build calls the journal damaged,** though it isn't.

Neither names these:
- **Using a hard-linked copy ruins the original.** After `cp -al q copy`, a `put` on q and a `take` on the copy,
  every command on q says that its journal is damaged, and there's no repair.
- **An older `head` that's put back drops the later messages,** with no warning, and their ids are used again.
- **An open batch follows its folder when that's renamed.** After `mv q q.old` and a new `init` of q, its puts
  are accepted, and go to q.old.

### What's called proved
These slips were planted together in a scratch copy, and `stet prove` still passed. README.md now says that
those parts are only tested.
- A key whose delay is over is delayed again, and so never comes back by itself.
- `put` and `replace` trim the body on its way to the store.
- A small transaction is answered, and never committed.

README.md also said that a retry moves no record. The parking that follows one does, for a dead worker's key.
