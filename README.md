# keyq

A queue in a folder of files, which keeps each key's messages in order. When a message fails, its key
is blocked and the key's messages move to parked segments. Other keys go on, the main log is deleted
as it's finished, and the parked messages come back later in their original order.

Build it with `stet build`, which writes tmp/main, and put that on your PATH as `keyq`.

## Using it

    keyq q init --first-delay 1m
    keyq q put ann 'city=???'
    keyq q put ann 'phone=555'
    keyq q put bo 'city=Oslo'

    keyq q take                 # {"receipt":"1.1.ann","key":"ann","id":1,"attempt":1,"body":"city=???"}
    keyq q fail 1.1.ann --reason 'no such city'
    keyq q take                 # bo's message, since ann is blocked
    keyq q ack 3.1.bo

    keyq q blocked              # ann is blocked by message 1, which holds up 1 more
    keyq q replace ann 1 'city=Rome'
    keyq q take                 # the new message 1, with the receipt 1.2.ann

| After `keyq DIR` | What it does |
|-|-|
| `init` | Creates a queue. `--segment-size` is 16 MiB, and a retry's delay doubles from `--first-delay` (1s) to `--max-delay` (10m) |
| `put KEY BODY` | Adds a message, and prints its id |
| `take` | Lends the next message for `--lease` (30s). With no answer by then, it has failed |
| `ack RECEIPT` | Finishes that message |
| `fail RECEIPT` | Blocks its key until the message is finished. `--reason` is shown to the operator |
| `skip KEY ID` | Finishes the message that blocks a key, and keeps it, unless given `--discard` |
| `replace KEY ID BODY` | Gives that message a new body, and makes it ready at once |
| `retry KEY` | Makes that message ready at once, as it is. `retry --all` does so for every blocked key |
| `skipped` | Lists the first `--limit` (20) kept messages by `original_id`. `--key` picks one key, and `--after N` the original ids above N |
| `requeue KEY ID` | Puts a kept message again, with another `--body` if you like, and prints its new id |
| `discard KEY ID` | Deletes a kept message |
| `purge --older-than DURATION` | Deletes those skipped at least that long ago, or all for `0s`, and prints how many |
| `blocked` | Lists each blocked key: why, since when, its next retry, and how much it holds up |
| `show KEY` | Lists the key's first `--limit` (20) unfinished messages, and the segment that each is in |
| `status` | Counts the keys, messages and segments |
| `batch` | Answers requests from standard input |

Output is lines of JSON. The exit code is 1 if the queue refuses, as when nothing is ready, 2 for a
wrong command line or batch line, and 3 if a file or the output fails.
If a key or a body could begin with `-`, write `put -- KEY BODY`. Without that,
`-h` or `--help` is a wrong command line, unless nothing else follows the command's name. Join such
a value to its option, as in `--body=BODY`.

Any number of commands and batches may use one queue at once, and on one machine they get their turns in
about the order that they came. One that's killed while it waits holds up nobody, and one that's suspended
is passed within two seconds. One that's suspended during its turn does hold up the rest, which warn after
ten seconds.

`blocked` and `status` count each lease and delay that's over as ended, just as the next `take` would,
so they name a dead worker's key. They change nothing, and `main` and `parked` say where the messages
really are.

A busy producer or worker should keep a `batch` open. It takes the other commands, apart from `init`,
as lines of JSON, with their operands and options as fields. `lease` and `older_than` are in seconds, and
`discard` and `all` are true or false. Each gets one line back, once its work is on disk.

    $ printf '%s\n' '{"op":"ack","receipt":"1.2.ann"}' '{"op":"take","lease":60}' '{"op":"take"}' | keyq q batch
    {"ok":true}
    {"ok":{"receipt":"2.1.ann","key":"ann","id":2,"attempt":1,"body":"phone=555"}}
    {"refused":"nothing_ready","why":"no message is ready"}

## Retrying after an outage

`retry KEY` and `retry --all` cut delays short, and print `{"retried":N}`, the number of keys. Like
`replace`, they first end the leases and delays that are over, so a dead worker's key can be retried. A
key stays blocked, with the same `since`, `failures` and `reason`, so its next delay goes on doubling.

| The key | `retry KEY` | `retry --all` |
|-|-|-|
| is `delayed` | It joins the back of the rotation | The same, in the order that `blocked` lists them |
| is `ready` | It keeps its place, and counts | The same |
| is `out` | `being_retried` | It's left out |
| isn't blocked | `not_blocked` | It's left out |

`retry --all` is one commit, and took 0.14 s for 100,000 keys and 1.3 s for a million.

## Skipped messages

A message that's skipped is kept, to be audited or sent again. It's never offered, and holds up no key.
Its row in `skipped` has `key`, `id`, `original_id`, `put_at`, `skipped_at`, `failures`, `reason` and its
latest `body`, which is null if it's damaged or missing. If the body can't be read for another reason, a
plain `skip` exits with 3 and the message stays unfinished.

A requeued message is a new one, with no failures, behind all of its key's unfinished ones. So that a
worker can tell that it's an old update, `take` and `show` give its `original_id`, the id that it first
had. `requeue` gets the first of these refusals that applies, and `discard` can get the first:

| Refusal | When |
|-|-|
| `not_skipped` | That key has no kept message with that `id` |
| `not_earliest` | The key has a kept message with a smaller `original_id` |
| `no_body` | The body is null, and there's no `--body` |
| `disk_full` | It would use the reserve |

## Restoring a segment

A message whose record is lost fails when its turn comes, and so blocks only its key. The reason names the
segment, and says "missing" if the file is absent, or else "damaged". The queue never moves such a record,
and puts no new one in a segment where a change has met damage. So move a good, up-to-date copy back, and
`retry` the keys. A message that was skipped meanwhile is kept with a null body for good.

## When the disk fills

The queue keeps a reserve of free room, so that workers can finish all that it has accepted:

> 256 KiB, plus the journal's size, plus 200 bytes for each unfinished message, plus 1 KiB and eight
> times its length in bytes for each key that has one, plus what each blocked key's reason has beyond 256
> bytes, plus 512 bytes and four times the length of its key and its reason for each kept message.

A `put`, `replace`, `requeue` or plain `skip` that would use the reserve changes nothing, and is refused
as `disk_full`, with exit code 1. A batch prints that refusal and stops, also with 1, so that a later put
can't leave a gap in its key. Parking and repacking wait until they can leave the reserve too. No other
request is refused for it, so a full disk can be emptied with `skip --discard`, `discard` and `purge`.
Room comes back a segment at a time, so choose a small `--segment-size` for a small disk.

A reason of over 256 bytes is kept whole if that leaves the reserve. Otherwise it's cut to its longest start,
in whole characters, that fits in 256 bytes. That's decided at the failure, and again at a plain `skip`.

The reserve covers any number of failures and dead workers, on every key at once. It doesn't cover:

- what other programs or queues write to the disk, or what an older build accepted with a smaller reserve
- a file system that has blocks of over 4 KiB, runs out of inodes, or keeps deleted files in snapshots
- one that doesn't say how much room is free. Nothing is refused there, and a write that doesn't fit
  exits with 3.

## How it's stored

Bodies are checksummed records in the files `main-N`, `parked-N` and `skipped-N`. `journal-N` says where
each message is, and what state its key is in. A change is committed by replacing the small file
`head`, which says how much of the journal counts. So parking copies the records, and one commit then
makes the copies the real ones. A segment is deleted with its last unfinished message, and the parked
segments are repacked when over half of their room is finished. A key that can't be copied, for lack
of room or because a file is missing or damaged, stays where it is.

Work that's held up like that is tried again, with a warning, after nine seconds, or sooner if the file
that it met changes or the free room doubles. So other changes keep their speed, and once the obstacle is gone,
the work is done by the first change that comes ten seconds later, if not before.

A `skipped-N` has only kept bodies, and the rest of each row is in the journal. Those segments are
deleted and repacked at the same points, but a repack empties just the ones that are over half free, and
doesn't wait for one that's lost.

Parking and repacking pause the whole queue, and leases run on meanwhile. So choose a lease that's longer
than the work plus the copying of your largest backlog, or a healthy key's lease may run out, which blocks
that key.

The index of unfinished messages is held in memory, and each run loads it. With a million 100-byte
messages, that took 0.1 s with a thousand keys, and 0.5 s and 240 MB with half a million blocked keys.
A batch put those messages in 3 s, and drained them in 5 s. Kept messages are in that index too, but not
their bodies. Loading 20,000 took 10 ms, and a million, each with its own key, took 0.8 s and 500 MB.

A queue from an older build opens as it is. Once this build has changed it, an older one reports it as
damaged, so stop the older one's batches first.

## Limits

- Parking 1 GB took 2.5 s under one key, but 37 s under 100,000 keys, which is over the default lease.
- A blocked key with no room to be parked can keep a drained disk full until its messages are finished.
- A backup must be a real copy of the whole folder. Using a hard-linked copy ruins the original, and putting
  back an older `head` loses messages.
- An open batch follows its folder when that's renamed.
- A very long key's receipt may fit only in a batch.

## What's proved

The proofs are about the queue's state in memory, and what it asks to have written. That a change is really
saved before it's answered, and that a body comes back as it was given, are only tested. The proofs say
nothing of what a read returns, of a crash, of the lock or of the clock, or of a call that panics.

These are proved for every sequence of changes:

- **Order.** The message that's offered is its key's earliest unfinished one, and the key has no other
  out. A message leaves only from the front, when its current delivery is acknowledged or it's skipped.
- **One place.** A key's messages are all listed once, in order, and all in the main log or all parked.
  A segment is counted as in use exactly while an unfinished or kept message is in it. No two
  messages share a byte, and neither a byte nor a finished segment is ever given out again.
- **No key holds up another.** A change to one key leaves the others as they were, a key is only held
  back by its own failure or delivery, and if any key is ready then one is chosen.
- **Fair turns.** Ready work waits in two lines: the rotation, with a place for each blocked or parked key,
  and the new messages, with a place for each message. A ready key that's nth in its line is served by the
  2nth take, whatever is put or fails meanwhile, unless an operator skips or replaces its message.
- **Retries back off.** A failure sets a delay of between the first and the longest, which only an operator
  can cut short. That the delay doubles, and that the key is ready again once it's over, are only tested.
- **Kept messages.** No message is both kept and unfinished. A requeue removes a kept message and adds a
  new one, behind its key's unfinished ones. It's accepted only if the key has no kept message with a
  smaller original id. That an original id lasts from a requeue to the next skip is only tested.

These are proved of every request, whether it's a command or in a batch. Parking and repacking come
afterward, and may still move its messages.

- **Leases.** A delivery is lent for the time that was asked. Until that's over, only an `ack` or a
  `fail` with its receipt can end it, and no other message of its key is delivered.
- **Deliveries.** A delivery is the earliest message of the key that was chosen, with its own receipt.
  Its body comes from a record that has that message's id and key. The `take` command prints just that.
- **Failures.** A `fail` is accepted just when its receipt is current, whatever its reason. It blocks its key,
  and holds it for at least the first delay. That a long reason is cut to fit the disk is only tested.
- **Operators.** Only a key's first message can be skipped or replaced, and only if it has failed or
  its lease has run out, and no worker's lease on it is still running.
- **Retrying.** `retry KEY` is accepted just when that key's message has failed or its lease has run out,
  and no worker's lease on it is still running. The key is then ready, and other keys' delays run on.
  `retry --all` makes every such key ready. Neither adds, finishes or changes a message. A key that's
  already in line keeps its place, and `since`, `failures` and `reason` change only for a lease that has
  run out. The order for `--all`, and the count, are only tested.
- **Keeping.** A plain `skip` that's accepted keeps its message, until a `requeue` or a `discard` of it is
  accepted, or a `purge` finds it old enough.
- **Looking.** `blocked`, `show`, `skipped` and `status` leave the state as it was, and add nothing to a
  commit.
- **Room.** Only a `put`, `replace`, `requeue` or plain `skip` is refused as `disk_full`, and it then
  leaves the state as it was. None writes a record until the check for room has passed it. That the check
  follows the reserve's rule, and that the reserve is enough, are only tested.
- **Replies.** A message is added or finished exactly when the reply says so.

These are proved of what's saved:

- The queue's state, a change and a record each read back from their bytes, and a receipt from its text.
  Every state that a queue can have is accepted when it's loaded, and comes back as it was. Loading doesn't
  check again that no messages overlap, so across runs that rests on the journal being intact.
- A record is only given a place that the state counts as free, and each segment has its own file.
- Parking and repacking write only what they have just read. That they read the right record is only tested.
- Every record that's written passes its checksum. For a copy, that's checked on every call.
- Only files that are named like a journal or a segment are deleted, and never the current journal or a
  segment in use. What a change adds to the journal is synced before `head` is replaced.

## What's only tested

That the files hold what the state says, and so that bodies come back intact and answers survive a
crash, is tested. So are the locking and its order, restoring a segment, the speed and timing of work that has
to wait, what the reports say, the reading of arguments and batch lines, all
output but the `take` command's, that a valid request isn't refused on its way to the queue, that blocked
keys do get parked, that discarding gives room back, and that a file is only ever cut back to its
committed size.

- Generated runs, with power cuts, are compared with a plain list that predicts every reply. They have
  one request or many in a commit, and try every four steps that can follow a failure before its key is
  parked (src/requests.tests).
- Each command that writes gets a simulated kill, power cut or disk error at each file operation. So
  does a batch, with one commit and with several. Commands are raced with each other and with a batch
  (src/main.tests).
- Files are moved away, cut short and put back at random, and keys are parked beside others that can't
  be (src/store.tests).
- Segments are damaged and restored at random, and damage is met by each kind of request (src/survey.tests).
- Parking and both repacks are held up by each kind of obstacle, while the cost of changes is counted
  (src/setbacks.tests).
- Simulated disks with 4 KiB blocks are filled, with keys, bodies, reasons and segments of many sizes. Every key
  then fails, loses its worker, or is skipped, replaced or retried, and no write may run out of room on
  the way to an empty queue. Others are filled with kept messages, and purged (src/reserve.tests).
- The built program is run with workers that keep being killed, with a large backlog, with many kept
  messages, with 100,000 keys to retry, with warnings that nobody reads, with a crowd of waiting workers, and
  with work that has to wait (test/).

## What's checked at run time

- Checksums, whenever the journal or a message is read.
- That a loaded state agrees with itself about its ids, its turns and each segment's live bytes.
- That nothing is deleted before its commit, and that records are written in the order of their places.
