# keyq

keyq is a message queue that lives in a folder of files, and that you drive with one command. It's for work
that has to stay in order for each key, such as the updates to each customer, where one bad message
mustn't stop everyone else's.

When a worker reports that a message has failed, keyq *blocks* that message's key. It *parks* the key's
messages, which means that it moves them out of the main log into side files, and other keys go on. The failed
message is retried after a growing delay. Once it succeeds or an operator skips it, the parked messages come
back in their original order.

## Getting started

Build the program, and put it on your PATH:

    stet build -o tmp/keyq
    export PATH="$PWD/tmp:$PATH"

Then, in an empty folder, create a queue named `q` and put three messages in it. Each has a key and a body.

    $ keyq q init --first-delay 10m
    $ keyq q put ann 'city=???'
    {"id":1}
    $ keyq q put ann 'phone=555'
    {"id":2}
    $ keyq q put bo 'city=Oslo'
    {"id":3}

A worker takes a message, and answers with its receipt, by `ack` or by `fail`. Here Ann's first message fails,
so her second has to wait, but Bo's doesn't.

    $ keyq q take
    {"receipt":"1.1.ann","key":"ann","id":1,"attempt":1,"body":"city=???"}
    $ keyq q fail 1.1.ann --reason 'no such city'
    $ keyq q take
    {"receipt":"3.1.bo","key":"bo","id":3,"attempt":1,"body":"city=Oslo"}
    $ keyq q ack 3.1.bo
    $ keyq q take
    keyq: no message is ready

An operator mends the bad message, and Ann's messages come back in order.

    $ keyq q replace ann 1 'city=Rome'
    $ keyq q take
    {"receipt":"1.2.ann","key":"ann","id":1,"attempt":2,"body":"city=Rome"}
    $ keyq q ack 1.2.ann
    $ keyq q take
    {"receipt":"2.1.ann","key":"ann","id":2,"attempt":1,"body":"phone=555"}

## Putting and taking messages

| After `keyq DIR` | What it does |
|-|-|
| `init` | Creates a queue. Its files of messages, or *segments*, grow to `--segment-size` (16 MiB). A retry's delay doubles from `--first-delay` (1s) to `--max-delay` (10m) |
| `put KEY BODY` | Adds a message, and prints its id |
| `take` | Lends the next message to a worker for `--lease` (30s) |
| `ack RECEIPT` | Finishes that message |
| `fail RECEIPT` | Blocks its key until the message is finished. `--reason` is shown to the operator |
| `batch` | Answers requests from standard input |

A lease that runs out counts as a failure, since a malformed message may well kill its worker. So a message
is delivered at least once, and may be delivered again. Retries never stop by themselves.

Output is lines of JSON. The exit code is 1 if the queue refuses, as when nothing is ready, 2 for a wrong
command line or batch line, and 3 if a file or the output fails. If a key or a body could begin with `-`,
write `put -- KEY BODY`, and join such a value to its option, as in `--body=BODY`.

Any number of commands and batches may use one queue at once. On one machine, they get their turns in about
the order that they came.

Each command loads the queue afresh, so a busy producer or worker should keep a `batch` open. It takes every
other command but `init` as a line of JSON, with the operands and options as fields. `lease` and `older_than`
are in seconds, and `discard` and `all` are true or false. Each request gets one line back, once its work is
on disk.

    $ printf '%s\n' '{"op":"ack","receipt":"2.1.ann"}' '{"op":"take","lease":60}' | keyq q batch
    {"ok":true}
    {"refused":"nothing_ready","why":"no message is ready"}

A batch stops at a line that isn't a request, or that's refused as `disk_full`, so that a later put can't leave a
gap in its key. No other refusal stops it or changes its exit code.

## Operating a queue

| After `keyq DIR` | What it does |
|-|-|
| `blocked` | Lists each blocked key: why, since when, its next retry, and how much it holds up |
| `show KEY` | Lists the key's first `--limit` (20) unfinished messages, and the segment that each is in |
| `status` | Counts the keys, messages and segments |
| `retry KEY` | Makes the message that blocks a key ready at once. `retry --all` does so for every blocked key, as after an outage. Both print the number of keys |
| `replace KEY ID BODY` | Gives that message a new body, and makes it ready at once |
| `skip KEY ID` | Finishes that message, and keeps a copy, unless given `--discard` |
| `skipped` | Lists the first `--limit` (20) kept messages by `original_id`. `--key` picks one key, and `--after N` the original ids above N |
| `requeue KEY ID` | Puts the kept message with that `id` again, with another `--body` if you like, and prints its new id |
| `discard KEY ID` | Deletes a kept message |
| `purge --older-than DURATION` | Deletes those skipped at least that long ago, or all for `0s`, and prints how many |

A key's kept messages can be requeued only in their original order, and each goes behind the key's unfinished
ones. So that a worker can tell that it's an old update, `take` and `show` give its `original_id`, which is the
id that it first had.

### Restoring a segment

A message whose record is missing, damaged or can't be read fails when its turn comes, and so blocks only its
key. The reason names the segment. The queue never moves such a record, so you can put a good, up-to-date copy of
the segment back, and `retry` the keys. If you have none, replace or skip each of its messages as it fails.

### When the disk fills

Every change needs a little free room, even an `ack`. So the queue keeps a reserve, which lets workers finish all
that it has accepted, however often they fail or die. The reserve is the sum of these:

- 256 KiB, and the size of the journal
- 200 bytes for each unfinished message
- 1 KiB for each key that has one, and eight times the key's length in bytes
- what each blocked key's reason has beyond 256 bytes
- 512 bytes for each kept message, and four times the length of its key and its reason

A `put`, `replace`, `requeue` or plain `skip` that would use the reserve changes nothing, and is refused
as `disk_full`. No other request is, so a full disk can be emptied with `skip --discard`, `discard` and `purge`.
Room comes back a segment at a time, so choose a small `--segment-size` for a small disk.

A `--reason` of over 256 bytes is cut to fit in 256 if it would use the reserve.

### How it's stored

Bodies are checksummed records in the segments `main-N`, `parked-N` and `skipped-N`. `journal-N` has everything
else, such as where each message is and what state its key is in. A change is committed by replacing the small
file `head`, which says how much of the journal counts.

After a change, the queue *tidies up*. It deletes each segment that has no unfinished or kept message, parks the
blocked keys, and repacks the parked or the skipped segments once over half of their room is finished. If a record
is lost or the copies would use the reserve, that work waits. It's tried again by the first change that comes
ten seconds later, if not before.

## Limits

**Time and memory.** These figures are rough, and come from one machine with four cores.

- Tidying pauses the whole queue, and leases run on meanwhile. Parking 1 GB of small messages took about 7 s under
  one key, but about 45 s under 100,000 keys. So choose a lease that's longer than the work plus the parking of
  your largest backlog, or a healthy key may be blocked.
- Each run loads an index of all the messages into memory, though not their bodies. For a million messages, that
  took 0.2 s and 130 MB under a thousand keys. With a key each, blocked or kept, it took 1 s and up to 500 MB.
- A batch put a million 100-byte messages in 5 to 10 s, and drained them in about the same. `retry --all` took
  1.5 s for a million keys.

**Workers**

- An operator can't end a lease, so a dead worker's very long one holds its key to the end.
- After exit code 3 or a kill, a change may or may not have been made, so a repeated `put` can add its message
  twice.
- A run that's suspended during its turn holds up the rest, each of which warns once, after ten seconds.
- A very long key's receipt may fit only in a batch.

**Files and backups**

- A damaged journal or `head` stops every command, and has no repair.
- A backup must be a real copy of the whole folder. Using a hard-linked copy ruins the original, and putting
  back an older `head` loses messages.
- Damage that only `show` or `skipped` has seen isn't recorded, so that segment may get new records which an
  earlier backup lacks.
- An open batch follows its folder when that's renamed.
- A queue from an older build opens as it is. But once it has been changed, the older build may report it as
  damaged, so stop that one's batches first.

**A full disk**

- The reserve doesn't cover what other programs or queues write to the disk, or what an older build accepted with
  a smaller reserve. Nor does it cover a file system that has blocks of over 4 KiB, runs out of inodes, or keeps
  deleted files in snapshots.
- Where a file system doesn't say how much room is free, nothing is refused as `disk_full`, and a long reason is
  kept whole. A write that doesn't fit then exits with 3.
- A blocked key with no room to be parked can keep a drained disk full until its messages are finished.

## What's proved

`stet prove` checks the proofs. They're about the queue's state in memory, and what it asks to have written.
They say nothing of what a read returns, of a crash, of the lock or of the clock, or of a call that panics.

- **Order.** The message that's offered is its key's earliest unfinished one, and the key has no other out. It's
  finished only when its current delivery is acknowledged or it's skipped. A message is added or finished exactly
  when the reply says so.
- **One place.** A key's messages are all listed once, and all in the main log or all parked. No two messages share
  a byte, and no byte is given out twice. Across runs, that rests on the journal being intact.
- **No key holds up another.** A key is only held back by its own failure or delivery, and if any key is ready then
  one is chosen.
- **Fair turns.** Ready work waits in two lines, one of blocked or parked keys and one of new messages. A key that's
  nth in its line is served by the 2nth take, unless an operator skips or replaces its message.
- **Deliveries.** A delivery has its own receipt, and a body from a record with its id and key. Until its lease is
  over, only an `ack` or a `fail` with that receipt can end it.
- **Failures.** A `fail` is accepted just when its receipt is current. It blocks its key, and sets a delay of between
  the first and the longest, which only an operator can cut short.
- **Operators.** Only a message that has failed, or whose lease has run out, can be skipped, replaced or retried,
  and never during a lease. A retry makes its keys ready, changes no message, and costs no key its turn. The
  reports leave the state as it was.
- **Kept messages.** A plain `skip` keeps its message until it's requeued, discarded or purged. None is both kept
  and unfinished, and a key's are requeued only in order of their original ids.
- **Room.** A request that's refused as `disk_full` leaves the state as it was, and no request writes a record
  until the check for room has passed it.
- **Files.** The state, a change and a record each read back from their bytes. A record is only written where the
  state has free room, and a copy is only of what was just read. Neither the current journal nor a segment with
  an unfinished or kept message is deleted. The journal is synced before `head` is replaced.

Checksums are checked at run time, whenever the journal or a record is read, and before a record is copied.

## What's only tested

`stet test --scripts` runs the tests, which are in src/, src/scenes/ and test/. Whatever isn't listed above is only
tested, and that includes these:

- A change is saved before it's answered, and survives a crash. Each command that writes gets a simulated kill,
  power cut or disk error at each file operation.
- Bodies come back as they were given, valid requests aren't refused, delays double and end, blocked keys get
  parked, original ids last, `retry --all` keeps its order, and the reports are right. Generated runs are compared
  with a plain list that predicts every reply.
- Arguments and batch lines are read correctly, and runs get the lock one at a time and in order. Commands are raced
  on a simulated machine, and crowds of real workers are run and killed.
- The check for room follows the reserve's rule, the reserve is enough, and long reasons are cut to fit. Simulated
  disks are filled and then drained.
- A copy is of the right record, a segment can be restored, and tidying that has to wait slows nothing else. Files
  are damaged, moved away and put back at random.
