# Notes

## Open questions
- Has the queue "met" damage that only `show` or `skipped` has seen? Rule 9 keeps them from recording it. So
  that segment may still get new records until another request meets the damage, unless it's in the first bytes.
- Should a long reason be cut on a file system that doesn't say how much room is free? It's kept whole there,
  as if there were plenty, so one that doesn't fit exits with 3, as any write does.

## Rules that must always hold
1. **Order.** A message is never offered until all earlier messages with its key are acknowledged or
   explicitly skipped, and a key has only one message out at a time.
2. **One place.** Every unfinished message is in exactly one place, the main log or a parked segment.
   None is lost, and none comes back once it's finished, unless it's requeued as a new one. No two
   messages, unfinished or kept, share a byte, and room that a commit has given out, or a segment's
   number, is never used again.
3. **No key holds up another.** A blocked key never prevents another key's delivery, and doesn't keep
   the main log from being deleted, apart from its own segments while it can't be copied.
4. **Fair turns.** Neither parked messages nor new ones can starve the others. A ready key that's nth in
   its line is served by the 2nth take, unless an operator changes its message.
5. **Retries back off.** A failed message isn't offered again until its delay is over, unless an
   operator replaces or retries it.
6. **An answer is kept.** What a command has reported as done survives a crash or a power cut. A
   command that's cut short happens completely or not at all, and so does each of a batch's commits.
7. **A lease is kept.** Until it's over, only its worker's answer ends it.
8. **No reader holds up the queue.** Nothing is printed, or read from standard input, while it's locked.
9. **Looking changes nothing.** `blocked`, `show`, `skipped` and `status` never change what happens next.
10. **A put isn't lost.** A `put` with a key and a body that exits with 0 has stored its message.
11. **A full disk drains.** Within README.md's limits, whatever the queue accepted can be finished without
    anyone freeing room, however long the workers' reasons are, though that may take `skip --discard`.
    Whatever it kept can be discarded or purged.
12. **A skipped message is kept.** One that a plain `skip` finished is kept until it's requeued, discarded
    or purged, and is requeued at most once. No crash leaves it both kept and unfinished, or neither. It's
    never offered, and holds up no key.
13. **Requeues keep their order.** A key's kept messages are requeued only in their original order, and
    never ahead of its unfinished messages.
14. **A retry changes no message.** It adds and finishes none, and changes no body or id. A `retry --all`
    that's cut short has retried all of its keys or none.
15. **A backup restores.** Putting back a good, up-to-date copy of a damaged or missing segment restores every
    body in it whose message hasn't been skipped, replaced or removed meanwhile.
16. **No command starves.** None waits on and on while later ones are served.

## Other rules
- Delivery is at least once. A lease that runs out counts as a failure, since a malformed message may
  well kill its worker.
- Parked and new messages take alternate turns while both are ready. Parked keys share their turns in
  rotation, and new messages go oldest first.
- Retries never stop. Only an acknowledgement or an operator's skip finishes a message.
- An operator can't end a lease. A dead worker's very long lease holds its key to the end, unless someone
  answers with its receipt.
- A segment that's lost for good is treated as one that's coming back. Its keys stay unparked, or the
  repack waits, until each of its messages has failed and been skipped or replaced.
- A key's backlog is parked in one go, with the queue locked, and leases run on meanwhile.
- Keys and bodies are UTF-8 text of any length, and may be empty. In a `--reason`, other bytes become
  U+FFFD.
- A queue's settings are fixed by `init`. It refuses a folder that has a `head`, or a `journal-N`, `main-N`,
  `parked-N` or `skipped-N` where N is eight digits or more. Such a file that's added later is deleted as a
  leftover, and so is a `skipped-N` that was in an older build's queue.
- Only `take`, `skip`, `replace` and `retry` end the leases and delays that are over. Until one does, a late
  `ack` or `fail` still counts, even after a report has shown its lease as ended.
- Leases and delays follow the wall clock, so setting it back lengthens them.
- A receipt is good for one answer. Repeating an `ack` or a `fail` is refused.
- `skip`, `replace` and `retry KEY` are refused while a worker has the message, until its lease is over.
- A replaced message keeps its id and its count of failures, and its key stays blocked until it's
  acknowledged or skipped.
- A key joins the back of the rotation when its delay ends or a `retry` cuts it short, when its message is
  replaced, and after each parked message that it finishes. Delays that are over go in order of their ends,
  then by key. Those that `retry --all` cuts short follow, in the order that `blocked` lists them.
- Parking follows a commit, so a key that's blocked and freed within one commit is never parked.
- Once a key is parked, its new messages are parked too, until it has none left.
- `held_messages` and `held_bytes` leave out the offending message. Bytes count whole records.
- A message that's damaged or can't be read fails when its turn comes, and so blocks only its key. `show`
  and `skipped` give a damaged or missing one a null body. They exit with 3 for one that can't be read, even
  in a batch, as do a plain `skip` and a `requeue` without `--body`. A damaged journal or head stops every
  command, and has no repair. A failed write never counts against a message.
- A segment in which a record was damaged or couldn't be read gets no more records, even once it's restored.
  A `skip` or a `requeue` that's refused still records that.
- A blocked key stays in the main log while one of its records is damaged or can't be found or read, or while
  its copy would use the reserve. Other keys are still parked, even from a damaged segment. A repack waits
  until every parked key can be copied.
- While parking waits, a newly blocked key is tried at once, with no warning, unless it's one of the last
  hundred that couldn't be parked.
- If parking or other tidying fails, the command still succeeds, with a warning, and the next change tries
  again. But if it filled the disk, all tidying except deleting files waits, as for an obstacle. Every change
  needs a little free room, even an `ack`.
- After exit code 3 or a kill, a change may or may not have been made, so a repeated `put` can add its
  message twice.
- A batch stops at a line that isn't a request, after answering those before it. It ignores blank
  lines, and no refusal but `disk_full` stops it or changes its exit code.
- A `replace` or a plain `skip` gets `disk_full` only if it would otherwise be accepted, and then it ends
  no lease or delay. A `skip` or a `requeue` has to leave the reserve of the queue as it will be afterward.
- Before `disk_full` is given, a batch's earlier lines are committed, and what a killed command left is
  deleted, in case that makes room.
- `-h` before the command's name is a wrong command line too, if anything follows that name.
- `requeue` and `discard` name a kept message by its `id`, and not its `original_id`.
- A requeued message's `put_at` is the time of its requeue.
- `purge` follows the wall clock. If that's set back, only `0s` deletes what was skipped in its future.
- A repack of the kept messages passes over a segment that's missing, damaged or can't be read, with no
  warning. It warns only if it has no room.
