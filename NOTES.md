# Notes

## Rules that must always hold
1. **Order.** A message is never offered until all earlier messages with its key are acknowledged or
   explicitly skipped, and a key has only one message out at a time. A key's kept messages are requeued only
   in their original order, and never ahead of its unfinished ones.
2. **One place.** Every unfinished message is in exactly one place, the main log or a parked segment.
   None is lost, and none comes back once it's finished, unless it's requeued as a new one. No two
   messages, unfinished or kept, share a byte, and room that a commit has given out, or a segment's
   number, is never used again.
3. **No key holds up another.** A blocked key never prevents another key's delivery, and doesn't keep
   the main log from being deleted, apart from its own segments while it can't be copied.
4. **Fair turns.** Neither parked messages nor new ones can starve the others. A ready key that's nth in
   its line is served by the 2nth take, unless an operator changes its message.
5. **Retries back off.** A failed message isn't offered again until its delay is over, unless an
   operator replaces or retries it. A `retry` adds and finishes no message, and changes no body or id.
6. **A lease is kept.** Until it's over, only its worker's answer ends it.
7. **What's reported as done survives.** A command that exits with 0 has done its work, so a `put` with a key
   and a body has stored its message, and no crash or power cut undoes that. A command that's cut short
   happens completely or not at all, and so does each of a batch's commits. That includes a `retry --all`, and
   a `skip` or a `requeue`, which never leaves its message both kept and unfinished, or neither.
8. **A skipped message is kept.** One that a plain `skip` finished is kept until it's requeued, discarded
   or purged, and is requeued at most once. It's never offered, and holds up no key.
9. **Looking changes nothing.** `blocked`, `show`, `skipped` and `status` never change what happens next.
10. **No run is starved of the lock.** None waits on and on while later ones are served, and none prints, or
    reads standard input, while it has the lock.
11. **A full disk drains.** Within README.md's limits, whatever the queue accepted can be finished without
    anyone freeing room, however long the workers' reasons are, though that may take `skip --discard`.
    Whatever it kept can be discarded or purged.
12. **A backup restores.** Putting back a good, up-to-date copy of a damaged or missing segment restores every
    body in it whose message hasn't been skipped, replaced or removed meanwhile.

## Other rules

### Commands and batches
- Keys and bodies are UTF-8 text of any length, and may be empty. In a `--reason`, other bytes become U+FFFD.
- Before `--`, a `-h` or `--help` is a wrong command line, unless nothing else follows the command's name.
- A queue's settings are fixed by `init`. It refuses a folder that has a `head`, or a `journal-N`, `main-N`, `parked-N`
  or `skipped-N` where N is eight digits or more. Such a file that's added later is deleted as a leftover.
- A batch ignores blank lines. When it stops at a line, it has answered those before it.
- Of the runs that are waiting for the lock, one that's killed holds up nobody, and one that's suspended is
  passed within two seconds.

### Turns, leases and delays
- Parked and new messages take alternate turns while both are ready. Parked keys share their turns in
  rotation, and new messages go oldest first.
- A key joins the back of the rotation when its delay ends or a `retry` cuts it short, when its message is
  replaced, and after each parked message that it finishes. Delays that are over go in order of their ends,
  then by key. Those that `retry --all` cuts short follow, in the order that `blocked` lists them. A key
  that's ready already keeps its place, and counts as retried.
- Only `take`, `skip`, `replace` and `retry` end the leases and delays that are over. Until one does, a late
  `ack` or `fail` still counts, even after a report has shown its lease as ended.
- Leases and delays follow the wall clock, so setting it back lengthens them.
- A receipt is good for one answer. Repeating an `ack` or a `fail` is refused.

### Blocked keys
- `retry KEY`, `replace` and `skip` are refused as `not_blocked` if the key isn't blocked, and as `being_retried`
  while a worker has its message. `retry --all` leaves such keys out.
- After a `retry` or a `replace`, the message keeps its id and its key stays blocked, with the same `since`,
  `failures` and `reason`. So its next delay goes on doubling.
- `blocked` and `status` count each lease and delay that's over as ended, so they name a dead worker's key. But
  `main` and `parked` say where the messages really are.
- `blocked` lists the key that has been blocked longest first. Its `held_messages` and `held_bytes` leave out the
  offending message, and bytes count whole records.

### Kept messages
- A row of `skipped` has `key`, `id`, `original_id`, `put_at`, `skipped_at`, `failures`, `reason` and the latest `body`.
- `requeue` gets the first of these refusals that applies, and `discard` can get the first: `not_skipped` if that
  key has no kept message with that `id`, `not_earliest` if it has one with a smaller `original_id`, `no_body`
  if the body is null and there's no `--body`, and `disk_full`.
- A requeued message has no failures, and its `put_at` is the time of its requeue.
- `purge` follows the wall clock. If that's set back, only `0s` deletes what was skipped in its future.

### Damage
- A failed write never counts against a message.
- A lost record's reason says "missing" if its file is absent, or else "damaged". `show` and `skipped` give it a null
  body, and if it's skipped meanwhile, that stays null for good.
- A record that's there but can't be read makes `show`, `skipped`, a plain `skip` and a `requeue` without
  `--body` exit with 3, even in a batch. The message stays as it was.
- A segment in which a change has met a damaged or unreadable record gets no more records, even once it's
  restored. That includes a `skip` or a `requeue` that was refused.

### Room
- A `replace` or a plain `skip` gets `disk_full` only if it would otherwise be accepted, and then it ends
  no lease or delay. Each request has to leave the reserve of the queue as it will be afterward.
- Before `disk_full` is given, a batch's earlier lines are committed, and what a killed command left is
  deleted, in case that makes room.
- A reason is cut to its longest start, in whole characters, that fits in 256 bytes. That's decided at the failure,
  and again at a plain `skip`.

### Parking and repacking
- Parking follows a commit, so a key that's blocked and freed within one commit is never parked.
- Once a key is parked, its new messages are parked too, until it has none left.
- One key that can't be parked doesn't stop the others, even from a damaged segment. A repack of the parked
  segments waits until every parked key can be copied.
- Work that's held up warns once, and then waits for nine seconds, or until the file that it met changes or the
  free room doubles.
- While parking waits, a newly blocked key is tried at once, with no warning, unless it's one of the last
  hundred that couldn't be parked.
- A repack of the kept messages empties just the segments that are over half free. It passes over one that's
  missing, damaged or can't be read, and warns only if it has no room.
- If tidying fails partway, the command still succeeds, with a warning, and the next change tries again. But if
  it filled the disk, all tidying except deleting files waits, as it does for an obstacle.
