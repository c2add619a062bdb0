# Notes

## Open questions
SPEC.md is a brief, so these were decided here. The owner may want other answers.

- **What if a worker never answers?** A message is lent for a time, its lease. A lease that runs out
  counts as a failure, since a malformed message may well kill its worker. So delivery is at least once.
- **What does "fairly" mean?** Parked and new messages take alternate turns while both are ready.
  Parked keys share their turns in rotation, and new messages go oldest first.
- **Do retries ever stop?** No. Only an acknowledgement or an operator's skip finishes a message.

## Rules that must always hold
1. **Order.** A message is never offered until all earlier messages with its key are acknowledged or
   explicitly skipped, and a key has only one message out at a time.
2. **One place.** Every unfinished message is in exactly one place, the main log or a parked segment.
   None is lost, and none comes back once it's finished.
3. **No key holds up another.** A blocked key never prevents another key's delivery, and doesn't keep
   the main log from being deleted.
4. **Fair turns.** Neither parked messages nor new ones can starve the others.
5. **Retries back off.** A failed message isn't offered again until its delay is over, unless an
   operator replaces it.
6. **An answer is kept.** What a command has reported as done survives a crash or a power cut. A
   command that's cut short happens completely or not at all.
