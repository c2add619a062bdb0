// Tidying is the work that follows a commit: deleting files, checkpoints, parking and repacking.
part of store

// Each job is a commit of its own, so that a backlog with no room to be copied can't stop other
// keys' messages.
fn Transaction.tidy(edit self, edit warnings: List<Text>) {
  @remove_unused_files()
  if @setbacks.is_waiting(:every_job) { return }

  if @head.needs_checkpoint(@queue) {
    @checkpoint()
    @remove_unused_files()
  }

  @park_blocked_keys(edit warnings)
  @repack_parked(edit warnings)
  @repack_kept(edit warnings)
}

fn warning_for(why: Str) -> Text { "tidying up is put off: {why}" }

// Tidying has filled the disk, and would again after every change.
fn put_off_every_job(folder: io.Folder, edit warnings: List<Text>) {
  failed_at = Clock.now()
  var transaction = give_back_room(folder, edit warnings) else return
  transaction.setbacks.put_off(:every_job, Wait(folder, failed_at, lost: none))
  transaction.save_setbacks() catch _ {}  // Then the next change just tries again.
}

// One try at a job. It surveys what it would copy, and puts the job off if something's in the way.
type Attempt {
  job: Job,
  survey: Survey,
  is_held_up: Bool,  // The job was waiting already, or this attempt has warned that it must.
}

fn Transaction.attempt(self, job: Job) -> Attempt {
  Attempt { job, survey: @new_survey(), is_held_up: @setbacks.is_waiting(job) }
}

fn Transaction.new_survey(self) -> Survey {
  Survey(@folder, reserve.size(@queue.totals, @head.size), @queue.state.settings.segment_size)
}

fn Transaction.put_off(edit self, attempt: Attempt, obstacle: Obstacle) {
  @setbacks.put_off(attempt.job, attempt.survey.wait_for(@folder, obstacle))
}

// Warns and puts the job off, unless it's held up already. So each wait has at most one warning.
fn Transaction.hold_up(
  edit self,
  edit attempt: Attempt,
  obstacle: Obstacle,
  edit warnings: List<Text>,
  describe_job: fn() -> Text,
) {
  if attempt.is_held_up { return }
  attempt.is_held_up = true
  warnings.push(warning_for("{describe_job()}: {obstacle.describe()}"))
  @put_off(attempt, obstacle)
}

// A key that can't be parked stays in the main log for now, and the others go without it.
fn Transaction.park_blocked_keys(edit self, edit warnings: List<Text>) {
  keys = @keys_to_try()
  if keys.is_empty() { return }

  var attempt = @attempt(:parking)
  for key in keys {
    messages = @queue.state.lanes[key].messages
    attempt.survey.admit(@folder, edit @setbacks, messages, _ => key) catch obstacle {
      id = messages[0].id
      @hold_up(
        edit attempt,
        obstacle,
        edit warnings,
        () => "the key of message {id} can't be parked",
      )
      @setbacks.note_tried(key)
      continue
    }

    @park(key)
  }

  if not @has_changes() { return }
  @commit()
  @remove_unused_files()
}

// While parking waits, a key that has just been blocked still gets one try.
fn Transaction.keys_to_try(self) -> List<Text> {
  if not @setbacks.is_waiting(:parking) { return @queue.keys_to_park() }
  @newly_blocked.keys().filter(key => {
    @queue.state.lanes.get(key) is some(lane)
      and lane.needs_parking()
      and not @setbacks.has_tried(key)
  })
}

// Copies every parked message to new segments, which frees all the old ones. If a key were left
// out, its segments could call for another repack after every change.
fn Transaction.repack_parked(edit self, edit warnings: List<Text>) {
  if not @needs_repacking(:parked) or @setbacks.is_waiting(:parked_repack) { return }

  // No key's records are all read until it's clear that no other has a known obstacle.
  for depth in [Depth.suspects, :everything] {
    var attempt = @attempt(:parked_repack)
    @admit_parked_keys(edit attempt.survey, depth) catch obstacle {
      @hold_up(edit attempt, obstacle, edit warnings, () => "the parked segments can't be repacked")
      return
    }
  }

  keys = @queue.state.lanes.keys().filter(key => @queue.state.lanes[key].place == :parked)
  @seal(:parked)
  for key in keys { @park(key) }
  @checkpoint()  // Replaying the moves would slow down every later start.
  @remove_unused_files()
}

fn Transaction.needs_repacking(self, place: Place) -> Bool {
  @queue.state.segments.needs_repacking(place)
}

fn Transaction.admit_parked_keys(edit self, edit survey: Survey, depth: Depth) {
  for key, lane in @queue.state.lanes {
    if lane.place == :parked {
      survey.admit(@folder, edit @setbacks, lane.messages, depth, _ => key)
    }
  }
}

// Empties the sparse segments of kept messages, as far as it can. Nothing ever has to finish a kept
// message, so waiting for a segment that's lost could hold the others' room for good.
fn Transaction.repack_kept(edit self, edit warnings: List<Text>) {
  if not @needs_repacking(:skipped) { return }

  // On a disk that's nearly full, each round frees room for the next.
  var attempt = @attempt(:kept_repack)
  loop {
    chosen = @choose_kept_segments(edit attempt) catch obstacle {
      @hold_up(
        edit attempt,
        obstacle,
        edit warnings,
        () => "the skipped segments can't be repacked",
      )
      return
    }

    if not chosen.is_empty() { @empty_kept_segments(edit attempt, chosen) }
    if not @has_changes() { return }
    attempt.survey.close_files()
    @commit()
    @remove_unused_files()

    if not @needs_repacking(:skipped) { return }
    attempt.survey = @new_survey()
  }
}

// Passes over the segments that are lost. It fails if it finds none to empty, but would with more
// room.
fn Transaction.choose_kept_segments(edit self, edit attempt: Attempt) -> Set<SegmentId> {
  sparse = @queue.state.segments.sparse_in(:skipped)

  // While the job waits, the segments that held it up aren't looked at again.
  candidates = sparse.filter(((id, _)) => not (attempt.is_held_up and @setbacks.is_suspect(id)))
  fitting = candidates.filter(((_, segment)) => attempt.survey.has_room_to_empty(segment))

  var chosen = Set<SegmentId>()
  for (id, segment) in fitting {
    if attempt.survey.has_whole_file(@folder, id, segment) {
      _ = chosen.add(id)
    } else {
      @setbacks.suspect(id)
      @put_off(attempt, :unreadable(id))
    }
  }

  if chosen.is_empty() and fitting.size < candidates.size { fail Obstacle.no_room }
  chosen
}

fn Transaction.empty_kept_segments(edit self, edit attempt: Attempt, ids: Set<SegmentId>) {
  for _, messages in @queue.kept_in(ids) {
    attempt.survey.admit(
      @folder,
      edit @setbacks,
      messages,
      id => @queue.state.kept[id].key,
    ) catch obstacle {
      @put_off(attempt, obstacle)
      continue
    }

    if not @has_changes() { @seal(:skipped) }
    for message in messages { @move_kept(message) }
  }
}

fn Transaction.park(edit self, key: Text) {
  claim before records.Files.write(_, _, location, _) {
    (old @queue).state.segments.is_free_from(location)
  }

  // The old records are given up once this is committed, so nothing may stand in for one.
  claim before records.Files.write(_, _, _, record) {
    last records.Files.read returned found and found is some(saved) and saved[..] == record
  }

  @avoid_lost_segment(:parked)
  originals = copy @queue.state.lanes[key].messages
  @apply(:park(key)) catch _ { panic("a blocked or parked key can be parked") }

  for at, original in originals {
    record = @record_to_copy(key, original)
    @files.write(@folder, @queue.state.lanes[key].messages[at].location, record)
  }
}

fn Transaction.move_kept(edit self, message: Message) {
  claim before records.Files.write(_, _, location, _) {
    (old @queue).state.segments.is_free_from(location)
  }

  claim before records.Files.write(_, _, _, record) {
    last records.Files.read returned found and found is some(saved) and saved[..] == record
  }

  record = @record_to_copy(@queue.state.kept[message.id].key, message)
  @apply(:move_kept(message.id)) catch _ { panic("a kept message can be moved") }
  @files.write(@folder, @queue.state.kept[message.id].location else panic("it has a body"), record)
}

// A survey has just found it intact, so it fails only if the file has changed since.
fn Transaction.record_to_copy(edit self, key: Str, message: Message) -> List<u8> {
  found = @files.read(@folder, message.location)
  if take found is some(record) and records.is_intact(record, message.id, key) { return record }
  fail @folder.error(layout.segment_name(message.location.segment), :changed)
}
