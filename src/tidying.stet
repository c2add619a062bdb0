// Tidying is the work that follows a commit: deleting files, checkpoints, parking and repacking.
part of store

// Each job is a commit of its own, so that a backlog with no room to be copied can't stop other
// keys' messages.
fn Transaction.tidy(edit self, edit warnings: List<Text>) {
  @remove_unused_files()
  if @setbacks.is_waiting(:every_job) { return }

  if @head.needs_checkpoint(@queue) {
    @checkpoint()
    @remove_unused_files()
  }

  @park_blocked_keys(edit warnings)
  if @queue.state.segments.needs_repacking(:parked) and not @setbacks.is_waiting(:parked_repack) {
    @repack(edit warnings)
  }

  // On a disk that's nearly full, each round frees room for the next.
  is_waiting = @setbacks.is_waiting(:kept_repack)
  while @queue.state.segments.needs_repacking(:skipped) {
    @repack_kept(edit warnings, is_waiting)
    if @changes.is_empty() { return }
    @commit()
    @remove_unused_files()
  }
}

fn Transaction.new_survey(self) -> Survey {
  Survey(@folder, reserve.size(@queue.totals, @head.size), @queue.state.settings.segment_size)
}

// While parking waits, a key that has just been blocked still gets one try.
fn Transaction.keys_to_try(self) -> List<Text> {
  if not @setbacks.is_waiting(:parking) { return @queue.keys_to_park() }
  @newly_blocked.keys().filter(key => {
    @queue.state.lanes.get(key) is some(lane)
      and lane.needs_parking()
      and not @setbacks.has_tried(key)
  })
}

// A key that can't be parked stays in the main log for now, and the others go without it.
fn Transaction.park_blocked_keys(edit self, edit warnings: List<Text>) {
  keys = @keys_to_try()
  if keys.is_empty() { return }

  var survey = @new_survey()
  for key in keys {
    lane = @queue.state.lanes[key]
    survey.admit(@folder, edit @setbacks, lane.messages, _ => key) catch obstacle {
      if not @setbacks.is_waiting(:parking) {
        why = "the key of message {lane.first().id} can't be parked: {obstacle.describe()}"
        warnings.push(warning_for(why))
        @setbacks.put_off(:parking, survey.wait_for(@folder, obstacle))
      }

      @setbacks.note_tried(key)
      continue
    }

    @park(key)
  }

  if @changes.is_empty() { return }
  @commit()
  @remove_unused_files()
}

// Copies every parked message to new segments, which frees all the old ones. If a key were left
// out, its segments could call for another repack after every change.
fn Transaction.repack(edit self, edit warnings: List<Text>) {
  // No key's records are all read until it's clear that no other has a known obstacle.
  for depth in [Depth.suspects, :everything] {
    var survey = @new_survey()
    for key, lane in @queue.state.lanes {
      if lane.place != :parked { continue }
      survey.admit(@folder, edit @setbacks, lane.messages, depth, _ => key) catch obstacle {
        warnings.push(warning_for("the parked segments can't be repacked: {obstacle.describe()}"))
        return @setbacks.put_off(:parked_repack, survey.wait_for(@folder, obstacle))
      }
    }
  }

  keys = @queue.state.lanes.keys().filter(key => @queue.state.lanes[key].place == :parked)
  @seal(:parked)
  for key in keys { @park(key) }
  @checkpoint()  // Replaying the moves would slow down every later start.
  @remove_unused_files()
}

fn Transaction.park(edit self, key: Text) {
  claim before records.Files.write(_, _, location, _) {
    (old @queue).state.segments.is_free_from(location)
  }

  // The old records are given up once this is committed, so nothing may stand in for one.
  claim before records.Files.write(_, _, _, record) {
    last records.Files.read returned found and found is some(saved) and saved[..] == record
  }

  @avoid_lost_segment(:parked)
  originals = copy @queue.state.lanes[key].messages
  @apply(:park(key)) catch _ { panic("a blocked or parked key can be parked") }

  for at, original in originals {
    record = @record_to_copy(key, original)
    @files.write(@folder, @queue.state.lanes[key].messages[at].location, record)
  }
}

// A survey has just found it intact, so it fails only if the file has changed since.
fn Transaction.record_to_copy(edit self, key: Str, message: Message) -> List<u8> {
  found = @files.read(@folder, message.location)
  if take found is some(record) and records.is_intact(record, message.id, key) { return record }
  fail @folder.error(layout.segment_name(message.location.segment), :changed)
}

// Empties the sparse segments of kept messages, as far as it can. Nothing ever has to finish a kept
// message, so waiting for a segment that's lost could hold the others' room for good.
// If `is_waiting`, it has lately met such segments, and passes over them without looking.
fn Transaction.repack_kept(edit self, edit warnings: List<Text>, is_waiting: Bool) {
  var survey = @new_survey(), chosen = Set<SegmentId>(), lacks_room = false
  for id, segment in @queue.state.segments.in_use {
    if id.place != :skipped or not segment.is_sparse() { continue }
    if is_waiting and @setbacks.is_suspect(id) { continue }
    match survey.obstacle_to(@folder, id, segment) {
      none => _ = chosen.add(id)
      some(:no_room) => lacks_room = true
      some(loss) => {
        @setbacks.suspect(id)
        @setbacks.put_off(:kept_repack, survey.wait_for(@folder, loss))
      }
    }
  }

  if chosen.is_empty() {
    if lacks_room and not is_waiting {
      warnings.push(
        warning_for("the skipped segments can't be repacked: {Obstacle.no_room.describe()}")
      )
      @setbacks.put_off(:kept_repack, survey.wait_for(@folder, :no_room))
    }

    return
  }

  for _, messages in @queue.kept_in(chosen) {
    survey.admit(
      @folder,
      edit @setbacks,
      messages,
      id => @queue.state.kept[id].key,
    ) catch obstacle {
      @setbacks.put_off(:kept_repack, survey.wait_for(@folder, obstacle))
      continue
    }

    if @changes.is_empty() { @seal(:skipped) }
    for message in messages { @move_kept(message) }
  }
}

fn Transaction.move_kept(edit self, message: Message) {
  claim before records.Files.write(_, _, location, _) {
    (old @queue).state.segments.is_free_from(location)
  }

  claim before records.Files.write(_, _, _, record) {
    last records.Files.read returned found and found is some(saved) and saved[..] == record
  }

  record = @record_to_copy(@queue.state.kept[message.id].key, message)
  @apply(:move_kept(message.id)) catch _ { panic("a kept message can be moved") }
  @files.write(@folder, @queue.state.kept[message.id].location else panic("it has a body"), record)
}
