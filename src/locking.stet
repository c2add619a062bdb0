// Gives the lock on a queue's folder to the runs that want it, in the order that they came.
//
// A run that's waiting shows that by a mark, which is a lock on one byte of the folder, and doesn't
// try for the real lock while it sees an older run's. The byte's offset says in which second the
// mark was made, and how long the run had waited by then. A mark needs no room on the disk, and
// goes when its run is killed. It counts only until the next second ends, so a suspended run is
// passed.
//
// Only the order rests on marks, so where they fail, runs still never share the lock.
import io

const micros_per_second = 1_000_000

// Each second has a row of this many bytes, one for each microsecond that a run may have waited.
const row_size = 1 << 32
const row_count = 1 << 29

fn row_start(second: Int) -> Int { second.floor_mod(row_count) * row_size }

// In each row, the marks of those that came earlier have higher offsets.
fn mark_offset(second: Int, came_at: Int) -> Int {
  waited = (second + 1) * micros_per_second - came_at
  row_start(second) + waited.clamp(0, row_size - 2)  // Those past 71 minutes all tie.
}

fn has_earlier_waiter(folder: io.Folder, now: Int, came_at: Int) -> Bool {
  this_second = now / micros_per_second
  [this_second - 1, this_second].any(second => {
    from = mark_offset(second, came_at) + 1
    Disk.is_locked(folder.handle, from, row_start(second) + row_size - from) is :locked
  })
}

// Returns none if it isn't this run's turn.
fn try_lock(folder: io.Folder, now: Int, came_at: Int) -> io.Lock? {
  if has_earlier_waiter(folder, now, came_at) { return none }
  folder.lock(wait: 0s) catch io.Error { reason: :busy, .. } { return none }
}

pub fn lock_in_turn(folder: io.Folder) -> io.Lock {
  came_at = Clock.monotonic_micros()  // All of a machine's runs share this clock.
  if take try_lock(folder, came_at, came_at) is some(lock) { return lock }

  lock = wait_for_turn(folder, came_at)
  _ = Disk.lock(folder.handle, 0, row_count * row_size, :unlock)
  lock
}

fn wait_for_turn(folder: io.Folder, came_at: Int) -> io.Lock {
  var last_mark: Int? = none, first_since = came_at, has_warned = false
  loop {
    now = Clock.monotonic_micros()
    mark = mark_offset(now / micros_per_second, came_at)
    if mark != last_mark {
      _ = Disk.lock(folder.handle, mark, 1, :shared)
      if last_mark is some(earlier) { _ = Disk.lock(folder.handle, earlier, 1, :unlock) }
      last_mark = mark
    }

    if take try_lock(folder, now, came_at) is some(lock) { return lock }

    if not has_warned and now - came_at >= 10 * micros_per_second {
      Log.line("keyq: warning: still waiting for other runs to finish with the queue")
      has_warned = true
    }

    // Those nearer the front look more often, so that the lock is seldom idle and a crowd costs
    // little.
    if has_earlier_waiter(folder, now, came_at) {
      first_since = now
      is_far_back = has_earlier_waiter(folder, now, came_at - 20ms.micros())
      _ = Timer.sleep(if is_far_back { 10ms } else { 1ms })
    } else {
      _ = Timer.sleep(min(100us + 1us * (now - first_since) / 16, 100ms))
    }
  }
}
