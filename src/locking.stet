// Gives the lock on a queue's folder to the runs that want it, in the order that they came.
//
// A run that's waiting shows that by a mark, which is a lock on one byte of the folder, and doesn't
// try for the real lock while it sees an older run's. The byte's offset says in which second the
// mark was made, and how long the run had waited by then. A mark needs no room on the disk, and
// goes when its run is killed. It counts only until the next second ends, so a suspended run is
// passed.
//
// Only the order rests on marks, so where they fail, runs still never share the lock.
import io

const micros_per_second = 1_000_000

// Each second has a row of this many bytes, one for each microsecond that a run may have waited.
const row_size = 1 << 32

// One call removes all of a run's marks, and it can cover at most 2^61 bytes. So there are only
// this many rows, and they're used again after 17 years.
const row_count = (1 << 61) / row_size

fn row_start(second: Int) -> Int { second.floor_mod(row_count) * row_size }

// In each row, the marks of those that came earlier have higher offsets.
fn mark_offset(second: Int, came_at: Int) -> Int {
  waited = (second + 1) * micros_per_second - came_at
  row_start(second) + waited.clamp(0, row_size - 2)  // Those past 71 minutes all tie.
}

fn has_earlier_waiter(folder: io.Folder, now: Int, came_at: Int) -> Bool {
  this_second = now / micros_per_second
  [this_second - 1, this_second].any(second => {
    from = mark_offset(second, came_at) + 1
    Disk.is_locked(folder.handle, from, row_start(second) + row_size - from) is :locked
  })
}

// Returns none if it isn't this run's turn.
fn try_lock(folder: io.Folder, now: Int, came_at: Int) -> io.Lock? {
  if has_earlier_waiter(folder, now, came_at) { return none }
  folder.lock(wait: 0s) catch io.Error { reason: :busy, .. } { return none }
}

pub fn lock_in_turn(folder: io.Folder) -> io.Lock {
  came_at = Clock.monotonic_micros()  // All of a machine's runs share this clock.
  if take try_lock(folder, came_at, came_at) is some(lock) { return lock }

  lock = wait_for_turn(folder, came_at)
  _ = Disk.lock(folder.handle, 0, row_count * row_size, :unlock)
  lock
}

// A run that's waiting for the lock. Its times are in microseconds.
type Waiter {
  came_at: Int,
  first_since: Int,  // when it last saw an earlier waiter
  mark: Int? = none,
  has_warned: Bool = false,
}

fn wait_for_turn(folder: io.Folder, came_at: Int) -> io.Lock {
  var waiter = Waiter { came_at, first_since: came_at }
  loop {
    now = Clock.monotonic_micros()
    waiter.renew_mark(folder, now)
    if take try_lock(folder, now, came_at) is some(lock) { return lock }

    waiter.warn_if_late(now)
    _ = Timer.sleep(waiter.next_pause(folder, now))
  }
}

// The new mark is made before the old one goes, so that the run never loses its place.
fn Waiter.renew_mark(edit self, folder: io.Folder, now: Int) {
  mark = mark_offset(now / micros_per_second, @came_at)
  if mark == @mark { return }

  _ = Disk.lock(folder.handle, mark, 1, :shared)
  if @mark is some(earlier) { _ = Disk.lock(folder.handle, earlier, 1, :unlock) }
  @mark = mark
}

const wait_before_warning = 10s

fn Waiter.warn_if_late(edit self, now: Int) {
  if @has_warned or now - @came_at < wait_before_warning.micros() { return }
  Log.line("keyq: warning: still waiting for other runs to finish with the queue")
  @has_warned = true
}

// Those nearer the front look more often, so that the lock is seldom idle and a crowd costs little.
// A run is far back if another came this long before it. That's two of its pauses, so it has
// usually woken and sped up before it's first.
const far_back_gap = 20ms
const far_back_pause = 10ms
const near_front_pause = 1ms

// The first in line starts with a pause that's shorter than a commit. It adds a small share of the
// time that it has been first, so a long turn is seldom looked at, and isn't overrun by much.
const shortest_pause = 100us
const wait_per_pause = 16
const longest_pause = 100ms  // It's well under a second, or the run's mark would lapse.

fn Waiter.next_pause(edit self, folder: io.Folder, now: Int) -> Duration {
  if not has_earlier_waiter(folder, now, @came_at) {
    return min(shortest_pause + 1us * (now - @first_since) / wait_per_pause, longest_pause)
  }

  @first_since = now
  is_far_back = has_earlier_waiter(folder, now, @came_at - far_back_gap.micros())
  if is_far_back { far_back_pause } else { near_front_pause }
}
