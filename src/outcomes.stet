// The terms in which claims say what a request does to a queue.
import ./queue { Queue }

pub spec fn has_failed(queue: Queue, key: Text, now: Moment) -> Bool {
  if queue.stage(key) is some(:out(until)) { until <= now } else { queue.is_blocked(key) }
}

pub spec fn is_delayed(queue: Queue, key: Text, now: Moment) -> Bool {
  queue.stage(key) is some(:resting(until)) and now < until
}

// Only a lease that has run out has changed a blockage, and each ready key is where it was.
pub spec fn is_undisturbed(before: Queue, after: Queue, now: Moment) -> Bool {
  every key: Text {
    after.has_same_records(key, before)
      and (after.blockage(key) == before.blockage(key)
        or (before.stage(key) is some(:out(until)) and until <= now))
      and if before.stage(key) is some(:fresh(_) | :returning(_)) {
        after.stage(key) == before.stage(key)
      }
  }
}

pub spec fn is_old_enough(queue: Queue, id: Int, age: Duration, now: Moment) -> Bool {
  queue.state.kept.get(id) is some(kept) and (age == 0s or now - kept.skipped_at >= age)
}

pub spec fn is_still_out(before: Queue, after: Queue, key: Text) -> Bool {
  after.stage(key) == before.stage(key) and after.receipt(key) == before.receipt(key)
}

// No message has come or gone, and no lease or delay has been cut short.
pub spec fn only_time_passed(before: Queue, after: Queue, now: Moment) -> Bool {
  every key: Text {
    after.unfinished(key) == before.unfinished(key)
      and if before.stage(key) is some(:out(until) | :resting(until)) and now < until {
        is_still_out(before, after, key)
      }
  }
}

pub spec fn has_same_kept(before: Queue, after: Queue) -> Bool {
  every id: Int { after.state.kept.get(id) == before.state.kept.get(id) }
}

pub spec fn has_same_messages(before: Queue, after: Queue) -> Bool {
  has_same_kept(before, after)
    and every key: Text { after.unfinished(key) == before.unfinished(key) }
}

pub spec fn leaves_other_keys(before: Queue, after: Queue, key: Text) -> Bool {
  every k: Text { k == key or after.unfinished(k) == before.unfinished(k) }
}

pub spec fn honors_leases(before: Queue, after: Queue, now: Moment) -> Bool {
  every key: Text {
    if before.stage(key) is some(:out(until)) and now < until { is_still_out(before, after, key) }
  }
}
