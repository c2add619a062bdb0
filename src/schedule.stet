// An index of the keys by their stage, so that finding the next one to serve never means looking
// through those that can't be served.
import sorted { SortedMap }
import ./lanes { Stage }

pub data Entry { key: Text, stage: Stage }

pub type Schedule {
  fresh: SortedMap<(Int, Text), ()> = SortedMap.new(),
  out: SortedMap<(Moment, Text), ()> = SortedMap.new(),
}
  claim @fresh.is_valid() and @out.is_valid()

pub fn Schedule.new() -> Schedule {
  claim every key: Text, stage: Stage { not result.has(key, stage) }

  Schedule {}
}

pub spec fn Schedule.has(self, key: Text, stage: Stage) -> Bool {
  match stage {
    :fresh(id) => @fresh.has((id, key))
    :out(until) => @out.has((until, key))
  }
}

pub fn Schedule.add(edit self, key: Text, stage: Stage) {
  claim every k: Text, s: Stage {
    @has(k, s) == ((old self).has(k, s) or (k, s) == (key, stage))
  }

  _ = match stage {
    :fresh(id) => @fresh.put((id, key), ())
    :out(until) => @out.put((until, key), ())
  }
}

pub fn Schedule.remove(edit self, key: Text, stage: Stage) {
  claim every k: Text, s: Stage {
    @has(k, s) == ((old self).has(k, s) and (k, s) != (key, stage))
  }

  _ = match stage {
    :fresh(id) => @fresh.remove((id, key))
    :out(until) => @out.remove((until, key))
  }
}

// The oldest new message that's ready.
pub fn Schedule.first_fresh(self) -> Entry? {
  claim if result is some(entry) { entry.stage is :fresh(_) and @has(entry.key, entry.stage) }
  claim every key: Text, id: Int {
    if @has(key, :fresh(id)) { result is not none }
  }

  (id, key) = (try @fresh.first()).key
  Entry { key, stage: :fresh(id) }
}
