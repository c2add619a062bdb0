// An index of the keys by their stage, so that finding the next one to serve never means looking
// through those that can't be served.
import sorted { SortedMap }
import ./lanes { Line, Stage }

pub data Entry { key: Text, stage: Stage }

pub type Schedule {
  fresh: SortedMap<(Int, Text), ()> = SortedMap.new(),
  returning: SortedMap<(Int, Text), ()> = SortedMap.new(),
  resting: SortedMap<(Moment, Text), ()> = SortedMap.new(),
  out: SortedMap<(Moment, Text), ()> = SortedMap.new(),
}
  claim @fresh.is_valid() and @returning.is_valid() and @resting.is_valid() and @out.is_valid()

pub fn Schedule.new() -> Schedule {
  claim every key: Text, stage: Stage { not result.has(key, stage) }

  Schedule {}
}

pub spec fn Schedule.has(self, key: Text, stage: Stage) -> Bool {
  match stage {
    :fresh(id) => @fresh.has((id, key))
    :returning(turn) => @returning.has((turn, key))
    :resting(until) => @resting.has((until, key))
    :out(until) => @out.has((until, key))
  }
}

pub fn Schedule.add(edit self, key: Text, stage: Stage) {
  claim every k: Text, s: Stage {
    @has(k, s) == ((old self).has(k, s) or (k, s) == (key, stage))
  }

  _ = match stage {
    :fresh(id) => @fresh.put((id, key), ())
    :returning(turn) => @returning.put((turn, key), ())
    :resting(until) => @resting.put((until, key), ())
    :out(until) => @out.put((until, key), ())
  }
}

pub fn Schedule.remove(edit self, key: Text, stage: Stage) {
  claim every k: Text, s: Stage {
    @has(k, s) == ((old self).has(k, s) and (k, s) != (key, stage))
  }

  _ = match stage {
    :fresh(id) => @fresh.remove((id, key))
    :returning(turn) => @returning.remove((turn, key))
    :resting(until) => @resting.remove((until, key))
    :out(until) => @out.remove((until, key))
  }
}

// The key at the front of a line.
pub fn Schedule.first(self, line: Line) -> Entry? {
  claim if result is some(entry) { entry.stage.line() == line and @has(entry.key, entry.stage) }
  claim every key: Text, stage: Stage {
    if @has(key, stage) and stage.line() == line {
      result is some(entry) and entry.stage.rank() <= stage.rank()
    }
  }

  match line {
    :fresh => @fresh.first().map(it => Entry { key: it.key.1, stage: :fresh(it.key.0) })
    :returning => @returning.first().map(it => Entry { key: it.key.1, stage: :returning(it.key.0) })
    :resting => @resting.first().map(it => Entry { key: it.key.1, stage: :resting(it.key.0) })
    :out => @out.first().map(it => Entry { key: it.key.1, stage: :out(it.key.0) })
  }
}
