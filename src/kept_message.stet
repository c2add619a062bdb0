// The messages that are kept after a skip, and an index of their original order.
import sorted { SortedMap }
import ./lanes { Message }
import ./segments { Address, Location, SegmentId }

// All of this is in the journal, so a lost segment costs only the body.
pub data Kept {
  key: Text,
  original_id: Int,
  put_at: Moment,
  skipped_at: Moment,
  failures: Size,
  reason: Text,
  location: Location?,  // It's none if the body was lost before the skip.
}

pub fn Kept.text_size(self) -> Int { @key.size + @reason.size }

pub fn Kept.message(self, id: Int) -> Message? {
  Message { id, put_at: @put_at, location: try @location }
}

pub spec fn Kept.bytes_in(self, segment: SegmentId) -> Int {
  if @location is some(location) { location.bytes_in(segment) } else { 0 }
}

pub spec fn Kept.uses(self, address: Address) -> Int {
  if @location is some(location) { location.uses(address) } else { 0 }
}

// Each entry is an original id and an id.
pub type Order {
  all: SortedMap<(Int, Int), ()> = SortedMap.new(),
  by_key: Map<Text, SortedMap<(Int, Int), ()>> = Map(),
}
  claim @all.is_valid() and every _, entries in @by_key { entries.is_valid() }

pub fn Order.new() -> Order {
  claim every key: Text, original_id: Int, id: Int { not result.has(key, original_id, id) }

  Order {}
}

pub spec fn Order.has(self, key: Text, original_id: Int, id: Int) -> Bool {
  @by_key.get(key) is some(entries) and entries.has((original_id, id))
}

pub fn Order.add(edit self, key: Text, original_id: Int, id: Int) {
  claim every k: Text, o: Int, i: Int {
    @has(k, o, i) == ((old self).has(k, o, i) or (k, o, i) == (key, original_id, id))
  }

  _ = @all.put((original_id, id), ())
  _ = @by_key.get_or_insert(key, SortedMap.new()).put((original_id, id), ())
}

pub fn Order.remove(edit self, key: Text, original_id: Int, id: Int) {
  claim every k: Text, o: Int, i: Int {
    @has(k, o, i) == ((old self).has(k, o, i) and (k, o, i) != (key, original_id, id))
  }

  _ = @all.remove((original_id, id))
  _ = @by_key[key].remove((original_id, id))
  if @by_key[key].first() is none { _ = @by_key.swap_remove(key) }
}

// The original id and the id of a key's earliest message.
pub fn Order.first(self, key: Text) -> (Int, Int)? {
  claim if result is some((original_id, id)) { @has(key, original_id, id) }
  claim every o: Int, id: Int {
    if @has(key, o, id) { result is some((earliest, _)) and earliest <= o }
  }

  (try @by_key.get(key)).first()?.key
}

// The ids of the first messages whose original ids are above `after`, for one key or for all.
pub fn Order.ids(self, key: Text?, after: Int, limit: Size) -> List<Int> {
  entries = if key is some(name) { @by_key.get(name) else return [] } else { @all }
  var ids = List<Int>()
  for entry in entries.iter().greater_than((after, Int.max_value())) {
    if ids.size == limit { break }
    ids.push(entry.key.1)
  }

  ids
}
