// The proof that two messages never share a byte of a file.
part of queue

// `spare` is at least 0 in a new queue, no change lowers it, and `restore` keeps the state as it
// is. So every queue meets the first condition.
pub proof fn messages_share_no_byte(
  state: State,
  address: Address,
  a: Text,
  i: Int,
  b: Text,
  j: Int,
) {
  require state.spare(address) >= 0
  require state.has_byte(a, i, address) and state.has_byte(b, j, address)
  claim a == b and i == j
  claim state.segments.spent(address) == 1

  items_are_within_sum(
    state.lanes[a].messages.items(),
    i,
    j,
    message => message.location.uses(address),
  )
  items_are_within_sum(
    state.lanes[b].messages.items(),
    j,
    j,
    message => message.location.uses(address),
  )
  prove state.lanes[a].uses(address) >= 1 and state.lanes[b].uses(address) >= 1

  at_a = state.lanes.keys().find(a) else 0
  at_b = state.lanes.keys().find(b) else 0
  prove state.lanes.keys()[at_a] == a and state.lanes.keys()[at_b] == b
  prove identical(state.lanes.values()[at_a], state.lanes[a])
  prove identical(state.lanes.values()[at_b], state.lanes[b])
  items_are_within_sum(state.lanes.values(), at_a, at_b, lane => lane.uses(address))
}

// Kept messages have segments of their own, so they could overlap only each other.
pub proof fn kept_messages_share_no_byte(state: State, address: Address, a: Int, b: Int) {
  require state.spare(address) >= 0, state.kept.has(a) and state.kept.has(b)
  require state.kept[a].uses(address) == 1 and state.kept[b].uses(address) == 1
  claim a == b

  prove state.lanes.values().sum(lane => lane.uses(address)) >= 0

  at_a = state.kept.keys().find(a) else 0
  at_b = state.kept.keys().find(b) else 0
  items_are_within_sum(state.kept.values(), at_a, at_b, kept => kept.uses(address))
}

pub spec fn State.has_byte(self, key: Text, at: Int, address: Address) -> Bool {
  @lanes.get(key) is some(lane)
    and 0 <= at < lane.messages.size
    and lane.messages[at].location.uses(address) == 1
}

proof fn items_are_within_sum<T: Exact>(items: [T], i: Int, j: Int, f: fn(T) -> Int) {
  require 0 <= i < items.size, every item in items { f(item) >= 0 }
  claim f(items[i]) <= items.sum(f)
  claim if 0 <= j < items.size and i != j { f(items[i]) + f(items[j]) <= items.sum(f) }
}
