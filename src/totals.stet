// How much a queue holds, and how much it would after a change. The reserve depends on that.
part of queue

pub data Totals {
  messages: Int = 0,       // the unfinished ones
  keys: Int = 0,           // those that have an unfinished message
  key_bytes: Int = 0,      // counting each of those keys once
  reason_excess: Int = 0,  // what the blocked keys' reasons have beyond a short one's size
  kept_messages: Int = 0,
  kept_bytes: Int = 0,  // of their keys and reasons
}

// No checkpoint needs more than this for a kept message, apart from its key and its reason, even if
// it has a segment to itself.
const kept_entry_size = 128

// The most that the kept messages take in a checkpoint.
pub fn Totals.kept_size(self) -> Int { @kept_messages * kept_entry_size + @kept_bytes }

// `kept_id` names the kept message that the new one takes the place of, if it's a requeue.
pub fn Queue.totals_after_put(self, key: Text, kept_id: Int?) -> Totals {
  var totals = @totals
  totals.messages += 1
  if not @state.lanes.has(key) {
    totals.keys += 1
    totals.key_bytes += key.size
  }

  if kept_id is some(id) {
    totals.kept_messages -= 1
    totals.kept_bytes -= @state.kept[id].text_size()
  }

  totals
}

pub fn Queue.totals_after_failure(self, key: Text, reason: Str) -> Totals {
  var totals = @totals
  totals.reason_excess -= @state.lanes.get(key)?.reason_excess() else 0
  totals.reason_excess += lanes.excess_bytes(reason)
  totals
}

// After the key's first message is skipped, and kept with this reason.
pub fn Queue.totals_after_keep(self, key: Text, reason: Str) -> Totals {
  lane = @state.lanes[key]
  var totals = @totals
  totals.messages -= 1
  totals.reason_excess -= lane.reason_excess()
  totals.kept_messages += 1
  totals.kept_bytes += key.size + reason.size
  if lane.messages.size == 1 {
    totals.keys -= 1
    totals.key_bytes -= key.size
  }

  totals
}
