// What an operator can see of a queue. A report changes nothing, but it counts the leases and
// delays that are over as ended.
import json { Json }
import ./kept_message { Kept }
import ./lanes { Blockage, Lane, Stage }
import ./layout
import ./queue { State }
import ./segments { Place }
import ./store { Transaction }

// A blocked key, and the messages that are held up behind the offending one.
pub data Blocked {
  key: Text,
  id: Int,
  since: Moment,
  failures: Int,
  reason: Text,
  retry: Retry,
  until: Moment?,  // when the delay or the lease ends
  held_messages: Int,
  held_bytes: Int,
  oldest_held_at: Moment?,
}

pub type Retry = delayed | ready | out

// A damaged one has a null body. `original_id` is optional twice so that it's left out, and not
// null, unless the message was requeued.
pub data Listed { id: Int, original_id: Int??, put_at: Moment, segment: Text, body: Text? }

// A kept message. It has no body if that's lost.
pub data Skipped {
  key: Text,
  id: Int,
  original_id: Int,
  put_at: Moment,
  skipped_at: Moment,
  failures: Int,
  reason: Text,
  body: Text?,
}

pub data Status {
  keys: Int,
  blocked_keys: Int,
  out: Int,
  main: Usage,
  parked: Usage,
  skipped: Usage,
}

// `bytes` is the size of the segments, including what's finished but not yet deleted.
pub data Usage { messages: Int, segments: Int, bytes: Int }

pub Blocked is Json
pub Listed is Json { writes_null = true }
pub Skipped is Json { writes_null = true }
pub Status is Json

pub fn blocked(state: State, now: Moment) -> List<Blocked> {
  rows = state.lanes.filter_map((key, lane) => describe(state, key, lane, now))
  rows.sorted_by(row => lanes.blocked_rank(row.since, row.id))
}

fn describe(state: State, key: Text, lane: Lane, now: Moment) -> Blocked? {
  // A dead worker's key gets a row, and no row waits for a time that has passed.
  claim if lane.stage is :out(end) and end <= now { result?.key == key }
  claim if result is some(row) and row.until is some(end) { now < end }

  (blockage, stage) = try state.blockage_at(lane, now)
  var held_bytes = 0
  for at in 1..lane.messages.size { held_bytes += lane.messages[at].location.size }

  (retry, until) = retry_at(stage, now)
  Blocked {
    key,
    id: lane.first().id,
    since: blockage.since,
    failures: blockage.failures,
    reason: blockage.reason,
    retry,
    until,
    held_messages: lane.messages.size - 1,
    held_bytes,
    oldest_held_at: lane.messages.get(1)?.put_at,
  }
}

fn retry_at(stage: Stage, now: Moment) -> (Retry, Moment?) {
  match stage {
    :resting(until) if now < until => (:delayed, until)
    :resting(_) | :fresh(_) | :returning(_) => (:ready, none)
    :out(until) => (:out, until)
  }
}

// A key's first unfinished messages.
pub fn list(edit transaction: Transaction, key: Text, limit: Size) -> List<Listed> {
  claim transaction.has_only_looked(old transaction)

  count = min(transaction.queue.state.lanes.get(key)?.messages.size else 0, limit)
  List.filled_by(count, at => {
    message = transaction.queue.state.lanes[key].messages[at]
    Listed {
      id: message.id,
      original_id: transaction.queue.state.original_ids.get(message.id).map(id => some(id)),
      put_at: message.put_at,
      segment: layout.segment_name(message.location.segment),
      body: transaction.body_leaving_no_trace(key, message),
    }
  })
}

// The first kept messages whose original ids are above `after`, for one key or for all.
pub fn skipped(
  edit transaction: Transaction,
  of_key: Text?,
  after: Int,
  limit: Size,
) -> List<Skipped> {
  claim transaction.has_only_looked(old transaction)

  ids = transaction.queue.kept_order.ids(of_key, after, limit)
  ids.map(id => {
    kept = transaction.queue.state.kept[id]
    Kept { key, original_id, put_at, skipped_at, failures, reason, .. } = kept
    body = if kept.message(id) is some(message) {
      transaction.body_leaving_no_trace(key, message)
    } else {
      none
    }

    Skipped { key, id, original_id, put_at, skipped_at, failures, reason, body }
  })
}

pub fn status(state: State, now: Moment) -> Status {
  Status {
    keys: state.lanes.size,
    blocked_keys: state.lanes.count((_, lane) => lane.is_blocked_at(now)),
    out: state.lanes.count((_, lane) => lane.is_out_at(now)),
    main: usage(state, :main),
    parked: usage(state, :parked),
    skipped: Usage { ..usage(state, :skipped), messages: state.kept.size },
  }
}

fn usage(state: State, place: Place) -> Usage {
  var total = Usage { messages: 0, segments: 0, bytes: 0 }
  for _, lane in state.lanes {
    if lane.place == place { total.messages += lane.messages.size }
  }

  for id, segment in state.segments.in_use {
    if id.place != place { continue }
    total.segments += 1
    total.bytes += segment.size
  }

  total
}
