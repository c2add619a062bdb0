// What can be asked of a queue, and its replies.
import json { Json }
import ./layout
import ./queue { Period, Queue, Receipt, Refusal }
import ./receipts
import ./records
import ./reports { Blocked, Listed, Skipped, Status }
import ./store { Transaction }

pub const default_lease: Period = 30s
pub const default_limit: Size = 20

pub type Age = Duration where it >= 0s, "can't be below 0"

pub type Request =
  | put(key: Text, body: Text)
  | lend(lease: Period)
  | acknowledge(receipt: Text)
  | reject(receipt: Text, reason: Text)
  | skip(key: Text, id: Int, discard: Bool)
  | replace(key: Text, id: Int, body: Text)
  | blocked
  | show(key: Text, limit: Size)
  | status
  | skipped(key: Text?, after: Int, limit: Size)
  | requeue(key: Text, id: Int, new_body: Text?)
  | discard(key: Text, id: Int)
  | purge(older_than: Age)

pub data Stored { id: Int }
pub data Delivery { receipt: Text, key: Text, id: Int, original_id: Int?, attempt: Int, body: Text }
pub data Purged { discarded: Int }

pub Stored is Json
pub Delivery is Json
pub Purged is Json

pub type Reply =
  | done
  | refused(Refusal)
  | stored(Stored)
  | delivery(Delivery)
  | blocked(List<Blocked>)
  | listed(List<Listed>)
  | status(Status)
  | skipped(List<Skipped>)
  | purged(Purged)

pub fn answer(edit transaction: Transaction, request: Request, now: Moment) -> Reply {
  spec before = (old transaction).queue

  // A message is added or finished exactly when the reply says so.
  claim if succeeds {
    every key: Text {
      after = transaction.queue.unfinished(key)
      match (request, result) {
        (:put(k, _) | :requeue(k, _, _), :stored(stored)) if k == key =>
          after == before.unfinished(key) + [stored.id]
        (:acknowledge(text), :done)
          if receipts.parse(text) is some(receipt) and receipt.key == key =>
            before.unfinished(key) == [receipt.id] + after
        (:skip(k, id, _), :done) if k == key => before.unfinished(key) == [id] + after
        else => after == before.unfinished(key)
      }
    }
  }

  // A failure that's accepted blocks its key, for at least the first delay from now.
  claim if succeeds and result is :done and request is :reject(text, _) {
    receipts.parse(text) is some(receipt)
      and transaction.queue.is_blocked(receipt.key)
      and transaction.queue.stage(receipt.key) is some(:resting(until))
      and now + transaction.queue.state.settings.first_delay <= until
  }

  // Only a message that has failed, or whose lease is over, can be skipped or replaced.
  claim if succeeds and result is :done and request is :skip(key, id, _) | :replace(key, id, _) {
    before.unfinished(key).first() == id and has_failed(before, key, now)
  }

  // A delivery is its key's earliest message. No worker still has it, and its delay is over.
  claim if succeeds and result is :delivery(delivery) {
    request is :lend(lease) and is_lent(before, transaction.queue, delivery, now, lease)
  }

  claim if succeeds and result is :delivery(delivery) {
    last lend returned lent and lent == delivery
  }

  // Looking leaves the queue as it was, with nothing more to commit.
  claim if request is :blocked | :show(_, _) | :status | :skipped(_, _, _) {
    transaction.is_as_it_was(old transaction)
  }

  // Only a request that saves a body is refused for lack of room, and then it has changed nothing.
  claim if succeeds and result is :refused(:disk_full) {
    request is :put(_, _) | :replace(_, _, _) | :skip(_, _, false) | :requeue(_, _, _)
      and transaction.is_as_it_was(old transaction)
  }

  // None writes a record that it hasn't found room for.
  claim before records.Files.write(_, _, _, written) {
    Transaction.check_room(record: written) returned _
  }

  // Only its own receipt can end a lease early.
  claim every key: Text {
    if before.stage(key) is some(:out(until)) and now < until {
      is_still_out(before, transaction.queue, key)
        or (request is :acknowledge(text) | :reject(text, _)
          and receipts.parse(text) == before.receipt(key))
    }
  }

  carry_out(edit transaction, request, now) catch Refusal(refusal) { :refused(refusal) }
}

spec fn has_failed(queue: Queue, key: Text, now: Moment) -> Bool {
  if queue.stage(key) is some(:out(until)) { until <= now } else { queue.is_blocked(key) }
}

spec fn is_still_out(before: Queue, after: Queue, key: Text) -> Bool {
  after.stage(key) == before.stage(key) and after.receipt(key) == before.receipt(key)
}

spec fn is_lent(
  before: Queue,
  after: Queue,
  delivery: Delivery,
  now: Moment,
  lease: Duration,
) -> Bool {
  Delivery { key, id, attempt, .. } = delivery
  before.unfinished(key).first() == id
    and not (before.stage(key) is some(:out(until) | :resting(until)) and now < until)
    and after.stage(key) == :out(now + lease)
    and after.receipt(key) == Receipt { key, id, attempt }
}

// No message has come or gone, and no lease or delay has been cut short.
spec fn only_time_passed(before: Queue, after: Queue, now: Moment) -> Bool {
  every key: Text {
    after.unfinished(key) == before.unfinished(key)
      and if before.stage(key) is some(:out(until) | :resting(until)) and now < until {
        is_still_out(before, after, key)
      }
  }
}

fn carry_out(edit transaction: Transaction, request: Request, now: Moment) -> Reply {
  match request {
    :put(key, body) => return :stored(Stored { id: transaction.put(key, body, now) })
    :lend(lease) => return :delivery(lend(edit transaction, now, lease))
    :acknowledge(receipt) => transaction.apply(:acknowledge(read_receipt(receipt)))
    :reject(receipt, reason) => transaction.apply(:reject(read_receipt(receipt), now, reason))
    :skip(key, id, false) => keep(edit transaction, key, id, now)
    :skip(key, id, true) => {
      pass_time(edit transaction, now)
      transaction.apply(:skip(key, id))
    }
    :replace(key, id, body) => {
      check_room_to_replace(edit transaction, key, id, body, now)
      pass_time(edit transaction, now)
      transaction.replace(key, id, body)
    }
    :blocked => return :blocked(reports.blocked(transaction.queue.state, now))
    :show(key, limit) => return :listed(reports.list(edit transaction, key, limit))
    :status => return :status(reports.status(transaction.queue.state, now))
    :skipped(key, after, limit) =>
      return :skipped(reports.skipped(edit transaction, key, after, limit))
    :requeue(key, id, body) => return :stored(requeue(edit transaction, key, id, body, now))
    :discard(key, id) => transaction.apply(:discard(key, id))
    :purge(older_than) => return :purged(purge(edit transaction, older_than, now))
  }

  :done
}

// This comes before any lease is ended, so that its refusal changes nothing. A replacement that's
// going to be refused for another reason needs no room.
fn check_room_to_replace(
  edit transaction: Transaction,
  key: Text,
  id: Int,
  body: Str,
  now: Moment,
) {
  if is_offender(transaction.queue, key, id, now) {
    transaction.check_room(records.encode(id, key, body), transaction.queue.backlog())
  }
}

// Whether an operator can change this message, once the leases that are over have been ended.
fn is_offender(queue: Queue, key: Text, id: Int, now: Moment) -> Bool {
  lane = queue.state.lanes.get(key) else return false
  lane.first().id == id and lane.is_blocked_at(now) and not lane.is_out_at(now)
}

// A plain skip. Like a replace, it finds its room before any lease is ended.
fn keep(edit transaction: Transaction, key: Text, id: Int, now: Moment) {
  var record: List<u8>? = none
  if is_offender(transaction.queue, key, id, now) {
    body = transaction.body(key, transaction.queue.state.lanes[key].first())
    record = body.map(text => records.encode(id, key, text))
    transaction.check_room(record else [], transaction.queue.backlog_after_keep(key, now))
  }

  pass_time(edit transaction, now)
  transaction.keep(key, id, record, now)
}

fn requeue(
  edit transaction: Transaction,
  key: Text,
  id: Int,
  take new_body: Text?,
  now: Moment,
) -> Stored {
  transaction.queue.check_requeue(key, id)
  body = new_body else transaction.kept_body(id) else fail Refusal.no_body
  Stored { id: transaction.requeue(key, id, body, now) }
}

fn purge(edit transaction: Transaction, older_than: Age, now: Moment) -> Purged {
  ids = transaction.queue.kept_for(older_than, now)
  for id in ids {
    transaction.apply(:discard(transaction.queue.state.kept[id].key, id))
  }

  Purged { discarded: ids.size }
}

// Ends the leases and the delays that are over. A worker's own answer doesn't come through here, so
// a late one still counts if nobody has needed the message meanwhile.
fn pass_time(edit transaction: Transaction, now: Moment) {
  claim succeeds and transaction.queue.due_change(now) is none
  claim only_time_passed((old transaction).queue, transaction.queue, now)
  claim every key: Text {
    if has_failed(transaction.queue, key, now) { has_failed((old transaction).queue, key, now) }
  }

  while transaction.queue.due_change(now) is some(change) { transaction.apply(change) }
}

fn read_receipt(text: Str) -> Receipt { receipts.parse(text) else fail Refusal.stale_receipt }

// Hands the next message to a worker. One that can't be read fails here as a worker would fail it,
// so that it blocks only its own key.
fn lend(edit transaction: Transaction, now: Moment, lease: Duration) -> Delivery {
  claim only_time_passed((old transaction).queue, transaction.queue, now)
  claim if succeeds {
    is_lent((old transaction).queue, transaction.queue, result, now, lease)
  }

  // What's handed over is the message that the queue chose, with its own receipt and body.
  claim if succeeds {
    (last Queue.next_key returned chosen and chosen == result.key)
      and (last first_body(_, key) returned body and key == result.key and body == result.body)
      and result.receipt
        == receipts.format(Receipt { key: result.key, id: result.id, attempt: result.attempt })
  }

  // It's refused only if no key is ready, after those that are due have been woken.
  claim before Queue.next_key(_) { pass_time returned _ }
  claim if fails { transaction.queue.next_key() is none }

  pass_time(edit transaction, now)

  loop {
    key = transaction.queue.next_key() else fail Refusal.nothing_ready
    transaction.apply(:offer(key, now + lease))
    receipt = transaction.queue.receipt(key) else panic("it was just offered")

    body = first_body(edit transaction, key) catch unreadable {
      transaction.apply(:reject(receipt, now, unreadable.reason))
      continue
    }

    text = receipts.format(receipt)
    original_id = transaction.queue.state.original_ids.get(receipt.id)
    return Delivery {
      receipt: text,
      key,
      id: receipt.id,
      original_id,
      attempt: receipt.attempt,
      body,
    }
  }
}

data Unreadable { reason: Text }

fn first_body(edit transaction: Transaction, key: Text) -> Text {
  claim if succeeds {
    any records.body_in(_, id, k) returned body {
      k == key and id == transaction.queue.unfinished(key).first() and body == result
    }
  }

  message = transaction.queue.state.lanes[key].first()
  body = transaction.body(key, message) catch error {
    fail Unreadable { reason: "its record can't be read: {error.unquoted()}" }
  }

  name = layout.segment_name(message.location.segment)
  body else fail Unreadable { reason: "its record in {name} is damaged" }
}
