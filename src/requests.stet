// What can be asked of a queue, and its replies.
import io
import json { Json }
import ./lanes
import ./layout
import ./queue { Change, Period, Queue, Receipt, Refusal }
import ./receipts
import ./records
import ./reports { Blocked, Listed, Skipped, Status }
import ./segments { SegmentId }
import ./store { Transaction }

pub const default_lease: Period = 30s
pub const default_limit: Size = 20

pub type Age = Duration where it >= 0s, "can't be below 0"

pub type Request =
  | put(key: Text, body: Text)
  | lend(lease: Period)
  | acknowledge(receipt: Text)
  | reject(receipt: Text, reason: Text)
  | skip(key: Text, id: Int, discard: Bool)
  | replace(key: Text, id: Int, body: Text)
  | blocked
  | show(key: Text, limit: Size)
  | status
  | skipped(key: Text?, after: Int, limit: Size)
  | requeue(key: Text, id: Int, new_body: Text?)
  | discard(key: Text, id: Int)
  | purge(older_than: Age)
  | retry(key: Text)
  | retry_all

pub data Stored { id: Int }
pub data Delivery { receipt: Text, key: Text, id: Int, original_id: Int?, attempt: Int, body: Text }
pub data Purged { discarded: Int }
pub data Retried { retried: Int }

pub Stored is Json
pub Delivery is Json
pub Purged is Json
pub Retried is Json

pub type Reply =
  | done
  | refused(Refusal)
  | stored(Stored)
  | delivery(Delivery)
  | blocked(List<Blocked>)
  | listed(List<Listed>)
  | status(Status)
  | skipped(List<Skipped>)
  | purged(Purged)
  | retried(Retried)

pub fn answer(edit transaction: Transaction, request: Request, now: Moment) -> Reply {
  spec before = (old transaction).queue

  // A message is added or finished exactly when the reply says so.
  claim if succeeds {
    every key: Text {
      after = transaction.queue.unfinished(key)
      match (request, result) {
        (:put(k, _) | :requeue(k, _, _), :stored(stored)) if k == key =>
          after == before.unfinished(key) + [stored.id]
        (:acknowledge(text), :done)
          if receipts.parse(text) is some(receipt) and receipt.key == key =>
            before.unfinished(key) == [receipt.id] + after
        (:skip(k, id, _), :done) if k == key => before.unfinished(key) == [id] + after
        else => after == before.unfinished(key)
      }
    }
  }

  // A plain skip's message is kept until a reply says that it's requeued, discarded or purged.
  claim if succeeds {
    every id: Int {
      after = transaction.queue.state.kept.get(id)
      match (request, result) {
        (:skip(key, i, false), :done) if i == id => after?.key == key and after?.skipped_at == now
        (:requeue(_, i, _), :stored(_)) | (:discard(_, i), :done) if i == id => after is none
        (:purge(age), _) if is_old_enough(before, id, age, now) => after is none
        else => after == before.state.kept.get(id)
      }
    }
  }

  // A key's kept messages are requeued only in their original order.
  claim if succeeds and result is :stored(_) and request is :requeue(key, id, _) {
    before.state.is_earliest_kept(key, id)
  }

  // Only its receipt decides whether a failure is accepted, and never its reason.
  claim if request is :reject(text, _) {
    succeeds
      and (result is :done)
        == (receipts.parse(text) is some(receipt) and before.receipt(receipt.key) == receipt)
  }

  // A failure that's accepted blocks its key, for at least the first delay from now.
  claim if succeeds and result is :done and request is :reject(text, _) {
    receipts.parse(text) is some(receipt)
      and transaction.queue.is_blocked(receipt.key)
      and transaction.queue.stage(receipt.key) is some(:resting(until))
      and now + transaction.queue.state.settings.first_delay <= until
  }

  // Only a message that has failed, or whose lease is over, can be skipped or replaced.
  claim if succeeds and result is :done and request is :skip(key, id, _) | :replace(key, id, _) {
    before.unfinished(key).first() == id and has_failed(before, key, now)
  }

  // A retry makes a key ready if its message has failed and no worker has it.
  claim if request is :retry(key) {
    succeeds and (result is :retried(_)) == has_failed(before, key, now)
  }

  claim if request is :retry_all { succeeds and result is :retried(_) }
  claim every key: Text {
    if request.retries(key) and has_failed(before, key, now) {
      transaction.queue.is_in(key, :returning)
    }
  }

  // It changes no message, forgives no failure, and costs no ready key its turn.
  claim if request is :retry(_) | :retry_all {
    records.Files.write never called and is_undisturbed(before, transaction.queue, now)
  }

  // It leaves the other keys' delays running.
  claim every key: Text {
    if request is :retry(named) and named != key and is_delayed(before, key, now) {
      transaction.queue.stage(key) == before.stage(key)
    }
  }

  // A delivery is its key's earliest message. No worker still has it, and its delay is over.
  claim if succeeds and result is :delivery(delivery) {
    request is :lend(lease) and is_lent(before, transaction.queue, delivery, now, lease)
  }

  claim if succeeds and result is :delivery(delivery) {
    last lend returned lent and lent == delivery
  }

  // Looking leaves the queue as it was, with nothing more to commit.
  claim if request is :blocked | :show(_, _) | :status | :skipped(_, _, _) {
    transaction.has_only_looked(old transaction)
  }

  // Only a request that saves a body is refused for lack of room, and then it has changed nothing.
  claim if succeeds and result is :refused(:disk_full) {
    request is :put(_, _) | :replace(_, _, _) | :skip(_, _, false) | :requeue(_, _, _)
      and transaction.is_as_it_was(old transaction)
  }

  // None writes a record that it hasn't found room for.
  claim before records.Files.write(_, _, _, written) {
    Transaction.check_room(record: written) returned _
  }

  // Only its own receipt can end a lease early.
  claim every key: Text {
    if before.stage(key) is some(:out(until)) and now < until {
      is_still_out(before, transaction.queue, key)
        or (request is :acknowledge(text) | :reject(text, _)
          and receipts.parse(text) == before.receipt(key))
    }
  }

  carry_out(edit transaction, request, now) catch Refusal(refusal) { :refused(refusal) }
}

spec fn has_failed(queue: Queue, key: Text, now: Moment) -> Bool {
  if queue.stage(key) is some(:out(until)) { until <= now } else { queue.is_blocked(key) }
}

spec fn is_delayed(queue: Queue, key: Text, now: Moment) -> Bool {
  queue.stage(key) is some(:resting(until)) and now < until
}

spec fn Request.retries(self, key: Text) -> Bool {
  self is :retry_all or (self is :retry(named) and named == key)
}

// Only a lease that has run out has changed a blockage, and each ready key is where it was.
spec fn is_undisturbed(before: Queue, after: Queue, now: Moment) -> Bool {
  every key: Text {
    after.has_same_records(key, before)
      and (after.blockage(key) == before.blockage(key)
        or (before.stage(key) is some(:out(until)) and until <= now))
      and if before.stage(key) is some(:fresh(_) | :returning(_)) {
        after.stage(key) == before.stage(key)
      }
  }
}

spec fn is_old_enough(queue: Queue, id: Int, age: Duration, now: Moment) -> Bool {
  queue.state.kept.get(id) is some(kept) and (age == 0s or now - kept.skipped_at >= age)
}

spec fn is_still_out(before: Queue, after: Queue, key: Text) -> Bool {
  after.stage(key) == before.stage(key) and after.receipt(key) == before.receipt(key)
}

spec fn is_lent(
  before: Queue,
  after: Queue,
  delivery: Delivery,
  now: Moment,
  lease: Duration,
) -> Bool {
  Delivery { key, id, attempt, .. } = delivery
  before.unfinished(key).first() == id
    and not (before.stage(key) is some(:out(until) | :resting(until)) and now < until)
    and after.stage(key) == :out(now + lease)
    and after.receipt(key) == Receipt { key, id, attempt }
}

// No message has come or gone, and no lease or delay has been cut short.
spec fn only_time_passed(before: Queue, after: Queue, now: Moment) -> Bool {
  every key: Text {
    after.unfinished(key) == before.unfinished(key)
      and if before.stage(key) is some(:out(until) | :resting(until)) and now < until {
        is_still_out(before, after, key)
      }
  }
}

spec fn has_same_kept(before: Queue, after: Queue) -> Bool {
  every id: Int { after.state.kept.get(id) == before.state.kept.get(id) }
}

spec fn has_same_messages(before: Queue, after: Queue) -> Bool {
  has_same_kept(before, after)
    and every key: Text { after.unfinished(key) == before.unfinished(key) }
}

spec fn leaves_other_keys(before: Queue, after: Queue, key: Text) -> Bool {
  every k: Text { k == key or after.unfinished(k) == before.unfinished(k) }
}

spec fn honors_leases(before: Queue, after: Queue, now: Moment) -> Bool {
  every key: Text {
    if before.stage(key) is some(:out(until)) and now < until { is_still_out(before, after, key) }
  }
}

fn carry_out(edit transaction: Transaction, request: Request, now: Moment) -> Reply {
  match request {
    :put(key, body) => return :stored(put(edit transaction, key, body, now))
    :lend(lease) => return :delivery(lend(edit transaction, now, lease))
    :acknowledge(receipt) => transaction.apply(:acknowledge(read_receipt(receipt)))
    :reject(receipt, reason) => transaction.reject(read_receipt(receipt), now, reason)
    :skip(key, id, false) => keep(edit transaction, key, id, now)
    :skip(key, id, true) => {
      pass_time(edit transaction, now)
      transaction.apply(:skip_and_discard(key, id))
    }
    :replace(key, id, body) => replace_body(edit transaction, key, id, body, now)
    :blocked => return :blocked(reports.blocked(transaction.queue.state, now))
    :show(key, limit) => return :listed(reports.list(edit transaction, key, limit))
    :status => return :status(reports.status(transaction.queue.state, now))
    :skipped(key, after, limit) =>
      return :skipped(reports.skipped(edit transaction, key, after, limit))
    :requeue(key, id, body) => return :stored(requeue(edit transaction, key, id, body, now))
    :discard(key, id) => transaction.apply(:discard(key, id))
    :purge(older_than) => return :purged(purge(edit transaction, older_than, now))
    :retry(key) => return :retried(retry(edit transaction, key, now))
    :retry_all => return :retried(retry_all(edit transaction, now))
  }

  :done
}

fn put(edit transaction: Transaction, key: Text, body: Str, now: Moment) -> Stored {
  spec start = (old transaction).queue
  claim honors_leases(start, transaction.queue, now) and has_same_kept(start, transaction.queue)
  claim if fails Refusal(_) { transaction.is_as_it_was(old transaction) }
  claim if succeeds {
    transaction.queue.unfinished(key) == start.unfinished(key) + [result.id]
      and leaves_other_keys(start, transaction.queue, key)
  }

  Stored { id: transaction.put(key, body, now) }
}

// It finds its room before any lease is ended, so that that refusal changes nothing. A replacement
// that's going to be refused for another reason needs no room.
fn replace_body(edit transaction: Transaction, key: Text, id: Int, body: Str, now: Moment) {
  spec start = (old transaction).queue
  claim has_same_messages(start, transaction.queue) and honors_leases(start, transaction.queue, now)
  claim if succeeds {
    start.unfinished(key).first() == id and has_failed(start, key, now)
  }

  claim if fails Refusal.disk_full { transaction.is_as_it_was(old transaction) }
  claim before records.Files.write(_, _, _, written) {
    Transaction.check_room(record: written) returned _
  }

  if is_offender(transaction.queue, key, id, now) {
    transaction.check_room(records.encode(id, key, body), transaction.queue.totals)
  }

  pass_time(edit transaction, now)
  transaction.replace(key, id, body)
}

// Whether an operator can change this message, once the leases that are over have been ended.
fn is_offender(queue: Queue, key: Text, id: Int, now: Moment) -> Bool {
  claim result == (queue.unfinished(key).first() == id and has_failed(queue, key, now))

  lane = queue.state.lanes.get(key) else return false
  lane.first().id == id and lane.is_blocked_at(now) and not lane.is_out_at(now)
}

// A plain skip. Like a replace, it finds its room before any lease is ended.
fn keep(edit transaction: Transaction, key: Text, id: Int, now: Moment) {
  spec start = (old transaction).queue
  claim honors_leases(start, transaction.queue, now)
  claim if fails Refusal(_) { has_same_messages(start, transaction.queue) }
  claim if succeeds {
    has_failed(start, key, now)
      and start.unfinished(key) == [id] + transaction.queue.unfinished(key)
      and leaves_other_keys(start, transaction.queue, key)
      and transaction.queue.keeps_others(id, start)
      and transaction.queue.state.kept.get(id) is some(kept)
      and kept.key == key
      and kept.skipped_at == now
  }

  claim if fails Refusal.disk_full { transaction.is_as_it_was(old transaction) }
  claim before records.Files.write(_, _, _, written) {
    Transaction.check_room(record: written) returned _
  }

  // A body is never given up for lost unless it has been looked for.
  claim if succeeds { Transaction.body_noting_damage returned _ }

  var record: List<u8>? = none, shortens_reason = false
  if is_offender(transaction.queue, key, id, now) {
    body = transaction.body_noting_damage(key, transaction.queue.state.lanes[key].first())
    record = body.map(text => records.encode(id, key, text))
    reason = transaction.queue.state.first_as_kept(key, now).reason
    least = transaction.queue.totals_after_keep(key, lanes.shorten(reason))
    transaction.check_room(record else [], least)

    whole = transaction.queue.totals_after_keep(key, reason)
    shortens_reason = not transaction.has_room(record?.size else 0, whole)
  }

  pass_time(edit transaction, now)
  if shortens_reason { transaction.apply(:shorten_reason(key)) }
  transaction.keep(key, id, record, now)
}

fn requeue(
  edit transaction: Transaction,
  key: Text,
  id: Int,
  take new_body: Text?,
  now: Moment,
) -> Stored {
  spec start = (old transaction).queue
  claim honors_leases(start, transaction.queue, now)
  claim if fails Refusal(_) { transaction.is_as_it_was(old transaction) }
  claim if succeeds {
    start.state.is_earliest_kept(key, id)
      and transaction.queue.unfinished(key) == start.unfinished(key) + [result.id]
      and leaves_other_keys(start, transaction.queue, key)
      and transaction.queue.keeps_others(id, start)
      and not transaction.queue.state.kept.has(id)
  }

  transaction.queue.check_requeue(key, id)
  body = new_body else transaction.kept_body_noting_damage(id) else fail Refusal.no_body
  Stored { id: transaction.requeue(key, id, body, now) }
}

fn purge(edit transaction: Transaction, older_than: Age, now: Moment) -> Purged {
  spec before = (old transaction).queue
  claim only_time_passed(before, transaction.queue, now)
  claim every id: Int {
    after = transaction.queue.state.kept.get(id)
    if is_old_enough(before, id, older_than, now) {
      after is none
    } else {
      after == before.state.kept.get(id)
    }
  }

  ids = transaction.queue.kept_for(older_than, now)
  for at, id in ids {
    invariant every other: Int {
      after = transaction.queue.state.kept.get(other)
      if ids[..at].has(other) { after is none } else { after == before.state.kept.get(other) }
    }

    change = Change.discard(transaction.queue.state.kept[id].key, id)
    transaction.apply(change) catch _ { panic("a kept message can be discarded") }
  }

  Purged { discarded: ids.size }
}

fn retry(edit transaction: Transaction, key: Text, now: Moment) -> Retried {
  spec start = (old transaction).queue
  claim has_same_messages(start, transaction.queue) and honors_leases(start, transaction.queue, now)
  claim is_undisturbed(start, transaction.queue, now)
  claim succeeds == has_failed(start, key, now) and not fails Refusal.disk_full
  claim if succeeds { transaction.queue.is_in(key, :returning) }
  claim every other: Text {
    if other != key and is_delayed(start, other, now) {
      transaction.queue.stage(other) == start.stage(other)
    }
  }

  pass_time(edit transaction, now)
  transaction.apply(:retry(key))
  Retried { retried: 1 }
}

// It leaves out a key whose message a worker has, since that lease has to be kept.
fn retry_all(edit transaction: Transaction, now: Moment) -> Retried {
  spec start = (old transaction).queue
  claim has_same_messages(start, transaction.queue) and honors_leases(start, transaction.queue, now)
  claim succeeds and is_undisturbed(start, transaction.queue, now)
  claim every key: Text {
    if has_failed(start, key, now) { transaction.queue.is_in(key, :returning) }
  }

  pass_time(edit transaction, now)
  keys = transaction.queue.keys_to_retry()
  for at, key in keys {
    invariant every done in keys[..at] { transaction.queue.is_in(done, :returning) }

    transaction.apply(:retry(key)) catch _ { panic("it's blocked, and no worker has it") }
  }

  Retried { retried: keys.size }
}

// Ends the leases and the delays that are over. A worker's own answer doesn't come through here, so
// a late one still counts if nobody has needed the message meanwhile.
fn pass_time(edit transaction: Transaction, now: Moment) {
  claim succeeds and transaction.queue.due_change(now) is none
  claim has_same_kept((old transaction).queue, transaction.queue)
  claim only_time_passed((old transaction).queue, transaction.queue, now)
  claim every key: Text {
    has_failed(transaction.queue, key, now) == has_failed((old transaction).queue, key, now)
  }

  claim is_undisturbed((old transaction).queue, transaction.queue, now)

  spec start = transaction.queue
  while transaction.queue.due_change(now) is some(change) {
    invariant is_undisturbed(start, transaction.queue, now)
    invariant every key: Text {
      if transaction.queue.is_in(key, :out) { transaction.queue.stage(key) == start.stage(key) }
    }

    transaction.apply(change)
  }
}

fn read_receipt(text: Str) -> Receipt { receipts.parse(text) else fail Refusal.stale_receipt }

// Hands the next message to a worker. One that can't be read fails here as a worker would fail it,
// so that it blocks only its own key.
fn lend(edit transaction: Transaction, now: Moment, lease: Duration) -> Delivery {
  claim has_same_kept((old transaction).queue, transaction.queue)
  claim only_time_passed((old transaction).queue, transaction.queue, now)
  claim if succeeds {
    is_lent((old transaction).queue, transaction.queue, result, now, lease)
  }

  // What's handed over is the message that the queue chose, with its own receipt and body.
  claim if succeeds {
    (last Queue.next_key returned chosen and chosen == result.key)
      and (last first_body(_, key) returned body and key == result.key and body == result.body)
      and result.receipt
        == receipts.format(Receipt { key: result.key, id: result.id, attempt: result.attempt })
  }

  // It's refused only if no key is ready, after those that are due have been woken.
  claim before Queue.next_key(_) { pass_time returned _ }
  claim if fails {
    fails Refusal.nothing_ready and transaction.queue.next_key() is none
  }

  pass_time(edit transaction, now)

  loop {
    key = transaction.queue.next_key() else fail Refusal.nothing_ready
    transaction.apply(:offer(key, now + lease))
    receipt = transaction.queue.receipt(key) else panic("it was just offered")

    body = first_body(edit transaction, key) catch unreadable {
      transaction.reject(receipt, now, unreadable.reason)
      continue
    }

    text = receipts.format(receipt)
    original_id = transaction.queue.state.original_ids.get(receipt.id)
    return Delivery {
      receipt: text,
      key,
      id: receipt.id,
      original_id,
      attempt: receipt.attempt,
      body,
    }
  }
}

data Unreadable { reason: Text }

fn first_body(edit transaction: Transaction, key: Text) -> Text {
  claim if succeeds {
    any records.body_in(_, id, k) returned body {
      k == key and id == transaction.queue.unfinished(key).first() and body == result
    }
  }

  message = transaction.queue.state.lanes[key].first()
  body = transaction.body_noting_damage(key, message) catch error {
    fail Unreadable { reason: describe_error(error) }
  }

  body else fail Unreadable { reason: describe_loss(transaction, message.location.segment) }
}

fn describe_loss(transaction: Transaction, segment: SegmentId) -> Text {
  has_file = transaction.has_file(segment) catch error { return describe_error(error) }
  "its record in {layout.segment_name(segment)} is {if has_file { "damaged" } else { "missing" }}"
}

fn describe_error(error: io.Error) -> Text { "its record can't be read: {error.unquoted()}" }
