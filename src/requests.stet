// What can be asked of a queue, and its replies.
import io
import json { Json }
import ./layout
import ./outcomes {
  has_failed, has_same_kept, has_same_messages, honors_leases, is_delayed, is_old_enough,
  is_still_out, is_undisturbed, leaves_other_keys, only_time_passed,
}
import ./queue { Change, Period, Queue, Receipt, Refusal }
import ./receipts
import ./records
import ./reports { Blocked, Listed, Skipped, Status }
import ./segments { SegmentId }
import ./store { Transaction }

pub const default_lease: Period = 30s
pub const default_limit: Size = 20

pub type Age = Duration where it >= 0s, "can't be below 0"

pub type Request =
  | put(key: Text, body: Text)
  | lend(lease: Period)
  | acknowledge(receipt: Text)
  | reject(receipt: Text, reason: Text)
  | skip(key: Text, id: Int, discard: Bool)
  | replace(key: Text, id: Int, body: Text)
  | blocked
  | show(key: Text, limit: Size)
  | status
  | skipped(key: Text?, after: Int, limit: Size)
  | requeue(key: Text, id: Int, new_body: Text?)
  | discard(key: Text, id: Int)
  | purge(older_than: Age)
  | retry(key: Text)
  | retry_all

pub data Stored { id: Int }
pub data Delivery { receipt: Text, key: Text, id: Int, original_id: Int?, attempt: Int, body: Text }
pub data Purged { discarded: Int }
pub data Retried { retried: Int }

pub Stored is Json
pub Delivery is Json
pub Purged is Json
pub Retried is Json

pub type Reply =
  | done
  | refused(Refusal)
  | stored(Stored)
  | delivery(Delivery)
  | blocked(List<Blocked>)
  | listed(List<Listed>)
  | status(Status)
  | skipped(List<Skipped>)
  | purged(Purged)
  | retried(Retried)

pub fn answer(edit transaction: Transaction, request: Request, now: Moment) -> Reply {
  spec before = (old transaction).queue

  // A message is added or finished exactly when the reply says so.
  claim if succeeds {
    every key: Text {
      after = transaction.queue.unfinished(key)
      match (request, result) {
        (:put(k, _) | :requeue(k, _, _), :stored(stored)) if k == key =>
          after == before.unfinished(key) + [stored.id]
        (:acknowledge(text), :done)
          if receipts.parse(text) is some(receipt) and receipt.key == key =>
            before.unfinished(key) == [receipt.id] + after
        (:skip(k, id, _), :done) if k == key => before.unfinished(key) == [id] + after
        else => after == before.unfinished(key)
      }
    }
  }

  // A plain skip's message is kept until a reply says that it's requeued, discarded or purged.
  claim if succeeds {
    every id: Int {
      after = transaction.queue.state.kept.get(id)
      match (request, result) {
        (:skip(key, i, false), :done) if i == id => after?.key == key and after?.skipped_at == now
        (:requeue(_, i, _), :stored(_)) | (:discard(_, i), :done) if i == id => after is none
        (:purge(age), _) if is_old_enough(before, id, age, now) => after is none
        else => after == before.state.kept.get(id)
      }
    }
  }

  // A key's kept messages are requeued only in their original order.
  claim if succeeds and result is :stored(_) and request is :requeue(key, id, _) {
    before.state.is_earliest_kept(key, id)
  }

  // Only its receipt decides whether a failure is accepted, and never its reason.
  claim if request is :reject(text, _) {
    succeeds
      and (result is :done)
        == (receipts.parse(text) is some(receipt) and before.receipt(receipt.key) == receipt)
  }

  // A failure that's accepted blocks its key, for at least the first delay from now.
  claim if succeeds and result is :done and request is :reject(text, _) {
    receipts.parse(text) is some(receipt)
      and transaction.queue.is_blocked(receipt.key)
      and transaction.queue.stage(receipt.key) is some(:resting(until))
      and now + transaction.queue.state.settings.first_delay <= until
  }

  // Only a message that has failed, or whose lease is over, can be skipped or replaced.
  claim if succeeds and result is :done and request is :skip(key, id, _) | :replace(key, id, _) {
    before.unfinished(key).first() == id and has_failed(before, key, now)
  }

  // A retry makes a key ready if its message has failed and no worker has it.
  claim if request is :retry(key) {
    succeeds and (result is :retried(_)) == has_failed(before, key, now)
  }

  claim if request is :retry_all { succeeds and result is :retried(_) }
  claim every key: Text {
    if request.retries(key) and has_failed(before, key, now) {
      transaction.queue.is_in(key, :returning)
    }
  }

  // It changes no message, forgives no failure, and costs no ready key its turn.
  claim if request is :retry(_) | :retry_all {
    records.Files.write never called and is_undisturbed(before, transaction.queue, now)
  }

  // It leaves the other keys' delays running.
  claim every key: Text {
    if request is :retry(named) and named != key and is_delayed(before, key, now) {
      transaction.queue.stage(key) == before.stage(key)
    }
  }

  // A delivery is its key's earliest message. No worker still has it, and its delay is over.
  claim if succeeds and result is :delivery(delivery) {
    request is :lend(lease) and is_lent(before, transaction.queue, delivery, now, lease)
  }

  claim if succeeds and result is :delivery(delivery) {
    last lend returned lent and lent == delivery
  }

  // Looking leaves the queue as it was, with nothing more to commit.
  claim if request is :blocked | :show(_, _) | :status | :skipped(_, _, _) {
    transaction.has_only_looked(old transaction)
  }

  // Only a request that saves a body is refused for lack of room, and then it has changed nothing.
  claim if succeeds and result is :refused(:disk_full) {
    request is :put(_, _) | :replace(_, _, _) | :skip(_, _, false) | :requeue(_, _, _)
      and transaction.is_as_it_was(old transaction)
  }

  // None writes a record that it hasn't found room for.
  claim before records.Files.write(_, _, _, written) {
    Transaction.check_room(record: written) returned _
  }

  // Only its own receipt can end a lease early.
  claim every key: Text {
    if before.stage(key) is some(:out(until)) and now < until {
      is_still_out(before, transaction.queue, key)
        or (request is :acknowledge(text) | :reject(text, _)
          and receipts.parse(text) == before.receipt(key))
    }
  }

  carry_out(edit transaction, request, now) catch Refusal(refusal) { :refused(refusal) }
}

spec fn Request.retries(self, key: Text) -> Bool {
  self is :retry_all or (self is :retry(named) and named == key)
}

spec fn is_lent(
  before: Queue,
  after: Queue,
  delivery: Delivery,
  now: Moment,
  lease: Duration,
) -> Bool {
  Delivery { key, id, attempt, .. } = delivery
  before.unfinished(key).first() == id
    and not (before.stage(key) is some(:out(until) | :resting(until)) and now < until)
    and after.stage(key) == :out(now + lease)
    and after.receipt(key) == Receipt { key, id, attempt }
}

fn carry_out(edit transaction: Transaction, request: Request, now: Moment) -> Reply {
  match request {
    :put(key, body) => return :stored(put(edit transaction, key, body, now))
    :lend(lease) => return :delivery(lend(edit transaction, now, lease))
    :acknowledge(receipt) => transaction.apply(:acknowledge(read_receipt(receipt)))
    :reject(receipt, reason) => transaction.reject(read_receipt(receipt), now, reason)
    :skip(key, id, false) => transaction.skip_and_keep(key, id, now)
    :skip(key, id, true) => {
      transaction.pass_time(now)
      transaction.apply(:skip_and_discard(key, id))
    }
    :replace(key, id, body) => transaction.replace(key, id, body, now)
    :blocked => return :blocked(reports.blocked(transaction.queue.state, now))
    :show(key, limit) => return :listed(reports.list(edit transaction, key, limit))
    :status => return :status(reports.status(transaction.queue.state, now))
    :skipped(key, after, limit) =>
      return :skipped(reports.skipped(edit transaction, key, after, limit))
    :requeue(key, id, body) => return :stored(requeue(edit transaction, key, id, body, now))
    :discard(key, id) => transaction.apply(:discard(key, id))
    :purge(older_than) => return :purged(purge(edit transaction, older_than, now))
    :retry(key) => return :retried(retry(edit transaction, key, now))
    :retry_all => return :retried(retry_all(edit transaction, now))
  }

  :done
}

fn put(edit transaction: Transaction, key: Text, body: Str, now: Moment) -> Stored {
  spec start = (old transaction).queue
  claim honors_leases(start, transaction.queue, now) and has_same_kept(start, transaction.queue)
  claim if fails Refusal(_) { transaction.is_as_it_was(old transaction) }
  claim if succeeds {
    transaction.queue.unfinished(key) == start.unfinished(key) + [result.id]
      and leaves_other_keys(start, transaction.queue, key)
  }

  Stored { id: transaction.put(key, body, now) }
}

fn requeue(
  edit transaction: Transaction,
  key: Text,
  id: Int,
  take new_body: Text?,
  now: Moment,
) -> Stored {
  spec start = (old transaction).queue
  claim honors_leases(start, transaction.queue, now)
  claim if fails Refusal(_) { transaction.is_as_it_was(old transaction) }
  claim if succeeds {
    start.state.is_earliest_kept(key, id)
      and transaction.queue.unfinished(key) == start.unfinished(key) + [result.id]
      and leaves_other_keys(start, transaction.queue, key)
      and transaction.queue.keeps_others(id, start)
      and not transaction.queue.state.kept.has(id)
  }

  transaction.queue.check_requeue(key, id)
  body = new_body else transaction.kept_body_noting_damage(id) else fail Refusal.no_body
  Stored { id: transaction.put(key, body, now, kept_id: id) }
}

fn purge(edit transaction: Transaction, older_than: Age, now: Moment) -> Purged {
  spec before = (old transaction).queue
  claim only_time_passed(before, transaction.queue, now)
  claim every id: Int {
    after = transaction.queue.state.kept.get(id)
    if is_old_enough(before, id, older_than, now) {
      after is none
    } else {
      after == before.state.kept.get(id)
    }
  }

  ids = transaction.queue.kept_for(older_than, now)
  for at, id in ids {
    invariant every other: Int {
      after = transaction.queue.state.kept.get(other)
      if ids[..at].has(other) { after is none } else { after == before.state.kept.get(other) }
    }

    change = Change.discard(transaction.queue.state.kept[id].key, id)
    transaction.apply(change) catch _ { panic("a kept message can be discarded") }
  }

  Purged { discarded: ids.size }
}

fn retry(edit transaction: Transaction, key: Text, now: Moment) -> Retried {
  spec start = (old transaction).queue
  claim has_same_messages(start, transaction.queue) and honors_leases(start, transaction.queue, now)
  claim is_undisturbed(start, transaction.queue, now)
  claim succeeds == has_failed(start, key, now) and not fails Refusal.disk_full
  claim if succeeds { transaction.queue.is_in(key, :returning) }
  claim every other: Text {
    if other != key and is_delayed(start, other, now) {
      transaction.queue.stage(other) == start.stage(other)
    }
  }

  transaction.pass_time(now)
  transaction.apply(:retry(key))
  Retried { retried: 1 }
}

// It leaves out a key whose message a worker has, since that lease has to be kept.
fn retry_all(edit transaction: Transaction, now: Moment) -> Retried {
  spec start = (old transaction).queue
  claim has_same_messages(start, transaction.queue) and honors_leases(start, transaction.queue, now)
  claim succeeds and is_undisturbed(start, transaction.queue, now)
  claim every key: Text {
    if has_failed(start, key, now) { transaction.queue.is_in(key, :returning) }
  }

  transaction.pass_time(now)
  keys = transaction.queue.keys_to_retry()
  for at, key in keys {
    invariant every done in keys[..at] { transaction.queue.is_in(done, :returning) }

    transaction.apply(:retry(key)) catch _ { panic("it's blocked, and no worker has it") }
  }

  Retried { retried: keys.size }
}

fn read_receipt(text: Str) -> Receipt { receipts.parse(text) else fail Refusal.stale_receipt }

// Hands the next message to a worker. One that can't be read fails here as a worker would fail it,
// so that it blocks only its own key.
fn lend(edit transaction: Transaction, now: Moment, lease: Duration) -> Delivery {
  claim has_same_kept((old transaction).queue, transaction.queue)
  claim only_time_passed((old transaction).queue, transaction.queue, now)
  claim if succeeds {
    is_lent((old transaction).queue, transaction.queue, result, now, lease)
  }

  // What's handed over is the message that the queue chose, with its own receipt and body.
  claim if succeeds {
    (last Queue.next_key returned chosen and chosen == result.key)
      and (last first_body(_, key) returned body and key == result.key and body == result.body)
      and result.receipt
        == receipts.format(Receipt { key: result.key, id: result.id, attempt: result.attempt })
  }

  // It's refused only if no key is ready, after those that are due have been woken.
  claim before Queue.next_key(_) { Transaction.pass_time returned _ }
  claim if fails {
    fails Refusal.nothing_ready and transaction.queue.next_key() is none
  }

  transaction.pass_time(now)

  loop {
    key = transaction.queue.next_key() else fail Refusal.nothing_ready
    transaction.apply(:offer(key, now + lease))
    receipt = transaction.queue.receipt(key) else panic("it was just offered")

    body = first_body(edit transaction, key) catch unreadable {
      transaction.reject(receipt, now, unreadable.reason)
      continue
    }

    text = receipts.format(receipt)
    original_id = transaction.queue.state.original_ids.get(receipt.id)
    return Delivery {
      receipt: text,
      key,
      id: receipt.id,
      original_id,
      attempt: receipt.attempt,
      body,
    }
  }
}

data Unreadable { reason: Text }

fn first_body(edit transaction: Transaction, key: Text) -> Text {
  claim if succeeds {
    any records.body_in(_, id, k) returned body {
      k == key and id == transaction.queue.unfinished(key).first() and body == result
    }
  }

  message = transaction.queue.state.lanes[key].first()
  body = transaction.body_noting_damage(key, message) catch error {
    fail Unreadable { reason: describe_error(error) }
  }

  body else fail Unreadable { reason: describe_loss(transaction, message.location.segment) }
}

fn describe_loss(transaction: Transaction, segment: SegmentId) -> Text {
  has_file = transaction.has_file(segment) catch error { return describe_error(error) }
  "its record in {layout.segment_name(segment)} is {if has_file { "damaged" } else { "missing" }}"
}

fn describe_error(error: io.Error) -> Text { "its record can't be read: {error.unquoted()}" }
