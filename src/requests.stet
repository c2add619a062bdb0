// What can be asked of a queue, and its replies.
import json { Json }
import ./layout
import ./queue { Period, Receipt, Refusal }
import ./receipts
import ./reports { Blocked, Listed, Status }
import ./store { Transaction }

pub const default_lease: Period = 30s
pub const default_limit: Size = 20

pub type Request =
  | put(key: Text, body: Text)
  | lend(lease: Period)
  | acknowledge(receipt: Text)
  | reject(receipt: Text, reason: Text)
  | skip(key: Text, id: Int)
  | replace(key: Text, id: Int, body: Text)
  | blocked
  | show(key: Text, limit: Size)
  | status

pub data Stored { id: Int }
pub data Delivery { receipt: Text, key: Text, id: Int, attempt: Int, body: Text }

pub Stored is Json
pub Delivery is Json

pub type Reply =
  | done
  | refused(Refusal)
  | stored(Stored)
  | delivery(Delivery)
  | blocked(List<Blocked>)
  | listed(List<Listed>)
  | status(Status)

pub fn answer(edit transaction: Transaction, request: Request, now: Moment) -> Reply {
  carry_out(edit transaction, request, now) catch Refusal(refusal) { :refused(refusal) }
}

fn carry_out(edit transaction: Transaction, request: Request, now: Moment) -> Reply {
  match request {
    :put(key, body) => return :stored(Stored { id: transaction.put(key, body, now) })
    :lend(lease) => return :delivery(lend(edit transaction, now, lease))
    :acknowledge(receipt) => transaction.apply(:acknowledge(read_receipt(receipt)))
    :reject(receipt, reason) => transaction.apply(:reject(read_receipt(receipt), now, reason))
    :skip(key, id) => {
      pass_time(edit transaction, now)
      transaction.apply(:skip(key, id))
    }
    :replace(key, id, body) => {
      pass_time(edit transaction, now)
      transaction.replace(key, id, body)
    }
    :blocked => return :blocked(reports.blocked(transaction.queue.state))
    :show(key, limit) => return :listed(reports.list(edit transaction, key, limit))
    :status => return :status(reports.status(transaction.queue.state))
  }

  :done
}

// Ends the leases and the delays that are over. A worker's own answer doesn't come through here, so
// a late one still counts if nobody has needed the message meanwhile.
fn pass_time(edit transaction: Transaction, now: Moment) {
  while transaction.queue.due_change(now) is some(change) { transaction.apply(change) }
}

fn read_receipt(text: Str) -> Receipt { receipts.parse(text) else fail Refusal.stale_receipt }

// Hands the next message to a worker. One that can't be read fails here as a worker would fail it,
// so that it blocks only its own key.
fn lend(edit transaction: Transaction, now: Moment, lease: Duration) -> Delivery {
  pass_time(edit transaction, now)

  loop {
    key = transaction.queue.next_key() else fail Refusal.nothing_ready
    transaction.apply(:offer(key, now + lease))
    receipt = transaction.queue.receipt(key) else panic("it was just offered")

    body = first_body(edit transaction, key) catch unreadable {
      transaction.apply(:reject(receipt, now, unreadable.reason))
      continue
    }

    text = receipts.format(receipt)
    return Delivery { receipt: text, key, id: receipt.id, attempt: receipt.attempt, body }
  }
}

data Unreadable { reason: Text }

fn first_body(edit transaction: Transaction, key: Text) -> Text {
  message = transaction.queue.state.lanes[key].first()
  body = transaction.body(key, message) catch error {
    fail Unreadable { reason: "its record can't be read: {error.unquoted()}" }
  }

  name = layout.segment_name(message.location.segment)
  body else fail Unreadable { reason: "its record in {name} is damaged" }
}
