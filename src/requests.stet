// What can be asked of a queue, and its replies.
import json { Json }
import ./journal { Problem }
import ./layout
import ./queue { Receipt, Refusal }
import ./receipts
import ./store { Transaction }

pub type Period = Duration where it > 0s, "must be above 0"

pub const default_lease: Period = 30s

pub type Request = put(key: Text, body: Text) | lend(lease: Period) | acknowledge(receipt: Text)

pub data Stored { id: Int }
pub data Delivery { receipt: Text, key: Text, id: Int, attempt: Int, body: Text }

pub Stored is Json
pub Delivery is Json

pub type Reply = done | refused(Refusal) | stored(Stored) | delivery(Delivery)

pub fn answer(edit transaction: Transaction, request: Request, now: Moment) -> Reply {
  carry_out(edit transaction, request, now) catch Refusal(refusal) { :refused(refusal) }
}

fn carry_out(edit transaction: Transaction, request: Request, now: Moment) -> Reply {
  match request {
    :put(key, body) => return :stored(Stored { id: transaction.put(key, body, now) })
    :lend(lease) => return :delivery(lend(edit transaction, now, lease))
    :acknowledge(receipt) => transaction.apply(:acknowledge(read_receipt(receipt)))
  }

  :done
}

fn read_receipt(text: Str) -> Receipt { receipts.parse(text) else fail Refusal.stale_receipt }

// Hands the next message to a worker.
fn lend(edit transaction: Transaction, now: Moment, lease: Duration) -> Delivery {
  key = transaction.queue.next_key() else fail Refusal.nothing_ready
  transaction.apply(:offer(key, now + lease))
  receipt = transaction.queue.receipt(key) else panic("it was just offered")

  message = transaction.queue.state.lanes[key].first()
  body = transaction.body(key, message)
    else fail Problem.damaged(layout.segment_name(message.location.segment))
  Delivery {
    receipt: receipts.format(receipt),
    key,
    id: receipt.id,
    attempt: receipt.attempt,
    body,
  }
}
