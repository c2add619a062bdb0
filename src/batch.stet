// Answers requests from standard input, a line of JSON for each, and keeps the queue open between
// them. Requests that arrive together share one commit.
import io
import json { Json }
import time
import ./queue { Refusal }
import ./requests { Reply, Request }
import ./store { Store }

type Operation =
  | put(Put)
  | lend(Take)
  | ack(Ack)
  | reject(Fail)
  | skip(Skip)
  | replace(Replace)
  | blocked
  | show(Show)
  | status
  | skipped(Skipped)
  | requeue(Requeue)
  | discard(Discard)
  | purge(Purge)
  | retry(Retry)

data Put { key: Text, body: Text }

data Take { lease: time.Seconds = requests.default_lease }
  where lease > 0s, "the lease must be above 0"

data Ack { receipt: Text }
data Fail { receipt: Text, reason: Text = "" }
data Skip { key: Text, id: Int, discard: Bool = false }
data Replace { key: Text, id: Int, body: Text }
data Show { key: Text, limit: Size = requests.default_limit }
data Skipped { key: Text? = none, after: Int = 0, limit: Size = requests.default_limit }
data Requeue { key: Text, id: Int, body: Text? = none }
data Discard { key: Text, id: Int }
data Purge { older_than: time.Seconds } where older_than >= 0s, "older_than can't be below 0"

data Retry { key: Text? = none, all: Bool = false }
  where all == (key is none), "give either a key or all"

Operation is Json {
  tag = :member("op")
  lend as "take"
  reject as "fail"
}

fn parse_request(line: [u8]) -> Request {
  match take json.decode_strict<Operation>(line) {
    :put(Put { key, body }) => :put(key, body)
    :lend(Take { lease }) => :lend(lease)
    :ack(Ack { receipt }) => :acknowledge(receipt)
    :reject(Fail { receipt, reason }) => :reject(receipt, reason)
    :skip(Skip { key, id, discard }) => :skip(key, id, discard)
    :replace(Replace { key, id, body }) => :replace(key, id, body)
    :blocked => :blocked
    :show(Show { key, limit }) => :show(key, limit)
    :status => :status
    :skipped(Skipped { key, after, limit }) => :skipped(key, after, limit)
    :requeue(Requeue { key, id, body }) => :requeue(key, id, body)
    :discard(Discard { key, id }) => :discard(key, id)
    :purge(Purge { older_than }) => :purge(older_than)
    :retry(Retry { key: some(key), .. }) => :retry(key)
    :retry(_) => :retry_all
  }
}

fn format_reply(reply: Reply) -> Text {
  result = match reply {
    :refused(refusal) =>
      return json.object().put("refused", refusal.name).put("why", refusal.why).finish()
    :done => "true"
    :stored(stored) => json.encode(stored)
    :delivery(delivery) => json.encode(delivery)
    :blocked(rows) => json.encode(rows)
    :listed(rows) => json.encode(rows)
    :status(status) => json.encode(status)
    :skipped(rows) => json.encode(rows)
    :purged(purged) => json.encode(purged)
    :retried(retried) => json.encode(retried)
  }

  "\{\"ok\":{result}}"
}

pub type BadLine { number: Int, error: json.Error }

// The decoder sees one line at a time, so any that it names is its line 1.
pub fn BadLine.describe(self) -> Text {
  why = "{@error}"
  "line {@number}: {why.trim_prefix("line 1: ")}"
}

// Stops at a line that isn't a request, or that's refused for lack of room, since going on could
// leave a gap in a key's messages. The lines before it are answered.
pub fn serve(edit store: Store) {
  var input = io.stdin(), waiting = List<Request>(), number = 0
  while input.read_line() is some(line) {
    number += 1
    if not line.trim().is_empty() {
      request = parse_request(line) catch error {
        answer_all(edit store, waiting)
        fail BadLine { number, error }
      }

      waiting.push(request)
    }

    // The caller may be waiting for these replies before it sends more.
    if not input.buffered().has('\n') {
      answer_all(edit store, waiting)
      waiting.clear()
    }
  }
}

// Replies wait in memory for their commit, so a transaction ends once it has this many bytes of
// them.
const max_held_output = 1 << 22

fn answer_all(edit store: Store, waiting: [Request]) {
  claim before io.write_stdout(_) { last Store.transact returned _ }

  var answered = 0
  while answered < waiting.size {
    var output = "", is_disk_full = false
    store.transact((edit transaction) => {
      while answered < waiting.size and output.size < max_held_output {
        reply = requests.answer(edit transaction, waiting[answered], Clock.now())
        if reply is :refused(:disk_full) {
          // Committing the earlier requests may free some room, so it's tried again after that.
          if transaction.has_changes() { break }
          is_disk_full = true
        }

        output.add("{format_reply(reply)}\n")
        answered += 1
        if is_disk_full or transaction.is_large() { break }
      }
    })

    // The lock is free by now, so a slow reader holds nobody else up.
    io.write_stdout(output)
    if is_disk_full { fail Refusal.disk_full }
  }
}
