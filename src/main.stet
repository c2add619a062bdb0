// The keyq command. It reads a request from its arguments, and prints the reply as lines of JSON.
import cli
import io
import json
import system
import ./batch { BadLine }
import ./journal { Problem }
import ./layout
import ./locking
import ./queue { Period, Refusal, Settings, default_first_delay, default_max_delay }
import ./records
import ./requests { Age, Reply, Request }
import ./segments { SegmentSize }
import ./store { AlreadyExists, Store }

// A queue that keeps each key's messages in order, and parks a failing key so that others go on.
data Options { folder: cli.File, command: Command }

type Command =
  | init(InitOptions)  // create a queue in the folder
  | put(key: Utf8, body: Utf8)  // add a message
  | lend(TakeOptions)  // get the next message, and a receipt for it
  | ack(receipt: Text)  // report that a message has been handled
  | reject(receipt: Text, FailOptions)  // report a failure, which blocks the message's key
  | skip(key: Utf8, id: Int, SkipOptions)  // set aside the message that blocks a key
  | replace(key: Utf8, id: Int, body: Utf8)  // give that message a new body, and retry it now
  | retry(RetryOptions)  // make the message that blocks a key ready at once
  | skipped(SkippedOptions)  // list the skipped messages that are kept
  | requeue(key: Utf8, id: Int, RequeueOptions)  // put a kept message again, as a new one
  | discard(key: Utf8, id: Int)  // delete a kept message
  | purge(PurgeOptions)  // delete the kept messages that are old enough
  | blocked  // list the blocked keys, and what each holds up
  | show(key: Utf8, ShowOptions)  // list a key's unfinished messages
  | status  // count the messages and the segments
  | batch  // answer requests from standard input, as lines of JSON

data InitOptions {
  segment_size: SegmentSize = 16_777_216,     // how large a segment grows
  first_delay: Period = default_first_delay,  // the first wait for a retry, which then doubles
  max_delay: Period = default_max_delay,      // the longest wait between retries
} where first_delay <= max_delay, "--first-delay is above --max-delay"

data TakeOptions {
  lease: Period = requests.default_lease,  // how long the worker has to answer
}

data FailOptions {
  reason: Text = "",  // what went wrong, for the operator
}

data SkipOptions {
  discard: Bool,  // don't keep it
}

data RetryOptions {
  key: Utf8?,  // the blocked key
  all: Bool,   // retry every blocked key
} where all == (key is none), "give either a key or --all"

data SkippedOptions {
  key: Utf8?,                            // list only this key's
  after: Int = 0,                        // list only those whose original id is above this
  limit: Size = requests.default_limit,  // how many to list
}

data RequeueOptions {
  body: Utf8?,  // a body to use in place of the kept one
}

data PurgeOptions {
  older_than: Age,  // the least time since their skip, or 0s for all
}

data ShowOptions {
  limit: Size = requests.default_limit,  // how many to list
}

// Other bytes couldn't come back as they were.
type Utf8 = Text where system.raw_name_bytes(it).utf8() is not none, "must be UTF-8"

// Undoes the escapes that an argument arrives with. Only a reason can have bytes that aren't UTF-8,
// since a worker's failure shouldn't be refused for quoting them.
fn as_typed(argument: Str) -> Text { system.raw_name_bytes(argument).utf8_lossy() }

Options is cli.Cli { folder as "DIR", command as "COMMAND" }

Command is cli.Cli {
  lend as "take"
  reject as "fail"
}

InitOptions is cli.Cli { segment_size as "--segment-size BYTES" }
RetryOptions is cli.Cli { key as "KEY" }

// Nothing else deletes a file, so its claim about what it keeps covers the whole program.
claim never uses io.Folder.remove except [store.Transaction.remove_unused_files]
claim never uses io.remove
claim never uses io.remove_tree
claim never uses io.Folder.remove_tree

// Nothing else writes a record, and each of these claims to write only where nothing has been.
claim never uses records.Files.write except [
  store.Transaction.put,
  store.Transaction.replace,
  store.Transaction.park,
  store.Transaction.keep_record,
  store.Transaction.move_kept,
]

// Nothing takes the lock without waiting for its turn.
claim never uses io.Folder.lock except [locking.lock_in_turn]

const refused: u8 = 1
const bad_input: u8 = 2
const failed: u8 = 3

fn main() -> u8 {
  options = cli.read<Options>("keyq", prints_help: false) catch e {
    if e.reason is not :help or asks_only_for_help() { return cli.report(e) }
    return report(bad_input, "ask for help alone, or put -- before operands that begin with -")
  }

  run(options.folder.path(), options.command) catch e {
    match e {
      Refusal(refusal) => report(refused, refusal.why)
      AlreadyExists(file) if file.name == layout.head_name =>
        report(refused, "that folder already has a queue")
      AlreadyExists(file) =>
        report(refused, "that folder has {file.name}, which a queue would take for its own")
      BadLine(bad) => report(bad_input, bad.describe())
      Problem(:no_queue) => report(failed, "that folder has no queue, or its head file is missing")
      Problem(:damaged(file)) => report(failed, "the queue's file {file} is damaged")
      io.Error(error) => report(failed, "{error}")
    }
  }
}

// Anything beyond `DIR COMMAND -h` may mean that -h was a key or a body, and a script would take
// the help's exit code for success.
fn asks_only_for_help() -> Bool {
  words = Env.args()
  words.size <= 3 or words[1] == "help"
}

fn report(exit_code: u8, message: Str) -> u8 {
  io.report(exit_code, "keyq: {system.unquoted_line(message)}")
}

fn run(folder: Path, command: Command) -> u8 {
  match command {
    :init(InitOptions { segment_size, first_delay, max_delay }) => {
      store.create(folder, Settings { segment_size, first_delay, max_delay })
    }
    :put(key, body) => run_one(folder, :put(as_typed(key), as_typed(body)))
    :lend(options) => run_one(folder, :lend(options.lease))
    :ack(receipt) => run_one(folder, :acknowledge(receipt))
    :reject(receipt, options) => run_one(folder, :reject(receipt, as_typed(options.reason)))
    :skip(key, id, options) => run_one(folder, :skip(as_typed(key), id, options.discard))
    :replace(key, id, body) => run_one(folder, :replace(as_typed(key), id, as_typed(body)))
    :retry(options) =>
      run_one(folder, if options.key is some(key) { :retry(as_typed(key)) } else { :retry_all })
    :skipped(SkippedOptions { key, after, limit }) =>
      run_one(folder, :skipped(key.map(it => as_typed(it)), after, limit))
    :requeue(key, id, options) =>
      run_one(folder, :requeue(as_typed(key), id, options.body.map(it => as_typed(it))))
    :discard(key, id) => run_one(folder, :discard(as_typed(key), id))
    :purge(options) => run_one(folder, :purge(options.older_than))
    :blocked => run_one(folder, :blocked)
    :show(key, options) => run_one(folder, :show(as_typed(key), options.limit))
    :status => run_one(folder, :status)
    :batch => {
      var queue = Store.open(folder)
      batch.serve(edit queue)
    }
  }

  0
}

fn run_one(folder: Path, request: Request) {
  claim before io.with_stdout(_) { Store.transact returned _ }

  // `take` prints the delivery that it was given for this request, and nothing else.
  claim if succeeds {
    any requests.answer(_, asked, _) returned reply {
      asked == request
        and if reply is :delivery(delivery) { io.printed() == "{json.encode(delivery)}\n" }
    }
  }

  var queue = Store.open(folder), reply = Reply.done
  queue.transact((edit transaction) => {
    reply = requests.answer(edit transaction, request, Clock.now())
  })

  match reply {
    :done => {}
    :refused(refusal) => fail refusal
    :stored(stored) => print_rows([stored])
    :delivery(delivery) => print_rows([delivery])
    :blocked(rows) => print_rows(rows)
    :listed(rows) => print_rows(rows)
    :status(status) => print_rows([status])
    :skipped(rows) => print_rows(rows)
    :purged(purged) => print_rows([purged])
    :retried(retried) => print_rows([retried])
  }
}

fn print_rows<T: json.Json>(rows: [T]) {
  io.with_stdout(add => for row in rows { add("{json.encode(row)}\n") })
}
