// Makes requests of the queue in the folder q, for tests that have a fake disk but don't run main.
import ./queue { Settings }
import ./requests { Reply, Request }
import ./segments { SegmentSize }
import ./store { Store }

// A batch keeps its store, and each command opens a new one.
pub type Client { store: Store, is_batch: Bool }

// Creates the queue, with delays that are too long to end by accident.
pub fn Client.new(segment_size: SegmentSize, is_batch: Bool) -> Client {
  store.create("q", Settings { segment_size, first_delay: 1h, max_delay: 1h })
  Client { store: Store.open("q"), is_batch }
}

// Forgets what's in memory, so that the next reply comes from the files.
pub fn Client.reopen(edit self) { @store = Store.open("q") }

// The requests share a commit. They're made at the clock's time, unless `at` gives another.
pub fn Client.ask_all(edit self, asked: [Request], at: Moment? = none) -> List<Reply> {
  if not @is_batch { @reopen() }
  var replies = List<Reply>()
  @store.transact((edit it) => {
    for request in asked {
      replies.push(requests.answer(edit it, request, at else Clock.now()))
    }
  })

  replies
}

pub fn Client.ask(edit self, request: Request) -> Reply { @ask_all([request])[0] }

pub fn Client.expect_accepted(edit self, asked: [Request]) {
  expect @ask_all(asked).all(reply => reply is not :refused(_))
}
