// A lane holds the unfinished messages of one key. Only the first of them can be offered.
import ./segments { Location }

// Ids count up from 1 across all keys, so a smaller id means an earlier message.
pub data Message { id: Int, put_at: Moment, location: Location }

// What the first message of a lane is waiting for.
pub type Stage =
  | fresh(id: Int)          // a worker, in the order that messages were put
  | returning(turn: Int)    // a worker, in rotation with the other keys that have failed
  | resting(until: Moment)  // the end of its delay after a failure
  | out(until: Moment)      // its worker's answer

// The keys at each kind of stage stand in a line of their own.
pub type Line = fresh | returning | resting | out

pub fn Stage.line(self) -> Line {
  match self {
    :fresh(_) => :fresh
    :returning(_) => :returning
    :resting(_) => :resting
    :out(_) => :out
  }
}

// A key with a lower rank is nearer the front of its line.
pub spec fn Stage.rank(self) -> Int {
  match self {
    :fresh(number) | :returning(number) => number
    :resting(until) | :out(until) => until.micros()
  }
}

// A key is blocked from its first message's failure until that message is finished. `reason` is the
// latest failure's.
pub data Blockage { since: Moment, failures: Size, reason: Text }

pub data Lane {
  messages: Deque<Message>,
  stage: Stage,
  attempts: Size = 0,  // how often the first message has been offered
  blockage: Blockage? = none,
}

pub fn Lane.first(self) -> Message { @messages[0] }

pub spec fn Lane.ids(self) -> [Int] { @messages.items().map(message => message.id) }

// A lane is never empty, and its messages are in the order that they were put.
pub fn Lane.is_in_order(self, last_id: Int) -> Bool {
  @messages.size > 0
    and (@messages.all(message => message.id <= last_id))
    and every i in 1..@messages.size { @messages[i - 1].id < @messages[i].id }
}
