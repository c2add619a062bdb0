// A lane holds the unfinished messages of one key. Only the first of them can be offered.
import ./segments { Location }

// Ids count up from 1 across all keys, so a smaller id means an earlier message.
pub data Message { id: Int, put_at: Moment, location: Location }

// What the first message of a lane is waiting for.
pub type Stage =
  | fresh(id: Int)      // a worker, in the order that messages were put
  | out(until: Moment)  // its worker's answer

pub data Lane {
  messages: Deque<Message>,
  stage: Stage,
  attempts: Size = 0,  // how often the first message has been offered
}

pub fn Lane.first(self) -> Message { @messages[0] }

pub spec fn Lane.ids(self) -> [Int] { @messages.items().map(message => message.id) }

// A lane is never empty, and its messages are in the order that they were put.
pub fn Lane.is_in_order(self, last_id: Int) -> Bool {
  @messages.size > 0
    and (@messages.all(message => message.id <= last_id))
    and every i in 1..@messages.size { @messages[i - 1].id < @messages[i].id }
}
