// A lane holds the unfinished messages of one key. Only the first of them can be offered.
import bytes { Bytes }
import ./segments { Address, Location, Place, RecordSize, SegmentId, Segments }

// Ids count up from 1 across all keys, so a smaller id means an earlier message.
pub data Message { id: Int, put_at: Moment, location: Location }

// What the first message of a lane is waiting for.
pub type Stage =
  | fresh(id: Int)          // a worker, in the order that messages were put
  | returning(turn: Int)    // a worker, in rotation with the other keys that are blocked or parked
  | resting(until: Moment)  // the end of its delay after a failure
  | out(until: Moment)      // its worker's answer

// The keys at each kind of stage stand in a line of their own.
pub type Line = fresh | returning | resting | out

pub fn Stage.line(self) -> Line {
  match self {
    :fresh(_) => :fresh
    :returning(_) => :returning
    :resting(_) => :resting
    :out(_) => :out
  }
}

// A key with a lower rank is nearer the front of its line.
pub spec fn Stage.rank(self) -> Int {
  match self {
    :fresh(number) | :returning(number) => number
    :resting(until) | :out(until) => until.micros()
  }
}

// A key is blocked from its first message's failure until that message is finished. `reason` is the
// latest failure's.
pub data Blockage { since: Moment, failures: Size, reason: Text }

// Sorts the blocked keys, for `blocked` and `retry --all` alike. The one that has been blocked
// longest comes first, and the id of the message that blocks it settles a tie.
pub fn blocked_rank(since: Moment, id: Int) -> (Moment, Int) { (since, id) }

// Every key has room for a reason of this many bytes. A longer one needs room of its own.
pub const short_reason_size = 256

pub fn shorten(reason: Str) -> Str { reason.first_bytes(short_reason_size) }

pub fn excess_bytes(reason: Str) -> Int { max(reason.size - short_reason_size, 0) }

// A key's messages are parked together, and its new ones join them until none is left.
pub type Lane {
  pub readonly messages: Deque<Message>,
  pub readonly place: Place = :main,
  pub stage: Stage,
  pub attempts: Size = 0,  // how often the first message has been offered
  pub blockage: Blockage? = none,
} where messages.size > 0
  claim every i in 1..@messages.size { @messages[i - 1].id < @messages[i].id }
  claim every message in @messages { message.location.segment.place == @place }
  claim @place is :main | :parked

pub Lane is Bytes

pub fn Lane.new(edit segments: Segments, id: Int, size: RecordSize, at: Moment) -> Lane {
  claim result.ids() == [id] and result.last().id == id
  claim (old segments).is_free_from(result.last().location)
  claim every segment: SegmentId {
    segments.live_bytes(segment) == (old segments).live_bytes(segment) + result.bytes_in(segment)
  }

  claim every address: Address {
    spare(result, segments, address) >= (old segments).spent(address)
  }

  message = Message { id, put_at: at, location: segments.allocate(:main, size) }
  Lane { messages: Deque.of([message]), stage: :fresh(id) }
}

pub fn Lane.first(self) -> Message { @messages[0] }

pub fn Lane.last(self) -> Message { @messages[@messages.size - 1] }

pub spec fn Lane.ids(self) -> [Int] { @messages.items().map(message => message.id) }

pub proof fn last_has_largest_id(lane: Lane) {
  claim every i in 0..lane.messages.size { lane.messages[i].id <= lane.last().id }
}

pub proof fn first_has_smallest_id(lane: Lane) {
  claim every i in 0..lane.messages.size { lane.first().id <= lane.messages[i].id }
}

pub spec fn Lane.bytes_in(self, segment: SegmentId) -> Int {
  @messages.items().sum(message => message.location.bytes_in(segment))
}

// The live bytes of a segment that belong to other lanes. No change to a lane alters them.
spec fn others_bytes(lane: Lane, segments: Segments, segment: SegmentId) -> Int {
  segments.live_bytes(segment) - lane.bytes_in(segment)
}

// How many of the lane's messages have that byte in their record.
pub spec fn Lane.uses(self, address: Address) -> Int {
  @messages.items().sum(message => message.location.uses(address))
}

// It's 1 if the byte is spent, but not on this lane. No change lowers it, so a lane only ever gains
// bytes that were free.
spec fn spare(lane: Lane, segments: Segments, address: Address) -> Int {
  segments.spent(address) - lane.uses(address)
}

// Adds this lane's bytes to a total for each segment.
pub fn Lane.add_to(self, edit tally: Map<SegmentId, Int>) {
  claim every id: SegmentId {
    (tally.get(id) else 0) == ((old tally).get(id) else 0) + @bytes_in(id)
  }

  for at in 0..@messages.size {
    invariant every id: SegmentId {
      (tally.get(id) else 0)
        == ((old tally).get(id) else 0)
          + @messages.items()[..at].sum(message => message.location.bytes_in(id))
    }

    location = @messages[at].location
    tally.get_or_insert(location.segment, 0) += location.size
  }
}

pub fn Lane.is_out_at(self, now: Moment) -> Bool { @stage is :out(until) and now < until }

// A lease that has run out counts, even if nothing has ended it yet.
pub fn Lane.is_blocked_at(self, now: Moment) -> Bool {
  @blockage is not none or (@stage is :out(until) and until <= now)
}

pub fn Lane.reason_excess(self) -> Int {
  if @blockage is some(blockage) { excess_bytes(blockage.reason) } else { 0 }
}

pub fn Lane.needs_parking(self) -> Bool { @blockage is not none and @place == :main }

pub fn Lane.push(edit self, edit segments: Segments, id: Int, size: RecordSize, at: Moment) {
  require id > @last().id
  claim @ids() == (old self).ids() + [id] and @last().id == id
  claim (old segments).is_free_from(@last().location)
  claim every segment: SegmentId {
    others_bytes(self, segments, segment) == others_bytes(old self, old segments, segment)
  }

  claim every address: Address {
    spare(self, segments, address) >= spare(old self, old segments, address)
  }

  @messages.push_back(Message { id, put_at: at, location: segments.allocate(@place, size) })
}

// Drops the first message, and gives the next one a clean record.
pub fn Lane.advance(edit self, edit segments: Segments) {
  require @messages.size > 1
  claim (old self).ids() == [(old self).first().id] + @ids() and @last() == (old self).last()
  claim @first().id > (old self).first().id
  claim every segment: SegmentId {
    others_bytes(self, segments, segment) == others_bytes(old self, old segments, segment)
  }

  claim every address: Address {
    spare(self, segments, address) >= spare(old self, old segments, address)
  }

  segments.release(@first().location)
  @messages.pop_front()
  @attempts = 0
  @blockage = none
}

// Gives the first message a new record, for a new body.
pub fn Lane.replace_first(edit self, edit segments: Segments, size: RecordSize) {
  claim @ids() == (old self).ids() and @last().id == (old self).last().id
  claim (old segments).is_free_from(@first().location)
  claim every segment: SegmentId {
    others_bytes(self, segments, segment) == others_bytes(old self, old segments, segment)
  }

  claim every address: Address {
    spare(self, segments, address) >= spare(old self, old segments, address)
  }

  message = @first()
  @messages.set(0, Message { ..message, location: segments.allocate(@place, size) })
  segments.release(message.location)
}

// Gives each message a new location, at the end of the parked segments.
pub fn Lane.park(edit self, edit segments: Segments) {
  claim @ids() == (old self).ids() and @last().id == (old self).last().id and @place == :parked
  claim every message in @messages { (old segments).is_free_from(message.location) }
  claim every segment: SegmentId {
    others_bytes(self, segments, segment) == others_bytes(old self, old segments, segment)
  }

  claim every address: Address {
    spare(self, segments, address) >= spare(old self, old segments, address)
  }

  claim every address: Address { segments.spent(address) >= (old segments).spent(address) }

  for at in 0..@messages.size {
    invariant every i in 0..at { @messages[i].location.segment.place == :parked }
    invariant every i in 0..at { (old segments).is_free_from(@messages[i].location) }

    message = @messages[at]
    location = segments.allocate(:parked, message.location.size)
    @messages.set(at, Message { ..message, location })
    segments.release(message.location)
  }

  @place = :parked
}
