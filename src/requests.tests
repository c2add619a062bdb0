// Compares the whole engine, on a fake disk, with a plain list that's written from SPEC.md.
import io
import random
import system { FakeDisk }
import ./queue { Settings }
import ./store { Store }

with Fs, Disk, FileInfo, FileControl = FakeDisk.new()

type Customer = ann | bo | cy

type Step =
  | put(Customer)
  | lend
  | acknowledge(Customer)
  | reject(Customer)
  | skip(Customer)
  | replace(Customer)
  | wait(seconds: u8)
  | power_cut

data Item {
  id: Int,
  key: Text,
  body: Text,
  is_parked: Bool,
  attempts: Int = 0,
  failures: Int = 0,
  lease_ends: Moment? = none,
  retry_at: Moment? = none,
}

data Model {
  items: List<Item> = [],  // the unfinished messages, in the order that they were put
  puts: Int = 0,
  now: Moment = Moment.epoch(),
  was_last_parked: Bool? = none,
}

const lease = 20s

fn Model.first_of(self, key: Str) -> Int? { @items.find_where(item => item.key == key) }

fn Model.fail_item(edit self, at: Int, when: Moment) {
  @items[at].failures += 1
  @items[at].lease_ends = none
  @items[at].retry_at = when + [2s, 4s, 8s, 10s][min(@items[at].failures, 4) - 1]

  key = copy @items[at].key
  for edit item in @items {
    if item.key == key { item.is_parked = true }
  }
}

fn Model.end_leases(edit self) {
  for at in 0..@items.size {
    if @items[at].lease_ends is some(end) and end <= @now { @fail_item(at, end) }
  }
}

fn Model.ready(self) -> List<Item> {
  @items.filter(item => {
    is_first = not @items.any(other => other.key == item.key and other.id < item.id)
    is_first and item.lease_ends is none and (item.retry_at else @now) <= @now
  })
}

// Two stores take the steps in turn, so each has to catch up with the other.
type World { model: Model = Model {}, stores: List<Store>, requests: Int = 0 }

fn open_stores() -> List<Store> { [Store.open("q"), Store.open("q")] }

fn World.ask(edit self, request: Request) -> Reply {
  var reply = Reply.done
  now = @model.now
  @requests += 1
  @stores[@requests / 3 % 2].transact((edit it) => { reply = answer(edit it, request, now) })
  reply
}

// No body is part of another, so the files can be searched for one.
fn World.new_body(self) -> Text { "<body {@requests}>" }

fn World.put(edit self, key: Text) {
  body = @new_body()
  @model.puts += 1
  is_parked = @model.items.any(item => item.key == key and item.is_parked)
  @model.items.push(Item { id: @model.puts, key, body, is_parked })
  expect @ask(:put(key, body)) == :stored(Stored { id: @model.puts })
}

fn World.lend(edit self) {
  @model.end_leases()
  ready = @model.ready()
  reply = @ask(:lend(lease))
  if ready.is_empty() {
    expect reply == :refused(:nothing_ready)
    return
  }

  :delivery(delivery) = reply else panic("a ready message wasn't offered")
  item = ready.first_where(it => it.id == delivery.id) else panic("that message wasn't ready")
  expect (delivery.key, delivery.body, delivery.attempt) == (item.key, item.body, item.attempts + 1)

  // The two kinds alternate while both are ready, and the main log goes oldest first.
  if ready.any(it => it.is_parked != item.is_parked) {
    expect @model.was_last_parked != item.is_parked
  }

  if not item.is_parked { expect ready.all(it => it.is_parked or it.id >= item.id) }
  @model.was_last_parked = item.is_parked

  at = @model.first_of(item.key) else panic("it was ready")
  @model.items[at].attempts += 1
  @model.items[at].lease_ends = @model.now + lease
}

fn World.answer_for(edit self, key: Text, is_handled: Bool) {
  at = @model.first_of(key) else return
  item = @model.items[at]
  receipt = "{item.id}.{item.attempts}.{key}"
  reply = @ask(if is_handled { :acknowledge(receipt) } else { :reject(receipt, "bad") })

  expect reply == if item.lease_ends is none { :refused(:stale_receipt) } else { :done }
  if item.lease_ends is none { return }
  if is_handled { _ = @model.items.remove(at) } else { @model.fail_item(at, @model.now) }
}

fn World.operate_on(edit self, key: Text, skips: Bool) {
  at = @model.first_of(key) else return
  was_parked = @model.items[at].is_parked
  @model.end_leases()
  item = @model.items[at]
  body = @new_body()
  reply = @ask(if skips { :skip(key, item.id) } else { :replace(key, item.id, body) })

  expect (reply == :done) == (item.failures > 0 and item.lease_ends is none)
  if reply != :done { return }
  if skips {
    _ = @model.items.remove(at)

    // A key that's blocked and freed by the same command has no need to be parked.
    for edit other in @model.items {
      if other.key == key { other.is_parked = was_parked }
    }
  } else {
    @model.items[at] = Item { ..item, body, retry_at: none }
  }
}

fn World.step(edit self, step: Step) {
  match step {
    :put(customer) => @put(customer.name)
    :lend => @lend()
    :acknowledge(customer) => @answer_for(customer.name, is_handled: true)
    :reject(customer) => @answer_for(customer.name, is_handled: false)
    :skip(customer) => @operate_on(customer.name, skips: true)
    :replace(customer) => @operate_on(customer.name, skips: false)
    :wait(seconds) => @model.now += 1s * (seconds % 25)
    :power_cut => {
      @stores.clear()
      Disk.restart(@requests % 10)
      @stores = open_stores()
    }
  }
}

// Each unfinished message is listed once, and its body is in the file that's named for it.
fn World.check(edit self) {
  for customer in Customer.all {
    :listed(rows) = @ask(:show(customer.name, 1000)) else panic("show always lists")
    expect rows.map(row => (row.id, row.body, row.segment.starts_with("parked-")))
      == @model.items
        .filter(item => item.key == customer.name)
        .map(item => (item.id, some(item.body), item.is_parked))
    for row in rows {
      expect Fs.files["q/{row.segment}"].contains(row.body else "none")
    }
  }

  :blocked(report) = @ask(:blocked) else panic("blocked always reports")
  expect report.map(row => (row.id, row.failures, row.held_messages)).sorted()
    == @model.items.filter(item => item.failures > 0).map(item => {
      (item.id, item.failures, @model.items.count(other => other.key == item.key) - 1)
    })

  :status(status) = @ask(:status) else panic("status always reports")
  expect status.parked.messages == @model.items.count(item => item.is_parked)
  expect status.main.messages == @model.items.count(item => not item.is_parked)
  expect status.main.segments <= status.main.messages
}

fn check_steps(steps: [Step]) {
  store.create("q", Settings { segment_size: 80, first_delay: 2s, max_delay: 10s })
  var world = World { stores: open_stores() }
  for step in steps {
    world.step(step)
    world.check()
  }

  // Whatever has happened, workers that succeed can finish every message, and no segment is left.
  for _ in 0..world.model.items.size {
    world.model.now += 1h
    world.lend()
    for customer in Customer.all { world.answer_for(customer.name, is_handled: true) }
  }

  expect world.model.items.is_empty()
  world.put("last")
  expect io.list_names("q").count(name => layout.is_segment_name(name)) == 1
}

type Steps = List<Step> where it.size <= 40

test "the engine agrees with a plain list" (steps: Steps) { check_steps(steps) }

// Generated lists are short, and seldom build up a backlog behind a failure.
test "the engine agrees with a plain list through a long, busy run" (seed: u32) {
  set_time_limit(120s)
  var rng = random.new(seed)
  check_steps(List.filled_by(150, _ => {
    customer = Customer.all[rng.below(3)]
    match rng.below(20) {
      0..=4 => Step.put(customer)
      5..=9 => :lend
      10..=12 => :acknowledge(customer)
      13..=14 => :reject(customer)
      15 => :skip(customer)
      16 => :replace(customer)
      17..=18 => :wait(u8(rng.below(25)))
      else => :power_cut
    }
  }))
}
