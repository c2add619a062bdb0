// Compares the whole engine, on a fake disk, with a plain list that's written from the spec.
import io
import random
import system { FakeDisk }
import ./queue { Settings }
import ./reports { Skipped }
import ./store { Store }

with Fs, Disk, FileInfo, FileControl = FakeDisk.new()

type Customer = ann | bo | cy

type Step =
  | put(Customer)
  | lend
  | acknowledge(Customer)
  | reject(Customer)
  | skip(Customer, discard: Bool)
  | replace(Customer)
  | retry(Customer)
  | retry_all
  | requeue(Customer, nth: u8)
  | discard(Customer, nth: u8)
  | purge(seconds: u8)
  | wait(seconds: u8)
  | power_cut

data Item {
  id: Int,
  key: Text,
  body: Text,
  put_at: Moment,
  is_parked: Bool,
  original_id: Int?,
  attempts: Int = 0,
  failures: Int = 0,
  first_failed_at: Moment? = none,
  reason: Text = "",
  lease_ends: Moment? = none,
  retry_at: Moment? = none,
}

data Model {
  items: List<Item> = [],     // the unfinished messages, in the order that they were put
  rotation: List<Text> = [],  // the blocked or parked keys that are ready, longest waiting first
  kept: List<Skipped> = [],   // by original id
  puts: Int = 0,
  now: Moment = Moment.epoch(),
  was_last_new: Bool = false,
}

const lease = 20s

fn Model.first_of(self, key: Str) -> Int? { @items.find_where(item => item.key == key) }

fn Model.join_rotation(edit self, key: Text) {
  @rotation.retain(other => other != key)
  @rotation.push(key)
}

fn Model.fail_item(edit self, at: Int, when: Moment, reason: Str) {
  @items[at].failures += 1
  @items[at].first_failed_at = @items[at].first_failed_at else when
  @items[at].reason = reason
  @items[at].lease_ends = none
  @items[at].retry_at = when + [2s, 4s, 8s, 10s][min(@items[at].failures, 4) - 1]
}

fn Model.finish_item(edit self, at: Int) {
  item = @items.remove(at)
  @rotation.retain(key => key != item.key)
  if item.is_parked and @first_of(item.key) is not none { @join_rotation(item.key) }
}

fn Model.pass_time(edit self) {
  for at in 0..@items.size {
    if @items[at].lease_ends is some(end) and end <= @now {
      @fail_item(at, end, "the lease ran out")
    }
  }

  delays = @items.filter_map(item => (try item.retry_at, copy item.key))
  for (end, key) in delays.sorted() {
    if end > @now { break }
    @items[@first_of(key) else panic("it has a delay")].retry_at = none
    @join_rotation(key)
  }
}

// Parking follows a commit, so a key that's blocked and freed within one is never parked.
fn Model.park_blocked_keys(edit self) {
  blocked = @items.filter(item => item.failures > 0).map(item => copy item.key)
  for edit item in @items {
    if blocked.has(item.key) { item.is_parked = true }
  }
}

fn Model.put(edit self, key: Text, body: Text, original_id: Int? = none) -> Reply {
  @puts += 1
  is_parked = @items.any(item => item.key == key and item.is_parked)
  @items.push(Item { id: @puts, key, body, put_at: @now, is_parked, original_id })
  :stored(Stored { id: @puts })
}

// The rotation and the oldest new message take alternate turns.
fn Model.lend(edit self) -> Reply {
  @pass_time()
  oldest_new = @items.find_where(item => {
    is_first = not @items.any(other => other.key == item.key and other.id < item.id)
    is_first and item.attempts == 0 and not item.is_parked
  })

  is_new = oldest_new is not none and (@rotation.is_empty() or not @was_last_new)
  if not is_new and @rotation.is_empty() { return :refused(:nothing_ready) }
  @was_last_new = is_new

  chosen = if is_new { oldest_new } else { @first_of(@rotation.remove(0)) }
  edit item = @items[chosen else panic("a ready key has a message")]
  item.attempts += 1
  item.lease_ends = @now + lease
  Item { id, original_id, key, body, attempts, .. } = item
  :delivery(Delivery { receipt: item.receipt(), key, id, original_id, attempt: attempts, body })
}

fn Item.receipt(self) -> Text { "{@id}.{@attempts}.{@key}" }

fn Model.answer_for(edit self, at: Int, is_handled: Bool) -> Reply {
  if @items[at].lease_ends is none { return :refused(:stale_receipt) }
  if is_handled { @finish_item(at) } else { @fail_item(at, @now, "bad") }
  :done
}

// With no new body, the message is skipped.
fn Model.operate_on(edit self, at: Int, new_body: Text?, discard: Bool) -> Reply {
  @pass_time()
  item = @items[at]
  if item.failures == 0 { return :refused(:not_blocked) }
  if item.lease_ends is not none { return :refused(:being_retried) }

  if new_body is some(body) {
    @items[at] = Item { ..item, body, retry_at: none }
    @join_rotation(item.key)
  } else {
    if not discard { @keep(item) }
    @finish_item(at)
  }

  :done
}

fn Model.retry(edit self, key: Text) -> Reply {
  @pass_time()
  at = @first_of(key) else return :refused(:not_blocked)
  if @items[at].failures == 0 { return :refused(:not_blocked) }
  if @items[at].lease_ends is not none { return :refused(:being_retried) }

  @items[at].retry_at = none
  if not @rotation.has(key) { @rotation.push(key) }
  :retried(Retried { retried: 1 })
}

// The messages that block their keys, as `blocked` lists them.
fn Model.offenders(self) -> List<Item> {
  @items
    .filter(item => item.failures > 0)
    .sorted_by(item => (item.first_failed_at else panic("it has failed"), item.id))
}

fn Model.retry_all(edit self) -> Reply {
  @pass_time()
  var retried = 0
  for item in @offenders() {
    if @retry(item.key) is :retried(_) { retried += 1 }
  }

  :retried(Retried { retried })
}

fn Model.keep(edit self, item: Item) {
  Item { key, id, put_at, failures, reason, body, .. } = item
  original_id = item.original_id else id
  @kept.push(Skipped { key, id, original_id, put_at, skipped_at: @now, failures, reason, body })
  @kept.sort_by(row => row.original_id)
}

fn Model.find_kept(self, key: Str, id: Int) -> Int? {
  @kept.find_where(row => row.key == key and row.id == id)
}

fn Model.requeue(edit self, key: Text, id: Int, new_body: Text?) -> Reply {
  at = @find_kept(key, id) else return :refused(:not_skipped)
  if @kept[..at].any(row => row.key == key) { return :refused(:not_earliest) }
  row = @kept.remove(at)
  @put(key, new_body else row.body else panic("nothing is lost here"), row.original_id)
}

fn Model.discard(edit self, key: Str, id: Int) -> Reply {
  _ = @kept.remove(@find_kept(key, id) else return :refused(:not_skipped))
  :done
}

fn Model.purge(edit self, older_than: Duration) -> Reply {
  count = @kept.size
  now = @now
  @kept.retain(row => row.skipped_at + older_than > now)
  :purged(Purged { discarded: count - @kept.size })
}

data Sent { request: Request, at: Moment, expected: Reply }

// Two stores take the commits in turn, so each has to catch up with the other.
type World {
  model: Model = Model {},
  stores: List<Store>,
  waiting: List<Sent> = [],  // the requests that will share the next commit
  requests: Int = 0,
}

fn open_stores() -> List<Store> { [Store.open("q"), Store.open("q")] }

fn World.ask(edit self, request: Request) -> Reply {
  var reply = Reply.done
  now = @model.now
  @requests += 1
  @stores[@requests / 3 % 2].transact((edit it) => { reply = answer(edit it, request, now) })
  reply
}

fn World.send(edit self, request: Request, expected: Reply) {
  @requests += 1
  @waiting.push(Sent { request, at: @model.now, expected })
}

fn World.commit(edit self) {
  waiting = replace(edit @waiting, [])
  @stores[@requests / 3 % 2].transact(
    (edit it) => for sent in waiting {
      expect answer(edit it, sent.request, sent.at) == sent.expected
    }
  )

  @model.park_blocked_keys()
}

// No body is part of another, so the files can be searched for one.
fn World.new_body(self) -> Text { "<body {@requests}>" }

fn World.put(edit self, key: Text) {
  body = @new_body()
  expected = @model.put(key, body)
  @send(:put(key, body), expected)
}

fn World.lend(edit self) {
  expected = @model.lend()
  @send(:lend(lease), expected)
}

fn World.answer_for(edit self, key: Text, is_handled: Bool) {
  at = @model.first_of(key) else return
  receipt = @model.items[at].receipt()
  expected = @model.answer_for(at, is_handled)
  @send(if is_handled { :acknowledge(receipt) } else { :reject(receipt, "bad") }, expected)
}

fn World.operate_on(edit self, key: Text, skips: Bool, discard: Bool = false) {
  at = @model.first_of(key) else return
  id = @model.items[at].id
  body = @new_body()
  expected = @model.operate_on(at, if skips { none } else { body }, discard)
  @send(if skips { :skip(key, id, discard) } else { :replace(key, id, body) }, expected)
}

fn World.retry(edit self, key: Text) {
  expected = @model.retry(key)
  @send(:retry(key), expected)
}

fn World.retry_all(edit self) {
  expected = @model.retry_all()
  @send(:retry_all, expected)
}

// The id of the key's nth kept message. If it has too few, this may be any message's.
fn World.kept_id(self, key: Str, nth: u8) -> Int {
  @model.kept.filter(row => row.key == key).get(nth)?.id else nth
}

fn World.requeue(edit self, key: Text, nth: u8) {
  id = @kept_id(key, nth)
  body = if @requests % 3 == 0 { @new_body() } else { none }
  expected = @model.requeue(key, id, body)
  @send(:requeue(key, id, body), expected)
}

fn World.discard(edit self, key: Text, nth: u8) {
  id = @kept_id(key, nth)
  expected = @model.discard(key, id)
  @send(:discard(key, id), expected)
}

fn World.purge(edit self, older_than: Age) {
  expected = @model.purge(older_than)
  @send(:purge(older_than), expected)
}

fn World.step(edit self, step: Step) {
  match step {
    :put(customer) => @put(customer.name)
    :lend => @lend()
    :acknowledge(customer) => @answer_for(customer.name, is_handled: true)
    :reject(customer) => @answer_for(customer.name, is_handled: false)
    :skip(customer, discard) => @operate_on(customer.name, skips: true, discard: discard)
    :replace(customer) => @operate_on(customer.name, skips: false)
    :retry(customer) => @retry(customer.name)
    :retry_all => @retry_all()
    :requeue(customer, nth) => @requeue(customer.name, nth)
    :discard(customer, nth) => @discard(customer.name, nth)
    :purge(seconds) => @purge(1s * seconds)
    :wait(seconds) => @model.now += 1s * (seconds % 25)
    :power_cut => {
      @commit()
      @stores.clear()
      Disk.restart(@requests % 10)
      @stores = open_stores()
    }
  }
}

// Each unfinished message is listed once, and its body is in the file that's named for it.
fn World.check(edit self) {
  for customer in Customer.all {
    :listed(rows) = @ask(:show(customer.name, 1000)) else panic("show always lists")
    expect rows.map(
      row => (row.id, row.original_id else none, row.body, row.segment.starts_with("parked-"))
    )
      == @model.items
        .filter(item => item.key == customer.name)
        .map(item => (item.id, item.original_id, some(item.body), item.is_parked))
    for row in rows {
      expect Fs.files["q/{row.segment}"].contains(row.body else "none")
    }
  }
}

fn World.check_kept(edit self) {
  expect @ask(:skipped(none, 0, 1000)) == :skipped(@model.kept)

  after = @model.puts / 4
  anns = @model.kept.filter(row => row.key == "ann" and row.original_id > after)
  expect @ask(:skipped("ann", after, 2)) == :skipped(anns.first_items(2))
}

// The reports show what a take would find now. The model itself stays as it is, so the steps that
// follow would notice if a report had changed anything.
fn World.check_reports(edit self) {
  var ended = copy @model
  ended.pass_time()
  failed = ended.offenders()

  :blocked(rows) = @ask(:blocked) else panic("blocked always reports")
  expect rows.map(row => row.id) == failed.map(item => item.id)
  for at, item in failed {
    row = rows[at]
    expect (row.key, row.failures, row.reason) == (item.key, item.failures, item.reason)
    expect row.since == item.first_failed_at and row.until == (item.lease_ends else item.retry_at)
    expect (row.retry is :out) == (item.lease_ends is not none)
    expect (row.retry is :delayed) == (item.retry_at is not none)
    expect row.held_messages == @model.items.count(other => other.key == item.key) - 1
  }

  :status(status) = @ask(:status) else panic("status always reports")
  expect status.blocked_keys == failed.size
  expect status.out == ended.items.count(item => item.lease_ends is not none)
  expect status.parked.messages == @model.items.count(item => item.is_parked)
  expect status.main.messages == @model.items.count(item => not item.is_parked)
  expect status.main.segments <= status.main.messages
  expect status.skipped.segments <= status.skipped.messages
  expect status.skipped.messages == @model.kept.size
}

// The steps in each list share a commit, as a batch's requests do.
fn check_commits(commits: [List<Step>]) {
  store.create("q", Settings { segment_size: 80, first_delay: 2s, max_delay: 10s })
  var world = World { stores: open_stores() }
  for steps in commits {
    for step in steps { world.step(step) }
    world.commit()
    world.check()
    world.check_kept()
    world.check_reports()
  }

  // Whatever has happened, workers that succeed can finish every message, and no segment is left.
  for _ in 0..world.model.items.size {
    world.model.now += 1h
    world.lend()
    world.commit()
    for customer in Customer.all { world.answer_for(customer.name, is_handled: true) }
    world.commit()
  }

  expect world.model.items.is_empty()
  world.check_kept()
  world.purge(0s)
  world.put("last")
  world.commit()
  expect io.list_names("q").count(name => layout.is_segment_name(name)) == 1
}

fn check_steps(steps: [Step]) { check_commits(steps.map(step => List.filled(1, step))) }

type Steps = List<Step> where it.size <= 40

test "the engine agrees with a plain list" (steps: Steps) { check_steps(steps) }

test "the reports are right at each second of two leases and their delays" {
  each_second = List.filled(26, Step.wait(1))
  var steps: List<Step> = [:put(:bo), :put(:ann), :put(:cy), :lend, :lend, :lend]
  steps += each_second + [:reject(:bo), :acknowledge(:cy), :lend] + each_second
  check_steps(steps)
}

// Generated lists are short, and seldom build up a backlog behind a failure.
fn busy_steps(edit rng: random.Rng, count: Size, customers: Size) -> List<Step> {
  List.filled_by(count, _ => {
    customer = Customer.all[rng.below(customers)]
    match rng.below(28) {
      0..=4 => Step.put(customer)
      5..=9 => :lend
      10..=12 => :acknowledge(customer)
      13..=14 => :reject(customer)
      15 => :skip(customer, discard: true)
      16 => :replace(customer)
      17..=18 => :wait(u8(rng.below(25)))
      19..=20 => :skip(customer, discard: false)
      21 => :discard(customer, u8(rng.below(3)))
      22 => :purge(u8(rng.below(100)))
      23..=24 => :requeue(customer, u8(rng.below(2)))
      25 => :retry(customer)
      26 => :retry_all
      else => :power_cut
    }
  })
}

test "the engine agrees with a plain list through a long, busy run" (seed: u32) {
  set_time_limit(120s)
  var rng = random.new(seed)
  check_steps(busy_steps(edit rng, 150, customers: 3))
}

test "the engine agrees with a plain list when requests share commits" (seed: u32) {
  set_time_limit(120s)
  var rng = random.new(seed)
  customers = 1 + rng.below(3)
  check_commits(List.filled_by(15, _ => {
    count = 1 + rng.below(16)
    busy_steps(edit rng, count, customers)
  }))
}

const anns_steps: List<Step> = [
  :put(:ann),
  :lend,
  :acknowledge(:ann),
  :reject(:ann),
  :skip(:ann, discard: false),
  :skip(:ann, discard: true),
  :replace(:ann),
  :retry(:ann),
  :wait(20),
]

test "any four steps can follow a failure in its commit, before its key is parked" {
  set_time_limit(120s)
  var steps: List<Step> = [:reject(:ann)]
  for _ in 0..4 { steps.push(each(anns_steps)) }
  check_commits([[:put(:ann), :put(:bo), :lend], steps])
}

test "retrying all keys is right, whether each is delayed, ready, out or has lost its worker" {
  set_time_limit(120s)
  var steps: List<Step> = [:put(:cy), :put(:ann), :put(:bo), :lend, :lend, :lend]
  for _ in 0..3 {
    customer = each(Customer.all)
    steps.push(:reject(customer))
    steps += each(sequels_to_failure(customer))
  }

  check_commits([steps, [:retry_all], [:lend, :lend, :lend, :lend]])
}

fn sequels_to_failure(customer: Customer) -> List<List<Step>> {
  [[], [:wait(1)], [:wait(20)], [:retry(customer)], [:retry(customer), :lend]]
}

const steps_to_keep: List<Step> = [:lend, :reject(:ann), :skip(:ann, discard: false)]

const operators_moves: List<List<Step>> = [
  steps_to_keep,
  [:requeue(:ann, 0)],
  [:requeue(:ann, 1)],
  [:discard(:ann, 0)],
  [:purge(0)],
  [:power_cut],
]

test "any four of an operator's moves can follow two skips in their commit" {
  set_time_limit(120s)
  var steps = List.filled(2, Step.put(:ann)) + steps_to_keep + steps_to_keep
  for _ in 0..4 { steps += each(operators_moves) }
  check_commits([steps])
}
