// The helpers for the tests in scenes/, which run the real main on a simulated machine.
import json
import random
import server/scenarios {
  CommandResult, HostProcess, becomes_true, read_file_bytes, run_command, start_command, wait,
  write_file,
}
import ./reports { Blocked, Listed, Skipped, Status, Usage }

// Runs a scene on a machine with an empty disk.
pub fn with_machine(scene: fn()) { scenarios.run(main, autostart: false, () => scene()) }

// Runs a scene in which the folder q has an empty queue.
pub fn with_queue(options: Str = "", scene: fn()) {
  with_machine(() => {
    expect keyq("init {options}") == ""
    scene()
  })
}

// Runs a command that has to succeed, and returns what it prints.
pub fn keyq(arguments: Str) -> Text {
  result = run_command("q {arguments}")
  expect result.exit_code == 0 and result.stderr == ""
  copy result.stdout.trim_end()
}

pub fn expect_error(arguments: Str, exit_code: Int, message: Str) {
  expect run_command("q {arguments}") == CommandResult { exit_code, stderr: "keyq: {message}\n" }
}

// Takes a message, and returns its receipt and its body.
pub fn take_next(options: Str = "") -> Text {
  delivery = json.try_decode<requests.Delivery>(keyq("take {options}")) else panic("not JSON")
  "{delivery.receipt} {delivery.body}"
}

pub fn put_all(messages: [Str]) {
  for message in messages { _ = keyq("put {message}") }
}

pub fn expect_nothing_ready() { expect_error("take", 1, "no message is ready") }

pub const stale = "that delivery is over, or never happened"

pub fn all_files() -> Map<Text, List<u8>> {
  scenarios.main_host().edit_disk(disk => copy disk.files)
}

// Changes the first byte of a file.
pub fn damage(path: Str) {
  var contents = read_file_bytes(path) else panic("no such file")
  contents[0] ^= 1
  write_file(path, contents)
}

test "a damaged message is never offered, and holds up only its own key" with scenarios {
  with_queue(() => {
    put_all(["ann one", "ann two", "bo three"])
    damage("q/main-00000001")
    warning = "keyq: warning: tidying up is put off: the key of message 1 "
      + "can't be parked: a record in main-00000001 is damaged\n"
    delivery = `{"receipt":"3.1.bo","key":"bo","id":3,"attempt":1,"body":"three"}`
    expect run_command("q take") == CommandResult { stdout: "{delivery}\n", stderr: warning }
    wait(10s)
    expect run_command("q take")
      == CommandResult { exit_code: 1, stderr: "{warning}keyq: no message is ready\n" }
  })
}

test "a parked segment that can't be read holds up only the keys that are in it" with scenarios {
  with_queue(() => {
    block_ann()
    put_all(["bo fine"])
    scenarios.main_host().edit_disk(disk => disk.denied = ["q/parked-00000002"])
    wait(1s)
    expect take_next() == "3.1.bo fine"
    expect rows_of<Blocked>("blocked")[0].reason.starts_with("its record can't be read")

    scenarios.main_host().edit_disk(disk => disk.denied = [])
    wait(2s)
    expect take_next() == "1.3.ann bad"
  })
}

// As an operator might, to make room on a full disk.
fn while_moved_away(path: Str, scene: fn()) {
  saved = read_file_bytes(path) else panic("no such file")
  scenarios.remove_file(path)
  scene()
  write_file(path, saved)
}

test "a segment that's moved away and back has lost no message" with scenarios {
  with_queue(() => {
    put_all(["ann one", "bo two"])
    while_moved_away("q/main-00000001", () => { expect run_command("q take").exit_code == 1 })

    expect drain() == "one, two"
  })
}

test "a message that's put while the newest segment is away is kept when it's back" with scenarios {
  with_queue(() => {
    put_all(["ann one"])
    while_moved_away("q/main-00000001", () => put_all(["bo two"]))
    expect drain() == "one, two"
  })
}

test "an open batch commits nothing while the journal is away" with scenarios {
  with_queue(() => {
    worker = start_command("q batch")
    worker.type_text(`{"op":"put","key":"ann","body":"one"}` + "\n")
    expect becomes_true(1s, () => worker.stdout() != "")

    while_moved_away("q/journal-00000001", () => {
      worker.type_text(`{"op":"put","key":"bo","body":"two"}` + "\n")
      worker.close_input()
      expect worker.wait_for_exit(1s) == 3
    })

    expect drain() == "one, "
  })
}

// Blocks ann at the first of her two messages.
pub fn block_ann() {
  put_all(["ann bad", "ann good"])
  expect take_next() == "1.1.ann bad"
  expect keyq("fail 1.1.ann --reason 'no such city'") == ""
}

pub fn rows_of<T: json.Json + Owned>(arguments: Str) -> List<T> {
  keyq(arguments).lines().map(line => json.try_decode<T>(line) else panic("not JSON"))
}

pub const no_usage = Usage { messages: 0, segments: 0, bytes: 0 }

// Each key's bodies in order, after a ! if it's blocked.
pub fn contents() -> Text {
  blocked = rows_of<Blocked>("blocked")
  ["ann", "bo"]
    .map(key => {
      mark = if blocked.any(row => row.key == key) { "!" } else { "" }
      mark + rows_of<Listed>("show {key}").map(row => row.body else "damaged").join(" ")
    })
    .join(", ")
}

// Takes and acknowledges every message, and returns their bodies as `contents` would list them.
pub fn drain() -> Text {
  wait(1h)
  var bodies = Map.of_pairs([("ann", List<Text>()), ("bo", List<Text>())])
  while json.try_decode<requests.Delivery>(run_command("q take").stdout) is some(delivery) {
    bodies[delivery.key].push(delivery.body)
    expect keyq("ack {delivery.receipt}") == ""
  }

  bodies.values().map(list => list.join(" ")).join(", ")
}

// What's added next doesn't rest on anything that a failure left unsaved.
pub fn expect_to_carry_on(survived: Str) {
  put_all(["bo last"])
  scenarios.power_loss()
  expect drain() == "{survived.replace("!", "")} last"
}

// Each starts from "!bad good, one two", where a worker has bo's first message.
table Interrupted | arguments: Str      | after: Str {
  put_new         | "put bo three"      | "!bad good, one two three"
  put_parked      | "put ann more"      | "!bad good more, one two"
  acknowledge     | "ack 3.1.bo"        | "!bad good, two"
  reject          | "fail 3.1.bo"       | "!bad good, !one two"
  lend            | "take"              | "!bad good, !one two"
  skip            | "skip ann 1"        | "good, one two"
  replace         | "replace ann 1 new" | "!new good, one two"
}

test "whatever fails, a command is done or not done, and no message is lost" with scenarios {
  set_time_limit(120s)
  command = each(Interrupted.all)
  with_queue("--segment-size 60", () => {
    block_ann()
    put_all(["bo one", "bo two"])
    expect take_next("--lease 20m") == "3.1.bo one"
    if command is :lend { wait(21m) }  // The take then ends bo's lease, and parks its messages.
    before = contents()

    // A date that jumps back would rightly leave that lease running.
    result = simulate(except: [:clock_jump], () => run_command("q {command.arguments}"))
    if each(true, false) { scenarios.power_loss() }
    survived = contents()
    expect survived == command.after or (result.exit_code != 0 and survived == before)

    // The reports look the same whether or not that lease was really ended.
    if command is :lend and result.exit_code == 0 { expect_error("ack 3.1.bo", 1, stale) }
    expect_to_carry_on(survived)
  })
}

// Starts from "bad good, one two", where workers have each key's first message.
fn lend_ann_and_bo() {
  put_all(["ann bad", "ann good", "bo one", "bo two"])
  expect take_next("--lease 20m") == "1.1.ann bad"
  expect take_next("--lease 20m") == "3.1.bo one"
}

// A line of a batch, its reply, and the `contents` that it leaves.
data Exchange { request: Text, reply: Text = `{"ok":true}`, after: Text }

const busy_batch: List<Exchange> = [
  Exchange { request: `{"op":"fail","receipt":"3.1.bo"}`, after: "bad good, !one two" },
  Exchange {
    request: `{"op":"put","key":"bo","body":"three"}`,
    reply: `{"ok":{"id":5}}`,
    after: "bad good, !one two three",
  },
  Exchange {
    request: `{"op":"replace","key":"bo","id":3,"body":"new"}`,
    after: "bad good, !new two three",
  },
  Exchange {
    request: `{"op":"take"}`,
    reply: `{"ok":{"receipt":"3.2.bo","key":"bo","id":3,"attempt":2,"body":"new"}}`,
    after: "bad good, !new two three",
  },
  Exchange { request: `{"op":"ack","receipt":"3.2.bo"}`, after: "bad good, two three" },
  Exchange { request: `{"op":"fail","receipt":"1.1.ann"}`, after: "!bad good, two three" },
]

fn requests_in(exchanges: [Exchange]) -> Text { exchanges.map(it => "{it.request}\n").join("") }

fn replies_in(exchanges: [Exchange]) -> Text { exchanges.map(it => "{it.reply}\n").join("") }

test "whatever fails, a batch's commit is made whole or not at all, and kept once it's answered"
    with scenarios {
  set_time_limit(120s)

  // A date that jumps forward would rightly end the leases.
  check_busy_batch(input => simulate(except: [:clock_jump], () => run_command("q batch", input)))
}

test "a batch whose input trickles in keeps the lines that it answered before a kill"
    with scenarios {
  faults = "short_reads(stdin, 1), crash(Stdin.read_into, 34)"
  check_busy_batch(input => simulate(replay: faults, () => run_command("q batch", input)))
}

// Whether the batch read anything but these pieces, each in one go.
fn was_input_split(pieces: [Text]) -> Bool {
  Stdin.read_into.calls.any(call => {
    call.result is some(:ok(size)) and not pieces.any(piece => piece.size == size)
  })
}

// Lines that arrive apart needn't share a commit, but none that was answered is undone.
fn expect_whole_lines_kept(before: Text, printed: Str, survived: Text) {
  states = [before] + busy_batch.map(exchange => copy exchange.after)
  expect states[printed.lines().size..].has(survived)
}

// What a batch printed before it was stopped for lack of room, or none if it wasn't.
fn replies_before_disk_full(stdout: Str, exit_code: Int?) -> Text? {
  earlier = try stdout.strip_suffix("{disk_full_line}\n")
  expect exit_code == 1 and Disk.free_space.calls.any(call => call.result == :ok(0))
  copy earlier
}

fn check_busy_batch(run_batch: fn([u8]) -> CommandResult) {
  with_queue("--segment-size 60 --first-delay 5m", () => {
    lend_ann_and_bo()
    before = contents()
    input = requests_in(busy_batch)
    result = run_batch(input)
    if each(true, false) { scenarios.power_loss() }

    replies = replies_in(busy_batch)
    printed = replies_before_disk_full(result.stdout, result.exit_code) else result.stdout
    expect result.stdout == replies or (result.exit_code != 0 and replies.starts_with(printed))

    survived = contents()
    if was_input_split([input]) {
      expect_whole_lines_kept(before, printed, survived)
    } else {
      expect survived == busy_batch.last()?.after or (result.stdout == "" and survived == before)
    }

    expect_to_carry_on(survived)
  })
}

// The batch keeps the queue in memory between commits, and goes on if only its tidying failed.
test "whatever fails, an open batch keeps each commit that it has answered" with scenarios {
  set_time_limit(120s)
  with_queue("--segment-size 60 --first-delay 5m", () => {
    lend_ann_and_bo()
    before = contents()
    groups = [(0, 2), (2, 5), (5, 6)]
    var answered = copy before, unanswered: Text? = none, printed = ""

    simulate(except: [:clock_jump], () => {
      worker = start_command("q batch")
      for (from, to) in groups {
        worker.type_text(requests_in(busy_batch[from..to]))
        replies = replies_in(busy_batch[..to])
        expect becomes_true(2m, () => worker.stdout() == replies or worker.exit_code() is not none)
        if replies_before_disk_full(worker.stdout(), worker.exit_code()) is some(earlier) {
          expect replies.starts_with(earlier)
          printed = earlier
          return
        }

        printed = worker.stdout()
        if worker.stdout() != replies {
          expect worker.exit_code() != 0 and replies.starts_with(worker.stdout())
          unanswered = copy busy_batch[to - 1].after
          return
        }

        answered = copy busy_batch[to - 1].after
      }

      worker.close_input()
      expect worker.wait_for_exit(2m) is not none
    })

    if each(true, false) { scenarios.power_loss() }
    survived = contents()
    if was_input_split(groups.map(((from, to)) => requests_in(busy_batch[from..to]))) {
      expect_whole_lines_kept(before, printed, survived)
    } else {
      expect survived == answered or survived == unanswered
    }

    expect_to_carry_on(survived)
  })
}

test "whatever fails while parked segments are repacked, no message is lost" with scenarios {
  with_queue("--segment-size 100 --first-delay 5m", () => {
    block_ann()
    put_all(["bo bad"])
    expect take_next() == "3.1.bo bad"
    expect keyq("fail 3.1.bo") == ""

    // Each of ann's messages shares a segment with a long one of bo's, and bo's then drain.
    long = "x".repeat(60)
    for number in 1..=4 { put_all(["bo {long}", "ann {number}"]) }
    expect keyq("skip bo 3") == ""
    for id in [4, 6, 8] {
      expect take_next() == "{id}.1.bo {long}"
      expect keyq("ack {id}.1.bo") == ""
    }

    expect take_next("--lease 20m") == "10.1.bo {long}"
    expect rows_of<Status>("status")[0].parked.segments == 5
    result = simulate(() => run_command("q ack 10.1.bo"))
    scenarios.power_loss()
    left = contents()
    all_of_ann = "!bad good 1 2 3 4, "
    expect left == all_of_ann or (result.exit_code != 0 and left == all_of_ann + long)

    // A repack that was interrupted is finished by the next change.
    _ = keyq(if left == all_of_ann { "put cy next" } else { "ack 10.1.bo" })
    expect rows_of<Status>("status")[0].parked.segments == 2
    expect contents() == all_of_ann
  })
}

test "whatever fails, init leaves a queue or can be run again" with scenarios {
  with_machine(() => {
    _ = simulate(() => run_command("q init"))
    if run_command("q status").exit_code != 0 { expect keyq("init") == "" }
    put_all(["ann one"])
    scenarios.power_loss()
    expect contents() == "one, "
  })
}

table Concurrent | arguments: Str {
  put            | "q put bo three"
  lend           | "q take"
  acknowledge    | "q ack 1.1.ann"
  reject         | "q fail 1.1.ann"
  status         | "q status"
}

test "two commands at once act as if one ran after the other" (
  first: Concurrent,
  second: Concurrent,
) with scenarios {
  with_queue("--first-delay 5m", () => {
    put_all(["ann one", "bo two", "ann three"])
    expect take_next("--lease 1h") == "1.1.ann one"
    scenarios.check_concurrent(first.arguments, second.arguments, reads: ["q status"])
  })
}

test "a batch and a command at once act as if one ran after the other" with scenarios {
  other = each(Concurrent.all)
  with_queue("--first-delay 5m", () => {
    lend_ann_and_bo()
    scenarios.check_concurrent(
      "q batch",
      other.arguments,
      reads: ["q status"],
      first_input: requests_in(busy_batch),
    )
  })
}

pub fn leave_room(bytes: Int) {
  scenarios.main_host().edit_disk(disk => disk.free_bytes = bytes)
}

test "a message that doesn't fit leaves room for the others" with scenarios {
  with_queue(() => {
    put_all(["ann one"])
    leave_room(1000)
    is_room_known = each(true, false)
    if not is_room_known { Disk.free_space.answer_next(:failed(:unsupported)) }
    result = run_command("q put bo {"x".repeat(2000)}")
    expect result.exit_code == (if is_room_known { 1 } else { 3 })
      and result.stderr.contains("full")
    expect drain() == "one, "
  })
}

test "a put or a replace that would use the reserve changes nothing, until there's room"
    with scenarios {
  with_queue(() => {
    put_all(["ann one"])
    expect take_next() == "1.1.ann one"
    wait(1m)  // A replace would end that lease.
    leave_room(100_000)

    before = all_files()
    expect_error("put ann two", 1, "the disk is too full")
    expect_error("replace ann 1 new", 1, "the disk is too full")
    expect all_files() == before

    leave_room(1_000_000)
    expect keyq("put ann two") == `{"id":2}` and keyq("replace ann 1 new") == ""
    expect drain() == "new two, "
  })
}

fn put_line(key: Str, body: Str) -> Text {
  json.object().put("op", "put").put("key", key).put("body", body).finish() + "\n"
}

pub const disk_full_line = `{"refused":"disk_full","why":"the disk is too full"}`

test "a batch stops at a put that doesn't fit, and so leaves no gap" with scenarios {
  with_queue(() => {
    leave_room(4 << 20)
    input = ["a", "x".repeat(5 << 20), "c"].map(body => put_line("ann", body)).join("")
    result = run_command("q batch", input + each("", "not a request\n"))
    expect result.exit_code == 1
    expect result.stdout == `{"ok":{"id":1}}` + "\n{disk_full_line}\n"
    expect contents() == "a, "
  })
}

test "a replace stops a batch only if lack of room is all that's wrong with it" with scenarios {
  with_queue(() => {
    block_ann()
    put_all(["bo one"])
    wait(1s)
    expect take_next() == "1.2.ann bad"
    leave_room(100_000)

    lines = [
      `{"op":"replace","key":"cy","id":1,"body":"new"}`,
      `{"op":"replace","key":"bo","id":3,"body":"new"}`,
      `{"op":"replace","key":"ann","id":2,"body":"new"}`,
      `{"op":"replace","key":"ann","id":1,"body":"new"}`,
      `{"op":"fail","receipt":"1.2.ann"}`,
      `{"op":"replace","key":"ann","id":1,"body":"new"}`,
      `{"op":"skip","key":"ann","id":1}`,
    ]

    result = run_command("q batch", lines.join("\n") + "\n")
    expect result.exit_code == 1
    expect result.stdout.lines() == [
      `{"refused":"not_blocked","why":"that key isn't blocked"}`,
      `{"refused":"not_blocked","why":"that key isn't blocked"}`,
      `{"refused":"not_first","why":"that isn't the message that blocks the key"}`,
      `{"refused":"being_retried","why":"a worker has that message now"}`,
      `{"ok":true}`,
      disk_full_line,
    ]
    expect contents() == "!bad good, one"
  })
}

test "a batch's put can use the room that its earlier lines free" with scenarios {
  with_queue(() => {
    put = put_line("ann", "x".repeat(1000))
    expect run_command("q batch", put_line("ann", "x".repeat(300_000))).exit_code == 0
    expect keyq("take").contains("1.1.ann")
    leave_room(100_000)
    expect run_command("q batch", put).exit_code == 1
    expect run_command("q batch", `{"op":"ack","receipt":"1.1.ann"}` + "\n{put}").exit_code == 0
  })
}

test "a backlog with no room to be parked holds up no other key, and is parked later"
    with scenarios {
  with_queue("--first-delay 1m", () => {
    put_all(["ann bad", "ann {"x".repeat(5000)}", "bo one"])
    expect take_next() == "1.1.ann bad"

    leave_room(1000)
    result = run_command("q fail 1.1.ann")
    expect result.exit_code == 0 and result.stderr.starts_with("keyq: warning: tidying up")
    expect take_next() == "3.1.bo one" and keyq("ack 3.1.bo") == ""

    leave_room(1_000_000)
    put_all(["ann last"])
    [status] = rows_of<Status>("status") else panic("there's one line")
    expect (status.keys, status.main.segments, status.parked.messages) == (1, 0, 3)
  })
}

test "a key that can't be parked doesn't keep another in the main log" with scenarios {
  with_queue("--segment-size 1 --first-delay 1m", () => {
    put_all(["ann bad", "ann {"x".repeat(500_000)}", "bo one"])
    expect take_next() == "1.1.ann bad"
    expect take_next() == "3.1.bo one"

    if each(true, false) {
      leave_room(400_000)
    } else {
      scenarios.main_host().edit_disk(disk => disk.denied = ["q/main-00000002"])
    }

    result = run_command("q fail 1.1.ann")
    expect result.exit_code == 0 and result.stderr.starts_with("keyq: warning: tidying up")
    expect keyq("fail 3.1.bo") == ""

    expect rows_of<Listed>("show bo")[0].segment.starts_with("parked-")
    expect read_file_bytes("q/main-00000003") is none
  })
}

pub fn kept_bodies() -> Text {
  rows_of<Skipped>("skipped").map(row => "{row.id}={row.body else "null"}").join(" ")
}

pub type Loss = deleted | damaged | cut_short

pub fn lose(path: Str, loss: Loss) {
  match loss {
    :deleted => scenarios.remove_file(path)
    :damaged => damage(path)
    :cut_short => write_file(path, "x")
  }
}

pub const long_delays = "--first-delay 1h --max-delay 8h"

pub fn retries() -> Text {
  rows_of<Blocked>("blocked").map(row => "{row.key} {row.retry.name}").join(", ")
}

// Like `keyq`, for a change that may warn of work that has to wait.
fn keyq_warned(arguments: Str) -> Text {
  result = run_command("q {arguments}")
  expect result.exit_code == 0
  expect result.stderr.lines().all(line => line.starts_with("keyq: warning: tidying up is put off"))
  copy result.stdout.trim_end()
}

// Overwrites a file with zeros, and returns what it had.
fn zero(path: Str) -> List<u8> {
  saved = read_file_bytes(path) else panic("no such file")
  write_file(path, List.filled(saved.size, u8(0)))
  saved
}

fn expect_take_to_block_ann(id: Int, fault: Str) {
  result = run_command("q take")
  expect result.exit_code == 1 and result.stderr.ends_with("keyq: no message is ready\n")
  expect rows_of<Blocked>("blocked").map(row => "{row.key} {row.id}: {row.reason}")
    == ["ann {id}: its record in main-00000001 is {fault}"]
}

test "a main segment that's damaged or missing can be restored" with scenarios {
  fault = each("damaged", "missing")
  with_queue(long_delays, () => {
    put_all(["ann one", "ann two"])
    backup = zero("q/main-00000001")
    if fault == "missing" { scenarios.remove_file("q/main-00000001") }
    expect_take_to_block_ann(1, fault)
    _ = keyq_warned("put bo three")

    write_file("q/main-00000001", backup)
    expect keyq("retry ann") == `{"retried":1}`
    expect contents() == "!one two, three"
    expect take_next() == "1.2.ann one"
  })
}

test "a damaged segment that's never restored goes with its last message" with scenarios {
  with_queue(long_delays, () => {
    put_all(["ann one", "ann two"])
    _ = zero("q/main-00000001")
    expect_take_to_block_ann(1, "damaged")
    _ = keyq_warned("put bo three")
    expect keyq_warned("take").contains("3.1.bo") and keyq_warned("ack 3.1.bo") == ""

    expect keyq_warned("replace ann 1 uno") == ""
    expect keyq_warned("take").ends_with(`"id":1,"attempt":2,"body":"uno"}`)
    expect keyq("ack 1.2.ann") == ""
    expect_take_to_block_ann(2, "damaged")
    expect keyq("skip --discard ann 2") == ""
    [status] = rows_of<Status>("status") else panic("there's one line")
    expect [status.main, status.parked, status.skipped].all(usage => usage == no_usage)
  })
}

// Each aN has message 2N + 1, which shares a parked segment with bN's long one.
fn with_ten_pairs_blocked(scene: fn()) {
  with_queue("{long_delays} --segment-size 1000", () => {
    for n in 0..10 { put_all(["a{n} one", "b{n} {"x".repeat(900)}"]) }
    for _ in 0..20 { expect keyq("fail {take_next().cut(' ').0}") == "" }
    scene()
  })
}

test "a damaged parked segment can be restored after a repack was due" with scenarios {
  with_ten_pairs_blocked(() => {
    path = "q/{rows_of<Listed>("show a0")[0].segment}"
    backup = zero(path)
    for n in 0..10 { _ = keyq_warned("skip --discard b{n} {2 * n + 2}") }

    write_file(path, backup)
    expect keyq("retry a0") == `{"retried":1}`
    expect take_next() == "1.2.a0 one"
  })
}

test "a damaged skipped segment can be restored after a repack" with scenarios {
  with_ten_pairs_blocked(() => {
    for n in 0..10 {
      expect keyq("skip a{n} {2 * n + 1}") == "" and keyq("skip b{n} {2 * n + 2}") == ""
    }

    path = "q/{io.list_names("q").filter(name => name.starts_with("skipped-"))[0]}"
    backup = zero(path)
    for n in 0..10 { expect keyq("discard b{n} {2 * n + 2}") == "" }

    write_file(path, backup)
    put_all(["cy x"])
    expect rows_of<Skipped>("skipped").count(row => row.body == "one") == 10
  })
}

// A put that's waiting for the lock.
data Waiter { process: HostProcess, fate: Fate }

type Fate = served | killed | suspended

// Starts a put whose body is this number, as a command or in a batch.
fn start_put(number: Int, is_batch: Bool) -> HostProcess {
  if not is_batch { return start_command("q put ann {number}") }
  start_command("q batch", piped_input: put_line("ann", "{number}").bytes)
}

test "however they wait, commands and batches are served in the order that they came" (seed: u32)
    with scenarios {
  set_time_limit(120s)
  with_queue(() => {
    var rng = random.new(seed), waiters = List<Waiter>()
    held = io.lock("q/") catch e { panic("{e}") }
    for number in 0..10 {
      process = start_put(number, is_batch: rng.below(2) == 0)
      waiters.push(Waiter {
        process,
        fate: [Fate.served, :served, :killed, :suspended][rng.below(4)],
      })

      wait(50ms + 1ms * rng.below(500))
    }

    for waiter in waiters {
      expect waiter.process.exit_code() is none
      if waiter.fate is not :served {
        waiter.process.signal(if waiter.fate is :killed { :kill } else { :stop })
      }
    }

    _ = take held
    var expected = List<Text?>()
    for fate in [Fate.served, :suspended] {
      deadline = Clock.now() + 3s
      for number, waiter in waiters {
        if waiter.fate != fate { continue }
        if fate is :suspended { waiter.process.signal(:cont) }
        expect waiter.process.wait_for_exit(deadline - Clock.now()) == 0
        expected.push("{number}")
      }
    }

    expect rows_of<Listed>("show ann").map(row => row.body) == expected
  })
}
