// The helpers for the tests in scenes/, which run the real main on a simulated machine.
import codec
import json
import random
import sim
import server/scenarios {
  CommandResult, HostProcess, becomes_true, read_file_bytes, run_command, start_command, wait,
  write_file,
}
import ./records
import ./reports { Blocked, Listed, Skipped, Status, Usage }

// Runs a scene on a machine with an empty disk.
pub fn with_machine(scene: fn()) { scenarios.run(main, autostart: false, () => scene()) }

// Runs a scene in which the folder q has an empty queue.
pub fn with_queue(options: Str = "", scene: fn()) {
  with_machine(() => {
    expect keyq("init {options}") == ""
    scene()
  })
}

// Runs a command that has to succeed, and returns what it prints.
pub fn keyq(arguments: Str) -> Text {
  result = run_command("q {arguments}")
  expect result.exit_code == 0 and result.stderr == ""
  copy result.stdout.trim_end()
}

pub fn expect_error(arguments: Str, exit_code: Int, message: Str) {
  expect run_command("q {arguments}") == CommandResult { exit_code, stderr: "keyq: {message}\n" }
}

// Takes a message, and returns its receipt and its body.
pub fn take_next(options: Str = "") -> Text {
  delivery = json.try_decode<requests.Delivery>(keyq("take {options}")) else panic("not JSON")
  "{delivery.receipt} {delivery.body}"
}

pub fn put_all(messages: [Str]) {
  for message in messages { _ = keyq("put {message}") }
}

pub fn expect_nothing_ready() { expect_error("take", 1, "no message is ready") }

pub const stale = "that delivery is over, or never happened"

pub fn all_files() -> Map<Text, List<u8>> {
  scenarios.main_host().edit_disk(disk => copy disk.files)
}

// Changes the first byte of a file.
pub fn damage(path: Str) {
  var contents = read_file_bytes(path) else panic("no such file")
  contents[0] ^= 1
  write_file(path, contents)
}

test "a damaged message is never offered, and holds up only its own key" with scenarios {
  with_queue(() => {
    put_all(["ann one", "ann two", "bo three"])
    damage("q/main-00000001")
    warning = "keyq: warning: tidying up is put off: the key of message 1 "
      + "can't be parked: a record in main-00000001 is damaged\n"
    delivery = `{"receipt":"3.1.bo","key":"bo","id":3,"attempt":1,"body":"three"}`
    expect run_command("q take") == CommandResult { stdout: "{delivery}\n", stderr: warning }
    wait(10s)
    expect run_command("q take")
      == CommandResult { exit_code: 1, stderr: "{warning}keyq: no message is ready\n" }
  })
}

test "a parked segment that can't be read holds up only the keys that are in it" with scenarios {
  with_queue(() => {
    block_ann()
    put_all(["bo fine"])
    scenarios.main_host().edit_disk(disk => disk.denied = ["q/parked-00000002"])
    wait(1s)
    expect take_next() == "3.1.bo fine"
    expect rows_of<Blocked>("blocked")[0].reason.starts_with("its record can't be read")

    scenarios.main_host().edit_disk(disk => disk.denied = [])
    wait(2s)
    expect take_next() == "1.3.ann bad"
  })
}

// As an operator might, to make room on a full disk.
fn while_moved_away(path: Str, scene: fn()) {
  saved = read_file_bytes(path) else panic("no such file")
  scenarios.remove_file(path)
  scene()
  write_file(path, saved)
}

test "a segment that's moved away and back has lost no message" with scenarios {
  with_queue(() => {
    put_all(["ann one", "bo two"])
    while_moved_away("q/main-00000001", () => { expect run_command("q take").exit_code == 1 })

    expect drain() == "one, two"
  })
}

test "a message that's put while the newest segment is away is kept when it's back" with scenarios {
  with_queue(() => {
    put_all(["ann one"])
    while_moved_away("q/main-00000001", () => put_all(["bo two"]))
    expect drain() == "one, two"
  })
}

test "an open batch commits nothing while the journal is away" with scenarios {
  with_queue(() => {
    worker = start_command("q batch")
    worker.type_text(`{"op":"put","key":"ann","body":"one"}` + "\n")
    expect becomes_true(1s, () => worker.stdout() != "")

    while_moved_away("q/journal-00000001", () => {
      worker.type_text(`{"op":"put","key":"bo","body":"two"}` + "\n")
      worker.close_input()
      expect worker.wait_for_exit(1s) == 3
    })

    expect drain() == "one, "
  })
}

// Blocks ann at the first of her two messages.
pub fn block_ann() {
  put_all(["ann bad", "ann good"])
  expect take_next() == "1.1.ann bad"
  expect keyq("fail 1.1.ann --reason 'no such city'") == ""
}

pub fn rows_of<T: json.Json + Owned>(arguments: Str) -> List<T> {
  keyq(arguments).lines().map(line => json.try_decode<T>(line) else panic("not JSON"))
}

pub const no_usage = Usage { messages: 0, segments: 0, bytes: 0 }

// Each key's bodies in order, after a ! if it's blocked.
pub fn contents() -> Text {
  blocked = rows_of<Blocked>("blocked")
  ["ann", "bo"]
    .map(key => {
      mark = if blocked.any(row => row.key == key) { "!" } else { "" }
      mark + rows_of<Listed>("show {key}").map(row => row.body else "damaged").join(" ")
    })
    .join(", ")
}

// Takes and acknowledges every message, and returns their bodies as `contents` would list them.
fn drain() -> Text {
  wait(1h)
  var bodies = Map.of_pairs([("ann", List<Text>()), ("bo", List<Text>())])
  while json.try_decode<requests.Delivery>(run_command("q take").stdout) is some(delivery) {
    bodies[delivery.key].push(delivery.body)
    expect keyq("ack {delivery.receipt}") == ""
  }

  bodies.values().map(list => list.join(" ")).join(", ")
}

// What's added next doesn't rest on anything that a failure left unsaved.
fn expect_to_carry_on(survived: Str) {
  put_all(["bo last"])
  scenarios.power_loss()
  expect drain() == "{survived.replace("!", "")} last"
}

// Each starts from "!bad good, one two", where a worker has bo's first message.
table Interrupted | arguments: Str      | after: Str {
  put_new         | "put bo three"      | "!bad good, one two three"
  put_parked      | "put ann more"      | "!bad good more, one two"
  acknowledge     | "ack 3.1.bo"        | "!bad good, two"
  reject          | "fail 3.1.bo"       | "!bad good, !one two"
  lend            | "take"              | "!bad good, !one two"
  skip            | "skip ann 1"        | "good, one two"
  replace         | "replace ann 1 new" | "!new good, one two"
}

test "whatever fails, a command is done or not done, and no message is lost" with scenarios {
  set_time_limit(120s)
  command = each(Interrupted.all)
  with_queue("--segment-size 60", () => {
    block_ann()
    put_all(["bo one", "bo two"])
    expect take_next("--lease 20m") == "3.1.bo one"
    if command is :lend { wait(21m) }  // The take then ends bo's lease, and parks its messages.
    before = contents()

    // A date that jumps back would rightly leave that lease running.
    result = simulate(except: [:clock_jump], () => run_command("q {command.arguments}"))
    if each(true, false) { scenarios.power_loss() }
    survived = contents()
    expect survived == command.after or (result.exit_code != 0 and survived == before)

    // The reports look the same whether or not that lease was really ended.
    if command is :lend and result.exit_code == 0 { expect_error("ack 3.1.bo", 1, stale) }
    expect_to_carry_on(survived)
  })
}

// Starts from "bad good, one two", where workers have each key's first message.
fn lend_ann_and_bo() {
  put_all(["ann bad", "ann good", "bo one", "bo two"])
  expect take_next("--lease 20m") == "1.1.ann bad"
  expect take_next("--lease 20m") == "3.1.bo one"
}

// A line of a batch, its reply, and the `contents` that it leaves.
data Exchange { request: Text, reply: Text = `{"ok":true}`, after: Text }

const busy_batch: List<Exchange> = [
  Exchange { request: `{"op":"fail","receipt":"3.1.bo"}`, after: "bad good, !one two" },
  Exchange {
    request: `{"op":"put","key":"bo","body":"three"}`,
    reply: `{"ok":{"id":5}}`,
    after: "bad good, !one two three",
  },
  Exchange {
    request: `{"op":"replace","key":"bo","id":3,"body":"new"}`,
    after: "bad good, !new two three",
  },
  Exchange {
    request: `{"op":"take"}`,
    reply: `{"ok":{"receipt":"3.2.bo","key":"bo","id":3,"attempt":2,"body":"new"}}`,
    after: "bad good, !new two three",
  },
  Exchange { request: `{"op":"ack","receipt":"3.2.bo"}`, after: "bad good, two three" },
  Exchange { request: `{"op":"fail","receipt":"1.1.ann"}`, after: "!bad good, two three" },
]

fn requests_in(exchanges: [Exchange]) -> Text { exchanges.map(it => "{it.request}\n").join("") }

fn replies_in(exchanges: [Exchange]) -> Text { exchanges.map(it => "{it.reply}\n").join("") }

test "whatever fails, a batch's commit is made whole or not at all, and kept once it's answered"
    with scenarios {
  set_time_limit(120s)

  // A date that jumps forward would rightly end the leases.
  check_busy_batch(input => simulate(except: [:clock_jump], () => run_command("q batch", input)))
}

test "a batch whose input trickles in keeps the lines that it answered before a kill"
    with scenarios {
  faults = "short_reads(stdin, 1), crash(Stdin.read_into, 34)"
  check_busy_batch(input => simulate(replay: faults, () => run_command("q batch", input)))
}

// Whether the batch read anything but these pieces, each in one go.
fn was_input_split(pieces: [Text]) -> Bool {
  Stdin.read_into.calls.any(call => {
    call.result is some(:ok(size)) and not pieces.any(piece => piece.size == size)
  })
}

// Lines that arrive apart needn't share a commit, but none that was answered is undone.
fn expect_whole_lines_kept(before: Text, printed: Str, survived: Text) {
  states = [before] + busy_batch.map(exchange => copy exchange.after)
  expect states[printed.lines().size..].has(survived)
}

// What a batch printed before it was stopped for lack of room, or none if it wasn't.
fn replies_before_disk_full(stdout: Str, exit_code: Int?) -> Text? {
  earlier = try stdout.strip_suffix("{disk_full_line}\n")
  expect exit_code == 1 and Disk.free_space.calls.any(call => call.result == :ok(0))
  copy earlier
}

fn check_busy_batch(run_batch: fn([u8]) -> CommandResult) {
  with_queue("--segment-size 60 --first-delay 5m", () => {
    lend_ann_and_bo()
    before = contents()
    input = requests_in(busy_batch)
    result = run_batch(input)
    if each(true, false) { scenarios.power_loss() }

    replies = replies_in(busy_batch)
    printed = replies_before_disk_full(result.stdout, result.exit_code) else result.stdout
    expect result.stdout == replies or (result.exit_code != 0 and replies.starts_with(printed))

    survived = contents()
    if was_input_split([input]) {
      expect_whole_lines_kept(before, printed, survived)
    } else {
      expect survived == busy_batch.last()?.after or (result.stdout == "" and survived == before)
    }

    expect_to_carry_on(survived)
  })
}

// The batch keeps the queue in memory between commits, and goes on if only its tidying failed.
test "whatever fails, an open batch keeps each commit that it has answered" with scenarios {
  set_time_limit(120s)
  with_queue("--segment-size 60 --first-delay 5m", () => {
    lend_ann_and_bo()
    before = contents()
    groups = [(0, 2), (2, 5), (5, 6)]
    var answered = copy before, unanswered: Text? = none, printed = ""

    simulate(except: [:clock_jump], () => {
      worker = start_command("q batch")
      for (from, to) in groups {
        worker.type_text(requests_in(busy_batch[from..to]))
        replies = replies_in(busy_batch[..to])
        expect becomes_true(2m, () => worker.stdout() == replies or worker.exit_code() is not none)
        if replies_before_disk_full(worker.stdout(), worker.exit_code()) is some(earlier) {
          expect replies.starts_with(earlier)
          printed = earlier
          return
        }

        printed = worker.stdout()
        if worker.stdout() != replies {
          expect worker.exit_code() != 0 and replies.starts_with(worker.stdout())
          unanswered = copy busy_batch[to - 1].after
          return
        }

        answered = copy busy_batch[to - 1].after
      }

      worker.close_input()
      expect worker.wait_for_exit(2m) is not none
    })

    if each(true, false) { scenarios.power_loss() }
    survived = contents()
    if was_input_split(groups.map(((from, to)) => requests_in(busy_batch[from..to]))) {
      expect_whole_lines_kept(before, printed, survived)
    } else {
      expect survived == answered or survived == unanswered
    }

    expect_to_carry_on(survived)
  })
}

test "whatever fails while parked segments are repacked, no message is lost" with scenarios {
  with_queue("--segment-size 100 --first-delay 5m", () => {
    block_ann()
    put_all(["bo bad"])
    expect take_next() == "3.1.bo bad"
    expect keyq("fail 3.1.bo") == ""

    // Each of ann's messages shares a segment with a long one of bo's, and bo's then drain.
    long = "x".repeat(60)
    for number in 1..=4 { put_all(["bo {long}", "ann {number}"]) }
    expect keyq("skip bo 3") == ""
    for id in [4, 6, 8] {
      expect take_next() == "{id}.1.bo {long}"
      expect keyq("ack {id}.1.bo") == ""
    }

    expect take_next("--lease 20m") == "10.1.bo {long}"
    expect rows_of<Status>("status")[0].parked.segments == 5
    result = simulate(() => run_command("q ack 10.1.bo"))
    scenarios.power_loss()
    left = contents()
    all_of_ann = "!bad good 1 2 3 4, "
    expect left == all_of_ann or (result.exit_code != 0 and left == all_of_ann + long)

    // A repack that was interrupted is finished by the next change.
    _ = keyq(if left == all_of_ann { "put cy next" } else { "ack 10.1.bo" })
    expect rows_of<Status>("status")[0].parked.segments == 2
    expect contents() == all_of_ann
  })
}

test "whatever fails, init leaves a queue or can be run again" with scenarios {
  with_machine(() => {
    _ = simulate(() => run_command("q init"))
    if run_command("q status").exit_code != 0 { expect keyq("init") == "" }
    put_all(["ann one"])
    scenarios.power_loss()
    expect contents() == "one, "
  })
}

table Concurrent | arguments: Str {
  put            | "q put bo three"
  lend           | "q take"
  acknowledge    | "q ack 1.1.ann"
  reject         | "q fail 1.1.ann"
  status         | "q status"
}

test "two commands at once act as if one ran after the other" (
  first: Concurrent,
  second: Concurrent,
) with scenarios {
  with_queue("--first-delay 5m", () => {
    put_all(["ann one", "bo two", "ann three"])
    expect take_next("--lease 1h") == "1.1.ann one"
    scenarios.check_concurrent(first.arguments, second.arguments, reads: ["q status"])
  })
}

test "a batch and a command at once act as if one ran after the other" with scenarios {
  other = each(Concurrent.all)
  with_queue("--first-delay 5m", () => {
    lend_ann_and_bo()
    scenarios.check_concurrent(
      "q batch",
      other.arguments,
      reads: ["q status"],
      first_input: requests_in(busy_batch),
    )
  })
}

fn leave_room(bytes: Int) {
  scenarios.main_host().edit_disk(disk => disk.free_bytes = bytes)
}

test "a message that doesn't fit leaves room for the others" with scenarios {
  with_queue(() => {
    put_all(["ann one"])
    leave_room(1000)
    is_room_known = each(true, false)
    if not is_room_known { Disk.free_space.answer_next(:failed(:unsupported)) }
    result = run_command("q put bo {"x".repeat(2000)}")
    expect result.exit_code == (if is_room_known { 1 } else { 3 })
      and result.stderr.contains("full")
    expect drain() == "one, "
  })
}

test "a put or a replace that would use the reserve changes nothing, until there's room"
    with scenarios {
  with_queue(() => {
    put_all(["ann one"])
    expect take_next() == "1.1.ann one"
    wait(1m)  // A replace would end that lease.
    leave_room(100_000)

    before = all_files()
    expect_error("put ann two", 1, "the disk is too full")
    expect_error("replace ann 1 new", 1, "the disk is too full")
    expect all_files() == before

    leave_room(1_000_000)
    expect keyq("put ann two") == `{"id":2}` and keyq("replace ann 1 new") == ""
    expect drain() == "new two, "
  })
}

fn put_line(key: Str, body: Str) -> Text {
  json.object().put("op", "put").put("key", key).put("body", body).finish() + "\n"
}

const disk_full_line = `{"refused":"disk_full","why":"the disk is too full"}`

test "a batch stops at a put that doesn't fit, and so leaves no gap" with scenarios {
  with_queue(() => {
    leave_room(4 << 20)
    input = ["a", "x".repeat(5 << 20), "c"].map(body => put_line("ann", body)).join("")
    result = run_command("q batch", input + each("", "not a request\n"))
    expect result.exit_code == 1
    expect result.stdout == `{"ok":{"id":1}}` + "\n{disk_full_line}\n"
    expect contents() == "a, "
  })
}

test "a replace stops a batch only if lack of room is all that's wrong with it" with scenarios {
  with_queue(() => {
    block_ann()
    put_all(["bo one"])
    wait(1s)
    expect take_next() == "1.2.ann bad"
    leave_room(100_000)

    lines = [
      `{"op":"replace","key":"cy","id":1,"body":"new"}`,
      `{"op":"replace","key":"bo","id":3,"body":"new"}`,
      `{"op":"replace","key":"ann","id":2,"body":"new"}`,
      `{"op":"replace","key":"ann","id":1,"body":"new"}`,
      `{"op":"fail","receipt":"1.2.ann"}`,
      `{"op":"replace","key":"ann","id":1,"body":"new"}`,
      `{"op":"skip","key":"ann","id":1}`,
    ]

    result = run_command("q batch", lines.join("\n") + "\n")
    expect result.exit_code == 1
    expect result.stdout.lines() == [
      `{"refused":"not_blocked","why":"that key isn't blocked"}`,
      `{"refused":"not_blocked","why":"that key isn't blocked"}`,
      `{"refused":"not_first","why":"that isn't the message that blocks the key"}`,
      `{"refused":"being_retried","why":"a worker has that message now"}`,
      `{"ok":true}`,
      disk_full_line,
    ]
    expect contents() == "!bad good, one"
  })
}

test "a batch's put can use the room that its earlier lines free" with scenarios {
  with_queue(() => {
    put = put_line("ann", "x".repeat(1000))
    expect run_command("q batch", put_line("ann", "x".repeat(300_000))).exit_code == 0
    expect keyq("take").contains("1.1.ann")
    leave_room(100_000)
    expect run_command("q batch", put).exit_code == 1
    expect run_command("q batch", `{"op":"ack","receipt":"1.1.ann"}` + "\n{put}").exit_code == 0
  })
}

test "a backlog with no room to be parked holds up no other key, and is parked later"
    with scenarios {
  with_queue("--first-delay 1m", () => {
    put_all(["ann bad", "ann {"x".repeat(5000)}", "bo one"])
    expect take_next() == "1.1.ann bad"

    leave_room(1000)
    result = run_command("q fail 1.1.ann")
    expect result.exit_code == 0 and result.stderr.starts_with("keyq: warning: tidying up")
    expect take_next() == "3.1.bo one" and keyq("ack 3.1.bo") == ""

    leave_room(1_000_000)
    put_all(["ann last"])
    [status] = rows_of<Status>("status") else panic("there's one line")
    expect (status.keys, status.main.segments, status.parked.messages) == (1, 0, 3)
  })
}

test "a key that can't be parked doesn't keep another in the main log" with scenarios {
  with_queue("--segment-size 1 --first-delay 1m", () => {
    put_all(["ann bad", "ann {"x".repeat(500_000)}", "bo one"])
    expect take_next() == "1.1.ann bad"
    expect take_next() == "3.1.bo one"

    if each(true, false) {
      leave_room(400_000)
    } else {
      scenarios.main_host().edit_disk(disk => disk.denied = ["q/main-00000002"])
    }

    result = run_command("q fail 1.1.ann")
    expect result.exit_code == 0 and result.stderr.starts_with("keyq: warning: tidying up")
    expect keyq("fail 3.1.bo") == ""

    expect rows_of<Listed>("show bo")[0].segment.starts_with("parked-")
    expect read_file_bytes("q/main-00000003") is none
  })
}

const hour_delays = "--first-delay 1h --max-delay 1h"

fn take_fail_skip(key: Str, id: Int) {
  expect take_next().starts_with("{id}.1.{key} ")
  expect keyq("fail {id}.1.{key} --reason bad") == ""
  expect keyq("skip {key} {id}") == ""
}

// Runs a scene in which ann's message 1 is kept, and her 2 and bo's 3 are unfinished.
fn with_one_kept(scene: fn()) {
  with_queue(hour_delays, () => {
    put_all(["ann a", "ann b", "bo c"])
    take_fail_skip("ann", 1)
    scene()
  })
}

const kept_segment = "q/skipped-00000003"

fn kept_bodies() -> Text {
  rows_of<Skipped>("skipped").map(row => "{row.id}={row.body else "null"}").join(" ")
}

test "a skip keeps the latest body, unless it's told to discard it" with scenarios {
  with_queue(() => {
    (option, expected) = each(("", "1=mended"), ("--discard", ""))
    block_ann()
    expect keyq("replace ann 1 mended") == "" and keyq("skip ann 1 {option}") == ""
    expect kept_bodies() == expected and contents() == "good, "
  })
}

type Loss = deleted | damaged | cut_short

fn lose(path: Str, loss: Loss) {
  match loss {
    :deleted => scenarios.remove_file(path)
    :damaged => damage(path)
    :cut_short => write_file(path, "x")
  }
}

test "a kept message whose segment is lost loses only its body" with scenarios {
  with_one_kept(() => {
    lose(kept_segment, each(Loss.all))
    take_fail_skip("ann", 2)
    expect kept_bodies() == "1=null 2=b"
    expect_error("requeue ann 1", 1, "that message's body is lost")
    expect keyq("requeue ann 1 --body z") == `{"id":4}`
    expect contents() == "z, c"
  })
}

test "a message whose body is already lost is kept with a null one" with scenarios {
  with_queue(() => {
    block_ann()
    lose("q/parked-00000002", each(Loss.all))
    expect keyq("skip ann 1") == ""
    [row] = rows_of<Skipped>("skipped") else panic("one is kept")
    times = "\"put_at\":{json.encode(row.put_at)},\"skipped_at\":{json.encode(row.skipped_at)}"
    expect keyq("skipped")
      == `{"key":"ann","id":1,"original_id":1,`
        + times
        + `,"failures":1,"reason":"no such city","body":null}`
    expect rows_of<Status>("status")[0].skipped == Usage { ..no_usage, messages: 1 }
  })
}

test "a message that can't be read is skipped only with --discard" with scenarios {
  with_queue(() => {
    block_ann()
    expect contents() == "!bad good, "
    scenarios.main_host().edit_disk(disk => disk.denied = ["q/parked-00000002"])
    before = all_files()
    expect run_command("q skip ann 1").exit_code == 3
    expect run_command("q batch", `{"op":"skip","key":"ann","id":1}`).exit_code == 3
    expect all_files() == before
    expect_error("skip ann 2", 1, "that isn't the message that blocks the key")
    expect keyq("skip ann 1 --discard") == ""
  })
}

// The last build that kept nothing wrote these. It skipped ann's message 1, and lent her 2.
const older_queue: List<(Text, Text)> = [
  ("head", "hDYE50iHq/z6ARg7G8pzF5cYszeUJxE="),
  (
    "journal-00000001",
    "hg4TTRdiTu6BaMaT14OHSqhT1qUbAKST1hsApJPWGwAAAAEAYIV/EKcpcjE409bbAODgYBsAAAABAADD"
      + "nPBDYW5uEh4IqWVgh2QGw5zwQ2FubhIeKK9lYIdkBsOc8EJibxEeirNlYIdkBsIECENhbm4eQnsvYodk"
      + "BsPyT4PYXY1keaABAUNhbm4e8LtlYIdkBkNiYWTBwW1DYW5uwqk6Q2FubgHCBAhDYW5uHqtq+TaIZAY=",
  ),
  ("main-00000001", "g9hdeaDfogFDYW5uQWG3UCVzg9hdeaDfogJDYW5uQWIb1nDYg9hdeaDfogNCYm9BY06N650="),
  ("parked-00000002", "g9hdeaDfogFDYW5uQWG3UCVzg9hdeaDfogJDYW5uQWIb1nDY"),
]

fn write_queue(files: [(Text, Text)]) {
  for (name, text) in files {
    write_file("q/{name}", codec.from_base64(text) else panic("not base64"))
  }
}

test "a queue from before messages were kept opens with none" with scenarios {
  with_machine(() => {
    write_queue(older_queue)
    expect keyq("skipped") == ""
    expect keyq("fail 2.1.ann") == "" and keyq("skip ann 2") == ""
    expect kept_bodies() == "2=b"
    expect take_next() == "3.1.bo c"
  })
}

const not_skipped = "no such message is kept"

test "dead workers' messages are kept, and are purged by the time of their skip" with scenarios {
  with_queue(hour_delays, () => {
    put_all(["ann a", "bo b", "cy c"])
    for _ in 0..3 { _ = take_next("--lease 100ms") }
    wait(1s)
    expect keyq("skip ann 1") == ""
    wait(2h)
    expect keyq("skip bo 2") == "" and keyq("skip cy 3 --discard") == ""
    expect rows_of<Skipped>("skipped").map(row => "{row.id} {row.failures} {row.reason}")
      == ["1 1 the lease ran out", "2 1 the lease ran out"]

    for option in ["", "--older-than=-1s"] { expect run_command("q purge {option}").exit_code == 2 }
    for line in [`{"op":"purge"}`, `{"op":"purge","older_than":-1}`] {
      expect run_command("q batch", line).exit_code == 2
    }

    expect keyq("purge --older-than 1h") == `{"discarded":1}`
    expect_error("discard ann 2", 1, not_skipped)
    expect kept_bodies() == "2=b"

    lines = [`{"op":"discard","key":"bo","id":2}`, `{"op":"purge","older_than":0}`]
    expect run_command("q batch", lines.join("\n")).stdout.lines()
      == [`{"ok":true}`, `{"ok":{"discarded":0}}`]
  })
}

test "a kept message outlives the others' segments, and is requeued once" with scenarios {
  with_one_kept(() => {
    [row] = rows_of<Skipped>("skipped") else panic("one is kept")
    expect row
      == Skipped { ..row, key: "ann", id: 1, original_id: 1, failures: 1, reason: "bad", body: "a" }
    expect drain() == "b, c"

    [status] = rows_of<Status>("status") else panic("there's one line")
    expect (status.keys, status.main, status.parked) == (0, no_usage, no_usage)
    expect status.skipped == Usage { messages: 1, segments: 1, bytes: 18 }
    expect io.list_names("q") == ["head", "journal-00000001", "skipped-00000003"]

    expect keyq("requeue ann 1") == `{"id":4}`
    expect_error("requeue ann 1", 1, not_skipped)
    expect keyq("take")
      == `{"receipt":"4.1.ann","key":"ann","id":4,"original_id":1,"attempt":1,"body":"a"}`
    expect rows_of<Status>("status")[0].skipped == no_usage
  })
}

test "a requeued message waits behind its key's unfinished ones" with scenarios {
  with_one_kept(() => {
    expect keyq("take") == `{"receipt":"2.1.ann","key":"ann","id":2,"attempt":1,"body":"b"}`
    expect keyq("requeue ann 1 --body fixed") == `{"id":4}`
    shown = keyq("show ann")
    expect shown.lines()[0].starts_with(`{"id":2,"put_at":`)
    expect shown.lines()[1].starts_with(`{"id":4,"original_id":1,"put_at":`)
    expect shown.count(`"segment":"parked-`) == 2

    expect take_next() == "3.1.bo c"
    expect_nothing_ready()
    expect keyq("ack 2.1.ann") == ""
    expect take_next() == "4.1.ann fixed"
  })
}

test "a key's kept messages are listed and requeued in their original order" with scenarios {
  with_one_kept(() => {
    not_earliest = "that key has an earlier skipped message"
    take_fail_skip("ann", 2)
    expect_error("requeue ann 2", 1, not_earliest)
    expect keyq("requeue ann 1") == `{"id":4}`
    expect take_next() == "3.1.bo c" and keyq("ack 3.1.bo") == ""
    take_fail_skip("ann", 4)

    expect rows_of<Skipped>("skipped").map(row => (row.id, row.original_id)) == [(4, 1), (2, 2)]
    expect rows_of<Skipped>("skipped --after 1").map(row => row.id) == [2]
    expect rows_of<Skipped>("skipped --limit 1").map(row => row.id) == [4]
    expect keyq("skipped --key bo") == ""

    expect_error("requeue ann 2", 1, not_earliest)
    expect_error("requeue ann 1", 1, not_skipped)
    expect_error("discard bo 2", 1, not_skipped)
    lines = [`{"op":"requeue","key":"ann","id":4}`, `{"op":"requeue","key":"ann","id":2,"body":""}`]
    expect run_command("q batch", lines.join("\n")).stdout.lines()
      == [`{"ok":{"id":5}}`, `{"ok":{"id":6}}`]
    expect keyq("take").ends_with(`"id":5,"original_id":1,"attempt":1,"body":"a"}`)
    expect keyq("ack 5.1.ann") == ""
    expect keyq("take").ends_with(`"id":6,"original_id":2,"attempt":1,"body":""}`)

    expect keyq("fail 6.1.ann") == "" and keyq("replace ann 6 new") == ""
    expect keyq("take").ends_with(`"id":6,"original_id":2,"attempt":2,"body":"new"}`)
  })
}

test "the commands for kept messages end no lease" with scenarios {
  with_one_kept(() => {
    expect take_next() == "2.1.ann b"
    wait(1m)
    _ = keyq(each("skipped", "requeue ann 1", "discard ann 1", "purge --older-than 0s"))
    expect keyq("ack 2.1.ann") == ""
  })
}

fn everything() -> Text { "{contents()}; {kept_bodies()}" }

// Each starts from "!b, ; 1=a 3=c".
table Keeping    | arguments: Str            | after: Str {
  keep           | "skip ann 2"              | ", ; 1=a 2=b 3=c"
  drop           | "skip ann 2 --discard"    | ", ; 1=a 3=c"
  requeue_parked | "requeue ann 1"           | "!b a, ; 3=c"
  requeue_main   | "requeue bo 3 --body new" | "!b, new; 1=a"
  discard        | "discard ann 1"           | "!b, ; 3=c"
  purge          | "purge --older-than 0s"   | "!b, ; "
}

fn with_two_kept(scene: fn()) {
  with_one_kept(() => {
    expect take_next() == "2.1.ann b" and keyq("fail 2.1.ann") == ""
    take_fail_skip("bo", 3)
    scene()
  })
}

test "whatever fails, a message is never both kept and unfinished, or neither" with scenarios {
  set_time_limit(120s)
  command = each(Keeping.all)
  with_two_kept(() => {
    result = simulate(() => run_command("q {command.arguments}"))
    if each(true, false) { scenarios.power_loss() }
    survived = everything()
    expect survived == command.after or (result.exit_code != 0 and survived == "!b, ; 1=a 3=c")

    // An operator who doesn't know whether it was done can just run it again.
    _ = run_command("q {command.arguments}")
    scenarios.power_loss()
    expect everything() == command.after
  })
}

test "whatever fails while kept messages are repacked, none loses its body" with scenarios {
  with_queue("--segment-size 200", () => {
    // Each of ann's messages shares a segment with a long one of bo's.
    for id in 1..=10 {
      (key, body) = if id % 2 == 1 { ("ann", "{id}") } else { ("bo", "x".repeat(150)) }
      put_all(["{key} {body}"])
      take_fail_skip(key, id)
    }

    for id in [2, 4, 6] { expect keyq("discard bo {id}") == "" }
    before = rows_of<Status>("status")[0].skipped
    expect before.segments == 5
    result = simulate(() => run_command("q discard bo 8"))
    scenarios.power_loss()
    is_done = not kept_bodies().contains("8=")
    expect is_done or result.exit_code != 0

    // A repack that couldn't read a segment may have freed enough without it.
    live = 5 * records.encode(1, "ann", "1").size + records.encode(10, "bo", "x".repeat(150)).size
    has_passed_over = live < rows_of<Status>("status")[0].skipped.bytes < before.bytes
    expect sim.had_generated_fault() or not has_passed_over

    // One that was interrupted is finished by the next change.
    _ = keyq(if is_done { "put cy next" } else { "discard bo 8" })
    usage = rows_of<Status>("status")[0].skipped
    expect (has_passed_over or usage.segments == 2) and usage.bytes <= 2 * live + 2 * 200
    expect kept_bodies() == "1=1 3=3 5=5 7=7 9=9 10={"x".repeat(150)}"
  })
}

test "two operators at once act as if one ran after the other" with scenarios {
  other = each(Keeping.all)
  with_two_kept(() => {
    scenarios.check_concurrent("q requeue ann 1", "q {other.arguments}", reads: ["q status"])
  })
}

test "a plain skip or a requeue with no room stops a batch, and the rest need none" with scenarios {
  with_two_kept(() => {
    leave_room(100_000)
    lines = [
      `{"op":"skip","key":"bo","id":3}`,
      each(
        `{"op":"skip","key":"ann","id":2,"discard":false}`,
        `{"op":"requeue","key":"bo","id":3}`,
      ),
      `{"op":"purge","older_than":0}`,
    ]

    result = run_command("q batch", lines.join("\n") + "\n")
    expect result.exit_code == 1
    expect result.stdout.lines()
      == [`{"refused":"not_blocked","why":"that key isn't blocked"}`, disk_full_line]
    expect everything() == "!b, ; 1=a 3=c"

    for command in [Keeping.drop, :discard, :purge] { _ = keyq(command.arguments) }
    expect everything() == ", ; "
  })
}

test "only the commands that need a kept body read it" with scenarios {
  with_two_kept(() => {
    scenarios.main_host().edit_disk(disk => disk.denied = [kept_segment])
    for arguments in ["skipped", "requeue ann 1"] {
      expect run_command("q {arguments}").exit_code == 3
    }

    for arguments in ["status", "blocked", "show ann", "skipped --after 3", "put bo d"] {
      _ = keyq(arguments)
    }

    expect keyq("skip ann 2") == "" and drain() == ", d"
    _ = keyq(each("requeue ann 1 --body z", "discard ann 1"))
  })
}

const long_delays = "--first-delay 1h --max-delay 8h"

// Runs a scene in which bo's message 2 has failed, and then ann's 1, which holds up her 3.
fn with_two_delayed(scene: fn()) {
  with_queue(long_delays, () => {
    put_all(["ann a", "bo b", "ann c"])
    expect take_next() == "1.1.ann a" and take_next() == "2.1.bo b"
    expect keyq("fail 2.1.bo --reason down") == ""
    wait(1s)
    expect keyq("fail 1.1.ann --reason down") == ""
    scene()
  })
}

fn retries() -> Text {
  rows_of<Blocked>("blocked").map(row => "{row.key} {row.retry.name}").join(", ")
}

test "a retried key is ready at once, and stays blocked as it was" with scenarios {
  with_two_delayed(() => {
    expect_nothing_ready()
    [bo, ann] = rows_of<Blocked>("blocked") else panic("two keys are blocked")
    expect keyq("retry ann") == `{"retried":1}`
    expect retries() == "bo delayed, ann ready" and (ann.failures, ann.reason) == (1, "down")
    expect rows_of<Blocked>("blocked") == [bo, Blocked { ..ann, retry: :ready, until: none }]

    expect keyq("take") == `{"receipt":"1.2.ann","key":"ann","id":1,"attempt":2,"body":"a"}`
    expect_nothing_ready()
    expect keyq("ack 1.2.ann") == ""
    expect take_next() == "3.1.ann c"
  })
}

test "a retried key's delay goes on doubling" with scenarios {
  with_two_delayed(() => {
    expect keyq("retry ann") == `{"retried":1}` and take_next() == "1.2.ann a"
    wait(10s)
    earliest = Clock.now()
    expect keyq("fail 1.2.ann") == ""
    latest = Clock.now()
    ann = rows_of<Blocked>("blocked")[1]
    expect ann.failures == 2 and ann.until is some(end) and earliest <= end - 2h <= latest

    expect_nothing_ready()
    expect keyq("retry ann") == `{"retried":1}` and take_next() == "1.3.ann a"
  })
}

test "a retry never takes a message from its worker" with scenarios {
  with_two_delayed(() => {
    put_all(["cy d"])
    expect keyq("retry ann") == `{"retried":1}`
    expect take_next() == "1.2.ann a" and take_next() == "4.1.cy d"
    expect_error("retry ann", 1, "a worker has that message now")
    expect_error("retry cy", 1, "that key isn't blocked")
    expect keyq("retry --all") == `{"retried":1}` and take_next() == "2.2.bo b"
    expect_nothing_ready()
    expect keyq("ack 1.2.ann") == "" and keyq("ack 4.1.cy") == ""
  })
}

test "a key that's ready keeps its turn when it's retried" with scenarios {
  with_two_delayed(() => {
    for key in ["ann", "bo", "ann"] { expect keyq("retry {key}") == `{"retried":1}` }
    expect keyq("retry --all") == `{"retried":2}`
    expect take_next() == "1.2.ann a" and take_next() == "2.2.bo b"
  })
}

test "all blocked keys are retried in the report's order, between new messages" with scenarios {
  with_two_delayed(() => {
    put_all(["cy d", "di e"])
    expect keyq("retry --all") == `{"retried":2}`
    for expected in ["2.2.bo b", "4.1.cy d", "1.2.ann a", "5.1.di e"] {
      expect take_next() == expected
    }

    expect_nothing_ready()
  })
}

test "a dead worker's key can be retried" with scenarios {
  with_queue(long_delays, () => {
    expect keyq("retry --all") == `{"retried":0}`
    put_all(["ann a"])
    expect take_next("--lease 100ms") == "1.1.ann a"
    wait(1s)
    expect keyq("retry {each("--all", "ann")}") == `{"retried":1}`
    expect rows_of<Blocked>("blocked").map(row => (row.key, row.retry, row.failures, row.reason))
      == [("ann", :ready, 1, "the lease ran out")]
    expect_error("ack 1.1.ann", 1, stale)
    expect take_next() == "1.2.ann a"
  })
}

test "a retry needs a blocked key or all, and not both" with scenarios {
  with_two_delayed(() => {
    expect_error("retry cy", 1, "that key isn't blocked")
    for arguments in ["", "ann --all", "'' --all", "ann bo"] {
      expect run_command("q retry {arguments}").exit_code == 2
    }

    for line in [
      `{"op":"retry"}`,
      `{"op":"retry","all":false}`,
      `{"op":"retry","key":"ann","all":true}`,
    ] {
      expect run_command("q batch", line).exit_code == 2
    }

    expect_nothing_ready()
    expect run_command("q batch", `{"op":"retry","key":"ann","all":false}`)
      == CommandResult { stdout: `{"ok":{"retried":1}}` + "\n" }
    expect retries() == "bo delayed, ann ready"
  })
}

test "a key that's empty or is named like the option is retried alone" with scenarios {
  key = each("''", "--all")
  with_two_delayed(() => {
    put_all(["-- {key} d"])
    expect keyq("fail {take_next().cut(' ').0}") == ""
    expect keyq("retry -- {key}") == `{"retried":1}`
    expect take_next().starts_with("4.2.")
    expect_nothing_ready()
  })
}

test "a retry leaves kept messages alone" with scenarios {
  with_two_delayed(() => {
    expect keyq("skip ann 1") == ""
    kept = keyq("skipped")
    lines = [`{"op":"retry","key":"ann"}`, `{"op":"retry","all":true}`]
    expect run_command("q batch", lines.join("\n")).stdout.lines()
      == [`{"refused":"not_blocked","why":"that key isn't blocked"}`, `{"ok":{"retried":1}}`]
    expect keyq("skipped") == kept and kept_bodies() == "1=a"
    expect take_next() == "3.1.ann c" and take_next() == "2.2.bo b"
  })
}

// The last build with no `retry` wrote these. It kept ann's message 1, and delayed bo's 2 and then
// her 3 for a century.
const queue_before_retry: List<(Text, Text)> = [
  ("head", "hTYEhgrnSIer/PoBABhKG9k00cMZFQHQ7cec"),
  (
    "journal-00000001",
    "iA4TTRfbIGJO7oE4r2jGk9eDh0qoU9alHgAAMVEuygweAAAxUS7KDBsAAAABAGBghn8Q9R2nKXIxONPW2wDg"
      + "4OBgGwAAAAFgAADDnPBDYW5uEh5NVZECiWQGw5zwQmJvER6YZJECiWQGw5zwQ2FubhIeam+RAolkBsIECENh"
      + "bm4eykVbBIlkBsIECEJibx4kUFsEiWQGw/JPg9hdjWR5oAIBQmJvHr+kkQKJZAZEZG93bsHBbUJib8PyT4PY"
      + "XY1keaABAUNhbm4e2LCRAolkBkRkb3duwcFtQ2FubsQzekNhbm4BEh5mw5ECiWQGwgQIQ2Fubh5DqVsEiWQG"
      + "w/JPg9hdjWR5oAMBQ2Fubh6C+5ECiWQGQA==",
  ),
  ("parked-00000002", "g9hdeaDfogJCYm9BYlRlsICD2F15oN+iAUNhbm5BYbdQJXOD2F15oN+iA0Nhbm5BY9B5GEI="),
  ("skipped-00000003", "g9hdeaDfogFDYW5uQWG3UCVz"),
]

test "a queue from before retry opens, and its keys can be retried" with scenarios {
  with_machine(() => {
    write_queue(queue_before_retry)
    expect retries() == "bo delayed, ann delayed"
    expect keyq("retry --all") == `{"retried":2}`
    expect take_next() == "2.2.bo b" and take_next() == "3.2.ann c"
    expect kept_bodies() == "1=a"
  })
}

test "whatever fails, a retry is made for all of its keys or none" with scenarios {
  set_time_limit(120s)
  (arguments, input, after) = each(
    ("retry ann", "", "bo delayed, ann ready"),
    ("retry --all", "", "bo ready, ann ready"),
    ("batch", `{"op":"retry","all":true}`, "bo ready, ann ready"),
  )

  with_two_delayed(() => {
    // A date that jumps forward would rightly end the delays.
    result = simulate(except: [:clock_jump], () => run_command("q {arguments}", input))
    if each(true, false) { scenarios.power_loss() }
    survived = retries()
    expect survived == after or (result.exit_code != 0 and survived == "bo delayed, ann delayed")
    expect contents() == "!a c, !b"
    expect_to_carry_on("!a c, !b")
  })
}

test "a retry and another command at once act as if one ran after the other" with scenarios {
  first = each("q retry ann", "q retry --all")
  second = each("q take", "q retry bo", "q skip ann 1", "q replace bo 2 new")
  with_two_delayed(() => scenarios.check_concurrent(first, second, reads: ["q status", "q take"]))
}

// Like `keyq`, for a change that may warn of work that has to wait.
fn keyq_warned(arguments: Str) -> Text {
  result = run_command("q {arguments}")
  expect result.exit_code == 0
  expect result.stderr.lines().all(line => line.starts_with("keyq: warning: tidying up is put off"))
  copy result.stdout.trim_end()
}

// Overwrites a file with zeros, and returns what it had.
fn zero(path: Str) -> List<u8> {
  saved = read_file_bytes(path) else panic("no such file")
  write_file(path, List.filled(saved.size, u8(0)))
  saved
}

fn expect_take_to_block_ann(id: Int, fault: Str) {
  result = run_command("q take")
  expect result.exit_code == 1 and result.stderr.ends_with("keyq: no message is ready\n")
  expect rows_of<Blocked>("blocked").map(row => "{row.key} {row.id}: {row.reason}")
    == ["ann {id}: its record in main-00000001 is {fault}"]
}

test "a main segment that's damaged or missing can be restored" with scenarios {
  fault = each("damaged", "missing")
  with_queue(long_delays, () => {
    put_all(["ann one", "ann two"])
    backup = zero("q/main-00000001")
    if fault == "missing" { scenarios.remove_file("q/main-00000001") }
    expect_take_to_block_ann(1, fault)
    _ = keyq_warned("put bo three")

    write_file("q/main-00000001", backup)
    expect keyq("retry ann") == `{"retried":1}`
    expect contents() == "!one two, three"
    expect take_next() == "1.2.ann one"
  })
}

test "a damaged segment that's never restored goes with its last message" with scenarios {
  with_queue(long_delays, () => {
    put_all(["ann one", "ann two"])
    _ = zero("q/main-00000001")
    expect_take_to_block_ann(1, "damaged")
    _ = keyq_warned("put bo three")
    expect keyq_warned("take").contains("3.1.bo") and keyq_warned("ack 3.1.bo") == ""

    expect keyq_warned("replace ann 1 uno") == ""
    expect keyq_warned("take").ends_with(`"id":1,"attempt":2,"body":"uno"}`)
    expect keyq("ack 1.2.ann") == ""
    expect_take_to_block_ann(2, "damaged")
    expect keyq("skip --discard ann 2") == ""
    [status] = rows_of<Status>("status") else panic("there's one line")
    expect [status.main, status.parked, status.skipped].all(usage => usage == no_usage)
  })
}

// Each aN has message 2N + 1, which shares a parked segment with bN's long one.
fn with_ten_pairs_blocked(scene: fn()) {
  with_queue("{long_delays} --segment-size 1000", () => {
    for n in 0..10 { put_all(["a{n} one", "b{n} {"x".repeat(900)}"]) }
    for _ in 0..20 { expect keyq("fail {take_next().cut(' ').0}") == "" }
    scene()
  })
}

test "a damaged parked segment can be restored after a repack was due" with scenarios {
  with_ten_pairs_blocked(() => {
    path = "q/{rows_of<Listed>("show a0")[0].segment}"
    backup = zero(path)
    for n in 0..10 { _ = keyq_warned("skip --discard b{n} {2 * n + 2}") }

    write_file(path, backup)
    expect keyq("retry a0") == `{"retried":1}`
    expect take_next() == "1.2.a0 one"
  })
}

test "a damaged skipped segment can be restored after a repack" with scenarios {
  with_ten_pairs_blocked(() => {
    for n in 0..10 {
      expect keyq("skip a{n} {2 * n + 1}") == "" and keyq("skip b{n} {2 * n + 2}") == ""
    }

    path = "q/{io.list_names("q").filter(name => name.starts_with("skipped-"))[0]}"
    backup = zero(path)
    for n in 0..10 { expect keyq("discard b{n} {2 * n + 2}") == "" }

    write_file(path, backup)
    put_all(["cy x"])
    expect rows_of<Skipped>("skipped").count(row => row.body == "one") == 10
  })
}

// A put that's waiting for the lock.
data Waiter { process: HostProcess, fate: Fate }

type Fate = served | killed | suspended

// Starts a put whose body is this number, as a command or in a batch.
fn start_put(number: Int, is_batch: Bool) -> HostProcess {
  if not is_batch { return start_command("q put ann {number}") }
  start_command("q batch", piped_input: put_line("ann", "{number}").bytes)
}

test "however they wait, commands and batches are served in the order that they came" (seed: u32)
    with scenarios {
  set_time_limit(120s)
  with_queue(() => {
    var rng = random.new(seed), waiters = List<Waiter>()
    held = io.lock("q/") catch e { panic("{e}") }
    for number in 0..10 {
      process = start_put(number, is_batch: rng.below(2) == 0)
      waiters.push(Waiter {
        process,
        fate: [Fate.served, :served, :killed, :suspended][rng.below(4)],
      })

      wait(50ms + 1ms * rng.below(500))
    }

    for waiter in waiters {
      expect waiter.process.exit_code() is none
      if waiter.fate is not :served {
        waiter.process.signal(if waiter.fate is :killed { :kill } else { :stop })
      }
    }

    _ = take held
    var expected = List<Text?>()
    for fate in [Fate.served, :suspended] {
      deadline = Clock.now() + 3s
      for number, waiter in waiters {
        if waiter.fate != fate { continue }
        if fate is :suspended { waiter.process.signal(:cont) }
        expect waiter.process.wait_for_exit(deadline - Clock.now()) == 0
        expected.push("{number}")
      }
    }

    expect rows_of<Listed>("show ann").map(row => row.body) == expected
  })
}
