// The helpers for the tests in scenes/, which run the real main on a simulated machine.
import json
import server/scenarios { CommandResult, run_command, wait }
import ./losses { Loss, lose }
import ./reports { Blocked, Listed, Skipped, Usage }

// Runs a scene on a machine with an empty disk.
pub fn with_machine(scene: fn()) { scenarios.run(main, autostart: false, () => scene()) }

// Runs a scene in which the folder q has an empty queue.
pub fn with_queue(options: Str = "", scene: fn()) {
  with_machine(() => {
    expect keyq("init {options}") == ""
    scene()
  })
}

// Runs a command that has to succeed, and returns what it prints.
pub fn keyq(arguments: Str) -> Text {
  result = run_command("q {arguments}")
  expect result.exit_code == 0 and result.stderr == ""
  copy result.stdout.trim_end()
}

pub fn expect_error(arguments: Str, exit_code: Int, message: Str) {
  expect run_command("q {arguments}") == CommandResult { exit_code, stderr: "keyq: {message}\n" }
}

// Takes a message, and returns its receipt and its body.
pub fn take_next(options: Str = "") -> Text {
  delivery = json.try_decode<requests.Delivery>(keyq("take {options}")) else panic("not JSON")
  "{delivery.receipt} {delivery.body}"
}

pub fn put_all(messages: [Str]) {
  for message in messages { _ = keyq("put {message}") }
}

pub fn expect_nothing_ready() { expect_error("take", 1, "no message is ready") }

pub const stale = "that delivery is over, or never happened"

pub fn all_files() -> Map<Text, List<u8>> {
  scenarios.main_host().edit_disk(disk => copy disk.files)
}

// Returns what the file had, so that `write_file` can put it back.
pub fn lose_file(path: Str, loss: Loss, at: Size = 0) -> List<u8> {
  scenarios.main_host().edit_disk(disk => lose(edit disk.files, path, loss, at))
}

// These files can't be opened from now on, and all others can.
pub fn deny(paths: [Text]) {
  scenarios.main_host().edit_disk(disk => disk.denied = copy paths)
}

// Blocks ann at the first of her two messages.
pub fn block_ann() {
  put_all(["ann bad", "ann good"])
  expect take_next() == "1.1.ann bad"
  expect keyq("fail 1.1.ann --reason 'no such city'") == ""
}

pub fn rows_of<T: json.Json + Owned>(arguments: Str) -> List<T> {
  keyq(arguments).lines().map(line => json.try_decode<T>(line) else panic("not JSON"))
}

pub const no_usage = Usage { messages: 0, segments: 0, bytes: 0 }

// Each key's bodies in order, after a ! if it's blocked.
pub fn contents() -> Text {
  blocked = rows_of<Blocked>("blocked")
  ["ann", "bo"]
    .map(key => {
      mark = if blocked.any(row => row.key == key) { "!" } else { "" }
      mark + rows_of<Listed>("show {key}").map(row => row.body else "damaged").join(" ")
    })
    .join(", ")
}

// Takes and acknowledges every message, and returns their bodies as `contents` would list them.
pub fn drain() -> Text {
  wait(1h)
  var bodies = Map.of_pairs([("ann", List<Text>()), ("bo", List<Text>())])
  while json.try_decode<requests.Delivery>(run_command("q take").stdout) is some(delivery) {
    bodies[delivery.key].push(delivery.body)
    expect keyq("ack {delivery.receipt}") == ""
  }

  bodies.values().map(list => list.join(" ")).join(", ")
}

// What's added next doesn't rest on anything that a failure left unsaved.
pub fn expect_to_carry_on(survived: Str) {
  put_all(["bo last"])
  scenarios.power_loss()
  expect drain() == "{survived.replace("!", "")} last"
}

// Starts from "bad good, one two", where workers have each key's first message.
pub fn lend_ann_and_bo() {
  put_all(["ann bad", "ann good", "bo one", "bo two"])
  expect take_next("--lease 20m") == "1.1.ann bad"
  expect take_next("--lease 20m") == "3.1.bo one"
}

// A line of a batch, its reply, and the `contents` that it leaves.
pub data Exchange { request: Text, reply: Text = `{"ok":true}`, after: Text }

pub const busy_batch: List<Exchange> = [
  Exchange { request: `{"op":"fail","receipt":"3.1.bo"}`, after: "bad good, !one two" },
  Exchange {
    request: `{"op":"put","key":"bo","body":"three"}`,
    reply: `{"ok":{"id":5}}`,
    after: "bad good, !one two three",
  },
  Exchange {
    request: `{"op":"replace","key":"bo","id":3,"body":"new"}`,
    after: "bad good, !new two three",
  },
  Exchange {
    request: `{"op":"take"}`,
    reply: `{"ok":{"receipt":"3.2.bo","key":"bo","id":3,"attempt":2,"body":"new"}}`,
    after: "bad good, !new two three",
  },
  Exchange { request: `{"op":"ack","receipt":"3.2.bo"}`, after: "bad good, two three" },
  Exchange { request: `{"op":"fail","receipt":"1.1.ann"}`, after: "!bad good, two three" },
]

pub fn requests_in(exchanges: [Exchange]) -> Text { exchanges.map(it => "{it.request}\n").join("") }

pub fn leave_room(bytes: Int) {
  scenarios.main_host().edit_disk(disk => disk.free_bytes = bytes)
}

pub fn put_line(key: Str, body: Str) -> Text {
  json.object().put("op", "put").put("key", key).put("body", body).finish() + "\n"
}

pub const disk_full_line = `{"refused":"disk_full","why":"the disk is too full"}`

pub fn kept_bodies() -> Text {
  rows_of<Skipped>("skipped").map(row => "{row.id}={row.body else "null"}").join(" ")
}

pub const long_delays = "--first-delay 1h --max-delay 8h"

pub fn retries() -> Text {
  rows_of<Blocked>("blocked").map(row => "{row.key} {row.retry.name}").join(", ")
}
