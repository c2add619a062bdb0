// Skipping, listing, requeueing, discarding and purging kept messages.
import io
import json
import sim
import server/scenarios { run_command, wait }
import ../losses { Loss }
import ../main {
  all_files, block_ann, contents, deny, disk_full_line, drain, expect_error, expect_nothing_ready,
  kept_bodies, keyq, leave_room, lose_file, no_usage, put_all, rows_of, take_next, with_queue,
}
import ../records
import ../reports { Skipped, Status, Usage }

const hour_delays = "--first-delay 1h --max-delay 1h"

fn take_fail_skip(key: Str, id: Int) {
  expect take_next().starts_with("{id}.1.{key} ")
  expect keyq("fail {id}.1.{key} --reason bad") == ""
  expect keyq("skip {key} {id}") == ""
}

// Runs a scene in which ann's message 1 is kept, and her 2 and bo's 3 are unfinished.
fn with_one_kept(scene: fn()) {
  with_queue(hour_delays, () => {
    put_all(["ann a", "ann b", "bo c"])
    take_fail_skip("ann", 1)
    scene()
  })
}

fn with_two_kept(scene: fn()) {
  with_one_kept(() => {
    expect take_next() == "2.1.ann b" and keyq("fail 2.1.ann") == ""
    take_fail_skip("bo", 3)
    scene()
  })
}

const kept_segment = "q/skipped-00000003"

const not_skipped = "no such message is kept"

fn everything() -> Text { "{contents()}; {kept_bodies()}" }

// Each starts from "!b, ; 1=a 3=c".
table Keeping    | arguments: Str            | after: Str {
  keep           | "skip ann 2"              | ", ; 1=a 2=b 3=c"
  drop           | "skip ann 2 --discard"    | ", ; 1=a 3=c"
  requeue_parked | "requeue ann 1"           | "!b a, ; 3=c"
  requeue_main   | "requeue bo 3 --body new" | "!b, new; 1=a"
  discard        | "discard ann 1"           | "!b, ; 3=c"
  purge          | "purge --older-than 0s"   | "!b, ; "
}

test "a skip keeps the latest body, unless it's told to discard it" with scenarios {
  with_queue(() => {
    (option, expected) = each(("", "1=mended"), ("--discard", ""))
    block_ann()
    expect keyq("replace ann 1 mended") == "" and keyq("skip ann 1 {option}") == ""
    expect kept_bodies() == expected and contents() == "good, "
  })
}

test "a kept message whose segment is lost loses only its body" with scenarios {
  with_one_kept(() => {
    _ = lose_file(kept_segment, each(Loss.all), at: 1)
    take_fail_skip("ann", 2)
    expect kept_bodies() == "1=null 2=b"
    expect_error("requeue ann 1", 1, "that message's body is lost")
    expect keyq("requeue ann 1 --body z") == `{"id":4}`
    expect contents() == "z, c"
  })
}

test "a message whose body is already lost is kept with a null one" with scenarios {
  with_queue(() => {
    block_ann()
    _ = lose_file("q/parked-00000002", each(Loss.all), at: 1)
    expect keyq("skip ann 1") == ""
    [row] = rows_of<Skipped>("skipped") else panic("one is kept")
    times = "\"put_at\":{json.encode(row.put_at)},\"skipped_at\":{json.encode(row.skipped_at)}"
    expect keyq("skipped")
      == `{"key":"ann","id":1,"original_id":1,`
        + times
        + `,"failures":1,"reason":"no such city","body":null}`
    expect rows_of<Status>("status")[0].skipped == Usage { ..no_usage, messages: 1 }
  })
}

test "a message that can't be read is skipped only with --discard" with scenarios {
  with_queue(() => {
    block_ann()
    expect contents() == "!bad good, "
    deny(["q/parked-00000002"])
    before = all_files()
    expect run_command("q skip ann 1").exit_code == 3
    expect run_command("q batch", `{"op":"skip","key":"ann","id":1}`).exit_code == 3
    expect all_files() == before
    expect_error("skip ann 2", 1, "that isn't the message that blocks the key")
    expect keyq("skip ann 1 --discard") == ""
  })
}

test "only the commands that need a kept body read it" with scenarios {
  with_two_kept(() => {
    deny([kept_segment])
    for arguments in ["skipped", "requeue ann 1"] {
      expect run_command("q {arguments}").exit_code == 3
    }

    for arguments in ["status", "blocked", "show ann", "skipped --after 3", "put bo d"] {
      _ = keyq(arguments)
    }

    expect keyq("skip ann 2") == "" and drain() == ", d"
    _ = keyq(each("requeue ann 1 --body z", "discard ann 1"))
  })
}

test "dead workers' messages are kept, and are purged by the time of their skip" with scenarios {
  with_queue(hour_delays, () => {
    put_all(["ann a", "bo b", "cy c"])
    for _ in 0..3 { _ = take_next("--lease 100ms") }
    wait(1s)
    expect keyq("skip ann 1") == ""
    wait(2h)
    expect keyq("skip bo 2") == "" and keyq("skip cy 3 --discard") == ""
    expect rows_of<Skipped>("skipped").map(row => "{row.id} {row.failures} {row.reason}")
      == ["1 1 the lease ran out", "2 1 the lease ran out"]

    for option in ["", "--older-than=-1s"] { expect run_command("q purge {option}").exit_code == 2 }
    for line in [`{"op":"purge"}`, `{"op":"purge","older_than":-1}`] {
      expect run_command("q batch", line).exit_code == 2
    }

    expect keyq("purge --older-than 1h") == `{"discarded":1}`
    expect_error("discard ann 2", 1, not_skipped)
    expect kept_bodies() == "2=b"

    lines = [`{"op":"discard","key":"bo","id":2}`, `{"op":"purge","older_than":0}`]
    expect run_command("q batch", lines.join("\n")).stdout.lines()
      == [`{"ok":true}`, `{"ok":{"discarded":0}}`]
  })
}

test "a kept message outlives the others' segments, and is requeued once" with scenarios {
  with_one_kept(() => {
    [row] = rows_of<Skipped>("skipped") else panic("one is kept")
    expect row
      == Skipped { ..row, key: "ann", id: 1, original_id: 1, failures: 1, reason: "bad", body: "a" }
    expect drain() == "b, c"

    [status] = rows_of<Status>("status") else panic("there's one line")
    expect (status.keys, status.main, status.parked) == (0, no_usage, no_usage)
    expect status.skipped == Usage { messages: 1, segments: 1, bytes: 18 }
    expect io.list_names("q") == ["head", "journal-00000001", "skipped-00000003"]

    expect keyq("requeue ann 1") == `{"id":4}`
    expect_error("requeue ann 1", 1, not_skipped)
    expect keyq("take")
      == `{"receipt":"4.1.ann","key":"ann","id":4,"original_id":1,"attempt":1,"body":"a"}`
    expect rows_of<Status>("status")[0].skipped == no_usage
  })
}

test "a requeued message waits behind its key's unfinished ones" with scenarios {
  with_one_kept(() => {
    expect keyq("take") == `{"receipt":"2.1.ann","key":"ann","id":2,"attempt":1,"body":"b"}`
    expect keyq("requeue ann 1 --body fixed") == `{"id":4}`
    shown = keyq("show ann")
    expect shown.lines()[0].starts_with(`{"id":2,"put_at":`)
    expect shown.lines()[1].starts_with(`{"id":4,"original_id":1,"put_at":`)
    expect shown.count(`"segment":"parked-`) == 2

    expect take_next() == "3.1.bo c"
    expect_nothing_ready()
    expect keyq("ack 2.1.ann") == ""
    expect take_next() == "4.1.ann fixed"
  })
}

test "a key's kept messages are listed and requeued in their original order" with scenarios {
  with_one_kept(() => {
    not_earliest = "that key has an earlier skipped message"
    take_fail_skip("ann", 2)
    expect_error("requeue ann 2", 1, not_earliest)
    expect keyq("requeue ann 1") == `{"id":4}`
    expect take_next() == "3.1.bo c" and keyq("ack 3.1.bo") == ""
    take_fail_skip("ann", 4)

    expect rows_of<Skipped>("skipped").map(row => (row.id, row.original_id)) == [(4, 1), (2, 2)]
    expect rows_of<Skipped>("skipped --after 1").map(row => row.id) == [2]
    expect rows_of<Skipped>("skipped --limit 1").map(row => row.id) == [4]
    expect keyq("skipped --key bo") == ""

    expect_error("requeue ann 2", 1, not_earliest)
    expect_error("requeue ann 1", 1, not_skipped)
    expect_error("discard bo 2", 1, not_skipped)
    lines = [`{"op":"requeue","key":"ann","id":4}`, `{"op":"requeue","key":"ann","id":2,"body":""}`]
    expect run_command("q batch", lines.join("\n")).stdout.lines()
      == [`{"ok":{"id":5}}`, `{"ok":{"id":6}}`]
    expect keyq("take").ends_with(`"id":5,"original_id":1,"attempt":1,"body":"a"}`)
    expect keyq("ack 5.1.ann") == ""
    expect keyq("take").ends_with(`"id":6,"original_id":2,"attempt":1,"body":""}`)

    expect keyq("fail 6.1.ann") == "" and keyq("replace ann 6 new") == ""
    expect keyq("take").ends_with(`"id":6,"original_id":2,"attempt":2,"body":"new"}`)
  })
}

test "the commands for kept messages end no lease" with scenarios {
  with_one_kept(() => {
    expect take_next() == "2.1.ann b"
    wait(1m)
    _ = keyq(each("skipped", "requeue ann 1", "discard ann 1", "purge --older-than 0s"))
    expect keyq("ack 2.1.ann") == ""
  })
}

test "a plain skip or a requeue with no room stops a batch, and the rest need none" with scenarios {
  with_two_kept(() => {
    leave_room(100_000)
    lines = [
      `{"op":"skip","key":"bo","id":3}`,
      each(
        `{"op":"skip","key":"ann","id":2,"discard":false}`,
        `{"op":"requeue","key":"bo","id":3}`,
      ),
      `{"op":"purge","older_than":0}`,
    ]

    result = run_command("q batch", lines.join("\n") + "\n")
    expect result.exit_code == 1
    expect result.stdout.lines()
      == [`{"refused":"not_blocked","why":"that key isn't blocked"}`, disk_full_line]
    expect everything() == "!b, ; 1=a 3=c"

    for command in [Keeping.drop, :discard, :purge] { _ = keyq(command.arguments) }
    expect everything() == ", ; "
  })
}

test "whatever fails, a message is never both kept and unfinished, or neither" with scenarios {
  set_time_limit(120s)
  command = each(Keeping.all)
  with_two_kept(() => {
    result = simulate(() => run_command("q {command.arguments}"))
    if each(true, false) { scenarios.power_loss() }
    survived = everything()
    expect survived == command.after or (result.exit_code != 0 and survived == "!b, ; 1=a 3=c")

    // An operator who doesn't know whether it was done can just run it again.
    _ = run_command("q {command.arguments}")
    scenarios.power_loss()
    expect everything() == command.after
  })
}

test "whatever fails while kept messages are repacked, none loses its body" with scenarios {
  with_queue("--segment-size 200", () => {
    // Each of ann's messages shares a segment with a long one of bo's.
    for id in 1..=10 {
      (key, body) = if id % 2 == 1 { ("ann", "{id}") } else { ("bo", "x".repeat(150)) }
      put_all(["{key} {body}"])
      take_fail_skip(key, id)
    }

    for id in [2, 4, 6] { expect keyq("discard bo {id}") == "" }
    before = rows_of<Status>("status")[0].skipped
    expect before.segments == 5
    result = simulate(() => run_command("q discard bo 8"))
    scenarios.power_loss()
    is_done = not kept_bodies().contains("8=")
    expect is_done or result.exit_code != 0

    // A repack that couldn't read a segment may have freed enough without it.
    live = 5 * records.encode(1, "ann", "1").size + records.encode(10, "bo", "x".repeat(150)).size
    has_passed_over = live < rows_of<Status>("status")[0].skipped.bytes < before.bytes
    expect sim.had_generated_fault() or not has_passed_over

    // One that was interrupted is finished by the next change.
    _ = keyq(if is_done { "put cy next" } else { "discard bo 8" })
    usage = rows_of<Status>("status")[0].skipped
    expect (has_passed_over or usage.segments == 2) and usage.bytes <= 2 * live + 2 * 200
    expect kept_bodies() == "1=1 3=3 5=5 7=7 9=9 10={"x".repeat(150)}"
  })
}

test "two operators at once act as if one ran after the other" with scenarios {
  other = each(Keeping.all)
  with_two_kept(() => {
    scenarios.check_concurrent("q requeue ann 1", "q {other.arguments}", reads: ["q status"])
  })
}
