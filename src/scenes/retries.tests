// Cutting delays short with `retry`.
import server/scenarios { CommandResult, run_command, wait }
import ../main {
  contents, expect_error, expect_nothing_ready, expect_to_carry_on, kept_bodies, keyq, long_delays,
  put_all, retries, rows_of, stale, take_next, with_queue,
}
import ../reports { Blocked }

// Runs a scene in which bo's message 2 has failed, and then ann's 1, which holds up her 3.
fn with_two_delayed(scene: fn()) {
  with_queue(long_delays, () => {
    put_all(["ann a", "bo b", "ann c"])
    expect take_next() == "1.1.ann a" and take_next() == "2.1.bo b"
    expect keyq("fail 2.1.bo --reason down") == ""
    wait(1s)
    expect keyq("fail 1.1.ann --reason down") == ""
    scene()
  })
}

test "a retried key is ready at once, and stays blocked as it was" with scenarios {
  with_two_delayed(() => {
    expect_nothing_ready()
    [bo, ann] = rows_of<Blocked>("blocked") else panic("two keys are blocked")
    expect keyq("retry ann") == `{"retried":1}`
    expect retries() == "bo delayed, ann ready" and (ann.failures, ann.reason) == (1, "down")
    expect rows_of<Blocked>("blocked") == [bo, Blocked { ..ann, retry: :ready, until: none }]

    expect keyq("take") == `{"receipt":"1.2.ann","key":"ann","id":1,"attempt":2,"body":"a"}`
    expect_nothing_ready()
    expect keyq("ack 1.2.ann") == ""
    expect take_next() == "3.1.ann c"
  })
}

test "a retried key's delay goes on doubling" with scenarios {
  with_two_delayed(() => {
    expect keyq("retry ann") == `{"retried":1}` and take_next() == "1.2.ann a"
    wait(10s)
    earliest = Clock.now()
    expect keyq("fail 1.2.ann") == ""
    latest = Clock.now()
    ann = rows_of<Blocked>("blocked")[1]
    expect ann.failures == 2 and ann.until is some(end) and earliest <= end - 2h <= latest

    expect_nothing_ready()
    expect keyq("retry ann") == `{"retried":1}` and take_next() == "1.3.ann a"
  })
}

test "a retry never takes a message from its worker" with scenarios {
  with_two_delayed(() => {
    put_all(["cy d"])
    expect keyq("retry ann") == `{"retried":1}`
    expect take_next() == "1.2.ann a" and take_next() == "4.1.cy d"
    expect_error("retry ann", 1, "a worker has that message now")
    expect_error("retry cy", 1, "that key isn't blocked")
    expect keyq("retry --all") == `{"retried":1}` and take_next() == "2.2.bo b"
    expect_nothing_ready()
    expect keyq("ack 1.2.ann") == "" and keyq("ack 4.1.cy") == ""
  })
}

test "a key that's ready keeps its turn when it's retried" with scenarios {
  with_two_delayed(() => {
    for key in ["ann", "bo", "ann"] { expect keyq("retry {key}") == `{"retried":1}` }
    expect keyq("retry --all") == `{"retried":2}`
    expect take_next() == "1.2.ann a" and take_next() == "2.2.bo b"
  })
}

test "all blocked keys are retried in the report's order, between new messages" with scenarios {
  with_two_delayed(() => {
    put_all(["cy d", "di e"])
    expect keyq("retry --all") == `{"retried":2}`
    for expected in ["2.2.bo b", "4.1.cy d", "1.2.ann a", "5.1.di e"] {
      expect take_next() == expected
    }

    expect_nothing_ready()
  })
}

test "a dead worker's key can be retried" with scenarios {
  with_queue(long_delays, () => {
    expect keyq("retry --all") == `{"retried":0}`
    put_all(["ann a"])
    expect take_next("--lease 100ms") == "1.1.ann a"
    wait(1s)
    expect keyq("retry {each("--all", "ann")}") == `{"retried":1}`
    expect rows_of<Blocked>("blocked").map(row => (row.key, row.retry, row.failures, row.reason))
      == [("ann", :ready, 1, "the lease ran out")]
    expect_error("ack 1.1.ann", 1, stale)
    expect take_next() == "1.2.ann a"
  })
}

test "a retry needs a blocked key or all, and not both" with scenarios {
  with_two_delayed(() => {
    expect_error("retry cy", 1, "that key isn't blocked")
    for arguments in ["", "ann --all", "'' --all", "ann bo"] {
      expect run_command("q retry {arguments}").exit_code == 2
    }

    for line in [
      `{"op":"retry"}`,
      `{"op":"retry","all":false}`,
      `{"op":"retry","key":"ann","all":true}`,
    ] {
      expect run_command("q batch", line).exit_code == 2
    }

    expect_nothing_ready()
    expect run_command("q batch", `{"op":"retry","key":"ann","all":false}`)
      == CommandResult { stdout: `{"ok":{"retried":1}}` + "\n" }
    expect retries() == "bo delayed, ann ready"
  })
}

test "a key that's empty or is named like the option is retried alone" with scenarios {
  key = each("''", "--all")
  with_two_delayed(() => {
    put_all(["-- {key} d"])
    expect keyq("fail {take_next().cut(' ').0}") == ""
    expect keyq("retry -- {key}") == `{"retried":1}`
    expect take_next().starts_with("4.2.")
    expect_nothing_ready()
  })
}

test "a retry leaves kept messages alone" with scenarios {
  with_two_delayed(() => {
    expect keyq("skip ann 1") == ""
    kept = keyq("skipped")
    lines = [`{"op":"retry","key":"ann"}`, `{"op":"retry","all":true}`]
    expect run_command("q batch", lines.join("\n")).stdout.lines()
      == [`{"refused":"not_blocked","why":"that key isn't blocked"}`, `{"ok":{"retried":1}}`]
    expect keyq("skipped") == kept and kept_bodies() == "1=a"
    expect take_next() == "3.1.ann c" and take_next() == "2.2.bo b"
  })
}

test "whatever fails, a retry is made for all of its keys or none" with scenarios {
  set_time_limit(120s)
  (arguments, input, after) = each(
    ("retry ann", "", "bo delayed, ann ready"),
    ("retry --all", "", "bo ready, ann ready"),
    ("batch", `{"op":"retry","all":true}`, "bo ready, ann ready"),
  )

  with_two_delayed(() => {
    // A date that jumps forward would rightly end the delays.
    result = simulate(except: [:clock_jump], () => run_command("q {arguments}", input))
    if each(true, false) { scenarios.power_loss() }
    survived = retries()
    expect survived == after or (result.exit_code != 0 and survived == "bo delayed, ann delayed")
    expect contents() == "!a c, !b"
    expect_to_carry_on("!a c, !b")
  })
}

test "a retry and another command at once act as if one ran after the other" with scenarios {
  first = each("q retry ann", "q retry --all")
  second = each("q take", "q retry bo", "q skip ann 1", "q replace bo 2 new")
  with_two_delayed(() => scenarios.check_concurrent(first, second, reads: ["q status", "q take"]))
}
