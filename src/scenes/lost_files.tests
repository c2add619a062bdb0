// Segments that are damaged, unreadable or moved away, and then restored.
import io
import server/scenarios {
  CommandResult, becomes_true, run_command, start_command, wait, write_file,
}
import ../losses { Loss }
import ../main {
  block_ann, contents, deny, drain, keyq, long_delays, lose_file, no_usage, put_all, rows_of,
  take_next, with_queue,
}
import ../reports { Blocked, Listed, Skipped, Status }

// Like `keyq`, for a change that may warn of work that has to wait.
fn keyq_warned(arguments: Str) -> Text {
  result = run_command("q {arguments}")
  expect result.exit_code == 0
  expect result.stderr.lines().all(line => line.starts_with("keyq: warning: tidying up is put off"))
  copy result.stdout.trim_end()
}

fn expect_take_to_block_ann(id: Int, fault: Str) {
  result = run_command("q take")
  expect result.exit_code == 1 and result.stderr.ends_with("keyq: no message is ready\n")
  expect rows_of<Blocked>("blocked").map(row => "{row.key} {row.id}: {row.reason}")
    == ["ann {id}: its record in main-00000001 is {fault}"]
}

// Each aN has message 2N + 1, which shares a parked segment with bN's long one.
fn with_ten_pairs_blocked(scene: fn()) {
  with_queue("{long_delays} --segment-size 1000", () => {
    for n in 0..10 { put_all(["a{n} one", "b{n} {"x".repeat(900)}"]) }
    for _ in 0..20 { expect keyq("fail {take_next().cut(' ').0}") == "" }
    scene()
  })
}

test "a damaged message is never offered, and holds up only its own key" with scenarios {
  with_queue(() => {
    put_all(["ann one", "ann two", "bo three"])
    _ = lose_file("q/main-00000001", :wrong_bit)
    warning = "keyq: warning: tidying up is put off: the key of message 1 "
      + "can't be parked: a record in main-00000001 is damaged\n"
    delivery = `{"receipt":"3.1.bo","key":"bo","id":3,"attempt":1,"body":"three"}`
    expect run_command("q take") == CommandResult { stdout: "{delivery}\n", stderr: warning }
    wait(10s)
    expect run_command("q take")
      == CommandResult { exit_code: 1, stderr: "{warning}keyq: no message is ready\n" }
  })
}

test "a parked segment that can't be read holds up only the keys that are in it" with scenarios {
  with_queue(() => {
    block_ann()
    put_all(["bo fine"])
    deny(["q/parked-00000002"])
    wait(1s)
    expect take_next() == "3.1.bo fine"
    expect rows_of<Blocked>("blocked")[0].reason.starts_with("its record can't be read")

    deny([])
    wait(2s)
    expect take_next() == "1.3.ann bad"
  })
}

test "a segment that's moved away and back has lost no message" with scenarios {
  with_queue(() => {
    put_all(["ann one", "bo two"])
    backup = lose_file("q/main-00000001", :missing)
    expect run_command("q take").exit_code == 1
    write_file("q/main-00000001", backup)
    expect drain() == "one, two"
  })
}

test "a message that's put while the newest segment is away is kept when it's back" with scenarios {
  with_queue(() => {
    put_all(["ann one"])
    backup = lose_file("q/main-00000001", :missing)
    put_all(["bo two"])
    write_file("q/main-00000001", backup)
    expect drain() == "one, two"
  })
}

test "an open batch commits nothing while the journal is away" with scenarios {
  with_queue(() => {
    worker = start_command("q batch")
    worker.type_text(`{"op":"put","key":"ann","body":"one"}` + "\n")
    expect becomes_true(1s, () => worker.stdout() != "")

    backup = lose_file("q/journal-00000001", :missing)
    worker.type_text(`{"op":"put","key":"bo","body":"two"}` + "\n")
    worker.close_input()
    expect worker.wait_for_exit(1s) == 3

    write_file("q/journal-00000001", backup)
    expect drain() == "one, "
  })
}

test "a main segment that's damaged or missing can be restored" with scenarios {
  (loss, fault) = each((Loss.zeroed, "damaged"), (Loss.missing, "missing"))
  with_queue(long_delays, () => {
    put_all(["ann one", "ann two"])
    backup = lose_file("q/main-00000001", loss)
    expect_take_to_block_ann(1, fault)
    _ = keyq_warned("put bo three")

    write_file("q/main-00000001", backup)
    expect keyq("retry ann") == `{"retried":1}`
    expect contents() == "!one two, three"
    expect take_next() == "1.2.ann one"
  })
}

test "a damaged segment that's never restored goes with its last message" with scenarios {
  with_queue(long_delays, () => {
    put_all(["ann one", "ann two"])
    _ = lose_file("q/main-00000001", :zeroed)
    expect_take_to_block_ann(1, "damaged")
    _ = keyq_warned("put bo three")
    expect keyq_warned("take").contains("3.1.bo") and keyq_warned("ack 3.1.bo") == ""

    expect keyq_warned("replace ann 1 uno") == ""
    expect keyq_warned("take").ends_with(`"id":1,"attempt":2,"body":"uno"}`)
    expect keyq("ack 1.2.ann") == ""
    expect_take_to_block_ann(2, "damaged")
    expect keyq("skip --discard ann 2") == ""
    [status] = rows_of<Status>("status") else panic("there's one line")
    expect [status.main, status.parked, status.skipped].all(usage => usage == no_usage)
  })
}

test "a damaged parked segment can be restored after a repack was due" with scenarios {
  with_ten_pairs_blocked(() => {
    path = "q/{rows_of<Listed>("show a0")[0].segment}"
    backup = lose_file(path, :zeroed)
    for n in 0..10 { _ = keyq_warned("skip --discard b{n} {2 * n + 2}") }

    write_file(path, backup)
    expect keyq("retry a0") == `{"retried":1}`
    expect take_next() == "1.2.a0 one"
  })
}

test "a damaged skipped segment can be restored after a repack" with scenarios {
  with_ten_pairs_blocked(() => {
    for n in 0..10 {
      expect keyq("skip a{n} {2 * n + 1}") == "" and keyq("skip b{n} {2 * n + 2}") == ""
    }

    path = "q/{io.list_names("q").filter(name => name.starts_with("skipped-"))[0]}"
    backup = lose_file(path, :zeroed)
    for n in 0..10 { expect keyq("discard b{n} {2 * n + 2}") == "" }

    write_file(path, backup)
    put_all(["cy x"])
    expect rows_of<Skipped>("skipped").count(row => row.body == "one") == 10
  })
}
