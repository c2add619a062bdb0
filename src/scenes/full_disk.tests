// What commands and batches do when the disk is nearly full.
import server/scenarios { read_file_bytes, run_command, wait }
import ../main {
  all_files, block_ann, contents, deny, disk_full_line, drain, expect_error, keyq, leave_room,
  put_all, put_line, rows_of, take_next, with_queue,
}
import ../reports { Listed, Status }

test "a message that doesn't fit leaves room for the others" with scenarios {
  with_queue(() => {
    put_all(["ann one"])
    leave_room(1000)
    is_room_known = each(true, false)
    if not is_room_known { Disk.free_space.answer_next(:failed(:unsupported)) }
    result = run_command("q put bo {"x".repeat(2000)}")
    expect result.exit_code == (if is_room_known { 1 } else { 3 })
      and result.stderr.contains("full")
    expect drain() == "one, "
  })
}

test "a put or a replace that would use the reserve changes nothing, until there's room"
    with scenarios {
  with_queue(() => {
    put_all(["ann one"])
    expect take_next() == "1.1.ann one"
    wait(1m)  // A replace would end that lease.
    leave_room(100_000)

    before = all_files()
    expect_error("put ann two", 1, "the disk is too full")
    expect_error("replace ann 1 new", 1, "the disk is too full")
    expect all_files() == before

    leave_room(1_000_000)
    expect keyq("put ann two") == `{"id":2}` and keyq("replace ann 1 new") == ""
    expect drain() == "new two, "
  })
}

test "a batch stops at a put that doesn't fit, and so leaves no gap" with scenarios {
  with_queue(() => {
    leave_room(4 << 20)
    input = ["a", "x".repeat(5 << 20), "c"].map(body => put_line("ann", body)).join("")
    result = run_command("q batch", input + each("", "not a request\n"))
    expect result.exit_code == 1
    expect result.stdout == `{"ok":{"id":1}}` + "\n{disk_full_line}\n"
    expect contents() == "a, "
  })
}

test "a replace stops a batch only if lack of room is all that's wrong with it" with scenarios {
  with_queue(() => {
    block_ann()
    put_all(["bo one"])
    wait(1s)
    expect take_next() == "1.2.ann bad"
    leave_room(100_000)

    lines = [
      `{"op":"replace","key":"cy","id":1,"body":"new"}`,
      `{"op":"replace","key":"bo","id":3,"body":"new"}`,
      `{"op":"replace","key":"ann","id":2,"body":"new"}`,
      `{"op":"replace","key":"ann","id":1,"body":"new"}`,
      `{"op":"fail","receipt":"1.2.ann"}`,
      `{"op":"replace","key":"ann","id":1,"body":"new"}`,
      `{"op":"skip","key":"ann","id":1}`,
    ]

    result = run_command("q batch", lines.join("\n") + "\n")
    expect result.exit_code == 1
    expect result.stdout.lines() == [
      `{"refused":"not_blocked","why":"that key isn't blocked"}`,
      `{"refused":"not_blocked","why":"that key isn't blocked"}`,
      `{"refused":"not_first","why":"that isn't the message that blocks the key"}`,
      `{"refused":"being_retried","why":"a worker has that message now"}`,
      `{"ok":true}`,
      disk_full_line,
    ]
    expect contents() == "!bad good, one"
  })
}

test "a batch's put can use the room that its earlier lines free" with scenarios {
  with_queue(() => {
    put = put_line("ann", "x".repeat(1000))
    expect run_command("q batch", put_line("ann", "x".repeat(300_000))).exit_code == 0
    expect keyq("take").contains("1.1.ann")
    leave_room(100_000)
    expect run_command("q batch", put).exit_code == 1
    expect run_command("q batch", `{"op":"ack","receipt":"1.1.ann"}` + "\n{put}").exit_code == 0
  })
}

test "a backlog with no room to be parked holds up no other key, and is parked later"
    with scenarios {
  with_queue("--first-delay 1m", () => {
    put_all(["ann bad", "ann {"x".repeat(5000)}", "bo one"])
    expect take_next() == "1.1.ann bad"

    leave_room(1000)
    result = run_command("q fail 1.1.ann")
    expect result.exit_code == 0 and result.stderr.starts_with("keyq: warning: tidying up")
    expect take_next() == "3.1.bo one" and keyq("ack 3.1.bo") == ""

    leave_room(1_000_000)
    put_all(["ann last"])
    [status] = rows_of<Status>("status") else panic("there's one line")
    expect (status.keys, status.main.segments, status.parked.messages) == (1, 0, 3)
  })
}

test "a key that can't be parked doesn't keep another in the main log" with scenarios {
  with_queue("--segment-size 1 --first-delay 1m", () => {
    put_all(["ann bad", "ann {"x".repeat(500_000)}", "bo one"])
    expect take_next() == "1.1.ann bad"
    expect take_next() == "3.1.bo one"

    if each(true, false) { leave_room(400_000) } else { deny(["q/main-00000002"]) }

    result = run_command("q fail 1.1.ann")
    expect result.exit_code == 0 and result.stderr.starts_with("keyq: warning: tidying up")
    expect keyq("fail 3.1.bo") == ""

    expect rows_of<Listed>("show bo")[0].segment.starts_with("parked-")
    expect read_file_bytes("q/main-00000003") is none
  })
}
