// What `blocked`, `show` and `status` say.
import io
import server/scenarios { CommandResult, read_file_bytes, run_command, wait }
import ../journal
import ../main {
  all_files, block_ann, keyq, lose_file, no_usage, put_all, rows_of, take_next, with_queue,
}
import ../records
import ../reports { Blocked, Listed, Status, Usage }

// Takes ann's message and never answers. Returns the end of its lease.
fn take_and_die(expected: Str) -> Moment {
  expect take_next("--lease 100ms") == expected
  saved = journal.read_latest(io.Folder.open_to_read("q"), none) catch e { panic("{e}") }
  some(:out(end)) = saved.queue.stage("ann") else panic("it was just taken")
  end
}

test "the report says what each blockage holds up, oldest first" with scenarios {
  with_queue("--first-delay 1m", () => {
    expect keyq("blocked") == ""
    block_ann()
    put_all(["al alone", "cy fine", "ann third"])
    expect take_next() == "3.1.al alone"
    expect keyq("fail 3.1.al") == ""

    [ann, al] = rows_of<Blocked>("blocked") else panic("two keys are blocked")
    expect (ann.key, ann.id, ann.failures, ann.reason) == ("ann", 1, 1, "no such city")
    expect ann.retry == :delayed and ann.until == ann.since + 1m
    expect ann.held_messages == 2
    expect ann.held_bytes
      == records.encode(2, "ann", "good").size + records.encode(5, "ann", "third").size
    expect ann.oldest_held_at == rows_of<Listed>("show ann")[1].put_at
    expect (al.key, al.held_messages, al.held_bytes, al.oldest_held_at) == ("al", 0, 0, none)

    wait(1m)
    expect take_next() == "1.2.ann bad"
    expect rows_of<Blocked>("blocked").map(row => row.retry) == [:out, :ready]
  })
}

test "the reports name a dead worker's key, and its late answer still counts" with scenarios {
  with_queue("--first-delay 1h --max-delay 4h", () => {
    put_all(["ann x", "ann y"])
    end = take_and_die("1.1.ann x")
    wait(1s)
    before = all_files()

    expect rows_of<Blocked>("blocked") == [
      Blocked {
        key: "ann",
        id: 1,
        since: end,
        failures: 1,
        reason: "the lease ran out",
        retry: :delayed,
        until: end + 1h,
        held_messages: 1,
        held_bytes: 18,
        oldest_held_at: rows_of<Listed>("show ann")[1].put_at,
      },
    ]

    [status] = rows_of<Status>("status") else panic("there's one line")
    expect (status.keys, status.blocked_keys, status.out) == (1, 1, 0)
    expect (status.main.messages, status.parked.messages) == (2, 0)
    expect all_files() == before

    expect keyq("ack 1.1.ann") == ""
    expect keyq("blocked") == ""
    expect take_next() == "2.1.ann y"
  })
}

test "the report follows a message that keeps killing its workers" with scenarios {
  with_queue("--first-delay 1h --max-delay 4h", () => {
    put_all(["ann x", "ann y"])
    first_end = take_and_die("1.1.ann x")
    wait(2h)
    expect rows_of<Blocked>("blocked").map(row => (row.failures, row.since, row.retry, row.until))
      == [(1, first_end, :ready, none)]

    second_end = take_and_die("1.2.ann x")
    wait(1s)
    expect rows_of<Blocked>("blocked").map(row => (row.failures, row.since, row.retry, row.until))
      == [(2, first_end, :delayed, second_end + 2h)]
  })
}

test "show and status say where the messages are" with scenarios {
  with_queue(() => {
    block_ann()
    put_all(["bo good"])
    expect take_next() == "3.1.bo good"
    _ = lose_file("q/parked-00000002", :wrong_bit)

    expect rows_of<Listed>("show ann").map(row => (row.id, row.segment, row.body))
      == [(1, "parked-00000002", none), (2, "parked-00000002", "good")]
    expect rows_of<Listed>("show ann --limit 1").size == 1
    expect keyq("show nobody") == ""

    size_of_main = read_file_bytes("q/main-00000003")?.size else 0
    size_of_parked = read_file_bytes("q/parked-00000002")?.size else 0
    expect rows_of<Status>("status") == [
      Status {
        keys: 2,
        blocked_keys: 1,
        out: 1,
        main: Usage { messages: 1, segments: 1, bytes: size_of_main },
        parked: Usage { messages: 2, segments: 1, bytes: size_of_parked },
        skipped: no_usage,
      },
    ]
  })
}

test "show lists a key's first 20 messages, as a command and in a batch" with scenarios {
  with_queue(() => {
    for id in 1..=25 { put_all(["ann {id}"]) }
    expect rows_of<Listed>("show ann").map(row => row.id) == List.filled_by(20, at => at + 1)
    expect run_command("q batch", `{"op":"show","key":"ann"}`)
      == CommandResult { stdout: "\{\"ok\":[{keyq("show ann").lines().join(",")}]}\n" }
  })
}
