// Kills, power cuts and disk errors, at each file operation of a command or a batch.
import server/scenarios { CommandResult, becomes_true, run_command, start_command, wait }
import ../main {
  Exchange, block_ann, busy_batch, contents, disk_full_line, expect_error, expect_to_carry_on, keyq,
  lend_ann_and_bo, put_all, requests_in, rows_of, stale, take_next, with_machine, with_queue,
}
import ../reports { Status }

fn replies_in(exchanges: [Exchange]) -> Text { exchanges.map(it => "{it.reply}\n").join("") }

// Whether the batch read anything but these pieces, each in one go.
fn was_input_split(pieces: [Text]) -> Bool {
  Stdin.read_into.calls.any(call => {
    call.result is some(:ok(size)) and not pieces.any(piece => piece.size == size)
  })
}

// Lines that arrive apart needn't share a commit, but none that was answered is undone.
fn expect_whole_lines_kept(before: Text, printed: Str, survived: Text) {
  states = [before] + busy_batch.map(exchange => copy exchange.after)
  expect states[printed.lines().size..].has(survived)
}

// What a batch printed before it was stopped for lack of room, or none if it wasn't.
fn replies_before_disk_full(stdout: Str, exit_code: Int?) -> Text? {
  earlier = try stdout.strip_suffix("{disk_full_line}\n")
  expect exit_code == 1 and Disk.free_space.calls.any(call => call.result == :ok(0))
  copy earlier
}

fn check_busy_batch(run_batch: fn([u8]) -> CommandResult) {
  with_queue("--segment-size 60 --first-delay 5m", () => {
    lend_ann_and_bo()
    before = contents()
    input = requests_in(busy_batch)
    result = run_batch(input)
    if each(true, false) { scenarios.power_loss() }

    replies = replies_in(busy_batch)
    printed = replies_before_disk_full(result.stdout, result.exit_code) else result.stdout
    expect result.stdout == replies or (result.exit_code != 0 and replies.starts_with(printed))

    survived = contents()
    if was_input_split([input]) {
      expect_whole_lines_kept(before, printed, survived)
    } else {
      expect survived == busy_batch.last()?.after or (result.stdout == "" and survived == before)
    }

    expect_to_carry_on(survived)
  })
}

// Each starts from "!bad good, one two", where a worker has bo's first message.
table Interrupted | arguments: Str      | after: Str {
  put_new         | "put bo three"      | "!bad good, one two three"
  put_parked      | "put ann more"      | "!bad good more, one two"
  acknowledge     | "ack 3.1.bo"        | "!bad good, two"
  reject          | "fail 3.1.bo"       | "!bad good, !one two"
  lend            | "take"              | "!bad good, !one two"
  skip            | "skip ann 1"        | "good, one two"
  replace         | "replace ann 1 new" | "!new good, one two"
}

test "whatever fails, a command is done or not done, and no message is lost" with scenarios {
  set_time_limit(120s)
  command = each(Interrupted.all)
  with_queue("--segment-size 60", () => {
    block_ann()
    put_all(["bo one", "bo two"])
    expect take_next("--lease 20m") == "3.1.bo one"
    if command is :lend { wait(21m) }  // The take then ends bo's lease, and parks its messages.
    before = contents()

    // A date that jumps back would rightly leave that lease running.
    result = simulate(except: [:clock_jump], () => run_command("q {command.arguments}"))
    if each(true, false) { scenarios.power_loss() }
    survived = contents()
    expect survived == command.after or (result.exit_code != 0 and survived == before)

    // The reports look the same whether or not that lease was really ended.
    if command is :lend and result.exit_code == 0 { expect_error("ack 3.1.bo", 1, stale) }
    expect_to_carry_on(survived)
  })
}

test "whatever fails, a batch's commit is made whole or not at all, and kept once it's answered"
    with scenarios {
  set_time_limit(120s)

  // A date that jumps forward would rightly end the leases.
  check_busy_batch(input => simulate(except: [:clock_jump], () => run_command("q batch", input)))
}

test "a batch whose input trickles in keeps the lines that it answered before a kill"
    with scenarios {
  faults = "short_reads(stdin, 1), crash(Stdin.read_into, 34)"
  check_busy_batch(input => simulate(replay: faults, () => run_command("q batch", input)))
}

// The batch keeps the queue in memory between commits, and goes on if only its tidying failed.
test "whatever fails, an open batch keeps each commit that it has answered" with scenarios {
  set_time_limit(120s)
  with_queue("--segment-size 60 --first-delay 5m", () => {
    lend_ann_and_bo()
    before = contents()
    groups = [(0, 2), (2, 5), (5, 6)]
    var answered = copy before, unanswered: Text? = none, printed = ""

    simulate(except: [:clock_jump], () => {
      worker = start_command("q batch")
      for (from, to) in groups {
        worker.type_text(requests_in(busy_batch[from..to]))
        replies = replies_in(busy_batch[..to])
        expect becomes_true(2m, () => worker.stdout() == replies or worker.exit_code() is not none)
        if replies_before_disk_full(worker.stdout(), worker.exit_code()) is some(earlier) {
          expect replies.starts_with(earlier)
          printed = earlier
          return
        }

        printed = worker.stdout()
        if worker.stdout() != replies {
          expect worker.exit_code() != 0 and replies.starts_with(worker.stdout())
          unanswered = copy busy_batch[to - 1].after
          return
        }

        answered = copy busy_batch[to - 1].after
      }

      worker.close_input()
      expect worker.wait_for_exit(2m) is not none
    })

    if each(true, false) { scenarios.power_loss() }
    survived = contents()
    if was_input_split(groups.map(((from, to)) => requests_in(busy_batch[from..to]))) {
      expect_whole_lines_kept(before, printed, survived)
    } else {
      expect survived == answered or survived == unanswered
    }

    expect_to_carry_on(survived)
  })
}

test "whatever fails while parked segments are repacked, no message is lost" with scenarios {
  with_queue("--segment-size 100 --first-delay 5m", () => {
    block_ann()
    put_all(["bo bad"])
    expect take_next() == "3.1.bo bad"
    expect keyq("fail 3.1.bo") == ""

    // Each of ann's messages shares a segment with a long one of bo's, and bo's then drain.
    long = "x".repeat(60)
    for number in 1..=4 { put_all(["bo {long}", "ann {number}"]) }
    expect keyq("skip bo 3") == ""
    for id in [4, 6, 8] {
      expect take_next() == "{id}.1.bo {long}"
      expect keyq("ack {id}.1.bo") == ""
    }

    expect take_next("--lease 20m") == "10.1.bo {long}"
    expect rows_of<Status>("status")[0].parked.segments == 5
    result = simulate(() => run_command("q ack 10.1.bo"))
    scenarios.power_loss()
    left = contents()
    all_of_ann = "!bad good 1 2 3 4, "
    expect left == all_of_ann or (result.exit_code != 0 and left == all_of_ann + long)

    // A repack that was interrupted is finished by the next change.
    _ = keyq(if left == all_of_ann { "put cy next" } else { "ack 10.1.bo" })
    expect rows_of<Status>("status")[0].parked.segments == 2
    expect contents() == all_of_ann
  })
}

test "whatever fails, init leaves a queue or can be run again" with scenarios {
  with_machine(() => {
    _ = simulate(() => run_command("q init"))
    if run_command("q status").exit_code != 0 { expect keyq("init") == "" }
    put_all(["ann one"])
    scenarios.power_loss()
    expect contents() == "one, "
  })
}
