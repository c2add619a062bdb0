// These tests run the real main on a simulated machine.
import server/scenarios { CommandResult, run_command, write_file }

// Runs a scene in which the folder q has an empty queue.
fn with_queue(options: Str = "", scene: fn()) {
  scenarios.run(main, autostart: false, () => {
    expect keyq("init {options}") == ""
    scene()
  })
}

// Runs a command that has to succeed, and returns what it prints.
fn keyq(arguments: Str) -> Text {
  result = run_command("q {arguments}")
  expect result.exit_code == 0 and result.stderr == ""
  copy result.stdout.trim_end()
}

fn expect_error(arguments: Str, exit_code: Int, message: Str) {
  expect run_command("q {arguments}") == CommandResult { exit_code, stderr: "keyq: {message}\n" }
}

fn expect_nothing_ready() { expect_error("take", 1, "no message is ready") }

const stale = "that delivery is over, or never happened"

test "messages are put, taken and acknowledged in order by key" with scenarios {
  with_queue(() => {
    expect keyq("put ann 'first one'") == `{"id":1}`
    expect keyq("put ann second") == `{"id":2}`
    expect keyq("put bo -- -é") == `{"id":3}`

    expect keyq("take") == `{"receipt":"1.1.ann","key":"ann","id":1,"attempt":1,"body":"first one"}`
    expect keyq("take") == `{"receipt":"3.1.bo","key":"bo","id":3,"attempt":1,"body":"-é"}`
    expect_nothing_ready()

    expect keyq("ack 1.1.ann") == ""
    expect_error("ack 1.1.ann", 1, stale)
    expect_error("ack nonsense", 1, stale)
    expect keyq("take") == `{"receipt":"2.1.ann","key":"ann","id":2,"attempt":1,"body":"second"}`
  })
}

test "a wrong command line exits with 2" with scenarios {
  with_queue(() => {
    for arguments in ["q", "q put a", "q take --lease 0s", "r init --segment-size 0"] {
      expect run_command(arguments).exit_code == 2
    }
  })
}

test "a queue that's missing, damaged or already there is reported" with scenarios {
  with_queue(() => {
    expect_error("init", 1, "that folder already has a queue")
    write_file("q/journal-00000001", "x")
    expect_error("take", 3, "the queue's file journal-00000001 is damaged")
    scenarios.remove_file("q/head")
    expect_error("take", 3, "that folder has no queue, or its head file is missing")
  })
}
