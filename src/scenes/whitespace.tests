// Keys and bodies keep the spaces and newlines at their ends.
import server/scenarios { CommandResult, run_command }
import ../main { keyq, long_delays, with_queue }

// The reply that lends a message of the key " ann\t". `body` is written as in JSON.
fn delivery(id: Int, attempt: Int, body: Str) -> Text {
  original_id = if id == 1 { "" } else { `"original_id":1,` }
  "\{\"receipt\":\"{id}.{attempt}.%20ann%09\",\"key\":\" ann\\t\",\"id\":{id},{original_id}"
    + "\"attempt\":{attempt},\"body\":\"{body}\"}"
}

fn ok(results: [Text]) -> Text { results.map(result => "\{\"ok\":{result}}\n").join("") }

const lend = `{"op":"take","lease":3600}`

fn put_and_replace_in_a_batch() {
  lines = [
    `{"op":"put","key":" ann\t","body":" a\n"}`,
    `{"op":"put","key":"ann","body":"b"}`,
    " \t",
    lend,
    lend,
    `{"op":"fail","receipt":"1.1.%20ann%09"}`,
    `{"op":"replace","key":" ann\t","id":1,"body":"\t new \r\n\n"}`,
    lend,
    `{"op":"fail","receipt":"1.2.%20ann%09"}`,
    `{"op":"show","key":" ann\t","limit":0}`,
  ]

  stdout = ok([
    `{"id":1}`,
    `{"id":2}`,
    delivery(1, 1, ` a\n`),
    `{"receipt":"2.1.ann","key":"ann","id":2,"attempt":1,"body":"b"}`,
    "true",
    "true",
    delivery(1, 2, `\t new \r\n\n`),
    "true",
    "[]",
  ])

  expect run_command("q batch", lines.join("\r\n")) == CommandResult { stdout }
}

fn skip_and_requeue_in_a_batch() {
  lines = [
    lend,
    `{"op":"fail","receipt":"1.3.%20ann%09"}`,
    `{"op":"skip","key":" ann\t","id":1}`,
    `{"op":"requeue","key":" ann\t","id":1}`,
    lend,
    `{"op":"fail","receipt":"3.1.%20ann%09"}`,
    `{"op":"skip","key":" ann\t","id":3}`,
    `{"op":"requeue","key":" ann\t","id":3,"body":"  "}`,
    lend,
    `{"op":"fail","receipt":"4.1.%20ann%09"}`,
    `{"op":"skip","key":" ann\t","id":4}`,
  ]

  stdout = ok([delivery(1, 3, `\n x \n`), "true", "true", `{"id":3}`])
    + ok([delivery(3, 1, `\n x \n`), "true", "true", `{"id":4}`])
    + ok([delivery(4, 1, "  "), "true", "true"])
  expect run_command("q batch", lines.join("\n") + "\n") == CommandResult { stdout }
}

test "keys and bodies keep their ends through put, replace, skip and requeue" with scenarios {
  with_queue(long_delays, () => {
    put_and_replace_in_a_batch()
    expect keyq("replace ' ann\t' 1 '\n x \n'") == ""
    skip_and_requeue_in_a_batch()
    expect keyq("requeue ' ann\t' 4 --body ' y\n'") == `{"id":5}`
    expect keyq("take --lease 1h") == delivery(5, 1, ` y\n`)

    // A blank line counts in the number of the one that stops a batch.
    lines = [
      `{"op":"ack","receipt":"2.1.ann"}`,
      "",
      `{"op":"ack",`,
      `{"op":"ack","receipt":"5.1.%20ann%09"}`,
    ]

    result = run_command("q batch", lines.join("\r\n") + "\r\n")
    expect result.exit_code == 2 and result.stdout == ok(["true"])
    expect result.stderr.contains("line 3")
    expect keyq("ack 5.1.%20ann%09") == ""
  })
}
