// How a batch reads its lines and answers them.
import server/scenarios { CommandResult, becomes_true, run_command, start_command }
import ../main { keyq, put_all, rows_of, with_queue }
import ../reports { Listed }

test "a batch gets a line in reply to each request" with scenarios {
  with_queue(() => {
    unused = `{"messages":0,"segments":0,"bytes":0}`
    usage = "\"main\":{unused},\"parked\":{unused},\"skipped\":{unused}"
    exchanges = [
      (`{"op":"put","key":"a","body":"one\n"}`, `{"ok":{"id":1}}`),
      (`{"op":"put","key":"a","body":"two"}`, `{"ok":{"id":2}}`),
      (
        `{"op":"take","lease":1.5}`,
        `{"ok":{"receipt":"1.1.a","key":"a","id":1,"attempt":1,"body":"one\n"}}`,
      ),
      (`{"op":"take"}`, `{"refused":"nothing_ready","why":"no message is ready"}`),
      (`{"op":"fail","receipt":"1.1.a","reason":"bad"}`, `{"ok":true}`),
      (`{"op":"replace","key":"a","id":1,"body":"new"}`, `{"ok":true}`),
      (`{"op":"skip","key":"a","id":1,"discard":true}`, `{"ok":true}`),
      (`{"op":"skipped"}`, `{"ok":[]}`),
      (`{"op":"take"}`, `{"ok":{"receipt":"2.1.a","key":"a","id":2,"attempt":1,"body":"two"}}`),
      (`{"op":"ack","receipt":"2.1.a"}`, `{"ok":true}`),
      (`{"op":"blocked"}`, `{"ok":[]}`),
      (`{"op":"show","key":"a"}`, `{"ok":[]}`),
      (`{"op":"status"}`, `{"ok":{"keys":0,"blocked_keys":0,"out":0,` + usage + "}}"),
    ]

    expect run_command("q batch", input: exchanges.map(pair => pair.0).join("\n\n"))
      == CommandResult { stdout: exchanges.map(pair => "{pair.1}\n").join("") }
  })
}

test "a batch stops at a line that isn't a request, and keeps those before it" with scenarios {
  with_queue(() => {
    put = `{"op":"put","key":"a","body":"x"}`
    bad = each("put", `{"op":"put","key":"a"}`, `{"op":"take","lease":0}`, `{"op":"take","leas":1}`)
    result = run_command("q batch", input: "{put}\n{bad}\n{put}\n")
    expect result.exit_code == 2 and result.stderr.starts_with("keyq: line 2: ")
    expect result.stdout == `{"ok":{"id":1}}` + "\n"
    expect rows_of<Listed>("show a").size == 1
  })
}

test "an unknown field's error names its own line alone" with scenarios {
  with_queue(() => {
    lines = [`{"op":"status"}`, `{"op":"status"}`, `{"op":"put","kye":"ann","key":"a","body":"b"}`]
    result = run_command("q batch", lines.join("\n"))
    expect result.exit_code == 2 and result.stdout.lines().size == 2
    expect result.stderr == "keyq: line 3: kye isn't allowed here. Did you mean key?\n"
  })
}

test "whichever character of a request is mistyped, the error names its own line alone"
    with scenarios {
  request = each(`{"op":"skip","key":"a","id":1,"discard":true}`, `{"op":"take","lease":1}`)
  at = each(0..request.size)
  mistyped = request[..at] + each("", " ", "0", "zzzzzz") + request[at + 1..]
  with_queue(() => {
    result = run_command("q batch", "\n\n{mistyped}\n")
    if result.exit_code == 0 { return }  // It's still a request.
    expect result.exit_code == 2 and result.stderr.starts_with("keyq: line 3: ")
    expect result.stderr.count("line ") == 1
  })
}

test "an open batch answers as it goes, and sees what other commands do" with scenarios {
  with_queue(() => {
    worker = start_command("q batch")
    worker.type_text(`{"op":"take"}` + "\n")
    expect becomes_true(1s, () => worker.stdout().contains("nothing_ready"))

    put_all(["ann one"])
    worker.type_text(`{"op":"take"}` + "\n")
    expect becomes_true(1s, () => worker.stdout().contains("1.1.ann"))
    expect keyq("ack 1.1.ann") == ""

    worker.close_input()
    expect worker.wait_for_exit(1s) == 0
  })
}
