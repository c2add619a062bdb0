// Putting, taking and answering messages, and mending the one that blocks a key.
import server/scenarios { wait }
import ../main {
  block_ann, expect_error, expect_nothing_ready, keyq, lose_file, put_all, stale, take_next,
  with_queue,
}

test "messages are put, taken and acknowledged in order by key" with scenarios {
  with_queue(() => {
    expect keyq("put ann 'first one'") == `{"id":1}`
    expect keyq("put ann second") == `{"id":2}`
    expect keyq("put bo -- -é") == `{"id":3}`

    expect keyq("take") == `{"receipt":"1.1.ann","key":"ann","id":1,"attempt":1,"body":"first one"}`
    expect keyq("take") == `{"receipt":"3.1.bo","key":"bo","id":3,"attempt":1,"body":"-é"}`
    expect_nothing_ready()

    expect keyq("ack 1.1.ann") == ""
    expect_error("ack 1.1.ann", 1, stale)
    expect_error("ack nonsense", 1, stale)
    expect keyq("take") == `{"receipt":"2.1.ann","key":"ann","id":2,"attempt":1,"body":"second"}`
  })
}

test "a failed message comes back after its delay, and other keys go on meanwhile" with scenarios {
  with_queue("--first-delay 1m", () => {
    put_all(["ann one", "ann two", "bo three"])
    expect take_next() == "1.1.ann one"
    expect keyq("fail 1.1.ann --reason 'no such city'") == ""
    expect take_next("--lease 1h") == "3.1.bo three"

    wait(50s)
    expect_nothing_ready()
    wait(10s)
    expect take_next() == "1.2.ann one"
    expect keyq("ack 1.2.ann") == ""
    expect take_next() == "2.1.ann two"
  })
}

test "a late answer counts, unless a take has ended the lease" with scenarios {
  with_queue(() => {
    put_all(["ann one", "ann two"])
    expect take_next("--lease 5s") == "1.1.ann one"
    wait(10s)
    expect take_next("--lease 5s") == "1.2.ann one"
    expect_error("ack 1.1.ann", 1, stale)
    wait(10s)
    expect keyq("ack 1.2.ann") == ""
  })
}

test "skipping the offending message lets its key go on at once" with scenarios {
  with_queue("--first-delay 1m", () => {
    block_ann()
    expect keyq("skip ann 1") == ""
    expect_error("skip ann 2", 1, "that key isn't blocked")
    expect take_next() == "2.1.ann good"
  })
}

test "a replacement is retried at once, ahead of its key's later messages" with scenarios {
  with_queue("--first-delay 1m", () => {
    block_ann()
    _ = lose_file("q/parked-00000002", :wrong_bit)
    expect keyq("replace ann 1 mended") == ""
    expect take_next() == "1.2.ann mended"
    expect keyq("ack 1.2.ann") == ""
    expect take_next() == "2.1.ann good"
  })
}

test "an operator can change only the offending message, while no worker has it" with scenarios {
  with_queue(() => {
    (verb, body) = each(("skip", ""), ("replace", "mended"))
    block_ann()
    expect_error("{verb} bo 1 {body}", 1, "that key isn't blocked")
    expect_error("{verb} ann 2 {body}", 1, "that isn't the message that blocks the key")

    wait(1s)
    expect take_next() == "1.2.ann bad"
    expect_error("{verb} ann 1 {body}", 1, "a worker has that message now")
    wait(30s)
    expect keyq("{verb} ann 1 {body}") == ""
    expect_error("ack 1.2.ann", 1, stale)
  })
}
