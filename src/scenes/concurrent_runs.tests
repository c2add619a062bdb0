// Runs that use one queue at once, and wait for its lock.
import io
import random
import server/scenarios { HostProcess, start_command, wait }
import ../main {
  busy_batch, lend_ann_and_bo, put_all, put_line, requests_in, rows_of, take_next, with_queue,
}
import ../reports { Listed }

table Concurrent | arguments: Str {
  put            | "q put bo three"
  lend           | "q take"
  acknowledge    | "q ack 1.1.ann"
  reject         | "q fail 1.1.ann"
  status         | "q status"
}

test "two commands at once act as if one ran after the other" (
  first: Concurrent,
  second: Concurrent,
) with scenarios {
  with_queue("--first-delay 5m", () => {
    put_all(["ann one", "bo two", "ann three"])
    expect take_next("--lease 1h") == "1.1.ann one"
    scenarios.check_concurrent(first.arguments, second.arguments, reads: ["q status"])
  })
}

test "a batch and a command at once act as if one ran after the other" with scenarios {
  other = each(Concurrent.all)
  with_queue("--first-delay 5m", () => {
    lend_ann_and_bo()
    scenarios.check_concurrent(
      "q batch",
      other.arguments,
      reads: ["q status"],
      first_input: requests_in(busy_batch),
    )
  })
}

// A put that's waiting for the lock.
data Waiter { process: HostProcess, fate: Fate }

type Fate = served | killed | suspended

// Starts a put whose body is this number, as a command or in a batch.
fn start_put(number: Int, is_batch: Bool) -> HostProcess {
  if not is_batch { return start_command("q put ann {number}") }
  start_command("q batch", piped_input: put_line("ann", "{number}").bytes)
}

test "however they wait, commands and batches are served in the order that they came" (seed: u32)
    with scenarios {
  set_time_limit(120s)
  with_queue(() => {
    var rng = random.new(seed), waiters = List<Waiter>()
    held = io.lock("q/") catch e { panic("{e}") }
    for number in 0..10 {
      process = start_put(number, is_batch: rng.below(2) == 0)
      waiters.push(Waiter {
        process,
        fate: [Fate.served, :served, :killed, :suspended][rng.below(4)],
      })

      wait(50ms + 1ms * rng.below(500))
    }

    for waiter in waiters {
      expect waiter.process.exit_code() is none
      if waiter.fate is not :served {
        waiter.process.signal(if waiter.fate is :killed { :kill } else { :stop })
      }
    }

    _ = take held
    var expected = List<Text?>()
    for fate in [Fate.served, :suspended] {
      deadline = Clock.now() + 3s
      for number, waiter in waiters {
        if waiter.fate != fate { continue }
        if fate is :suspended { waiter.process.signal(:cont) }
        expect waiter.process.wait_for_exit(deadline - Clock.now()) == 0
        expected.push("{number}")
      }
    }

    expect rows_of<Listed>("show ann").map(row => row.body) == expected
  })
}

test "a command that waits 22 s for the lock warns just once, and then succeeds" with scenarios {
  with_queue(() => {
    held = io.lock("q/") catch e { panic("{e}") }
    put = start_command("q put ann one")
    wait(9s)
    expect put.stderr() == ""
    wait(13s)
    expect put.exit_code() is none

    _ = take held
    expect put.wait_for_exit(1s) == 0 and put.stdout() == `{"id":1}` + "\n"
    expect put.stderr() == "keyq: warning: still waiting for other runs to finish with the queue\n"
  })
}
