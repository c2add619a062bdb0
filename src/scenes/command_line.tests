// Wrong and odd command lines, help, and creating a queue.
import server/scenarios { run_command, write_file }
import ../main {
  all_files, block_ann, contents, expect_error, keyq, put_all, rows_of, take_next, with_machine,
  with_queue,
}
import ../reports { Blocked, Listed }

test "a wrong command line exits with 2" with scenarios {
  with_queue(() => {
    for arguments in [
      "q",
      "q put a",
      "q take --lease 0s",
      "r init --segment-size 0",
      "r init --max-delay 1ms",
    ] {
      expect run_command(arguments).exit_code == 2
    }
  })
}

test "help that isn't asked for alone is a wrong command line" with scenarios {
  with_queue(() => {
    block_ann()
    before = all_files()
    for arguments in ["put ann -h", "put -h x", "put ann --help", "replace ann 1 -h", "skip -h 1"] {
      result = run_command("q {arguments}")
      expect result.exit_code == 2 and result.stdout == "" and result.stderr.contains(" -- ")
    }

    expect keyq("put -h").starts_with("usage: keyq DIR put KEY BODY")
    expect all_files() == before
    expect keyq("put -- ann -h") == `{"id":3}`
    expect contents() == "!bad good -h, "
  })
}

const odd_words: List<Text> = ["x", "-h", "--help", "-hh", "help", "--version", "-x", "-3", "-"]

test "a put with a key and a body has stored its message if it exits with 0" with scenarios {
  (key, body) = (each(odd_words), each(odd_words))
  start = each("q put", "q put --", "q -h put", "--help q put")
  with_queue(() => {
    before = all_files()
    result = run_command("{start} {key} {body}")
    if result.exit_code == 0 {
      expect rows_of<Listed>("show -- {key}").map(row => row.body) == [some(body)]
    } else {
      expect start != "q put --"
      expect result.exit_code == 2 and result.stdout == "" and all_files() == before
    }
  })
}

const command_names = "init put take ack fail skip replace retry skipped requeue discard purge blocked show status batch"

test "every command gives its help only when that's asked for alone" with scenarios {
  name = each(command_names.words().list())
  help = each("-h", "--help")
  with_queue(() => {
    expect keyq("{name} {help}").starts_with("usage: keyq DIR {name}")
    expect keyq("help {name}") == keyq("{name} {help}")
    expect keyq("{help} {name}") == keyq(help)

    for rest in ["{help} 1", "1 {help}", "{help} {help}", "{help} --"] {
      result = run_command("q {name} {rest}")
      expect result.exit_code == 2 and result.stdout == "" and result.stderr.contains(" -- ")
    }
  })
}

test "the largest settings and an empty key work" with scenarios {
  with_queue(
    "--segment-size 9223372036854775807 --first-delay 1000000h --max-delay 1000000h",
    () => {
      put_all(["'' ''"])
      expect take_next("--lease 1000000h") == "1.1. "
      expect keyq("fail 1.1.") == ""
      expect rows_of<Blocked>("blocked").map(row => row.key) == [""]
    },
  )
}

test "a queue that's missing, damaged or already there is reported" with scenarios {
  with_queue(() => {
    expect_error("init", 1, "that folder already has a queue")
    write_file("q/journal-00000001", "x")
    expect_error("take", 3, "the queue's file journal-00000001 is damaged")
    scenarios.remove_file("q/head")
    expect_error("take", 3, "that folder has no queue, or its head file is missing")
  })
}

test "init refuses a folder with a file that a queue would delete or overwrite" with scenarios {
  name = each("journal-20270107", "journal-00000001")
  with_machine(() => {
    write_file("q/{name}", "Dear diary")
    expect_error("init", 1, "that folder has {name}, which a queue would take for its own")
    expect scenarios.read_file("q/{name}") == "Dear diary"
  })
}
