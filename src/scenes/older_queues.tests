// Queues that earlier builds wrote still open.
import codec
import server/scenarios { run_command, wait, write_file }
import ../main { contents, drain, kept_bodies, keyq, retries, rows_of, take_next, with_machine }
import ../reports { Blocked, Status }

fn write_queue(files: [(Text, Text)]) {
  for (name, text) in files {
    write_file("q/{name}", codec.from_base64(text) else panic("not base64"))
  }
}

// The last build that kept nothing wrote these. It skipped ann's message 1, and lent her 2.
const older_queue: List<(Text, Text)> = [
  ("head", "hDYE50iHq/z6ARg7G8pzF5cYszeUJxE="),
  (
    "journal-00000001",
    "hg4TTRdiTu6BaMaT14OHSqhT1qUbAKST1hsApJPWGwAAAAEAYIV/EKcpcjE409bbAODgYBsAAAABAADD"
      + "nPBDYW5uEh4IqWVgh2QGw5zwQ2FubhIeKK9lYIdkBsOc8EJibxEeirNlYIdkBsIECENhbm4eQnsvYodk"
      + "BsPyT4PYXY1keaABAUNhbm4e8LtlYIdkBkNiYWTBwW1DYW5uwqk6Q2FubgHCBAhDYW5uHqtq+TaIZAY=",
  ),
  ("main-00000001", "g9hdeaDfogFDYW5uQWG3UCVzg9hdeaDfogJDYW5uQWIb1nDYg9hdeaDfogNCYm9BY06N650="),
  ("parked-00000002", "g9hdeaDfogFDYW5uQWG3UCVzg9hdeaDfogJDYW5uQWIb1nDY"),
]

test "a queue from before messages were kept opens with none" with scenarios {
  with_machine(() => {
    write_queue(older_queue)
    expect keyq("skipped") == ""
    expect keyq("fail 2.1.ann") == "" and keyq("skip ann 2") == ""
    expect kept_bodies() == "2=b"
    expect take_next() == "3.1.bo c"
  })
}

// The last build with no `retry` wrote these. It kept ann's message 1, and delayed bo's 2 and then
// her 3 for a century.
const queue_before_retry: List<(Text, Text)> = [
  ("head", "hTYEhgrnSIer/PoBABhKG9k00cMZFQHQ7cec"),
  (
    "journal-00000001",
    "iA4TTRfbIGJO7oE4r2jGk9eDh0qoU9alHgAAMVEuygweAAAxUS7KDBsAAAABAGBghn8Q9R2nKXIxONPW2wDg"
      + "4OBgGwAAAAFgAADDnPBDYW5uEh5NVZECiWQGw5zwQmJvER6YZJECiWQGw5zwQ2FubhIeam+RAolkBsIECENh"
      + "bm4eykVbBIlkBsIECEJibx4kUFsEiWQGw/JPg9hdjWR5oAIBQmJvHr+kkQKJZAZEZG93bsHBbUJib8PyT4PY"
      + "XY1keaABAUNhbm4e2LCRAolkBkRkb3duwcFtQ2FubsQzekNhbm4BEh5mw5ECiWQGwgQIQ2Fubh5DqVsEiWQG"
      + "w/JPg9hdjWR5oAMBQ2Fubh6C+5ECiWQGQA==",
  ),
  ("parked-00000002", "g9hdeaDfogJCYm9BYlRlsICD2F15oN+iAUNhbm5BYbdQJXOD2F15oN+iA0Nhbm5BY9B5GEI="),
  ("skipped-00000003", "g9hdeaDfogFDYW5uQWG3UCVz"),
]

test "a queue from before retry opens, and its keys can be retried" with scenarios {
  with_machine(() => {
    write_queue(queue_before_retry)
    expect retries() == "bo delayed, ann delayed"
    expect keyq("retry --all") == `{"retried":2}`
    expect take_next() == "2.2.bo b" and take_next() == "3.2.ann c"
    expect kept_bodies() == "1=a"
  })
}

// The last build before `Change.skip` and `Change.keep` were renamed wrote these. It kept ann's
// message 1 and discarded her 2. Then bo's 3 failed for a century, while the main log was away.
const queue_that_waits_to_park: List<(Text, Text)> = [
  (
    "head",
    "hjYEhgrnSIerV8b8+gEAGEobz6H2poP8Gcs2kN9gYsD7c4SrHCR7Ro4PkR76L3QPjmQG4BwA4JqmE4J2ayr6AcCYCOoB"
      + "fM1taRk0Acx9z5Y=",
  ),
  (
    "journal-00000001",
    "iA4TTRfbIGJO7oE4r2jGk9eDh0qoU9alHgCAw7cuNAseAIDDty40CxsAAAABAGBghn8Q9R2nKXIxONPW2wDg4OBgGwAA"
      + "AAFgAADDnPBDYW5uEh5KdnMPjmQGw5zwQ2FubhIeZ4RzD45kBsOc8EJibxEezZBzD45kBsOc8EJibxEev51zD45kBsOc"
      + "8EJjeREe6K5zD45kBsIECENhbm4erH89EY5kBsPyT4PYXY1keaABAUNhbm4etchzD45kBkNiYWTBwW1DYW5uxDN6Q2Fu"
      + "bgESHhfbcw+OZAbCBAhDYW5uHomvPRGOZAbCBAhCYm8eCr49EY5kBsPyT4PYXY1keaACAUNhbm4eZwl0D45kBkDCqTpD"
      + "YW5uAsPyT4PYXY1keaADAUJibx6RK3QPjmQGRGRvd24=",
  ),
  ("skipped-00000003", "g9hdeaDfogFDYW5uQWG3UCVz"),
]

const its_main_log: (Text, Text) = (
  "main-00000001",
  "g9hdeaDfogFDYW5uQWG3UCVzg9hdeaDfogJDYW5uQWIb1nDYg9hdeaDfogNCYm9BY06N652D2F15oN+iBEJib0FkCBVo"
    + "z4PYXXmg36IFQmN5QWU33GWu",
)

test "a queue with a kept message, a discarded one and parking that's waiting opens and goes on"
    with scenarios {
  with_machine(() => {
    write_queue(queue_that_waits_to_park)
    expect kept_bodies() == "1=a" and contents() == ", !damaged damaged"

    // The wait that was saved still holds, so parking isn't tried until it's over.
    scenarios.move_clock(rows_of<Blocked>("blocked")[0].since + 1s - Clock.now())
    expect keyq("requeue ann 1") == `{"id":6}`
    wait(10s)
    expect run_command("q put ann f").stderr.contains("the key of message 3 can't be parked")

    write_queue([its_main_log])
    expect keyq("retry bo") == `{"retried":1}`
    expect rows_of<Status>("status")[0].parked.messages == 2
    expect take_next() == "3.2.bo c" and take_next() == "5.1.cy e" and keyq("ack 3.2.bo") == ""
    expect keyq("ack 5.1.cy") == "" and drain() == "a f, d"
  })
}
