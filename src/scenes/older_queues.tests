// Queues that earlier builds wrote still open.
import codec
import server/scenarios { write_file }
import ../main { kept_bodies, keyq, retries, take_next, with_machine }

fn write_queue(files: [(Text, Text)]) {
  for (name, text) in files {
    write_file("q/{name}", codec.from_base64(text) else panic("not base64"))
  }
}

// The last build that kept nothing wrote these. It skipped ann's message 1, and lent her 2.
const older_queue: List<(Text, Text)> = [
  ("head", "hDYE50iHq/z6ARg7G8pzF5cYszeUJxE="),
  (
    "journal-00000001",
    "hg4TTRdiTu6BaMaT14OHSqhT1qUbAKST1hsApJPWGwAAAAEAYIV/EKcpcjE409bbAODgYBsAAAABAADD"
      + "nPBDYW5uEh4IqWVgh2QGw5zwQ2FubhIeKK9lYIdkBsOc8EJibxEeirNlYIdkBsIECENhbm4eQnsvYodk"
      + "BsPyT4PYXY1keaABAUNhbm4e8LtlYIdkBkNiYWTBwW1DYW5uwqk6Q2FubgHCBAhDYW5uHqtq+TaIZAY=",
  ),
  ("main-00000001", "g9hdeaDfogFDYW5uQWG3UCVzg9hdeaDfogJDYW5uQWIb1nDYg9hdeaDfogNCYm9BY06N650="),
  ("parked-00000002", "g9hdeaDfogFDYW5uQWG3UCVzg9hdeaDfogJDYW5uQWIb1nDY"),
]

test "a queue from before messages were kept opens with none" with scenarios {
  with_machine(() => {
    write_queue(older_queue)
    expect keyq("skipped") == ""
    expect keyq("fail 2.1.ann") == "" and keyq("skip ann 2") == ""
    expect kept_bodies() == "2=b"
    expect take_next() == "3.1.bo c"
  })
}

// The last build with no `retry` wrote these. It kept ann's message 1, and delayed bo's 2 and then
// her 3 for a century.
const queue_before_retry: List<(Text, Text)> = [
  ("head", "hTYEhgrnSIer/PoBABhKG9k00cMZFQHQ7cec"),
  (
    "journal-00000001",
    "iA4TTRfbIGJO7oE4r2jGk9eDh0qoU9alHgAAMVEuygweAAAxUS7KDBsAAAABAGBghn8Q9R2nKXIxONPW2wDg"
      + "4OBgGwAAAAFgAADDnPBDYW5uEh5NVZECiWQGw5zwQmJvER6YZJECiWQGw5zwQ2FubhIeam+RAolkBsIECENh"
      + "bm4eykVbBIlkBsIECEJibx4kUFsEiWQGw/JPg9hdjWR5oAIBQmJvHr+kkQKJZAZEZG93bsHBbUJib8PyT4PY"
      + "XY1keaABAUNhbm4e2LCRAolkBkRkb3duwcFtQ2FubsQzekNhbm4BEh5mw5ECiWQGwgQIQ2Fubh5DqVsEiWQG"
      + "w/JPg9hdjWR5oAMBQ2Fubh6C+5ECiWQGQA==",
  ),
  ("parked-00000002", "g9hdeaDfogJCYm9BYlRlsICD2F15oN+iAUNhbm5BYbdQJXOD2F15oN+iA0Nhbm5BY9B5GEI="),
  ("skipped-00000003", "g9hdeaDfogFDYW5uQWG3UCVz"),
]

test "a queue from before retry opens, and its keys can be retried" with scenarios {
  with_machine(() => {
    write_queue(queue_before_retry)
    expect retries() == "bo delayed, ann delayed"
    expect keyq("retry --all") == `{"retried":2}`
    expect take_next() == "2.2.bo b" and take_next() == "3.2.ann c"
    expect kept_bodies() == "1=a"
  })
}
