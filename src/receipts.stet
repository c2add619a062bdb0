// A receipt as a worker sees it: ID.ATTEMPT.KEY, with the key escaped so that it's one shell word.
import ./queue { Receipt }

pub fn format(receipt: Receipt) -> Text {
  "{receipt.id}.{receipt.attempt}.{receipt.key.percent_encode()}"
}

pub fn parse(text: Str) -> Receipt? {
  (id, rest) = text.cut('.')
  (attempt, escaped) = (try rest).cut('.')
  key = try (try (try escaped).bytes.percent_decode()).into_text()
  Receipt { key, id: try id.parse_digits(10), attempt: try attempt.parse_digits(10) }
}

test "a receipt reads back" (key: Text, id: Size, attempt: Size) {
  receipt = Receipt { key, id, attempt }
  expect parse(format(receipt)) == receipt
}

expect format(Receipt { key: "a.b c", id: 7, attempt: 2 }) == "7.2.a.b%20c"
expect parse(each("", "7", "7.2", "x.2.a", "7.-2.a", "7.2.%FF")) is none
