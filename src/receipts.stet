// A receipt as a worker sees it: ID.ATTEMPT.KEY, with the key escaped so that it's one shell word.
import ./queue { Receipt }

pub fn format(receipt: Receipt) -> Text {
  "{receipt.id}.{receipt.attempt}.{receipt.key.percent_encode()}"
}

pub fn parse(text: Str) -> Receipt? {
  // This is the half of `receipt_reads_back` that the prover needs spelled out.
  claim if text.bytes.cut('.') is (a, some(rest))
      and rest.cut('.') is (b, some(c))
      and a.parse_digits(10) is some(id)
      and b.parse_digits(10) is some(attempt)
      and c.percent_decoded(false) is some(key)
      and is_utf8(key) {
    result is some(it) and it.id == id and it.attempt == attempt and it.key == key
  }

  (id, rest) = text.cut('.')
  (attempt, escaped) = (try rest).cut('.')
  key = try (try (try escaped).bytes.percent_decode()).into_text()
  Receipt { key, id: try id.parse_digits(10), attempt: try attempt.parse_digits(10) }
}

pub proof fn receipt_reads_back(receipt: Receipt) {
  require receipt.id >= 0 and receipt.attempt >= 0
  claim parse(format(receipt)) == receipt
}

test "a receipt reads back" (key: Text, id: Size, attempt: Size) {
  receipt = Receipt { key, id, attempt }
  expect parse(format(receipt)) == receipt
}

expect format(Receipt { key: "a.b c", id: 7, attempt: 2 }) == "7.2.a.b%20c"
expect parse(each("", "7", "7.2", "x.2.a", "7.-2.a", "7.2.%FF")) is none
