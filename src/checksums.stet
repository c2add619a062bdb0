// Tells saved bytes that are intact from those that have been damaged.
import crc

const checksum_size = 4

// Any bytes but those that were written are very unlikely to pass `verified`. The sum doesn't start
// from 0, or four zeros would pass.
fn checksum(payload: [u8]) -> u32 { crc.crc32c(1, payload) }

pub fn with_checksum(take payload: List<u8>) -> List<u8> {
  payload.put_le32(checksum(payload))
  payload
}

// Returns the payload, or none if it's damaged.
pub fn verified(saved: [u8]) -> [u8]? {
  end = saved.size - checksum_size
  if saved.le32(end) is some(sum) and sum == checksum(saved[..end]) { saved[..end] } else { none }
}

test "a payload reads back, unless a bit has changed" (payload: List<u8>, at: u16, bit: u8) {
  var saved = with_checksum(payload)
  expect verified(saved) == payload[..]
  saved[Int(at) % saved.size] ^= 1 << (bit % 8)
  expect verified(saved) is none
}

test "zeros are never intact" { expect verified(List.filled(each(0..40), u8(0))) is none }
