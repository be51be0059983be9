// A quick hash of many floats' bits, to notice a mistake. It's no defense against an attacker.

// Enough independent hashes to keep the multipliers busy.
const lanes = 32

pub simd fn fingerprint(numbers: [F64]) -> u64 {
  var hashes = [u64(0); lanes], total = u64(numbers.size)
  for at in 0..numbers.size / lanes {
    block = numbers.chunk(at, lanes)
    for lane in 0..lanes { hashes[lane] = mix(hashes[lane], block[lane].bits()) }
  }

  for hash in hashes { total = mix(total, hash) }
  for number in numbers.last_items(numbers.size % lanes) { total = mix(total, number.bits()) }
  total
}

// Each step can be undone, so a change to one number always changes the fingerprint.
inline fn mix(hash: u64, word: u64) -> u64 {
  product = (hash ^ word) *% 0x9e37_79b9_7f4a_7c15
  product ^ (product >> 29)
}
