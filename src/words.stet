// A fact about words of bits, for the proofs that compare them a bit at a time.

pub proof fn same_bits_are_equal(one: u64, other: u64) {
  require every bit in 0..64 { has_bit(one, bit) == has_bit(other, bit) }
  claim one == other by bits
}
