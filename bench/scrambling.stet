// Narrow items have to repeat, so they're scrambled. A misplaced byte is noticed 255 times in 256.
pub fn scrambled(position: Int, bits: u8) -> u64 {
  (u64(position) *% 0x9e37_79b9_7f4a_7c15) >> (64 - bits)
}
