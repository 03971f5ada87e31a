test "flags agree with a plain list" (runs: List<(u8, u8)>, start: u8, length: u8) {
  var flags = Flags(), plain = List.filled(600, false)
  for (from, count) in runs {
    flags.set(from, Int(from) + count)
    plain[from..Int(from) + count].fill(true)
  }

  word = flags.word_from(start)
  for i in 0..64 { expect ((word >> i) & 1 == 1) == plain[start + i] }

  end = Int(start) + length
  last = plain[start..end].find_last_where(is_set => is_set) else -1
  expect flags.after_last(start, end) == start + last + 1
}

test "each bit is stretched into a run, as far as the word goes" {
  expect stretched(0b1001, 1) == 0b1001 and stretched(0b10001, 3) == 0b1110111
  expect stretched(u64(1) << 62, 5) == u64(3) << 62
  expect stretched(0b100, 1 << 56) == ~u64(0b11)
}
