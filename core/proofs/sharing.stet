// The arithmetic behind the claims on sharing.

part of sharing

proof fn frozen_take_their_shares(slots: [Slot], pool: Pool) {
  spec open = slots.map(slot => frozen_if_oversized(slot, pool))

  claim (frozen_length(open) - frozen_length(slots)) * pool.weight
    >= pool.length * (total_weight(slots) - total_weight(open))

  if slots.last() is some(last) {
    frozen_take_their_shares(slots[..slots.size - 1], pool)
    prove if is_oversized(last, pool) { last.size * pool.weight >= pool.length * last.weight }
  }
}

proof fn no_fuller_in_turn(a: Pool, b: Pool, c: Pool) {
  require a.length * b.weight <= b.length * a.weight, b.length * c.weight <= c.length * b.weight
  claim a.length * c.weight <= c.length * a.weight
}

// What's less than a share of one pool is less than that share of a fuller one.
proof fn share_is_no_larger(size: Int, weight: Int, pool: Pool, fuller: Pool) {
  require weight >= 0, size * pool.weight < pool.length * weight
  require pool.length * fuller.weight <= fuller.length * pool.weight
  claim size * fuller.weight < fuller.length * weight
}
