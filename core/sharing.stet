// Shares extra length among tracks, in whole units.

import ./track_types { Length }

part proofs/sharing

// How fast a track grows beside the others. Unlike a fraction's `Weight`, it may be 0, for a track
// that doesn't grow.
pub type GrowthWeight = Int where it >= 0

// A track that's being sized.
pub data Slot { size: Length, weight: GrowthWeight }

// Grows the slots until their sizes add up to `target`. Like water poured over uneven ground, the
// extra goes first to those that are smallest for their weight, so the ones that grow end up in
// proportion to their weights. No slot shrinks.
pub fn grow_to(slots: [Slot], target: Length) -> List<Length> {
  claim result.size == slots.size
  claim every i, slot in slots { result[i] >= slot.size }
  claim every i, slot in slots {
    if slot.weight == 0 { result[i] == slot.size }
  }

  claim if slots.any(slot => slot.weight > 0) {
    result.sum() == max(target, slots.sum(slot => slot.size))
  }

  // No slot grows past its share, rounded up, of what those with no weight leave.
  claim every i, slot in slots {
    result[i] == slot.size
      or (result[i] - 1) * total_weight(slots) < (target - frozen_length(slots)) * slot.weight
  }

  // Slots that start empty get their shares, and so does every run of them.
  claim if total_weight(slots) > 0
      and target >= frozen_length(slots)
      and every slot in slots { slot.weight == 0 or slot.size == 0 } {
    follows_shares(slots, result, target - frozen_length(slots))
  }

  var used: i128 = 0
  for slot in slots { used += slot.size }
  if used >= target or slots.all(slot => slot.weight == 0) { return slots.map(slot => slot.size) }

  // A slot that's already larger than its share keeps its size, which leaves less for the others.
  // Each pass freezes at least one, so there can't be more passes than slots.
  var open = copy slots, pool = pool_of(slots, target)
  spec first = pool
  for pass in 0..slots.size {
    invariant open.size == slots.size and open.sum(slot => slot.size) < target
    invariant every i, slot in slots {
      open[i].size == slot.size and (open[i].weight == slot.weight or open[i].weight == 0)
    }

    invariant pool.length == target - frozen_length(open) and pool.weight == total_weight(open)
    invariant pool.length * first.weight <= first.length * pool.weight
    invariant open.count(slot => slot.weight > 0) <= slots.size - pass

    invariant if every slot in slots { slot.weight == 0 or slot.size == 0 } { open == slots }

    if not open.any(slot => is_oversized(slot, pool)) { break }
    spec before = pool
    open = freeze_oversized(open, pool)
    pool = pool_of(open, target)
    proof no_fuller_in_turn(pool, before, first)
  }

  sizes = divide(open, pool)
  prove every i, slot in slots {
    if open[i].weight > 0 { (sizes[i] - 1) * first.weight < first.length * slot.weight }
  } by {
    share_is_no_larger(sizes[i] - 1, slot.weight, pool, first)
  }

  sizes
}

// The length that the growing slots have between them, and the sum of their weights. No list is
// long enough for that sum to reach the limit, which leaves `divide` room for its carry.
pub data Pool { length: Length, weight: i128 } where 0 < weight <= 1 << 120

// What a slot of this weight would get, rounded down.
pub fn Pool.share(self, weight: Int) -> i128 { i128(@length) * weight / @weight }

// Whether this pool has more length for its weight than the other.
pub fn Pool.is_fuller_than(self, other: Pool) -> Bool {
  claim result == (@length * other.weight > other.length * @weight)

  if Int.of(@weight) is some(own) and Int.of(other.weight) is some(others) {
    return i128(@length) * others > i128(other.length) * own
  }

  // The heavier pool is scaled down to the other's weight, since scaling up could overflow.
  if @weight >= other.weight {
    (i128(@length).mul_div(other.weight, @weight, :ceiling) else never) > other.length
  } else {
    @length > (i128(other.length).mul_div(@weight, other.weight, :floor) else never)
  }
}

fn pool_of(slots: [Slot], target: Length) -> Pool {
  proved require total_weight(slots) > 0 and frozen_length(slots) <= target

  claim result.length == target - frozen_length(slots)
  claim result.weight == total_weight(slots)

  var length: Int = target, weight: i128 = 0
  for slot in slots {
    if slot.weight == 0 { length -= slot.size }
    weight += slot.weight
  }

  Pool { length, weight }
}

fn is_oversized(slot: Slot, pool: Pool) -> Bool {
  slot.weight > 0 and slot.size > pool.share(slot.weight)
}

// Stops each slot that's larger than its share from growing.
fn freeze_oversized(slots: [Slot], pool: Pool) -> List<Slot> {
  proved require pool.weight == total_weight(slots)
  proved require slots.sum(slot => slot.size) < pool.length + frozen_length(slots)
  claim result == slots.map(slot => frozen_if_oversized(slot, pool))

  // The slots use less than there is, so they can't all be oversized.
  claim total_weight(result) > 0

  // Those that are frozen take at least their shares, so the others' shares don't rise.
  claim (pool.length + frozen_length(slots) - frozen_length(result)) * pool.weight
    <= pool.length * total_weight(result)

  proof frozen_take_their_shares(slots, pool)
  open = slots.map(slot => frozen_if_oversized(slot, pool))
  prove frozen_length(open) < pool.length + frozen_length(slots)
  open
}

fn frozen_if_oversized(slot: Slot, pool: Pool) -> Slot {
  if is_oversized(slot, pool) { Slot { ..slot, weight: 0 } } else { slot }
}

// What's rounded off one share is carried to the next, so that no unit is lost.
fn divide(slots: [Slot], pool: Pool) -> List<Length> {
  proved require pool.weight == total_weight(slots)
  proved require every slot in slots { not is_oversized(slot, pool) }
  claim result.size == slots.size
  claim every i, slot in slots { result[i] >= slot.size }
  claim every i, slot in slots {
    if slot.weight == 0 { result[i] == slot.size }
  }

  claim result.sum() == pool.length + frozen_length(slots)
  claim follows_shares(slots, result, pool.length)
  claim every i, slot in slots {
    slot.weight == 0 or (result[i] - 1) * pool.weight < pool.length * slot.weight
  }

  var sizes = List<Length>(), carry: i128 = 0
  for i, slot in slots {
    invariant sizes.size == i and 0 <= carry < pool.weight
    invariant every j in 0..i { sizes[j] >= slots[j].size }
    invariant every j in 0..i {
      if slots[j].weight == 0 { sizes[j] == slots[j].size }
    }

    invariant every j in 0..i {
      slots[j].weight == 0 or (sizes[j] - 1) * pool.weight < pool.length * slots[j].weight
    }

    invariant every end in 0..=i { is_share_up_to(slots, sizes, pool.length, end) }
    invariant (sizes.sum() - frozen_length(slots[..i])) * pool.weight + carry
      == pool.length * total_weight(slots[..i])

    if slot.weight == 0 {
      sizes.push(slot.size)
    } else {
      due = i128(pool.length) * slot.weight + carry
      sizes.push(Int(due / pool.weight))
      carry = due % pool.weight
    }
  }

  sizes
}

pub fn total(sizes: [Length]) -> i128 {
  claim result == sizes.sum()

  var sum: i128 = 0
  for size in sizes { sum += size }
  sum
}

pub spec fn total_weight(slots: [Slot]) -> Int { slots.sum(slot => slot.weight) }

pub spec fn frozen_length(slots: [Slot]) -> Int {
  slots.sum(slot => if slot.weight == 0 { slot.size } else { 0 })
}

// Wherever the slots are cut, those before the cut have their share of `length`, rounded down.
pub spec fn follows_shares(slots: [Slot], sizes: [Length], length: Int) -> Bool {
  every end in 0..=slots.size { is_share_up_to(slots, sizes, length, end) }
}

pub spec fn is_share_up_to(slots: [Slot], sizes: [Length], length: Int, end: Int) -> Bool {
  if not (0 <= end <= slots.size and end <= sizes.size) { return false }
  shared = sizes[..end].sum() - frozen_length(slots[..end])
  due = length * total_weight(slots[..end])
  shared * total_weight(slots) <= due < (shared + 1) * total_weight(slots)
}
