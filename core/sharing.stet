// Shares extra length among tracks, in whole units.

pub type Length = Int where it >= 0

// A track that's being sized. One with a weight of 0 doesn't grow.
pub data Slot { size: Length, weight: Int where it >= 0 }

// Grows the slots until their sizes add up to `target`. Like water poured over uneven ground, the
// extra goes first to those that are smallest for their weight, so the ones that grow end up in
// proportion to their weights. No slot shrinks.
pub fn grow_to(slots: [Slot], target: Length) -> List<Length> {
  claim result.size == slots.size
  claim every i, slot in slots { result[i] >= slot.size }
  claim every i, slot in slots {
    if slot.weight == 0 { result[i] == slot.size }
  }

  claim if slots.any(slot => slot.weight > 0) {
    result.sum() == max(target, slots.sum(slot => slot.size))
  }

  var used: i128 = 0
  for slot in slots { used += slot.size }
  if used >= target or slots.all(slot => slot.weight == 0) { return slots.map(slot => slot.size) }

  // A slot that's already larger than its share keeps its size, which leaves less for the others.
  var open = copy slots
  loop {
    invariant open.size == slots.size
    invariant every i, slot in slots { open[i].size == slot.size and open[i].weight <= slot.weight }
    decreases open.count(slot => slot.weight > 0)

    pool = pool_of(open, target)
    if not freeze_oversized(edit open, pool) { return divide(open, pool) }
  }
}

// The length that the growing slots have between them, and the sum of their weights.
pub data Pool { length: Length, weight: i128 } where weight > 0

// What a slot of this weight would get, rounded down.
pub fn Pool.share(self, weight: Int) -> i128 { i128(@length) * weight / @weight }

// Whether this pool has more length for its weight than the other.
pub fn Pool.is_fuller_than(self, other: Pool) -> Bool {
  // A length that no i128 can hold is more than the other's.
  scaled = i128(@length).mul_div(other.weight, @weight, :ceiling) else return true
  scaled > other.length
}

// The caller has more length than the slots use, so they can't all be frozen as oversized.
fn pool_of(slots: [Slot], target: Length) -> Pool {
  claim result.length == target - frozen_length(slots)
  claim result.weight == slots.sum(slot => slot.weight)

  var length: Int = target, weight: i128 = 0
  for slot in slots {
    if slot.weight == 0 { length -= slot.size }
    weight += slot.weight
  }

  Pool { length, weight }
}

fn is_oversized(slot: Slot, pool: Pool) -> Bool {
  slot.weight > 0 and slot.size > pool.share(slot.weight)
}

// Stops each slot that's larger than its share from growing, and returns whether there was one.
fn freeze_oversized(edit slots: List<Slot>, pool: Pool) -> Bool {
  if not slots.any(slot => is_oversized(slot, pool)) { return false }
  slots =
    slots.map(slot => if is_oversized(slot, pool) { Slot { ..slot, weight: 0 } } else { slot })
  true
}

// What's rounded off one share is carried to the next, so that no unit is lost.
fn divide(slots: [Slot], pool: Pool) -> List<Length> {
  proved require pool.weight == slots.sum(slot => slot.weight)
  proved require every slot in slots { not is_oversized(slot, pool) }
  claim result.size == slots.size
  claim every i, slot in slots { result[i] >= slot.size }
  claim every i, slot in slots {
    if slot.weight == 0 { result[i] == slot.size }
  }

  claim result.sum() == pool.length + frozen_length(slots)

  var sizes = List<Length>(), carry: i128 = 0
  for i, slot in slots {
    invariant sizes.size == i and 0 <= carry < pool.weight
    invariant every j in 0..i { sizes[j] >= slots[j].size }
    invariant every j in 0..i {
      if slots[j].weight == 0 { sizes[j] == slots[j].size }
    }

    invariant (sizes.sum() - frozen_length(slots[..i])) * pool.weight + carry
      == pool.length * slots[..i].sum(each => each.weight)

    if slot.weight == 0 {
      sizes.push(slot.size)
    } else {
      due = i128(pool.length) * slot.weight + carry
      sizes.push(Int(due / pool.weight))
      carry = due % pool.weight
    }
  }

  sizes
}

spec fn frozen_length(slots: [Slot]) -> Int {
  slots.sum(slot => if slot.weight == 0 { slot.size } else { 0 })
}
