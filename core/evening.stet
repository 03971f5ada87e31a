// Finds the most even sizes for fractions, however the spans across them overlap.

import ./sharing { Pool, Slot }
import ./squeezing { Need, hold_all }
import ./track_types { Length }

part proofs/evening

// Returns sizes that hold the needs and add up to at least `room`. The one that's largest for its
// weight is as small as it can be, then the next largest, and so on. A weight of 0 gets nothing.
pub fn most_even(weights: [Length], needs: [Need], room: Length) -> List<Length> {
  spec whole = Need { start: 0, end: max(1, weights.size), length: room }

  proved require can_grow(weights, whole) and every need in needs { can_grow(weights, need) }
  claim result.size == weights.size and hold_all(result, needs) and result.sum() >= room
  claim every at, size in result {
    size == 0
      or is_needed(weights, needs, at, size)
      or (result.sum() == room and allows(weights, whole, at, size))
  }

  // Rounding for each need would add up, in a track that takes what many others leave. So each unit
  // is split into as many parts as an Int allows, and the sizes are only rounded at the end.
  longest = longest_of_each_span(needs)
  most = max(room, longest.map(need => need.length).max() else 0)
  parts = Int.max_value() / max(1, most)
  fine_needs = longest.map(need => in_parts(need, parts, most))
  var fine = meet_fullest_first(weights, fine_needs)
  spec before = fine
  fine_whole = in_parts(Need { start: 0, end: weights.size, length: room }, parts, most)
  meet(weights, edit fine, fine_whole)

  sizes = rounded(fine, parts)
  prove every i, need in longest { holds(sizes, need) } by {
    rounding_keeps_need(fine, sizes, parts, need, fine_needs[i])
  }

  proof rounding_keeps_need(fine, sizes, parts, whole, fine_whole)
  prove every at, size in sizes {
    size == 0
      or is_needed(weights, longest, at, size)
      or (sizes.sum() == room and allows(weights, whole, at, size))
  } by {
    if fine[at] == before[at] {
      rounding_keeps_needed(weights, fine, sizes, parts, longest, fine_needs, at)
    } else {
      rounding_keeps_share(weights, fine, sizes, parts, whole, fine_whole, at)
    }
  }

  sizes
}

// Their order is fixed too, so that the order of the items doesn't affect the sizes.
fn longest_of_each_span(needs: [Need]) -> List<Need> {
  claim every need in result { needs.has(need) }
  claim every need in needs {
    any kept in result { covers(kept, need) }
  }

  ordered = needs.sorted_by(need => (need.start, need.end))
  var longest = List<Need>()
  for i, need in ordered {
    invariant every j in 0..i {
      any kept in longest { covers(kept, ordered[j]) }
    }

    if longest.last() is some(last) and last.start == need.start and last.end == need.end {
      if need.length > last.length { longest[longest.size - 1] = need }
    } else {
      longest.push(need)
    }
  }

  longest
}

fn in_parts(need: Need, parts: Int, most: Length) -> Need {
  proved require need.length <= most and parts == Int.max_value() / max(1, most)
  claim is_in_parts(result, need, parts)

  Need { ..need, length: need.length * parts }
}

// Always meets the need that asks the most of its empty tracks, for their weight. Those can't be
// any smaller without making one of them larger, so that settles them.
fn meet_fullest_first(weights: [Length], needs: [Need]) -> List<Length> {
  proved require every need in needs { can_grow(weights, need) }
  claim result.size == weights.size and every need in needs { holds(result, need) }
  claim every at, size in result { size == 0 or is_needed(weights, needs, at, size) }

  var sizes: List<Length> = List.filled(weights.size, 0)
  var entries = List<Unmet>()
  for i, need in needs {
    invariant entries.size <= i and every entry in entries { needs.has(entry.need) }
    invariant every j in 0..i {
      needs[j].length == 0 or any entry in entries { entry.need == needs[j] }
    }

    if unmet(weights, sizes, need) is some(entry) { entries.push(entry) }
  }

  var queue = Queue(entries)
  for done in 0..needs.size {
    invariant sizes.size == weights.size and queue.entries().size <= needs.size - done
    invariant every need: Need { needs.has(need) or not queue.has(need) }
    invariant every need in needs { holds(sizes, need) or queue.has(need) }

    need = pop_fullest(edit queue, weights, sizes) else break
    meet(weights, edit sizes, need)
  }

  sizes
}

// Where a fuller need has filled some of its tracks, a need asks less of the others than the queue
// thinks, so it's put back. That happens at most once to each.
fn pop_fullest(edit queue: Queue, weights: [Length], sizes: [Length]) -> Need? {
  proved require sizes.size == weights.size
  proved require every entry in queue.entries() { entry.need.end <= sizes.size }
  claim if result is some(popped) {
    queue.entries().size == (old queue).entries().size - 1
      and every need: Need { (old queue).has(need) == (queue.has(need) or need == popped) }
  } else {
    (old queue).entries().is_empty()
  }

  var next = try queue.pop()
  for _ in 0..queue.sorted.size + queue.put_back.size + 1 {
    invariant every need: Need {
      (old queue).has(need) == (queue.has(need) or need == next.need)
    }

    now = unmet(weights, sizes, next.need) else break
    if now.pool == next.pool { break }
    queue.push(now)
    next = queue.pop() else never
  }

  next.need
}

// A need, and what its empty tracks had to share when it was last looked at.
data Unmet { need: Need, pool: Pool }

fn unmet(weights: [Length], sizes: [Length], need: Need) -> Unmet? {
  proved require need.end <= sizes.size == weights.size
  claim if result is some(entry) { entry.need == need }
  claim if can_grow(weights, need) and every size in sizes { size == 0 } {
    result is not none or need.length == 0
  }

  var length: i128 = need.length, weight: i128 = 0
  for at in need.start..need.end {
    invariant if every size in sizes { size == 0 } {
      length == need.length and weight == weights[need.start..at].sum()
    }

    length -= sizes[at]
    if sizes[at] == 0 { weight += weights[at] }
  }

  if length <= 0 or weight == 0 { return none }
  Unmet { need, pool: Pool { length: Int(length), weight } }
}

fn meet(weights: [Length], edit sizes: List<Length>, need: Need) {
  proved require sizes.size == weights.size and can_grow(weights, need)
  claim sizes.size == weights.size and holds(sizes, need)
  claim every other: Need {
    if holds(old sizes, other) { holds(sizes, other) }
  }

  claim sizes == old sizes or sizes[need.start..need.end].sum() == need.length
  claim every at, size in sizes { size == (old sizes)[at] or allows(weights, need, at, size) }

  if sharing.total(sizes[need.start..need.end]) >= need.length { return }
  slots = List.filled_by(need.end - need.start, i => {
    Slot { size: sizes[need.start + i], weight: weights[need.start + i] }
  })

  prove sharing.total_weight(slots) == weights[need.start..need.end].sum()
  sizes[need.start..need.end].copy_from(sharing.grow_to(slots, need.length))
}

// What's rounded off one size is carried to the next. The carry starts a little above nothing, so
// that a line which fell a few parts short of a whole unit isn't rounded down by all of it.
fn rounded(fine: [Length], parts: Int) -> List<Length> {
  proved require parts >= 1
  claim are_rounded(fine, result, parts)

  var sizes = List<Length>(), carry: i128 = parts / 1_000_000
  for at, size in fine {
    invariant sizes.sum() * parts + carry == fine[..at].sum() + parts / 1_000_000

    due = carry + size
    sizes.push(Int(due / parts))
    carry = due % parts
  }

  sizes
}

// Gives out the fullest need first. Most are never put back, and a sorted list is much faster for
// those than a heap.
type Queue { sorted: List<Unmet>, put_back: Heap<Unmet> }

fn is_fuller(a: Unmet, b: Unmet) -> Bool { a.pool.is_fuller_than(b.pool) }

fn Queue.new(take entries: List<Unmet>) -> Queue {
  claim is_permutation(result.entries(), old entries)

  entries.sort_with((a, b) => is_fuller(b, a))
  Queue { sorted: entries, put_back: Heap() }
}

fn Queue.push(edit self, entry: Unmet) {
  claim @entries().size == (old self).entries().size + 1
  claim every need: Need { @has(need) == ((old self).has(need) or need == entry.need) }

  @put_back.push(entry, is_fuller)
}

fn Queue.pop(edit self) -> Unmet? {
  claim if result is some(entry) {
    @entries().size == (old self).entries().size - 1
      and every need: Need { (old self).has(need) == (@has(need) or need == entry.need) }
  } else {
    (old self).entries().is_empty()
  }

  if @put_back.peek() is some(top) and (@sorted.last() is not some(last) or is_fuller(top, last)) {
    @put_back.pop(is_fuller)
  } else {
    @sorted.pop()
  }
}

spec fn Queue.entries(self) -> [Unmet] { @put_back.items() + @sorted }

spec fn Queue.has(self, need: Need) -> Bool {
  any entry in @entries() { entry.need == need }
}

// The need is inside the tracks, and some of its own have weight.
pub spec fn can_grow(weights: [Length], need: Need) -> Bool {
  need.end <= weights.size and any at in need.start..need.end { weights[at] > 0 }
}

// The track is in the need's span, and this size is no more than its share, rounded up.
pub spec fn allows(weights: [Length], need: Need, at: Int, size: Int) -> Bool {
  need.start <= at < need.end <= weights.size
    and weights[at] > 0
    and (size - 1) * weights[need.start..need.end].sum() < need.length * weights[at]
}

pub spec fn is_needed(weights: [Length], needs: [Need], at: Int, size: Int) -> Bool {
  any need in needs { allows(weights, need, at, size) }
}
