// Finds the most even sizes for fractions, however the spans across them overlap.

import ./proportions
import ./sharing { GrowthWeight, Pool, Slot }
import ./size_rules { fraction_is_needed, has_fraction, hold_all, holds, is_met, without_fractions }
import ./track_types { Demand, Length, Track, span_length }

part proofs/evening

// Gives the empty fractions the most even sizes that hold the demands and fill the space.
pub fn even_out(
  tracks: [Track],
  edit sizes: List<Length>,
  gap: Length,
  space: Length,
  crossing: [Demand],
) {
  spec other = old sizes

  proved require every demand in crossing {
    demand.end <= tracks.size and has_fraction(tracks, demand)
  }

  proved require sizes.size == tracks.size and tracks.any(track => track is :fraction(_))
  proved require sizes == without_fractions(tracks, sizes)
  claim sizes.size == tracks.size and without_fractions(tracks, sizes) == other
  claim every demand in crossing { is_met(tracks, sizes, gap, demand) }
  claim span_length(sizes, gap, 0, tracks.size) >= space
  claim every at, size in sizes {
    size == other[at]
      or fraction_is_needed(tracks, other, gap, crossing, at, size)
      or size_rules.is_share_of_space(tracks, sizes, gap, space, at)
  }

  weights: List<GrowthWeight> =
    tracks.map(track => if track is :fraction(weight) { weight } else { 0 })
  gapless = crossing.map(demand => demand_on_fractions(tracks, sizes, gap, demand))
  whole = Demand { start: 0, end: tracks.size, length: space }
  room = demand_on_fractions(tracks, sizes, gap, whole)
  even = most_even(weights, gapless, room.length)
  sizes = List.filled_by(tracks.size, at => if weights[at] > 0 { even[at] } else { sizes[at] })

  prove are_added(tracks, weights, other, even, sizes)
  prove without_fractions(tracks, sizes) == other
  proof fractions_meet_demand(tracks, weights, other, even, sizes, gap, whole, room)
  prove every i, demand in crossing {
    is_met(tracks, sizes, gap, demand) and every at, size in even {
      if size > 0 and allows(weights, gapless[i], at, size) {
        size_rules.demand_rate(tracks, other, gap, demand).allows(size, weights[at])
      }
    }
  } by {
    fractions_meet_demand(tracks, weights, other, even, sizes, gap, demand, gapless[i])
  }
}

// What a demand needs of its fractions, beyond its gaps and its other tracks. That may be nothing.
fn demand_on_fractions(tracks: [Track], sizes: [Length], gap: Length, demand: Demand) -> Demand {
  proved require demand.end <= tracks.size == sizes.size and has_fraction(tracks, demand)
  claim is_on_fractions(result, without_fractions(tracks, sizes), gap, demand)

  length = proportions.fractions_pool(tracks, sizes, gap, demand)?.length else 0
  Demand { start: demand.start, end: demand.end, length }
}

// Returns sizes that hold the demands and add up to at least `room`. The one that's largest for its
// weight is as small as it can be, then the next largest, and so on. A weight of 0 gets nothing.
fn most_even(weights: [GrowthWeight], demands: [Demand], room: Length) -> List<Length> {
  spec whole = Demand { start: 0, end: max(1, weights.size), length: room }

  proved require can_grow(weights, whole) and every demand in demands { can_grow(weights, demand) }
  claim result.size == weights.size and hold_all(result, demands) and result.sum() >= room
  claim every at, size in result {
    size == 0
      or is_needed(weights, demands, at, size)
      or (result.sum() == room and allows(weights, whole, at, size))
  }

  // Rounding for each demand would add up, in a track that takes what many others leave. So each
  // unit is split into as many parts as an Int allows, and the sizes are only rounded at the end.
  longest = longest_of_each_span(demands)
  most = max(room, longest.map(demand => demand.length).max() else 0)
  parts = Int.max_value() / max(1, most)
  fine_demands = longest.map(demand => in_parts(demand, parts, most))
  var fine = meet_fullest_first(weights, fine_demands)
  spec before = fine
  fine_whole = in_parts(Demand { start: 0, end: weights.size, length: room }, parts, most)
  grow_by_weight(weights, edit fine, fine_whole)

  sizes = rounded(fine, parts)
  prove every i, demand in longest { holds(sizes, demand) } by {
    rounding_keeps_demand(fine, sizes, parts, demand, fine_demands[i])
  }

  proof rounding_keeps_demand(fine, sizes, parts, whole, fine_whole)
  prove every at, size in sizes {
    size == 0
      or is_needed(weights, longest, at, size)
      or (sizes.sum() == room and allows(weights, whole, at, size))
  } by {
    if fine[at] == before[at] {
      rounding_keeps_needed(weights, fine, sizes, parts, longest, fine_demands, at)
    } else {
      rounding_keeps_share(weights, fine, sizes, parts, whole, fine_whole, at)
    }
  }

  sizes
}

// Their order is fixed too, so that the order of the items doesn't affect the sizes.
fn longest_of_each_span(demands: [Demand]) -> List<Demand> {
  claim every demand in result { demands.has(demand) }
  claim every demand in demands {
    any kept in result { covers(kept, demand) }
  }

  ordered = demands.sorted_by(demand => (demand.start, demand.end))
  var longest = List<Demand>()
  for i, demand in ordered {
    invariant every j in 0..i {
      any kept in longest { covers(kept, ordered[j]) }
    }

    if longest.last() is some(last) and last.start == demand.start and last.end == demand.end {
      if demand.length > last.length { longest[longest.size - 1] = demand }
    } else {
      longest.push(demand)
    }
  }

  longest
}

fn in_parts(demand: Demand, parts: Int, most: Length) -> Demand {
  proved require demand.length <= most and parts == Int.max_value() / max(1, most)
  claim is_in_parts(result, demand, parts)

  Demand { ..demand, length: demand.length * parts }
}

// Always meets the demand that asks the most of its empty tracks, for their weight. Those can't be
// any smaller without making one of them larger, so that settles them.
fn meet_fullest_first(weights: [GrowthWeight], demands: [Demand]) -> List<Length> {
  proved require every demand in demands { can_grow(weights, demand) }
  claim result.size == weights.size and every demand in demands { holds(result, demand) }
  claim every at, size in result { size == 0 or is_needed(weights, demands, at, size) }

  var sizes: List<Length> = List.filled(weights.size, 0)
  var entries = List<Unmet>()
  for i, demand in demands {
    invariant entries.size <= i and every entry in entries { demands.has(entry.demand) }
    invariant every j in 0..i {
      demands[j].length == 0 or any entry in entries { entry.demand == demands[j] }
    }

    if unmet(weights, sizes, demand) is some(entry) { entries.push(entry) }
  }

  var queue = Queue(entries)
  for done in 0..demands.size {
    invariant sizes.size == weights.size and queue.entries().size <= demands.size - done
    invariant every demand: Demand { demands.has(demand) or not queue.has(demand) }
    invariant every demand in demands { holds(sizes, demand) or queue.has(demand) }

    demand = pop_fullest(edit queue, weights, sizes) else break
    grow_by_weight(weights, edit sizes, demand)
  }

  sizes
}

// Where a fuller demand has filled some of its tracks, a demand asks less of the others than the
// queue thinks, so it's put back. That happens at most once to each.
fn pop_fullest(edit queue: Queue, weights: [GrowthWeight], sizes: [Length]) -> Demand? {
  proved require sizes.size == weights.size
  proved require every entry in queue.entries() { entry.demand.end <= sizes.size }
  claim if result is some(popped) {
    queue.entries().size == (old queue).entries().size - 1 and every demand: Demand {
      (old queue).has(demand) == (queue.has(demand) or demand == popped)
    }
  } else {
    (old queue).entries().is_empty()
  }

  var next = try queue.pop()
  for _ in 0..queue.sorted.size + queue.put_back.size + 1 {
    invariant every demand: Demand {
      (old queue).has(demand) == (queue.has(demand) or demand == next.demand)
    }

    now = unmet(weights, sizes, next.demand) else break
    if now.pool == next.pool { break }
    queue.push(now)
    next = queue.pop() else never
  }

  next.demand
}

// A demand, and what its empty tracks had to share when it was last looked at.
data Unmet { demand: Demand, pool: Pool }

fn unmet(weights: [GrowthWeight], sizes: [Length], demand: Demand) -> Unmet? {
  proved require demand.end <= sizes.size == weights.size
  claim if result is some(entry) { entry.demand == demand }
  claim if can_grow(weights, demand) and every size in sizes { size == 0 } {
    result is not none or demand.length == 0
  }

  var length: i128 = demand.length, weight: i128 = 0
  for at in demand.start..demand.end {
    invariant if every size in sizes { size == 0 } {
      length == demand.length and weight == weights[demand.start..at].sum()
    }

    length -= sizes[at]
    if sizes[at] == 0 { weight += weights[at] }
  }

  if length <= 0 or weight == 0 { return none }
  Unmet { demand, pool: Pool { length: Int(length), weight } }
}

// Grows the span's sizes until they add up to the demand's length.
fn grow_by_weight(weights: [GrowthWeight], edit sizes: List<Length>, demand: Demand) {
  proved require sizes.size == weights.size and can_grow(weights, demand)
  claim sizes.size == weights.size and holds(sizes, demand)
  claim every other: Demand {
    if holds(old sizes, other) { holds(sizes, other) }
  }

  claim sizes == old sizes or sizes[demand.start..demand.end].sum() == demand.length
  claim every at, size in sizes { size == (old sizes)[at] or allows(weights, demand, at, size) }

  if sharing.total(sizes[demand.start..demand.end]) >= demand.length { return }
  slots = List.filled_by(demand.end - demand.start, i => {
    Slot { size: sizes[demand.start + i], weight: weights[demand.start + i] }
  })

  prove sharing.total_weight(slots) == weights[demand.start..demand.end].sum()
  sizes[demand.start..demand.end].copy_from(sharing.grow_to(slots, demand.length))
}

// Sharing out the parts rounds too, so a line that should be on a whole unit can fall a few parts
// short. If it's within a millionth of a unit, it counts as reaching it. That's too little to show.
const tolerance_divisor = 1_000_000

// Turns sizes in parts into whole units. What's rounded off one size is carried to the next, and
// the carry starts at the tolerance.
fn rounded(fine: [Length], parts: Int) -> List<Length> {
  proved require parts >= 1
  claim are_rounded(fine, result, parts)

  var sizes = List<Length>(), carry: i128 = parts / tolerance_divisor
  for at, size in fine {
    invariant sizes.sum() * parts + carry == fine[..at].sum() + parts / tolerance_divisor

    due = carry + size
    sizes.push(Int(due / parts))
    carry = due % parts
  }

  sizes
}

// Gives out the fullest demand first. Most are never put back, and a sorted list is much faster for
// those than a heap.
type Queue { sorted: List<Unmet>, put_back: Heap<Unmet> }

fn is_fuller(a: Unmet, b: Unmet) -> Bool { a.pool.is_fuller_than(b.pool) }

fn Queue.new(take entries: List<Unmet>) -> Queue {
  claim is_permutation(result.entries(), old entries)

  entries.sort_with((a, b) => is_fuller(b, a))
  Queue { sorted: entries, put_back: Heap() }
}

fn Queue.push(edit self, entry: Unmet) {
  claim @entries().size == (old self).entries().size + 1
  claim every demand: Demand {
    @has(demand) == ((old self).has(demand) or demand == entry.demand)
  }

  @put_back.push(entry, is_fuller)
}

fn Queue.pop(edit self) -> Unmet? {
  claim if result is some(entry) {
    @entries().size == (old self).entries().size - 1 and every demand: Demand {
      (old self).has(demand) == (@has(demand) or demand == entry.demand)
    }
  } else {
    (old self).entries().is_empty()
  }

  if @put_back.peek() is some(top) and (@sorted.last() is not some(last) or is_fuller(top, last)) {
    @put_back.pop(is_fuller)
  } else {
    @sorted.pop()
  }
}

spec fn Queue.entries(self) -> [Unmet] { @put_back.items() + @sorted }

spec fn Queue.has(self, demand: Demand) -> Bool {
  any entry in @entries() { entry.demand == demand }
}

// The demand is inside the tracks, and some of its own have weight.
spec fn can_grow(weights: [GrowthWeight], demand: Demand) -> Bool {
  demand.end <= weights.size and any at in demand.start..demand.end { weights[at] > 0 }
}

// The track is in the demand's span, and this size is no more than its share, rounded up.
spec fn allows(weights: [GrowthWeight], demand: Demand, at: Int, size: Int) -> Bool {
  demand.start <= at < demand.end <= weights.size
    and weights[at] > 0
    and (size - 1) * weights[demand.start..demand.end].sum() < demand.length * weights[at]
}

spec fn is_needed(weights: [GrowthWeight], demands: [Demand], at: Int, size: Int) -> Bool {
  any demand in demands { allows(weights, demand, at, size) }
}
