// Sizes the tracks of one axis. Columns and rows are sized separately, by the same rules.

import ./evening
import ./growing
import ./proportions
import ./sharing { total }
import ./size_rules {
  are_modest, fit_is_needed, fraction_is_needed, has_fraction, is_met, keeps_fixed, none_shrank,
  without_fractions,
}
import ./squeezing
import ./track_types { Demand, Length, Track, span_length }

part proofs/sizing

// Returns each track's size. With no `space` to fill, the fractions are sized by their content.
pub fn size_tracks(
  tracks: [Track],
  gap: Length,
  space: Length?,
  demands: [Demand],
) -> List<Length> {
  proved require every demand in demands { demand.end <= tracks.size }
  claim if succeeds { keeps_fixed(tracks, result) }
  claim if succeeds {
    every demand in demands { is_met(tracks, result, gap, demand) }
  }

  // Fractions leave none of the space unused.
  claim if space is some(length) and tracks.any(track => track is :fraction(_)) {
    succeeds and span_length(result, gap, 0, tracks.size) >= length
  }

  claim if succeeds { size_rules.are_right(tracks, result, gap, space, demands) }
  claim if are_modest(tracks, space, demands) { succeeds }

  // Spans that cross a fraction come last, since it takes what the fitted tracks leave.
  crossing = demands.filter(demand => growing.crosses_fraction(tracks, demand))
  fitted = demands.filter(demand => not growing.crosses_fraction(tracks, demand))
  var sizes: List<Length> = tracks.map(track => if track is :fixed(size) { size } else { 0 })
  growing.meet_narrowest_first(tracks, edit sizes, gap, fitted)
  spec other = sizes
  prove without_fractions(tracks, sizes) == other
  prove every at, track in tracks {
    if track is :fit and sizes[at] > 0 { fit_is_needed(tracks, gap, demands, at, sizes[at]) }
  }

  if not tracks.any(track => track is :fraction(_)) { return sizes }

  if space is some(length) {
    fill(tracks, edit sizes, gap, length, crossing)
    spec filled = sizes
    prove without_fractions(tracks, filled) == other
    prove size_rules.has_no_excess(tracks, filled, gap, space, demands)
    prove size_rules.are_plain_if_they_can_be(tracks, filled, gap, length, demands)
    pull_in(tracks, edit sizes, gap, length, crossing)
    prove without_fractions(tracks, sizes) == other
    prove size_rules.has_no_excess(tracks, sizes, gap, space, demands)
    prove size_rules.are_plain_if_they_can_be(tracks, sizes, gap, length, demands)
    prove size_rules.overflows_only_if_forced(tracks, sizes, gap, length, demands)
    prove every demand in fitted { is_met(tracks, sizes, gap, demand) } by {
      prove sizes[demand.start..demand.end] == other[demand.start..demand.end]
    }
  } else {
    growing.meet_narrowest_first(tracks, edit sizes, gap, crossing)
    proportions.restore(tracks, edit sizes, gap, crossing)
    prove without_fractions(tracks, sizes) == other
    prove size_rules.has_no_excess(tracks, sizes, gap, space, demands)
    prove size_rules.are_in_proportion(tracks, sizes, gap, demands)
  }

  prove without_fractions(tracks, sizes) == other
  prove every at, track in tracks {
    if track is not :fraction(_) { sizes[at] == other[at] }
  }

  sizes
}

// Gives the fractions what remains of the space, or more if the demands that cross them need it.
fn fill(tracks: [Track], edit sizes: List<Length>, gap: Length, space: Length, crossing: [Demand]) {
  spec other = without_fractions(tracks, old sizes)

  proved require every demand in crossing {
    demand.end <= tracks.size and has_fraction(tracks, demand)
  }

  proved require keeps_fixed(tracks, sizes) and tracks.any(track => track is :fraction(_))
  proved require sizes == without_fractions(tracks, sizes)
  claim keeps_fixed(tracks, sizes) and none_shrank(old sizes, sizes)
  claim every demand in crossing { is_met(tracks, sizes, gap, demand) }
  claim span_length(sizes, gap, 0, tracks.size) >= space
  claim if old sizes == other {
    size_rules.are_plain_if_they_can_be(tracks, sizes, gap, space, crossing)
  }

  claim without_fractions(tracks, sizes) == other
  claim every at, size in sizes {
    size == (old sizes)[at]
      or fraction_is_needed(tracks, other, gap, crossing, at, size)
      or size_rules.is_share_of_space(tracks, sizes, gap, space, at)
  }

  // Plain shares are tried first. Meeting the demands rounds once for each of them, and that can
  // add up to more than the space, even where the shares would have held them all.
  whole = Demand { start: 0, end: tracks.size, length: space }
  var plain = copy sizes
  growing.meet(tracks, edit plain, gap, whole)
  spec rate = size_rules.demand_rate(tracks, other, gap, whole)
  spec is_plain = sizes == other and rate.length >= 0
  prove every demand in crossing {
    if is_plain and size_rules.demand_rate(tracks, other, gap, demand).is_at_most(rate) {
      span_length(plain, gap, demand.start, demand.end) >= demand.length
    }
  } by {
    size_rules.shares_hold_a_lower_rate(rate, tracks, other, plain, gap, demand)
  }

  prove every at, track in tracks {
    if is_plain and track is :fraction(weight) {
      rate.allows(plain[at], weight) and rate.is_reached_by(plain[at], weight)
    }
  } by {
    size_rules.run_gets_its_share(rate, tracks, other, plain, at, at + 1)
  }

  if crossing.all(demand => holds(plain, gap, demand)) {
    sizes = plain
  } else if partly_overlap(crossing, tracks.size) {
    even_out(tracks, edit sizes, gap, space, crossing)
  } else {
    // Where spans are nested or apart, meeting the narrow ones first is as even, and is quicker.
    growing.meet_narrowest_first(tracks, edit sizes, gap, crossing)
    growing.meet(tracks, edit sizes, gap, whole)
  }
}

// Whether some content starts inside other content's span, and goes on past its end.
fn partly_overlap(demands: [Demand], track_count: Size) -> Bool {
  proved require every demand in demands { demand.end <= track_count }

  var furthest = List.filled(track_count, 0)
  for demand in demands {
    if demand.length > 0 {
      furthest[demand.start] = max(furthest[demand.start], demand.end)
    }
  }

  demands.any(
    demand => demand.length > 0
      and furthest[demand.start + 1..demand.end].any(end => end > demand.end)
  )
}

// Gives the empty fractions the most even sizes that hold the demands and fill the space.
fn even_out(
  tracks: [Track],
  edit sizes: List<Length>,
  gap: Length,
  space: Length,
  crossing: [Demand],
) {
  spec other = old sizes

  proved require every demand in crossing {
    demand.end <= tracks.size and has_fraction(tracks, demand)
  }

  proved require sizes.size == tracks.size and tracks.any(track => track is :fraction(_))
  proved require sizes == without_fractions(tracks, sizes)
  claim sizes.size == tracks.size and without_fractions(tracks, sizes) == other
  claim every demand in crossing { is_met(tracks, sizes, gap, demand) }
  claim span_length(sizes, gap, 0, tracks.size) >= space
  claim every at, size in sizes {
    size == other[at]
      or fraction_is_needed(tracks, other, gap, crossing, at, size)
      or size_rules.is_share_of_space(tracks, sizes, gap, space, at)
  }

  weights: List<Length> = tracks.map(track => if track is :fraction(weight) { weight } else { 0 })
  gapless = crossing.map(demand => demand_on_fractions(tracks, sizes, gap, demand))
  whole = Demand { start: 0, end: tracks.size, length: space }
  room = demand_on_fractions(tracks, sizes, gap, whole)
  even = evening.most_even(weights, gapless, room.length)
  sizes = List.filled_by(tracks.size, at => if weights[at] > 0 { even[at] } else { sizes[at] })

  prove are_added(tracks, weights, other, even, sizes)
  prove without_fractions(tracks, sizes) == other
  proof fractions_meet_demand(tracks, weights, other, even, sizes, gap, whole, room)
  prove every i, demand in crossing {
    is_met(tracks, sizes, gap, demand) and every at, size in even {
      if size > 0 and evening.allows(weights, gapless[i], at, size) {
        size_rules.demand_rate(tracks, other, gap, demand).allows(size, weights[at])
      }
    }
  } by {
    fractions_meet_demand(tracks, weights, other, even, sizes, gap, demand, gapless[i])
  }
}

// What a demand needs of its fractions, beyond its gaps and its other tracks. That may be nothing.
fn demand_on_fractions(tracks: [Track], sizes: [Length], gap: Length, demand: Demand) -> Demand {
  proved require demand.end <= tracks.size == sizes.size and has_fraction(tracks, demand)
  claim is_on_fractions(result, without_fractions(tracks, sizes), gap, demand)

  length = proportions.fractions_pool(tracks, sizes, gap, demand)?.length else 0
  Demand { start: demand.start, end: demand.end, length }
}

// The most even sizes may add up to more than others that would hold the demands. If they take the
// grid past the edge of the space, the fractions give length back.
fn pull_in(
  tracks: [Track],
  edit sizes: List<Length>,
  gap: Length,
  space: Length,
  crossing: [Demand],
) {
  proved require every demand in crossing {
    has_fraction(tracks, demand) and is_met(tracks, sizes, gap, demand)
  }

  proved require sizes.size == tracks.size > 0 and span_length(sizes, gap, 0, tracks.size) >= space
  claim sizes.size == tracks.size and span_length(sizes, gap, 0, tracks.size) >= space
  claim every at, track in tracks {
    if track is not :fraction(_) { sizes[at] == (old sizes)[at] }
  }

  claim every demand in crossing { is_met(tracks, sizes, gap, demand) }
  claim if span_length(old sizes, gap, 0, tracks.size) == space { sizes == old sizes }
  claim size_rules.overflows_only_if_forced(tracks, sizes, gap, space, crossing)
  claim every at, size in sizes {
    size <= (old sizes)[at] or size_rules.is_pinched(sizes, gap, crossing, at)
  }

  room = Demand { start: 0, end: tracks.size, length: space }.without_gaps(gap)
  if total(sizes) == room { return }

  gapless = demands_for_squeezing(tracks, sizes, gap, crossing)
  spec before = sizes
  sizes = squeezing.squeeze(sizes, gapless, Int(max(room, 0)))
  proof gapless_stand_for_demands(gapless, tracks, before, gap, crossing, sizes)
  prove every resized: List<Length> {
    if without_fractions(tracks, resized) == without_fractions(tracks, sizes)
        and every demand in crossing { is_met(tracks, resized, gap, demand) } {
      resized.size == tracks.size and squeezing.hold_all(resized, gapless)
    }
  } by {
    others_are_the_same(tracks, sizes, resized)
    gapless_stand_for_demands(gapless, tracks, before, gap, crossing, resized)
  }

  prove every at, size in sizes {
    if size > before[at] { size_rules.is_pinched(sizes, gap, crossing, at) }
  } by {
    grown_is_pinched(gapless, tracks, before, gap, crossing, sizes, at)
  }
}

// Each demand up to its last fraction, and then one for each track that isn't a fraction, to keep
// it from being cut.
fn demands_for_squeezing(
  tracks: [Track],
  sizes: [Length],
  gap: Length,
  crossing: [Demand],
) -> List<Demand> {
  proved require sizes.size == tracks.size
  proved require every demand in crossing {
    demand.end <= tracks.size and has_fraction(tracks, demand)
  }

  claim are_for_squeezing(result, tracks, sizes, gap, crossing)

  var gapless = crossing.map(demand => demand_to_last_fraction(tracks, sizes, gap, demand))
  for at, track in tracks {
    if track is not :fraction(_) {
      gapless.push(Demand { start: at, end: at + 1, length: sizes[at] })
    }
  }

  gapless
}

// What a demand needs of its tracks up to its last fraction, so that only a fraction can be asked
// to make up for it.
fn demand_to_last_fraction(
  tracks: [Track],
  sizes: [Length],
  gap: Length,
  demand: Demand,
) -> Demand {
  proved require demand.end <= tracks.size == sizes.size and has_fraction(tracks, demand)
  claim is_to_last_fraction(result, tracks, sizes, gap, demand)

  last = tracks[demand.start..demand.end].find_last_where(track => track is :fraction(_)) else never
  end = demand.start + last + 1
  length = demand.without_gaps(gap) - total(sizes[end..demand.end])
  Demand { start: demand.start, end, length: Int(max(length, 0)) }
}

fn holds(sizes: [Length], gap: Length, demand: Demand) -> Bool {
  require demand.end <= sizes.size
  claim result == (span_length(sizes, gap, demand.start, demand.end) >= demand.length)

  total(sizes[demand.start..demand.end]) >= demand.without_gaps(gap)
}
