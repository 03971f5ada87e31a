// Sizes the tracks of one axis. Columns and rows are sized separately, by the same rules.
//
// The fitted tracks are grown first, and then the fractions. Given a space, the fractions fill it,
// and are squeezed if they pass its edge. With none, they're grown and then put back in proportion.

import ./evening
import ./growing
import ./proportions
import ./sharing { total }
import ./size_rules {
  are_modest, fit_is_needed, fraction_is_needed, has_fraction, is_met, keeps_fixed, none_shrank,
  without_fractions,
}
import ./squeezing
import ./track_types { Demand, Length, Track, span_length }

// Returns each track's size. With no `space` to fill, the fractions are sized by their content.
pub fn size_tracks(
  tracks: [Track],
  gap: Length,
  space: Length?,
  demands: [Demand],
) -> List<Length> {
  proved require every demand in demands { demand.end <= tracks.size }
  claim if succeeds { keeps_fixed(tracks, result) }
  claim if succeeds {
    every demand in demands { is_met(tracks, result, gap, demand) }
  }

  // Fractions leave none of the space unused.
  claim if space is some(length) and tracks.any(track => track is :fraction(_)) {
    succeeds and span_length(result, gap, 0, tracks.size) >= length
  }

  claim if succeeds { size_rules.are_right(tracks, result, gap, space, demands) }
  claim if are_modest(tracks, space, demands) { succeeds }

  // Spans that cross a fraction come last, since it takes what the fitted tracks leave.
  crossing = demands.filter(demand => growing.crosses_fraction(tracks, demand))
  fitted = demands.filter(demand => not growing.crosses_fraction(tracks, demand))
  var sizes: List<Length> = tracks.map(track => if track is :fixed(size) { size } else { 0 })
  growing.meet_narrowest_first(tracks, edit sizes, gap, fitted)
  spec other = sizes
  prove without_fractions(tracks, sizes) == other
  prove every at, track in tracks {
    if track is :fit and sizes[at] > 0 { fit_is_needed(tracks, gap, demands, at, sizes[at]) }
  }

  if not tracks.any(track => track is :fraction(_)) { return sizes }

  if space is some(length) {
    fill(tracks, edit sizes, gap, length, crossing)
    spec filled = sizes
    prove without_fractions(tracks, filled) == other
    prove size_rules.has_no_excess(tracks, filled, gap, space, demands)
    prove size_rules.are_plain_if_they_can_be(tracks, filled, gap, length, demands)
    squeezing.squeeze_fractions(tracks, edit sizes, gap, length, crossing)
    prove without_fractions(tracks, sizes) == other
    prove size_rules.has_no_excess(tracks, sizes, gap, space, demands)
    prove size_rules.are_plain_if_they_can_be(tracks, sizes, gap, length, demands)
    prove size_rules.overflows_only_if_forced(tracks, sizes, gap, length, demands)
    prove every demand in fitted { is_met(tracks, sizes, gap, demand) } by {
      prove sizes[demand.start..demand.end] == other[demand.start..demand.end]
    }
  } else {
    growing.meet_narrowest_first(tracks, edit sizes, gap, crossing)
    proportions.restore(tracks, edit sizes, gap, crossing)
    prove without_fractions(tracks, sizes) == other
    prove size_rules.has_no_excess(tracks, sizes, gap, space, demands)
    prove size_rules.are_in_proportion(tracks, sizes, gap, demands)
  }

  prove without_fractions(tracks, sizes) == other
  prove every at, track in tracks {
    if track is not :fraction(_) { sizes[at] == other[at] }
  }

  sizes
}

// Gives the fractions what remains of the space, or more if the demands that cross them need it.
//
// It uses the first of three methods that applies. They all aim at the most even sizes, but they
// round differently, so using one in place of another would change the answers.
// 1. Plain shares of the space, if they hold every demand. Each is within a unit of its share. If
//    it's only rounding that lets them hold the demands, they can be further from the most even.
// 2. Evening out, if some spans partly overlap. It rounds once, at the end, so each size is within
//    a unit of the most even.
// 3. Meeting the narrowest demand first, since the spans are nested or apart. That's quicker, but
//    it rounds after each demand, and each can take a size up to a unit further from the most even.
fn fill(tracks: [Track], edit sizes: List<Length>, gap: Length, space: Length, crossing: [Demand]) {
  spec other = without_fractions(tracks, old sizes)

  proved require every demand in crossing {
    demand.end <= tracks.size and has_fraction(tracks, demand)
  }

  proved require keeps_fixed(tracks, sizes) and tracks.any(track => track is :fraction(_))
  proved require sizes == without_fractions(tracks, sizes)
  claim keeps_fixed(tracks, sizes) and none_shrank(old sizes, sizes)
  claim every demand in crossing { is_met(tracks, sizes, gap, demand) }
  claim span_length(sizes, gap, 0, tracks.size) >= space
  claim if old sizes == other {
    size_rules.are_plain_if_they_can_be(tracks, sizes, gap, space, crossing)
  }

  claim without_fractions(tracks, sizes) == other
  claim every at, size in sizes {
    size == (old sizes)[at]
      or fraction_is_needed(tracks, other, gap, crossing, at, size)
      or size_rules.is_share_of_space(tracks, sizes, gap, space, at)
  }

  // Plain shares have to be tried first. Rounding after each demand can add up to more than the
  // space, even where the shares would have held them all.
  whole = Demand { start: 0, end: tracks.size, length: space }
  var plain = copy sizes
  growing.meet(tracks, edit plain, gap, whole)
  spec rate = size_rules.demand_rate(tracks, other, gap, whole)
  spec is_plain = sizes == other and rate.length >= 0
  prove every demand in crossing {
    if is_plain and size_rules.demand_rate(tracks, other, gap, demand).is_at_most(rate) {
      span_length(plain, gap, demand.start, demand.end) >= demand.length
    }
  } by {
    size_rules.shares_hold_a_lower_rate(rate, tracks, other, plain, gap, demand)
  }

  prove every at, track in tracks {
    if is_plain and track is :fraction(weight) {
      rate.allows(plain[at], weight) and rate.is_reached_by(plain[at], weight)
    }
  } by {
    size_rules.run_gets_its_share(rate, tracks, other, plain, at, at + 1)
  }

  if crossing.all(demand => has_room_for(plain, gap, demand)) {
    sizes = plain
  } else if partly_overlap(crossing, tracks.size) {
    evening.even_out(tracks, edit sizes, gap, space, crossing)
  } else {
    growing.meet_narrowest_first(tracks, edit sizes, gap, crossing)
    growing.meet(tracks, edit sizes, gap, whole)
  }
}

// Whether some content starts inside other content's span, and goes on past its end.
fn partly_overlap(demands: [Demand], track_count: Size) -> Bool {
  proved require every demand in demands { demand.end <= track_count }

  var furthest = List.filled(track_count, 0)
  for demand in demands {
    if demand.length > 0 {
      furthest[demand.start] = max(furthest[demand.start], demand.end)
    }
  }

  demands.any(
    demand => demand.length > 0
      and furthest[demand.start + 1..demand.end].any(end => end > demand.end)
  )
}

fn has_room_for(sizes: [Length], gap: Length, demand: Demand) -> Bool {
  require demand.end <= sizes.size
  claim result == (span_length(sizes, gap, demand.start, demand.end) >= demand.length)

  total(sizes[demand.start..demand.end]) >= demand.without_gaps(gap)
}
