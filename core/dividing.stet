// Divides a gallery's width into as many equal columns as fit.

import ./cells { Count }
import ./sharing { Slot }
import ./track_types { Length, span_length }

pub type Width = Length where it >= 1

// A card's content has to fit in this many columns, or in all of them if there are fewer.
pub data Card { columns: Count, width: Length }

// Returns the columns' sizes. There are as many as hold every card, up to `most`, and none is
// narrower than `least`.
pub fn divide(
  width: Length,
  gap: Length,
  least: Width,
  most: Count,
  cards: [Card],
) -> List<Length> {
  proved require least <= width and every card in cards { card.width <= width }
  claim 1 <= result.size <= most and span_length(result, gap, 0, result.size) == width
  claim are_equal(result) and every size in result { size >= least }
  claim every count in 1..=most {
    (count <= result.size) == all_fit(count, width, gap, least, cards)
  }

  claim every card in cards { is_held_anywhere(result, gap, card) }

  var count = most_that_hold(Card { columns: 1, width: least }, width, gap, most)
  for i, card in cards {
    invariant count <= most
    invariant every other in 1..=most {
      (other <= count) == all_fit(other, width, gap, least, cards[..i])
    }

    count = most_that_hold(card, width, gap, count)
  }

  sizes = equal_parts(width - gap * (count - 1), count)
  prove every at, size in sizes { size >= least } by {
    rounding_keeps_fit(sizes, gap, at, 1, least)
  }

  prove every card in cards { is_held_anywhere(sizes, gap, card) } by {
    prove every start in 0..=count - min(card.columns, count) {
      span_length(sizes, gap, start, start + min(card.columns, count)) >= card.width
    } by {
      rounding_keeps_fit(sizes, gap, start, min(card.columns, count), card.width)
    }
  }

  sizes
}

fn equal_parts(length: Length, count: Count) -> List<Length> {
  claim result.size == count and result.sum() == length and are_equal(result)

  slots = List.filled(count, Slot { size: 0, weight: 1 })
  sizes = sharing.grow_to(slots, length)
  prove every end in 0..=count {
    sharing.total_weight(slots[..end]) == end and sharing.frozen_length(slots[..end]) == 0
  }

  prove every end in 0..=count { has_share_up_to(sizes, end) }

  sizes
}

// The most columns, up to `limit`, whose exact shares hold the card.
fn most_that_hold(card: Card, width: Length, gap: Length, limit: Count) -> Count {
  proved require card.width <= width
  claim result <= limit
  claim every count in 1..=limit {
    (count <= result) == fits(count, width, gap, card.columns, card.width)
  }

  // With the gap after it, each of n columns has an nth of the width and one gap.
  available = (i128(width) + gap) * card.columns
  needed = i128(card.width) + gap
  if needed * limit <= available { limit } else { Count(available / needed) }
}

// With `count` columns, a span of exact shares and its gaps holds the content. Each side is
// multiplied by `count`, so that nothing is rounded.
pub spec fn fits(count: Int, width: Int, gap: Int, span: Int, content: Int) -> Bool {
  spanned = min(span, count)
  spanned * (width - gap * (count - 1)) + count * gap * (spanned - 1) >= count * content
}

pub spec fn all_fit(count: Int, width: Int, gap: Int, least: Int, cards: [Card]) -> Bool {
  fits(count, width, gap, 1, least)
    and every card in cards { fits(count, width, gap, card.columns, card.width) }
}

// Wherever the sizes are cut, those before the cut have their even shares, rounded down.
pub spec fn are_equal(sizes: [Length]) -> Bool {
  every end in 0..=sizes.size { has_share_up_to(sizes, end) }
}

spec fn has_share_up_to(sizes: [Length], end: Int) -> Bool {
  0 <= end <= sizes.size
    and sizes[..end].sum() * sizes.size <= sizes.sum() * end < (sizes[..end].sum() + 1) * sizes.size
}

// The rounded columns hold the card, whichever of them it starts in.
pub spec fn is_held_anywhere(sizes: [Length], gap: Int, card: Card) -> Bool {
  spanned = min(card.columns, sizes.size)
  every start in 0..=sizes.size - spanned {
    span_length(sizes, gap, start, start + spanned) >= card.width
  }
}

// A run of columns loses less than a unit to rounding, and content is a whole number of units.
proof fn rounding_keeps_fit(sizes: [Length], gap: Length, start: Int, span: Int, content: Int) {
  require are_equal(sizes), 0 <= start < start + span <= sizes.size
  require fits(sizes.size, span_length(sizes, gap, 0, sizes.size), gap, span, content)
  claim span_length(sizes, gap, start, start + span) >= content

  prove has_share_up_to(sizes, start) and has_share_up_to(sizes, start + span)

  // One unit more would pass the run's exact share.
  spec run = sizes[start..start + span].sum()
  prove (run + 1) * sizes.size > sizes.sum() * span
}

// The `sizes` are the `whole` ones, but with track `at` divided into one or more that fill it.
pub spec fn is_divided(whole: [Length], sizes: [Length], gap: Int, at: Int) -> Bool {
  end = at + sizes.size - whole.size + 1
  0 <= at < whole.size <= sizes.size
    and sizes[..at] == whole[..at]
    and sizes[end..] == whole[at + 1..]
    and span_length(sizes, gap, at, end) == whole[at]
}

// Where a declared line is, once track `at` has become `count` tracks.
pub spec fn finished_line(line: Int, at: Int, count: Int) -> Int {
  if line <= at { line } else { line + count - 1 }
}

pub proof fn spans_keep_their_lengths(
  whole: [Length],
  sizes: [Length],
  gap: Int,
  at: Int,
  start: Int,
  end: Int,
) {
  spec count = sizes.size - whole.size + 1

  require is_divided(whole, sizes, gap, at), 0 <= start < end <= whole.size

  claim span_length(sizes, gap, finished_line(start, at, count), finished_line(end, at, count))
    == span_length(whole, gap, start, end)
}
