// Divides a gallery's width into as many equal columns as fit.

import ./cells { Count }
import ./sharing { Length, Slot }

pub type Width = Length where it >= 1

// Content of this width has to fit in this many columns, or in all of them if there are fewer.
pub data Need { columns: Count, width: Length }

// Returns the columns' sizes. There are as many as hold every need, up to `most`, and none is
// narrower than `least`.
pub fn divide(
  width: Length,
  gap: Length,
  least: Width,
  most: Count,
  needs: [Need],
) -> List<Length> {
  proved require least <= width and every need in needs { need.width <= width }

  var count = most_that_hold(Need { columns: 1, width: least }, width, gap, most)
  for need in needs { count = most_that_hold(need, width, gap, count) }

  sharing.grow_to(List.filled(count, Slot { size: 0, weight: 1 }), width - gap * (count - 1))
}

// The most columns, up to `limit`, whose exact shares hold the need.
fn most_that_hold(need: Need, width: Length, gap: Length, limit: Count) -> Count {
  proved require need.width <= width

  // With the gap after it, each of n columns has an nth of the width and one gap.
  available = (i128(width) + gap) * need.columns
  needed = i128(need.width) + gap
  if needed * limit <= available { limit } else { Count(available / needed) }
}
