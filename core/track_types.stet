// The tracks of one axis, and the content that lies across them.

pub type Length = Int where it >= 0
pub type Weight = Int where it >= 1

// How a column or a row is sized.
pub type Track =
  | fixed(Length)     // Exactly this size, whatever is in it.
  | fit               // As large as its content needs.
  | fraction(Weight)  // A share of the space that remains, but no less than its content needs.

// The tracks in `start..end` have to hold content of this length. That includes the gaps between
// them, except in a function that's given no `gap`, whose caller has taken those off.
pub data Demand { start: Size, end: Int, length: Length } where start < end

// What the tracks have to add up to. It's negative if the gaps alone are more than enough.
pub fn Demand.without_gaps(self, gap: Length) -> i128 { @length - i128(gap) * (@end - @start - 1) }

// A size or a position doesn't fit in an Int.
pub data Overflow {}

// Nothing is refused for being larger than these. They only mark out a range in which it's proved
// that no size or position overflows.
pub const modest_length = 10_000_000
pub const modest_weight = 1000
pub const modest_track_count = 100_000_000

// The tracks in `start..end`, plus the gaps between them.
pub spec fn span_length(sizes: [Length], gap: Int, start: Int, end: Int) -> Int {
  if 0 <= start < end <= sizes.size { sizes[start..end].sum() + gap * (end - start - 1) } else { 0 }
}

pub spec fn Track.is_modest(self) -> Bool {
  match self {
    :fixed(size) => size <= modest_length
    :fit => true
    :fraction(weight) => weight <= modest_weight
  }
}
