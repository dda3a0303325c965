// The keys from `first` to `last`, including both.
pub data Span { first: Int = Int.min_value(), last: Int = Int.max_value() }

pub fn Span.has(self, key: Int) -> Bool { @first <= key <= @last }

pub const no_keys = Span { first: 0, last: -1 }

pub fn Span.overlap(self, other: Span) -> Span {
  Span { first: max(@first, other.first), last: min(@last, other.last) }
}
