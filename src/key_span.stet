// The keys from `first` to `last`, including both.
pub data Span { first: Int = Int.min_value(), last: Int = Int.max_value() }

pub fn Span.has(self, key: Int) -> Bool { @first <= key <= @last }
