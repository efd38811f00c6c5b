// A run of calendar days.
import time { Date }

// It includes both `first` and `last`, and has no days if `last` is earlier.
pub data Days { first: Date, last: Date }

pub fn Days.has(self, day: Date) -> Bool { @first <= day <= @last }

pub fn Days.is_empty(self) -> Bool { @last < @first }

pub fn Days.shared_with(self, other: Days) -> Days {
  Days { first: max(@first, other.first), last: min(@last, other.last) }
}
