// Reads a date as a shop writes it.
import time { Date }

pub table DateOrder | label: Str {
  day_first         | "Day first: 09/03 is 9 March"
  month_first       | "Month first: 03/09 is 9 March"
}

// A date's numbers as they stand in its cell, which may not make a real date.
pub type WrittenDate =
  | year_first(year: Int, month: Int, day: Int)
  | year_last(first: Int, second: Int, year: Int)
  | unreadable

const date_bytes = ascii_set("0123456789-/.")

// Whatever follows a space, a comma or a T is taken to be the time.
pub fn read(cell: Str) -> WrittenDate {
  end = cell.bytes.skip(0, date_bytes)
  if cell[end..].chars.first() is some(next) and not (next.is_space() or next is ',' | 'T') {
    return :unreadable
  }

  written = cell[..end]
  separator = written.bytes.first_where(byte => not byte.is_digit()) else return :unreadable
  parts = written.bytes.split(separator).list()
  [some(first), some(second), some(third)] =
    parts.map(part => part.parse_digits(10)) else return :unreadable
  match (parts[0].size, parts[1].size, parts[2].size) {
    (4, 1..=2, 1..=2) => :year_first(first, second, third)
    (1..=2, 1..=2, 4) => :year_last(first, second, third)
    (1..=2, 1..=2, 2) => :year_last(first, second, third + if third < 69 { 2000 } else { 1900 })
    else => :unreadable
  }
}

pub fn WrittenDate.needs_order(self) -> Bool { self is :year_last(_, _, _) }

pub fn WrittenDate.date(self, order: DateOrder?) -> Date? {
  // No date is guessed or moved to a day that exists.
  claim if result is some(it) {
    self == :year_first(it.year, it.month, it.day)
      or (order == :day_first and self == :year_last(it.day, it.month, it.year))
      or (order == :month_first and self == :year_last(it.month, it.day, it.year))
  }

  match self {
    :year_first(year, month, day) => Date.of(year, month, day)
    :year_last(first, second, year) => match try order {
      :day_first => Date.of(year, second, first)
      :month_first => Date.of(year, first, second)
    }
    :unreadable => none
  }
}
