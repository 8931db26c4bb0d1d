// The answers that can be compared with a limit, and how their limits are read and printed.
//
// Each answer has an Int as its value, and a greater answer never has a lower one:
// - A number's is twice its hundredths. Those between two hundredths share the odd value between,
//   since no limit can tell them apart.
// - A whole number's is itself.
// - A date's is its day number.
import time
import ./ranges { Range, highest, lowest }

pub type Scale = number | whole_number | date

const max_digits = 9

// What a designer is told when a limit is refused.
pub table Scale.limits(self) -> Str {
  :number       => "up to nine digits, with an optional minus sign and one or two optional decimals"
  :whole_number => "a whole number of up to nine digits"
  :date         => "a real day in the years 1800 to 2999, written like 1960-04-06"
}

pub fn Scale.read_limit(self, text: Str) -> Int? {
  match self {
    :number => 2 * (try read_hundredths(text))
    :whole_number => read_digits(text, max_digits)
    :date => {
      day = try time.Date.parse(text)
      if 1800 <= day.year <= 2999 { day.day_number() } else { none }
    }
  }
}

fn read_hundredths(text: Str) -> Int? {
  (whole, point) = text.trim_prefix("-").cut('.')
  decimals = point else "0"
  size = 100 * (try read_digits(whole, max_digits))
    + (try read_digits(decimals, 2)) * (if decimals.size == 1 { 10 } else { 1 })
  if text.starts_with("-") { -size } else { size }
}

fn read_digits(text: Str, most: Int) -> Int? {
  if text.size <= most { text.parse_digits(10) } else { none }
}

// No whole number is below 0, so a range that ends there is dropped, and one that starts at 0 has
// no lower end. Then nothing is ever planned or printed for the values below.
pub fn Scale.fitted(self, found: [Range]) -> List<Range> {
  if self is not :whole_number { return copy found }
  found
    .filter(range => range.high >= 0)
    .map(range => if range.low > 0 { range } else { Range { high: range.high } })
}

// The words that follow "your answer is".
pub fn Scale.describe(self, range: Range) -> Text {
  require range != ranges.everything

  least = if self is :whole_number { max(range.low, 0) } else { range.low }
  if least == range.high and @is_exact(least) { return @print(least) }
  if range.low == lowest { return @upper_end(range.high) }
  if range.high == highest { return @lower_end(range.low) }
  "{@lower_end(range.low)} but {@upper_end(range.high)}"
}

// Whether just one answer has this value.
fn Scale.is_exact(self, value: Int) -> Bool { self is not :number or value % 2 == 0 }

fn Scale.lower_end(self, low: Int) -> Text {
  if self is :date { return "on or after {@print(low)}" }
  if @is_exact(low) { "at least {@print(low)}" } else { "more than {@print(low - 1)}" }
}

fn Scale.upper_end(self, high: Int) -> Text {
  if self is :date { return "before {@print(high + 1)}" }
  if @is_exact(high) { "at most {@print(high)}" } else { "less than {@print(high + 1)}" }
}

fn Scale.print(self, value: Int) -> Text {
  require @is_exact(value)

  match self {
    :number => {
      size = value.abs() / 2
      decimals = if size % 100 == 0 { "" } else { ".{(size % 100).zero_pad(2)}" }
      "{if value < 0 { "-" } else { "" }}{size / 100}{decimals}"
    }
    :whole_number => "{value}"
    :date => {
      day = time.Date.from_day_number(value)
      "{day.day} {time.month_names[day.month - 1]} {day.year}"
    }
  }
}
