fn value(scale: Scale, limit: Str) -> Int {
  scale.read_limit(limit) else panic("{limit} is refused")
}

test "a limit is printed without commas, and with two decimals or none" {
  (scale, limit, words) = each(
    (Scale.number, "16000.00", "16000"),
    (Scale.number, "9.5", "9.50"),
    (Scale.number, "0.05", "0.05"),
    (Scale.number, "-0.5", "-0.50"),
    (Scale.number, "-0", "0"),
    (Scale.number, "007", "7"),
    (Scale.number, "-999999999.99", "-999999999.99"),
    (Scale.whole_number, "999999999", "999999999"),
    (Scale.date, "1800-01-01", "1 January 1800"),
    (Scale.date, "2000-02-29", "29 February 2000"),
    (Scale.date, "2999-12-31", "31 December 2999"),
  )
  exact = value(scale, limit)
  expect scale.describe(Range { low: exact, high: exact }) == words
}

test "any other limit is refused" {
  expect each(Scale.all).read_limit(each("", "-", "five", "+5", "--5", "1e3", "6,000", "£5"))
    is none
  expect Scale.number.read_limit(each("1000000000", "5.", ".5", "5.125", "5.-1", "1.2.3")) is none
}

expect Scale.whole_number.read_limit(each("-1", "-0", "1.5", "5.0", "1000000000")) is none

expect Scale.date.read_limit(
  each("1799-12-31", "3000-01-01", "1900-02-29", "2027-04-31", "2027-13-01", "1960-4-6", "1960")
) is none

test "a range of numbers says whether each limit is in it" {
  (five, nine) = (value(:number, "5"), value(:number, "9.5"))
  expect Scale.number.describe(Range { high: five - 1 }) == "less than 5"
  expect Scale.number.describe(Range { high: five }) == "at most 5"
  expect Scale.number.describe(Range { low: five + 1, high: nine })
    == "more than 5 but at most 9.50"
  expect Scale.number.describe(Range { low: -nine + 1 }) == "more than -9.50"
  expect Scale.number.describe(Range { low: five }) == "at least 5"
  expect Scale.number.describe(Range { low: five + 1, high: value(:number, "5.01") - 1 })
    == "more than 5 but less than 5.01"
}

test "whole numbers start at 0" {
  expect Scale.whole_number.describe(Range { high: 0 }) == "0"
  expect Scale.whole_number.describe(Range { high: 17 }) == "at most 17"
  expect Scale.whole_number.describe(Range { low: 18, high: 64 }) == "at least 18 but at most 64"
  expect Scale.whole_number.fitted([Range { high: -1 }, Range { low: 1 }]) == [Range { low: 1 }]
  expect Scale.whole_number.fitted([Range { low: 0 }]) == [ranges.everything]
}

test "a range of dates names its first day, and the day after its last" {
  (first, last) = (value(:date, "1960-04-06"), value(:date, "2999-12-31"))
  expect Scale.date.describe(Range { low: first, high: last })
    == "on or after 6 April 1960 but before 1 January 3000"
}
