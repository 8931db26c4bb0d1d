expect wrap("one two three", Font { size: 10 }, 40) == ["one two", "three"]

expect wrap("-1234567", Font { size: 10 }, 30) == ["-1234", "567"]
expect wrap("to a-b 1-2-345678", Font { size: 10 }, 30) == ["to a-b", "1-2-", "34567", "8"]

test "wrapping loses nothing, and every line fits" (lengths: List<u8>, extra_width: u8) {
  font = Font { size: 12 }
  width = 12 + Int(extra_width)
  words = lengths.map(length => "Wi".repeat(1 + length % 30))
  lines = wrap(words.join(" "), font, width)
  expect lines.all(line => font.width(line) <= width)
  expect lines.join("").replace(" ", "") == words.join("")
}

table Sign | text: Str | is_dash: Bool {
  digit    | "7"       | false
  letter   | "m"       | false
  comma    | ","       | false
  hyphen   | "-"       | true
  en_dash  | "–"       | true
  em_dash  | "—"       | true
}

test "a word that's too wide is cut after its last dash that fits, wherever it has one" (
  runs: List<(Sign, u8, Sign)>,
  extra_width: u8,
  breaking: Breaking,
) {
  font = Font { size: 12 }
  width = 24 + Int(extra_width) / 2
  signs = runs.flat_map(((sign, count, last)) => List.filled(count % 12, sign) + [last])
  pieces = signs.map(sign => sign.text)
  var start = 0
  for line in wrap(pieces.join(""), font, width, breaking).filter(line => not line.is_empty()) {
    var fitting = start
    while fitting < signs.size and font.width(pieces[start..fitting + 1].join("")) <= width {
      fitting += 1
    }

    dash = signs[..fitting].find_last_where(sign => sign.is_dash)
    if fitting < signs.size and dash is some(at) and at >= start and at > 0 {
      expect line == pieces[start..at + 1].join("")
      start = at + 1
    } else if breaking is :hyphenated and fitting < signs.size and line.ends_with("m-") {
      start += line.char_count() - 1
    } else {
      expect line == pieces[start..start + line.char_count()].join("")
      expect breaking is :hyphenated or start + line.char_count() == fitting
      start += line.char_count()
    }
  }

  expect start == signs.size
}
