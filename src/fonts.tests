expect encode("a£é€“Ÿ") == [0x61, 0xa3, 0xe9, 0x80, 0x93, 0x9f]
expect first_unprintable("Zoë’s – £5") is none
expect first_unprintable("a\u{7f}") == '\u{7f}'
expect first_unprintable("a\u{ad}b") == '\u{ad}'

expect Font { size: 1000 }.width("Wi ") == 944 + 222 + 278
expect Font { size: 1000 }.bold().width("Wi ") == 944 + 278 + 278

expect Font { size: 10 }.wrap("one two three", 40) == ["one two", "three"]

test "wrapping loses nothing, and every line fits" (lengths: List<u8>, extra_width: u8) {
  font = Font { size: 12 }
  width = 12 + Int(extra_width)
  words = lengths.map(length => "Wi".repeat(1 + length % 30))
  lines = font.wrap(words.join(" "), width)
  expect lines.all(line => font.width(line) <= width)
  expect lines.join("").replace(" ", "") == words.join("")
}
