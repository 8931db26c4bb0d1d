// Breaks a text into lines that fit a column.
import unicode
import unicode/wrapping
import ./fonts { Font }

// What a text asks for, on top of the rules that `wrap` has for them all.
pub type Breaking =
  | plain            // Nothing more.
  | hyphenated       // A hyphen for a cut between two letters. One would mislead in an amount.
  | keeping_numbers  // "question" on one line with the number that follows it.

// Stands for a space where no line may end. The font doesn't have it, so no form does either.
const tie = "\u{2060}"

// Breaks lines at spaces, and inside a word only if it's wider than a line. Such a word is cut
// after its last hyphen or dash that fits, or failing that, where the line is full.
pub fn wrap(text: Str, font: Font, width: Int, breaking: Breaking = :plain) -> List<Text> {
  tied = if breaking is :keeping_numbers { tie_numbers(text, font, width) } else { copy text }
  rows = wrapping.at_spaces(tied, F64(width * 1000), word => F64(font.thousandths(untied(word))))
  rows.flat_map(row => cut_to_fit(untied(row), font, width, breaking))
}

// Ties each "question" to a number that follows it, unless the two are wider than a line.
fn tie_numbers(text: Str, font: Font, width: Int) -> Text {
  words = text.words().list()
  var tied = ""
  for at, word in words {
    if at > 0 {
      is_number = words[at - 1] == "question" and word[0].is_digit()
      tied.add(if is_number and font.width("question {word}") <= width { tie } else { " " })
    }

    tied.add(word)
  }

  tied
}

fn untied(text: Str) -> Text { text.replace(tie, " ") }

// A line has the first `count` characters of what's left of a word.
data Cut { count: Int, adds_hyphen: Bool = false }

fn Cut.line(self, rest: [Char]) -> Text {
  var line = ""
  for character in rest[..@count] { line.push_char(character) }
  if @adds_hyphen { line.push('-') }
  line
}

fn cut_to_fit(row: Str, font: Font, width: Int, breaking: Breaking) -> List<Text> {
  if font.width(row) <= width { return [row] }
  word = row.char_list()
  var lines = List<Text>(), start = 0
  while start < word.size {
    rest = word[start..]
    full = cut_when_full(rest, font, width)
    cut = cut_after_dash(rest, full, begins_word: start == 0)
      else if breaking is :hyphenated { cut_with_hyphen(rest, full, font, width) } else { full }
    lines.push(cut.line(rest))
    start += cut.count
  }

  lines
}

// Takes as many characters as fit, but at least one.
fn cut_when_full(rest: [Char], font: Font, width: Int) -> Cut {
  var line = ""
  for count, character in rest {
    line.push_char(character)
    if count > 0 and font.width(line) > width { return Cut { count } }
  }

  Cut { count: rest.size }
}

// This is none if all the rest fits, or if the full line has no dash to cut after.
fn cut_after_dash(rest: [Char], full: Cut, begins_word: Bool) -> Cut? {
  if full.count == rest.size { return none }
  dash = try rest[..full.count].find_last_where(each => each is '-' | '–' | '—')

  // A dash that begins a word may be a minus sign.
  if begins_word and dash == 0 { none } else { Cut { count: dash + 1 } }
}

// Backs up from a full line until the hyphen fits and two characters are carried over. It needs no
// hyphen if it first gets to a place that isn't between two letters.
fn cut_with_hyphen(rest: [Char], full: Cut, font: Font, width: Int) -> Cut {
  var count = full.count
  while is_between_letters(rest, count) {
    cut = Cut { count, adds_hyphen: true }
    carries_two = rest.size - count >= 2
    if count == 1 or (carries_two and font.width(cut.line(rest)) <= width) { return cut }
    count -= 1
  }

  Cut { count }
}

fn is_between_letters(word: [Char], at: Int) -> Bool {
  at < word.size and unicode.is_letter(word[at - 1]) and unicode.is_letter(word[at])
}
