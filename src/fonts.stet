// Measures and wraps text in Helvetica, which every PDF reader has, so no font is embedded.
import unicode
import unicode/wrapping

// `bounds` is the box around all the characters. Both measures are in thousandths of the size.
pub table Weight | font_name: Str   | bounds: Str          | stem_width: Int {
  regular        | "Helvetica"      | "-166 -225 1000 931" | 84
  bold           | "Helvetica-Bold" | "-170 -228 1003 962" | 140
}

// The size is in points, as every length on a page is.
pub data Font { size: Size, weight: Weight = :regular }

pub const first_code = 32
pub const last_code = 255

// What Windows-1252 has at 128 to 159. A space stands for a code that it doesn't use.
const extra_characters: List<Char> = "€ ‚ƒ„…†‡ˆ‰Š‹Œ Ž  ‘’“”•–—˜™š›œ žŸ".char_list()

// The character's code in Windows-1252, which is all that the font covers.
fn code_of(character: Char) -> u8? {
  // A soft hyphen is left out, since it would be printed in the middle of its word.
  if character is ' '..='~' | '\u{a0}'..='¬' | '®'..='ÿ' { return u8(Int(character)) }
  u8(128 + (try extra_characters.find(character)))
}

pub fn first_unprintable(text: Str) -> Char? {
  text.char_list().first_where(character => code_of(character) is none)
}

pub fn encode(text: Str) -> List<u8> {
  text.char_list().map(character => code_of(character) else panic("text is checked as it's read"))
}

// The widths from `first_code` to `last_code`, in thousandths of the font's size.
pub fn Weight.widths(self) -> [Int] {
  match self {
    :regular => regular_widths
    :bold => bold_widths
  }
}

pub fn Font.bold(self) -> Font { Font { ..self, weight: :bold } }

pub fn Font.line_height(self) -> Size { (@size * 4).ceil_div(3) }

pub fn Font.width(self, text: Str) -> Int { @thousandths(text).ceil_div(1000) }

fn Font.thousandths(self, text: Str) -> Int {
  @size * encode(text).sum(code => @weight.widths()[code - first_code])
}

// How a text is broken into lines. A label's word gets a hyphen where it's cut, but only between
// two letters, since one would mislead in an amount. A direction keeps "question" with its number.
pub type Breaking = plain | label | direction

// Stands for a space where no line may end. The font doesn't have it, so no form does either.
const tie = "\u{2060}"

// Breaks lines at spaces, and inside a word only if it's wider than a line.
pub fn Font.wrap(self, text: Str, width: Int, breaking: Breaking = :plain) -> List<Text> {
  tied = if breaking is :direction { @tie_numbers(text, width) } else { copy text }
  rows = wrapping.at_spaces(tied, F64(width * 1000), word => F64(@thousandths(untied(word))))
  rows.flat_map(row => @cut_to_fit(untied(row), width, breaking))
}

// Ties each "question" to a number that follows it, unless the two are wider than a line.
fn Font.tie_numbers(self, text: Str, width: Int) -> Text {
  words = text.words().list()
  var tied = ""
  for at, word in words {
    if at > 0 {
      is_number = words[at - 1] == "question" and word[0].is_digit()
      tied.add(if is_number and @width("question {word}") <= width { tie } else { " " })
    }

    tied.add(word)
  }

  tied
}

fn untied(text: Str) -> Text { text.replace(tie, " ") }

fn Font.cut_to_fit(self, row: Str, width: Int, breaking: Breaking) -> List<Text> {
  if @width(row) <= width { return [row] }
  characters = row.char_list()
  var lines = List<Text>(), start = 0
  while start < characters.size {
    (line, count) = @first_line(characters[start..], width, breaking, start == 0)
    lines.push(line)
    start += count
  }

  lines
}

// The most of a word that can go on one line, and how many of its characters that is. Unless
// `is_whole`, it's what is left of a word after earlier cuts.
fn Font.first_line(
  self,
  word: [Char],
  width: Int,
  breaking: Breaking,
  is_whole: Bool,
) -> (Text, Int) {
  var count = 1
  while count < word.size and @width(text_of(word[..count + 1])) <= width { count += 1 }
  if count < word.size
      and word[..count].find_last_where(each => each is '-' | '–' | '—') is some(dash) {
    // A dash that begins a word may be a minus sign.
    if dash > 0 or not is_whole { return (text_of(word[..dash + 1]), dash + 1) }
  }

  while breaking is :label and is_between_letters(word, count) {
    line = "{text_of(word[..count])}-"
    carries_two = word.size - count >= 2
    if count == 1 or (carries_two and @width(line) <= width) { return (line, count) }
    count -= 1
  }

  (text_of(word[..count]), count)
}

fn is_between_letters(word: [Char], at: Int) -> Bool {
  at < word.size and unicode.is_letter(word[at - 1]) and unicode.is_letter(word[at])
}

fn text_of(characters: [Char]) -> Text {
  var text = ""
  for character in characters { text.push_char(character) }
  text
}

const regular_widths: [Int; 224] = [
  278, 278, 355, 556, 556, 889, 667, 191, 333, 333, 389, 584, 278, 333, 278, 278,
  556, 556, 556, 556, 556, 556, 556, 556, 556, 556, 278, 278, 584, 584, 584, 556,
  1015, 667, 667, 722, 722, 667, 611, 778, 722, 278, 500, 667, 556, 833, 722, 778,
  667, 778, 722, 667, 611, 722, 667, 944, 667, 667, 611, 278, 278, 278, 469, 556,
  333, 556, 556, 500, 556, 556, 278, 556, 556, 222, 222, 500, 222, 833, 556, 556,
  556, 556, 333, 500, 278, 556, 500, 722, 500, 500, 500, 334, 260, 334, 584, 0,
  556, 0, 222, 556, 333, 1000, 556, 556, 333, 1000, 667, 333, 1000, 0, 611, 0,
  0, 222, 222, 333, 333, 350, 556, 1000, 333, 1000, 500, 333, 944, 0, 500, 667,
  278, 333, 556, 556, 556, 556, 260, 556, 333, 737, 370, 556, 584, 333, 737, 333,
  400, 584, 333, 333, 333, 556, 537, 278, 333, 333, 365, 556, 834, 834, 834, 611,
  667, 667, 667, 667, 667, 667, 1000, 722, 667, 667, 667, 667, 278, 278, 278, 278,
  722, 722, 778, 778, 778, 778, 778, 584, 778, 722, 722, 722, 722, 667, 667, 611,
  556, 556, 556, 556, 556, 556, 889, 500, 556, 556, 556, 556, 278, 278, 278, 278,
  556, 556, 556, 556, 556, 556, 556, 584, 611, 556, 556, 556, 556, 500, 556, 500,
]

const bold_widths: [Int; 224] = [
  278, 333, 474, 556, 556, 889, 722, 238, 333, 333, 389, 584, 278, 333, 278, 278,
  556, 556, 556, 556, 556, 556, 556, 556, 556, 556, 333, 333, 584, 584, 584, 611,
  975, 722, 722, 722, 722, 667, 611, 778, 722, 278, 556, 722, 611, 833, 722, 778,
  667, 778, 722, 667, 611, 722, 667, 944, 667, 667, 611, 333, 278, 333, 584, 556,
  333, 556, 611, 556, 611, 556, 333, 611, 611, 278, 278, 556, 278, 889, 611, 611,
  611, 611, 389, 556, 333, 611, 556, 778, 556, 556, 500, 389, 280, 389, 584, 0,
  556, 0, 278, 556, 500, 1000, 556, 556, 333, 1000, 667, 333, 1000, 0, 611, 0,
  0, 278, 278, 500, 500, 350, 556, 1000, 333, 1000, 556, 333, 944, 0, 500, 667,
  278, 333, 556, 556, 556, 556, 280, 556, 333, 737, 370, 556, 584, 333, 737, 333,
  400, 584, 333, 333, 333, 611, 556, 278, 333, 333, 365, 556, 834, 834, 834, 611,
  722, 722, 722, 722, 722, 722, 1000, 722, 667, 667, 667, 667, 278, 278, 278, 278,
  722, 722, 778, 778, 778, 778, 778, 584, 778, 722, 722, 722, 722, 667, 667, 611,
  556, 556, 556, 556, 556, 556, 889, 556, 556, 556, 556, 556, 278, 278, 278, 278,
  611, 611, 611, 611, 611, 611, 611, 584, 611, 611, 611, 611, 611, 556, 611, 556,
]
