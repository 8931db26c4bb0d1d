// Measures text in Helvetica, which every PDF reader has, so no font is embedded.

// `bounds` is the box around all the characters. Both measures are in thousandths of the size.
pub table Weight | font_name: Str   | bounds: Str          | stem_width: Int {
  regular        | "Helvetica"      | "-166 -225 1000 931" | 84
  bold           | "Helvetica-Bold" | "-170 -228 1003 962" | 140
}

// The size is in points, as every length on a page is.
pub data Font { size: Size, weight: Weight = :regular }

pub const first_code = 32
pub const last_code = 255

// What Windows-1252 has at 128 to 159. A space stands for a code that it doesn't use.
const extra_characters: List<Char> = "€ ‚ƒ„…†‡ˆ‰Š‹Œ Ž  ‘’“”•–—˜™š›œ žŸ".char_list()

// The character's code in Windows-1252, which is all that the font covers.
fn code_of(character: Char) -> u8? {
  // A soft hyphen is left out, since it would be printed in the middle of its word.
  if character is ' '..='~' | '\u{a0}'..='¬' | '®'..='ÿ' { return u8(Int(character)) }
  u8(128 + (try extra_characters.find(character)))
}

pub fn first_unprintable(text: Str) -> Char? {
  text.char_list().first_where(character => code_of(character) is none)
}

pub fn encode(text: Str) -> List<u8> {
  text.char_list().map(character => code_of(character) else panic("text is checked as it's read"))
}

// The widths from `first_code` to `last_code`, in thousandths of the font's size.
pub fn Weight.widths(self) -> [Int] {
  match self {
    :regular => regular_widths
    :bold => bold_widths
  }
}

pub fn Font.bold(self) -> Font { Font { ..self, weight: :bold } }

pub fn Font.line_height(self) -> Size { (@size * 4).ceil_div(3) }

pub fn Font.width(self, text: Str) -> Int { @thousandths(text).ceil_div(1000) }

// The exact width, in thousandths of a point.
pub fn Font.thousandths(self, text: Str) -> Int {
  @size * encode(text).sum(code => @weight.widths()[code - first_code])
}

const regular_widths: [Int; 224] = [
  278, 278, 355, 556, 556, 889, 667, 191, 333, 333, 389, 584, 278, 333, 278, 278,
  556, 556, 556, 556, 556, 556, 556, 556, 556, 556, 278, 278, 584, 584, 584, 556,
  1015, 667, 667, 722, 722, 667, 611, 778, 722, 278, 500, 667, 556, 833, 722, 778,
  667, 778, 722, 667, 611, 722, 667, 944, 667, 667, 611, 278, 278, 278, 469, 556,
  333, 556, 556, 500, 556, 556, 278, 556, 556, 222, 222, 500, 222, 833, 556, 556,
  556, 556, 333, 500, 278, 556, 500, 722, 500, 500, 500, 334, 260, 334, 584, 0,
  556, 0, 222, 556, 333, 1000, 556, 556, 333, 1000, 667, 333, 1000, 0, 611, 0,
  0, 222, 222, 333, 333, 350, 556, 1000, 333, 1000, 500, 333, 944, 0, 500, 667,
  278, 333, 556, 556, 556, 556, 260, 556, 333, 737, 370, 556, 584, 333, 737, 333,
  400, 584, 333, 333, 333, 556, 537, 278, 333, 333, 365, 556, 834, 834, 834, 611,
  667, 667, 667, 667, 667, 667, 1000, 722, 667, 667, 667, 667, 278, 278, 278, 278,
  722, 722, 778, 778, 778, 778, 778, 584, 778, 722, 722, 722, 722, 667, 667, 611,
  556, 556, 556, 556, 556, 556, 889, 500, 556, 556, 556, 556, 278, 278, 278, 278,
  556, 556, 556, 556, 556, 556, 556, 584, 611, 556, 556, 556, 556, 500, 556, 500,
]

const bold_widths: [Int; 224] = [
  278, 333, 474, 556, 556, 889, 722, 238, 333, 333, 389, 584, 278, 333, 278, 278,
  556, 556, 556, 556, 556, 556, 556, 556, 556, 556, 333, 333, 584, 584, 584, 611,
  975, 722, 722, 722, 722, 667, 611, 778, 722, 278, 556, 722, 611, 833, 722, 778,
  667, 778, 722, 667, 611, 722, 667, 944, 667, 667, 611, 333, 278, 333, 584, 556,
  333, 556, 611, 556, 611, 556, 333, 611, 611, 278, 278, 556, 278, 889, 611, 611,
  611, 611, 389, 556, 333, 611, 556, 778, 556, 556, 500, 389, 280, 389, 584, 0,
  556, 0, 278, 556, 500, 1000, 556, 556, 333, 1000, 667, 333, 1000, 0, 611, 0,
  0, 278, 278, 500, 500, 350, 556, 1000, 333, 1000, 556, 333, 944, 0, 500, 667,
  278, 333, 556, 556, 556, 556, 280, 556, 333, 737, 370, 556, 584, 333, 737, 333,
  400, 584, 333, 333, 333, 611, 556, 278, 333, 333, 365, 556, 834, 834, 834, 611,
  722, 722, 722, 722, 722, 722, 1000, 722, 667, 667, 667, 667, 278, 278, 278, 278,
  722, 722, 778, 778, 778, 778, 778, 584, 778, 722, 722, 722, 722, 667, 667, 611,
  556, 556, 556, 556, 556, 556, 889, 556, 556, 556, 556, 556, 278, 278, 278, 278,
  611, 611, 611, 611, 611, 611, 611, 584, 611, 611, 611, 611, 611, 556, 611, 556,
]
