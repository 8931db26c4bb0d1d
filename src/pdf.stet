// Writes pages of text and simple shapes as a PDF file.
import ./fonts { Font, Weight }

pub table PaperSize | width: Int | height: Int {
  a4                | 595        | 842
  letter            | 612        | 792
}

pub table Ink | gray: Str {
  black       | "0"
  pale        | "0.9"
  white       | "1"
}

// x and y are from the top left of the page. They give a shape's top left, or a text's baseline.
pub data Mark { x: Int, y: Int, shape: Shape, ink: Ink = :black }

pub type Shape =
  | text(Text, Font)
  | solid(width: Int, height: Size)
  | frame(width: Int, height: Size)
  | arrow(size: Size)

// How far a shape reaches above its mark's y. For text, that allows for an accent on a capital.
pub fn Shape.rise(self) -> Size {
  if self is :text(_, font) { font.size } else { 0 }
}

// How far it reaches below.
pub fn Shape.drop(self) -> Size {
  match self {
    :text(_, font) => font.size / 4
    :solid(_, height) | :frame(_, height) => height
    :arrow(size) => size
  }
}

pub spec fn lie_between(marks: [Mark], top: Int, bottom: Int) -> Bool {
  every mark in marks { lies_between(mark, top, bottom) }
}

pub spec fn lies_between(mark: Mark, top: Int, bottom: Int) -> Bool {
  match mark.shape {
    :text(_, font) => top <= mark.y - font.size and mark.y + font.size / 4 <= bottom
    :solid(_, height) | :frame(_, height) | :arrow(height) =>
      top <= mark.y and mark.y + height <= bottom
  }
}

pub fn render(title: Str, paper: PaperSize, pages: [List<Mark>]) -> Text {
  // No document has anything that runs off the top or the bottom of a page.
  proved require every marks in pages { lie_between(marks, 0, paper.height) }

  // Objects are numbered from 1. After these seven, each page has one, and one for its contents.
  kids = List.filled_by(pages.size, at => "{8 + 2 * at} 0 R").join(" ")
  var objects: List<Text> = [
    "<< /Type /Catalog /Pages 2 0 R /ViewerPreferences << /PrintScaling /None >> >>",
    "<< /Type /Pages /Count {pages.size} /Kids [{kids}] >>",
    font_object(:regular, descriptor: 6),
    font_object(:bold, descriptor: 7),
    "<< /Title {unicode_string(title)} >>",
    descriptor_object(:regular),
    descriptor_object(:bold),
  ]
  for marks in pages {
    objects.push("""
      << /Type /Page /Parent 2 0 R /MediaBox [0 0 {paper.width} {paper.height}]
      /Resources << /Font << /regular 3 0 R /bold 4 0 R >> >> /Contents {objects.size + 2} 0 R >>
      """)
    contents = marks.map(mark => operators(mark, paper)).join("\n")
    objects.push("<< /Length {contents.size} >>\nstream\n{contents}\nendstream")
  }

  file_of(objects, "/Root 1 0 R /Info 5 0 R")
}

fn file_of(objects: [Text], roots: Str) -> Text {
  var file = "%PDF-1.7\n", index = "xref\n0 {objects.size + 1}\n0000000000 65535 f \n"
  for at, object in objects {
    index += "{file.size.zero_pad(10)} 00000 n \n"
    file += "{at + 1} 0 obj\n{object}\nendobj\n"
  }

  "{file}{index}trailer\n<< /Size {objects.size + 1} {roots} >>\nstartxref\n{file.size}\n%%EOF\n"
}

// The widths are given so that a reader that substitutes a font keeps each line's length. A font
// that has them needs a descriptor too, which has to be an object of its own.
fn font_object(weight: Weight, descriptor: Int) -> Text {
  widths = weight.widths().map(width => "{width}").join(" ")
  """
    << /Type /Font /Subtype /Type1 /BaseFont /{weight.font_name} /Encoding /WinAnsiEncoding
    /FirstChar {fonts.first_code} /LastChar {fonts.last_code} /Widths [{widths}]
    /FontDescriptor {descriptor} 0 R >>
    """
}

// The flags say that the font has ordinary Latin letters, with no serifs.
fn descriptor_object(weight: Weight) -> Text {
  """
    << /Type /FontDescriptor /FontName /{weight.font_name} /Flags 32 /FontBBox [{weight.bounds}]
    /ItalicAngle 0 /Ascent 718 /Descent -207 /CapHeight 718 /StemV {weight.stem_width} >>
    """
}

fn operators(mark: Mark, paper: PaperSize) -> Text {
  x = mark.x
  y = paper.height - mark.y  // A PDF measures from the bottom.
  gray = mark.ink.gray
  match mark.shape {
    :text(text, font) =>
      "{gray} g BT /{font.weight.name} {font.size} Tf {x} {y} Td {font_string(text)} Tj ET"
    :solid(width, height) => "{gray} g {x} {y - height} {width} {height} re f"
    :frame(width, height) => "{gray} G {x} {y - height} {width} {height} re S"
    :arrow(size) => "{gray} g {x} {y} m {x + size} {y - size / 2} l {x} {y - size} l f"
  }
}

fn font_string(text: Str) -> Text {
  var escaped = ""
  for code in fonts.encode(text) {
    escaped += match code {
      '(' | ')' | '\\' | 128..=255 => "\\{code.to_radix(8, 3)}"
      else => "{Char(code)}"
    }
  }

  "({escaped})"
}

// UTF-16, in which each character that the fonts have takes one unit.
fn unicode_string(text: Str) -> Text {
  "<feff{text.char_list().map(character => Int(character).hex(4)).join("")}>"
}
