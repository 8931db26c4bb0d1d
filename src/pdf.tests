fn sample() -> Text {
  words = Mark { x: 10, y: 20, shape: :text(`£5 (a\b)`, Font { size: 12 }) }
  render("É", :letter, [[words], [Mark { x: 10, y: 20, shape: :frame(30, 40) }]])
}

test "text is escaped, and positions are measured from the top" {
  expect sample().contains(`BT /regular 12 Tf 10 772 Td (\2435 \050a\134b\051) Tj ET`)
  expect sample().contains("/Length 21 >>\nstream\n0 G 10 732 30 40 re S\nendstream")
  expect sample().contains("/Title <feff00c9>")
}

test "the index leads to each object, and the objects to each page" {
  file = sample()
  lines = file.lines()
  start = lines[lines.size - 2].to_int() else panic("no startxref")
  index = file[start..].lines()
  expect index[0] == "xref" and index[1] == "0 12"
  objects = index[3..14].map(row => file[(row[..10].to_int() else panic("no offset"))..])
  for at, object in objects { expect object.starts_with("{at + 1} 0 obj\n") }
  expect objects[1].lines()[1] == "<< /Type /Pages /Count 2 /Kids [8 0 R 10 0 R] >>"
  expect objects[7].lines()[2].ends_with("/Contents 9 0 R >>")
  expect objects[9].lines()[2].ends_with("/Contents 11 0 R >>")
}

test "each font has its widths and a descriptor" {
  name = each("Helvetica", "Helvetica-Bold")
  objects = sample().split_text("endobj\n").map(object => copy object)
  font = objects.first_where(object => object.contains("/BaseFont /{name} ")) else panic("no font")
  expect font.contains("/Widths [") and font.contains("/FontDescriptor ")

  number = font.cut_text("/FontDescriptor ").1?.cut(' ').0 else panic("no descriptor")
  descriptor = "{number} 0 obj\n<< /Type /FontDescriptor /FontName /{name} "
  expect objects.any(object => object.starts_with(descriptor))
}
