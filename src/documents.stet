// Makes the whole set of files for a form.
import ./editions { Edition }
import ./forms { mistake }
import ./layout { Style }
import ./master { Master }
import ./pages { Block }
import ./pdf { Mark, PaperSize }

pub data Document { name: Text, page_count: Size, pdf: Text }

pub fn make_all(master: Master, paper: PaperSize) -> List<Document> {
  version = "Version {master.version()}"
  var documents = List<Document>()
  for edition in Edition.all {
    style = edition.style(paper)
    form = print(editions.form_blocks(master, style), style, edition.title, version)
    documents.push(document("form{edition.file_suffix}.pdf", master.title, paper, form))
  }

  documents
}

fn print(blocks: [Block], style: Style, edition: Str, footer: Str) -> List<List<Mark>> {
  paged = style.paginate(blocks) catch too_tall {
    fail mistake(too_tall.line, "this doesn't fit on one {edition} page, so shorten it or split it")
  }

  style.print(paged, footer)
}

fn document(name: Str, title: Str, paper: PaperSize, printed: [List<Mark>]) -> Document {
  Document { name, page_count: printed.size, pdf: pdf.render(title, paper, printed) }
}
