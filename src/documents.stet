// Makes the whole set of files for a form.
import ./editions { Edition }
import ./forms { Mistake, mistake }
import ./layout { Style }
import ./master { Master }
import ./pages { Block, is_on_a_page }
import ./pdf { Mark, PaperSize }
import ./question_layout { is_block_of }
import ./repeats { is_block_of_part }
import ./staff_guide { is_notes_on }
import ./version

pub data Document { name: Text, page_count: Size, pdf: Text }

pub fn make_all(master: Master, paper: PaperSize) -> List<Document> {
  var documents = List<Document>()
  for edition in Edition.all {
    made = make_edition(master, edition, paper) catch e { fail too_tall(e.line, edition.title) }
    documents.append(made)
  }

  guide = make_guide(master, paper) catch e { fail too_tall(e.line, "staff-guide") }
  documents + [guide]
}

const guide_name = "staff-guide.pdf"

fn form_name(edition: Edition) -> Text { "form{edition.file_suffix}.pdf" }
fn sheets_name(edition: Edition) -> Text { "continuation-sheets{edition.file_suffix}.pdf" }

// Every name that a document of any form can have.
pub fn all_names() -> List<Text> {
  Edition.all.map(form_name) + Edition.all.map(sheets_name) + [guide_name]
}

fn make_edition(master: Master, edition: Edition, paper: PaperSize) -> List<Document> {
  style = edition.style(paper)
  form = form_pages(master, style)
  var documents: List<Document> = [document(form_name(edition), master.title, paper, form)]

  sheets = sheet_pages(master, style)
  if not sheets.is_empty() {
    documents.push(
      document(sheets_name(edition), "{master.title}: continuation sheets", paper, sheets)
    )
  }

  documents
}

fn make_guide(master: Master, paper: PaperSize) -> Document {
  printed = guide_pages(master, staff_guide.page_style(paper))
  document(guide_name, "{master.title}: staff guide", paper, printed)
}

// The claims of these three hold in any style. They put each question's block, which has the
// master's number for it and all its choices, on a single page of each document.
fn form_pages(master: Master, style: Style) -> List<List<Mark>> {
  claim every piece: Block {
    if succeeds
        and (any step in master.steps {
          is_block_of(piece, step, style, 0) or is_block_of_part(piece, step, style, :form)
        }) {
      is_on_a_page(piece, result)
    }
  }

  style.print(editions.form_blocks(master, style), version_label(master))
}

fn sheet_pages(master: Master, style: Style) -> List<List<Mark>> {
  claim every piece: Block {
    if succeeds and (any step in master.steps { is_block_of_part(piece, step, style, :sheet) }) {
      is_on_a_page(piece, result)
    }
  }

  var sheets = List<List<Mark>>()
  footer = version_label(master)
  for step in master.steps {
    :repeated(repeat) = step.question.answer else continue
    blocks = repeats.continuation_sheet(master.title, step, repeat, style)
    sheets.append(style.print(blocks, "{footer}, question {step.number}"))
  }

  sheets
}

fn guide_pages(master: Master, style: Style) -> List<List<Mark>> {
  claim every piece: Block {
    if succeeds
        and (any step in master.steps { is_notes_on(piece, step, step.question.id, style) }) {
      is_on_a_page(piece, result)
    }
  }

  style.print(staff_guide.blocks(master, style), version_label(master))
}

fn version_label(master: Master) -> Text { "Version {version.code(master)}" }

fn document(name: Str, title: Str, paper: PaperSize, printed: [List<Mark>]) -> Document {
  proved require every page in printed { pdf.lie_between(page, 0, paper.height) }

  Document { name, page_count: printed.size, pdf: pdf.render(title, paper, printed) }
}

fn too_tall(line: Int, kind: Str) -> Mistake {
  mistake(line, "this doesn't fit on one {kind} page, so shorten it or split it")
}
