// The command: it reads a form file, has it laid out, and saves or prints the result.
import cli
import io
import system
import ./documents
import ./form_file
import ./forms { Mistake }
import ./master { Master }
import ./out_folder
import ./outline
import ./pdf { PaperSize }

// Turns an online form's conditional questions into paper forms with go-to directions.
data Options { command: Command }

type Command =
  | build(form: cli.File, Build)  // write the paper forms as PDF files
  | outline(form: cli.File)       // print the numbered questions and their directions

data Build {
  out: cli.File,           // the folder to write to
  paper: PaperSize = :a4,  // the size of the pages
}

Options is cli.Cli { command as "COMMAND" }
Build is cli.Cli { out as "-o --out FOLDER", paper as "--paper" }

fn run(command: Command) {
  match command {
    :build(form, options) => build(form.path(), options.out.path(), options.paper)
    :outline(form) => io.with_stdout(print => print(outline.render(read_master(form.path()))))
  }
}

fn build(form: Path, folder: Path, paper: PaperSize) {
  // A form that's refused in one edition doesn't replace any of the others.
  claim before out_folder.replace_documents(_, _) { documents.make_all returned _ }
  claim never uses files except [files.read, out_folder.replace_documents]

  made = documents.make_all(read_master(form), paper)
  if out_folder.would_replace(folder, form) {
    fail cli.invalid("paperform", "the form is one of the files that --out would replace")
  }

  out_folder.replace_documents(folder, made)
  io.with_stdout(
    print => for document in made {
      print("{document.name}: {document.page_count.with_noun("page", "pages")}\n")
    }
  )
}

fn read_master(form: Path) -> Master { Master(form_file.parse(io.read_text(form))) }

fn main() -> u8 {
  options = cli.read<Options>("paperform") catch e { return cli.report(e) }
  run(options.command) catch e {
    return match e {
      Mistake(found) =>
        io.report(1, "paperform: line {found.line}: {system.unquoted_line(found.message)}")
      cli.Error(error) => cli.report(error)
      io.Error(error) => io.report(2, "paperform: {error}")
    }
  }

  0
}
