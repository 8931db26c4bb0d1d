// The command: it reads a form file, and hands it to modules that use no ports.
import cli
import io
import system
import ./form_file
import ./forms { Mistake }
import ./master { Master }

// Turns an online form's conditional questions into paper forms with go-to directions.
data Options { command: Command }

type Command =
  | outline(form: cli.File)  // print the numbered questions and their directions

Options is cli.Cli { command as "COMMAND" }

fn run(command: Command) {
  match command {
    :outline(form) => io.with_stdout(print => print(read_master(form.path()).outline()))
  }
}

fn read_master(form: Path) -> Master { Master(form_file.parse(io.read_text(form))) }

fn main() -> u8 {
  options = cli.read<Options>("paperform") catch e { return cli.report(e) }
  run(options.command) catch e {
    return match e {
      Mistake(found) =>
        io.report(1, "paperform: line {found.line}: {system.unquoted_line(found.message)}")
      io.Error(error) => io.report(2, "paperform: {error}")
    }
  }

  0
}
