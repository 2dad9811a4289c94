// The command line, the input and the output. No other module uses a port.
import cli
import io
import ./poem { Poem, Unreadable }

// Reads a poem, and prints it with plain spaces.
data Options { file: cli.File? }

Options is cli.Cli { file as "FILE" }

const bad_request: u8 = 2
const output_lost: u8 = 3

// Ends the run with a message for the poet.
type Stop { exit_code: u8, message: Text }

fn load(file: cli.File?) -> Poem {
  bytes = io.reader_or_stdin(file?.path()).read_all() catch e {
    fail Stop { exit_code: bad_request, message: "{e}" }
  }

  Poem.read(bytes) catch e { fail Stop { exit_code: bad_request, message: explain(e) } }
}

fn explain(problem: Unreadable) -> Text {
  match problem {
    :not_utf8 => "the poem isn't plain text in UTF-8"
    :control_character(line, code) =>
      "line {line + 1} has a control character, U+{code.hex(4).upper_ascii()}"
  }
}

fn print(text: Str) {
  io.with_stdout(add => add(text)) catch e {
    fail Stop { exit_code: output_lost, message: "the output is incomplete: {e.text()}" }
  }
}

fn run(options: Options) {
  poem = load(options.file)
  print(poem.write(poem.columns()))
}

fn main() -> u8 {
  options = cli.read<Options>("poemfit") catch e { return cli.report(e) }
  run(options) catch stop {
    io.print_error("poemfit: {stop.message}")
    return stop.exit_code
  }

  0
}
