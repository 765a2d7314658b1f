// audit [FILE]
//
// Prints the audit of the problem in the named file, or in standard input if there's none. It
// uses only the library's public module, so other programs can do all that it does.
import auditor { Audit, Soundness }
import cli
import io
import system

// Audits a chess problem's move tree. Exits with 0 if it's sound, 1 if it's unsound, 3 if the
// verdict is withheld, and 2 if there's an error.
data Options { file: cli.FileOrDash? }

Options is cli.Cli { file as "FILE" }

const error_code: u8 = 2
const write_size = 64 << 10

table exit_code(soundness: Soundness) -> u8 {
  :sound       => 0
  :unsound     => 1
  :withheld(_) => 3
}

// Prints the message on standard error, with any control characters escaped.
fn report_error(message: Str) -> u8 {
  io.report(error_code, "audit: {system.unquoted_line(message)}")
}

fn read_input(file: cli.FileOrDash?) -> List<u8> { io.reader_or_stdin(file?.path()).read_all() }

// `io.with_stdout` would buffer too, but picks its own exit code if the output is lost.
fn print_report(found: Audit) {
  var pending = ""
  auditor.write_report(found, piece => {
    pending.add(piece)
    if pending.size >= write_size {
      io.write_stdout(pending)
      pending.clear()
    }
  })

  io.write_stdout(pending)
}

fn main() -> u8 {
  options = cli.read<Options>("audit") catch e { return cli.report(e) }
  input = read_input(options.file) catch e { return report_error("{e}") }
  text = input.utf8() else return report_error("the input isn't UTF-8 text")
  problem = auditor.parse(text) catch e {
    return report_error("line {e.line}, column {e.column}: {e.message}")
  }

  found = auditor.audit(problem)
  print_report(found) catch e { return report_error("the report is incomplete: {e}") }

  exit_code(found.soundness)
}
