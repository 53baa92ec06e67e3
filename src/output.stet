// Answers go to standard output, and all else to standard error.
import io
import system

pub data OutputLost { reason: Text }

pub fn print(text: Str) {
  io.write_stdout(text) catch e { fail OutputLost { reason: "{e.unquoted()}" } }
}

pub fn print_lines(lines: [Text]) { print(lines.map(line => "{line}\n").join("")) }

pub fn complain(message: Str) { Log.line("sitrep: {system.unquoted_line(message)}") }

pub fn print_error_lines(lines: [Text]) {
  claim every line in lines { io.print_error("sitrep: {line}") called }

  for line in lines { io.print_error("sitrep: {line}") }
}
