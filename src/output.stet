// Prints for the technician. A file's name may hold anything, so control characters are replaced.
import io
import printf

pub fn print(line: Str) { Console.print(printf.replace_control_chars(line)) }

pub fn print_lines(lines: [Text]) {
  for line in lines { print(line) }
}

pub fn warn(line: Str) { io.print_error("relayout: warning: {line}") }
