// What the modules that read a report fail with.

pub data InvalidReport { message: Text }

pub fn at_line(line: Int, message: Str) -> InvalidReport {
  InvalidReport { message: "line {line}: {message}" }
}
