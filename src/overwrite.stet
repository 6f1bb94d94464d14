// Reads the report, and keeps the rule that -o never replaces it. This is part of main because
// nothing else may use files.
part of main

// Fails if saving to `output` would replace the report. That takes two checks.
fn load_report(take input: Input, output: Path?, group_column: Str?) -> Report {
  // If the report's own file is known, the command is wrong whatever is in that file. So this comes
  // before the report is read.
  if input.stat() is some(own) and output is some(path) and is_same_file(path, own) {
    fail would_overwrite_report()
  }

  contents = input.read_all()
  parsed = report.parse(contents, group_column)

  // A stream could come from any file, so only its text can tell. This comes after parsing, since
  // text that isn't a report proves nothing: every file ends with an empty input.
  if output is some(path) and input.is_streamed() and file_ends_with(path, contents) {
    fail would_overwrite_report()
  }

  parsed
}

fn would_overwrite_report() -> cli.Error {
  cli.invalid("slopes", "--out would overwrite the report")
}

// Standard input is `redirected` if it's all of a file, as after `< report.csv`.
type Input = named(Path) | redirected(io.File) | piped

// Without a path, this opens standard input.
fn Input.open(path: Path?) -> Input {
  if path is some(name) { return :named(name) }
  :redirected(io.open_stdin() else return :piped)
}

fn Input.stat(self) -> io.Stat? {
  match self {
    :named(path) => io.stat(path)
    :redirected(file) => file.stat()
    :piped => none
  }
}

fn Input.read_all(self) -> List<u8> {
  match self {
    :named(path) => io.reader(path).read_all()
    :redirected(file) => file.read_all()
    :piped => io.read_stdin()
  }
}

// Whether the report comes on standard input or through a pipe.
fn Input.is_streamed(self) -> Bool {
  :named(path) = self else return true
  "{path}" is "/dev/stdin" | "/dev/fd/0" or not is_ordinary_file(path)
}

fn is_same_file(path: Path, file: io.Stat) -> Bool {
  io.stat(path) is some(target) and target.is_same_file(file)
}

fn is_ordinary_file(path: Path) -> Bool { io.stat(path)?.kind is some(:file) }

// A file that can't be read isn't where `contents` were read from.
fn file_ends_with(path: Path, contents: [u8]) -> Bool {
  if not is_ordinary_file(path) { return false }
  file = io.open(path) catch io.Error { reason: :denied, .. } { return false }
  start = file.size() - contents.size
  start >= 0 and file.read_exact(start, contents.size) is some(ending) and ending == contents
}
