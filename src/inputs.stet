// Reads the files that the command line names.
import cli
import io
import ./dump { Tape }
import ./pattern { Pattern }
import ./register { Register }
import ./sheets { Listing, Request }

// An input that can't be used at all.
pub data BadInput { message: Text }

// Each line of `damage` starts with its file and line number.
pub data Dumps { tapes: List<Tape> = [], damage: List<Text> = [] }

// A folder stands for all the files below it, apart from hidden ones.
pub fn read_dumps(names: [cli.File]) -> Dumps {
  var dumps = Dumps {}
  for name in names {
    if io.stat(name.path())?.kind != :folder {
      dumps.read(name.path(), name.text())
      continue
    }

    for entry in io.walk(name.path(), below => not is_hidden(below)) {
      if entry.stat.kind == :folder or is_hidden(entry.name) { continue }
      dumps.read(entry.path, "{name.text().trim_suffix("/")}/{entry.name}")
    }
  }

  dumps
}

fn is_hidden(path: Str) -> Bool { path.split('/').any(name => name.starts_with(".")) }

fn Dumps.read(edit self, path: Path, name: Str) {
  var reader = dump.Reader.new()
  io.reader(path).each_line(line => reader.add_line(line))
  found = reader.finish()
  for damage in found.damage { @damage.push(at_line(name, damage.line, damage.message)) }
  @tapes.append(found.tapes)
}

pub fn read_catalog(file: cli.File) -> List<Listing> {
  text = io.read_text(file.path())
  sheets.read_catalog(text) catch e { fail bad_sheet(file, e) }
}

pub fn read_requests(file: cli.File) -> List<Request> {
  text = io.read_text(file.path())
  sheets.read_requests(text) catch e { fail bad_sheet(file, e) }
}

// With no file, every tape is usable, and none is a copy.
pub fn read_register(given: cli.File?) -> Register {
  file = given else return Register.empty()
  text = io.read_text(file.path())
  sheets.read_register(text) catch e { fail bad_sheet(file, e) }
}

// Takes a name from the command line as a file of requests would.
pub fn request_named(given: Str) -> Request {
  name = given.trim()
  if sheets.name_problem(name) is some(problem) { fail BadInput { message: "--name: {problem}" } }
  Request { file: Pattern { name } }
}

fn bad_sheet(file: cli.File, mistake: sheets.Mistake) -> BadInput {
  BadInput { message: at_line(file.text(), mistake.line, mistake.message) }
}

fn at_line(name: Str, line: Int, message: Str) -> Text { "{name}:{line}: {message}" }
