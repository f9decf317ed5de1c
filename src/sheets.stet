// Reads the CSV files that people keep. Their columns are found by name, in any order.
import csv
import time
import ./ditto { Ditto }
import ./label { Created }
import ./pattern { Pattern }
import ./register { Register, State }

pub const inventory_columns: List<Text> = [
  "status", "name", "date", "generation", "revision", "set", "sequence", "blocks", "catalog",
  "tapes", "problems",
]

// A row of the catalog. `blocks` is the total of all the file's sections.
pub data Listing { file: Pattern, blocks: Int } where file.created is not none

pub data Request { file: Pattern, blocks: Int? = none }

pub data Mistake { line: Int, message: Text }

// The rows stop short of any ditto mark, which is reported after any mistake in them.
data Sheet { rows: csv.Reader, ditto_mark: Ditto? }

// Columns that aren't known are ignored, since a catalog has uses of its own.
pub fn read_catalog(text: Str) -> List<Listing> {
  var sheet = open(text, required: ["name", "date", "blocks"]), listings = List<Listing>()
  while sheet.next_row() {
    rows = sheet.rows
    file = read_pattern(rows)
    if file.created is none { fail mistake(rows, "the date is empty") }
    blocks = number(rows, "blocks") else fail mistake(rows, "the block count is empty")
    listings.push(Listing { file, blocks })
  }

  listings
}

// Rows that were copied from a CSV inventory can be used as they are. Any other column is refused,
// since a misspelled date column would otherwise turn every row into a request for the newest.
pub fn read_requests(text: Str) -> List<Request> {
  var sheet = open(text, required: ["name"]), requests = List<Request>()
  for column in sheet.rows.names {
    if not inventory_columns.has(column) {
      fail mistake(sheet.rows, "there's an unknown column, \"{column}\"")
    }
  }

  while sheet.next_row() {
    rows = sheet.rows
    requests.push(Request { file: read_pattern(rows), blocks: number(rows, "blocks") })
  }

  if requests.is_empty() { fail Mistake { line: 1, message: "there are no requests" } }
  requests
}

// Columns that aren't known are ignored, as in the catalog.
pub fn read_register(text: Str) -> Register {
  var sheet = open(text, required: ["serial", "state", "copy_of"])
  var tapes = List<register.Row>(), lines = Map<Text, Int>()
  while sheet.next_row() {
    rows = sheet.rows
    serial = serial_in(rows, "serial") else fail mistake(rows, "the serial is empty")
    if lines.get(serial) is some(first) {
      fail mistake(rows, "{serial} already has a row, on line {first}")
    }

    lines[serial] = rows.line
    tapes.push(register.Row { serial, state: state(rows), copy_of: serial_in(rows, "copy_of") })
  }

  Register.of(tapes) catch e {
    line = lines.get(e.serial) else panic("only a tape with a row is a copy")
    fail Mistake { line, message: "the copies form a loop that leads back to {e.serial}" }
  }
}

fn open(text: Str, required: [Str]) -> Sheet {
  ditto_mark = ditto.find(text)
  var rows = csv.named_reader(ditto_mark?.rows_before else text, ',') catch e { fail malformed(e) }
  if rows.names.is_empty() and ditto_mark is some(mark) { fail ditto_mistake(mark) }

  rows.rename_columns(name => name.trim().lower_ascii()) catch e { fail malformed(e) }
  for column in required {
    if not rows.names.has(column) { fail mistake(rows, "there's no column called {column}") }
  }

  Sheet { rows, ditto_mark }
}

// Passes over the rows of bare commas that spreadsheets leave.
fn Sheet.next_row(edit self) -> Bool {
  loop {
    has_row = @rows.next() catch e { fail malformed(e) }
    if not has_row { break }
    if not @rows.row.all(text => text.is_blank()) { return true }
  }

  if @ditto_mark is some(mark) { fail ditto_mistake(mark) }
  false
}

fn read_pattern(rows: csv.Reader) -> Pattern {
  name = cell(rows, "name") else ""
  set = cell(rows, "set")

  if name_problem(name) is some(problem) { fail mistake(rows, problem) }
  if set is some(given) and set_problem(given) is some(problem) { fail mistake(rows, problem) }

  Pattern {
    name,
    set,
    created: date(rows),
    generation: number(rows, "generation"),
    revision: number(rows, "revision"),
    sequence: number(rows, "sequence"),
  }
}

// A name that no label can hold would be reported as a missing file, which it may not be.
pub fn name_problem(name: Str) -> Text? {
  if name == label.blank_name { none } else { field_problem("name", name, label.name_width) }
}

fn set_problem(set: Str) -> Text? {
  if set == label.blank_set { none } else { field_problem("set", set, label.set_width) }
}

fn field_problem(field: Str, text: Str, width: Int) -> Text? {
  if text.is_empty() { return "the {field} is empty" }
  if not label.is_printable(text) {
    return "the {field} has a character that isn't printable ASCII"
  }

  if text.size > width {
    return "the {field} is longer than the {width} characters on a label"
  }

  none
}

fn serial_in(rows: csv.Reader, column: Str) -> Text? {
  serial = try cell(rows, column)
  if field_problem(column, serial, label.serial_width) is some(problem) {
    fail mistake(rows, problem)
  }

  serial
}

fn state(rows: csv.Reader) -> State {
  text = cell(rows, "state") else return :ok
  State.from_name(text.lower_ascii())
    else fail mistake(rows, "the state isn't lost, unreadable, ok or empty")
}

fn date(rows: csv.Reader) -> Created? {
  text = try cell(rows, "date")
  if text == Created.undated.text() { return :undated }
  :on(time.Date.parse(text) else fail mistake(rows, "the date isn't YYYY-MM-DD or undated"))
}

fn number(rows: csv.Reader, column: Str) -> Int? {
  text = try cell(rows, column)
  text.parse_digits(10) else fail mistake(rows, "the {column} column isn't a whole number")
}

// Returns none if the cell is empty, or there's no such column.
fn cell(rows: csv.Reader, column: Str) -> Text? {
  text = (try rows.get(column)).trim()
  if text.is_empty() { none } else { csv.unescape_formula(text) }
}

fn mistake(rows: csv.Reader, message: Str) -> Mistake { Mistake { line: rows.line, message } }

fn malformed(error: csv.ParseError) -> Mistake {
  Mistake { line: error.line, message: "{error.kind.message()}" }
}

fn ditto_mistake(mark: Ditto) -> Mistake {
  message = "a lone \" opens a cell that runs over a line break; if it's a ditto mark, "
    + "write out what it stands for"
  Mistake { line: mark.line, message }
}
