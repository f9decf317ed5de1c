import ./samples { Sample }

const pi_day = Created.on(time.Date { year: 1987, month: 3, day: 14 })

type SheetKind = catalog | requests | register

// Returns the names in the rows that were read, or for a register, those of `keys` that are lost.
fn keys_read(kind: SheetKind, text: Str, keys: [Text]) -> List<Text> {
  match kind {
    :catalog => read_catalog(text).map(row => row.file.name)
    :requests => read_requests(text).map(row => row.file.name)
    :register => {
      tapes = read_register(text)
      keys.filter(serial => tapes.state(serial) == :lost)
    }
  }
}

fn mistake_in(kind: SheetKind, text: Str) -> Text {
  _ = keys_read(kind, text, keys: []) catch e { return "{e.line}: {e.message}" }
  "none"
}

test "a catalog needs only a name, a date and a block count" {
  expect read_catalog("name,date,blocks\nRUN,1987-03-14,120\n,,\n\nOLD,undated,0\n") == [
    Listing { file: Pattern { name: "RUN", created: pi_day }, blocks: 120 },
    Listing { file: Pattern { name: "OLD", created: :undated }, blocks: 0 },
  ]
}

test "columns are found by name, as a spreadsheet saves them" {
  text = "\u{feff}Blocks, Set ,Owner,Sequence,Revision,Generation,Date,Name\r\n"
    + "7,'000123,Ng,3,2,1, 1987-03-14 ,\"RUN,A\"\r\n"
  file = Pattern {
    name: "RUN,A",
    created: pi_day,
    generation: 1,
    revision: 2,
    set: "000123",
    sequence: 3,
  }

  expect read_catalog(text) == [Listing { file, blocks: 7 }]
}

test "a mistake in the catalog is refused, with its line" {
  expect mistake_in(:catalog, "") == "1: there's no column called name"
  expect mistake_in(:catalog, "name,date\n") == "1: there's no column called blocks"

  top = "name,date,blocks,set\nRUN,1987-03-14,1,\n"
  expect mistake_in(:catalog, top + ",1987-03-14,1,") == "3: the name is empty"
  expect mistake_in(:catalog, top + "RUN,,1,") == "3: the date is empty"
  expect mistake_in(:catalog, top + "RUN,1987-02-30,1,")
    == "3: the date isn't YYYY-MM-DD or undated"
  expect mistake_in(:catalog, top + "RUN,undated,,") == "3: the block count is empty"
  expect mistake_in(:catalog, top + "RUN,undated,{each("-1", "1.5", "99999999999999999999")},")
    == "3: the blocks column isn't a whole number"
  expect mistake_in(:catalog, top + "EIGHTEEN.LETTERS.X,undated,1,")
    == "3: the name is longer than the 17 characters on a label"
  expect mistake_in(:catalog, top + "RUN,undated,1,SEVENTH")
    == "3: the set is longer than the 6 characters on a label"
  expect mistake_in(:catalog, top + each("RUN,undated", "\"RUN")).starts_with("3: ")
}

test "the catalog can name a file whose label has blanks" {
  expect mistake_in(
    :catalog,
    "name,date,blocks,set\n{label.blank_name},undated,1,{label.blank_set}",
  ) == "none"
}

test "a request needs only a name" {
  expect read_requests("name\nRUN\n") == [Request { file: Pattern { name: "RUN" } }]
  expect read_requests("name,date,status,blocks\nA,,broken,\nB,1987-03-14,,7\n") == [
    Request { file: Pattern { name: "A" } },
    Request { file: Pattern { name: "B", created: pi_day }, blocks: 7 },
  ]
}

test "a mistake in the requests is refused" {
  expect mistake_in(:requests, "name,dtae\nRUN,1987-03-14\n")
    == "1: there's an unknown column, \"dtae\""
  expect mistake_in(:requests, "RUN\n") == "1: there's no column called name"
  expect mistake_in(:requests, "name\n") == "1: there are no requests"
  expect mistake_in(:requests, "name,blocks\nRUN,x\n")
    == "2: the blocks column isn't a whole number"
  expect mistake_in(:requests, "name,date\nRUN,87073\n")
    == "2: the date isn't YYYY-MM-DD or undated"
}

test "a name or a set is accepted just if a label can hold it" (text: Text, is_set: Bool) {
  given = text.trim()
  if given.is_empty() or csv.unescape_formula(given) != given { return }
  if given == if is_set { label.blank_set } else { label.blank_name } { return }

  sample = if is_set { Sample { set: given } } else { Sample { name: given } }
  record = label.parse(sample.record("HDR1", 1, 0)) catch _ { :other }
  is_held =
    record is :header(read) and read.version.name == sample.name and read.version.set == sample.set

  cells = [sample.name, sample.set].map(cell => "\"{cell.replace("\"", "\"\"")}\"")
  sheet = "name,set,date,blocks\n{cells[0]},{cells[1]},undated,1"
  expect (mistake_in(:catalog, sheet) == "none") == is_held
  expect (mistake_in(:requests, sheet) == "none") == is_held
}

test "a register is read like the catalog, with its states in any letter case" {
  tapes = read_register(
    "\u{feff}Copy_Of,Rack, State ,Serial\r\n,4,LOST, A \r\n,,,\r\n"
      + "A,4,Unreadable,'000123\r\n,9,oK,B\r\n,9,,C\r\n"
  )
  expect ["A", "000123", "B", "C", "D", "a"].map(serial => tapes.state(serial))
    == [:lost, :unreadable, :ok, :ok, :ok, :ok]
  expect tapes.family("000123") == tapes.family("A")
}

test "a mistake in the register is refused, with its line" {
  expect mistake_in(:register, "state,copy_of\n") == "1: there's no column called serial"
  expect mistake_in(:register, "serial,copy_of\n") == "1: there's no column called state"
  expect mistake_in(:register, "serial,state\n") == "1: there's no column called copy_of"
  expect mistake_in(:register, "serial,state,copy_of\n") == "none"

  top = "serial,state,copy_of,rack\nA00001,ok,B00001,\n"
  expect mistake_in(:register, top + each(" ,lost,,", ",,A00001,", ",,,4"))
    == "3: the serial is empty"
  expect mistake_in(:register, top + "A000002,,,")
    == "3: the serial is longer than the 6 characters on a label"
  expect mistake_in(:register, top + "A00002,,A000001,")
    == "3: the copy_of is longer than the 6 characters on a label"
  expect mistake_in(:register, top + "A\u{a0},,,")
    == "3: the serial has a character that isn't printable ASCII"
  expect mistake_in(:register, top + "A00002,,A\t1,")
    == "3: the copy_of has a character that isn't printable ASCII"
  expect mistake_in(:register, top + "A00002,missing,,")
    == "3: the state isn't lost, unreadable, ok or empty"
  expect mistake_in(:register, top + each("A00001,ok,B00001,", " A00001,lost,,"))
    == "3: A00001 already has a row, on line 2"
}

test "a loop of copies is named by one of its own lines, and not by a copy that hangs from it" {
  top = "serial,state,copy_of\nD,,A\n"
  expect mistake_in(:register, top + each("A,,A", "A,,B\nB,,C\nC,,A"))
    == "3: the copies form a loop that leads back to A"
}

test "a ditto mark is found among the headings too" {
  top = each("\"\n", "\u{feff}\",name\n", "name,\",date,blocks\n")
  expect mistake_in(:catalog, top + "\"\n").starts_with("1: a lone \"")
}

test "a ditto mark is reported after a mistake in an earlier row, and before a loop of copies" {
  top = "serial,state,copy_of,note\n"
  expect mistake_in(:register, top + "A,gone,,\nB,,,\"\nC,,,\"\n").starts_with("2: the state")
  expect mistake_in(:register, top + "A,,A,\nB,,,\"\nC,gone,,\"\n").starts_with("3: a lone \"")
}

test "a quote inside a cell is no ditto mark" {
  expect mistake_in(:register, "serial,state,copy_of,note\nA,,,9\"\nB,,,9\"\n")
    == "2: {csv.ErrorKind.bare_quote.message()}"
}

// What a person may type in a column of notes. A quoted note starts with a letter, with a quote of
// its own, or with a comma if it stays on one line.
type Piece = letter | comma | quote | line_break
type Pieces = List<Piece> where it.size <= 3
type Note = empty | inches | ditto | quoted(starts_with_quote: Bool, Pieces) | quoted_comma
type NotedRows = List<(Note, Note, Note)> where 1 <= it.size <= 5

fn Note.text(self) -> Text {
  match self {
    :empty => ""
    :inches => "\"9\"\" reel\""
    :ditto => "\""
    :quoted(starts_with_quote, pieces) => {
      rest = pieces.map(piece => ["a", ",", "\"\"", "\n"][Int(piece)]).join("")
      "\"{if starts_with_quote { "\"\"" } else { "a" }}{rest}\""
    }
    :quoted_comma => "\", as above\""
  }
}

test "every row is read, or else the line of the first ditto mark is named" (
  kind: SheetKind,
  rows: NotedRows,
  has_cr: Bool,
) {
  (columns, cells) = match kind {
    :catalog | :requests => ("name,date,blocks", "undated,1")
    :register => ("serial,state,copy_of", "lost,")
  }

  // A ditto mark is its row's last note, since a quote later on its line would close it there.
  var text = "tapes,catalog,{columns},problems\n", keys = List<Text>(), first_ditto: Int? = none
  for at, (a, b, c) in rows {
    keys.push("K{at}")
    var has_ditto = false
    for (note, after) in [(a, ","), (b, ",K{at},{cells},"), (c, "\n")] {
      if note == :ditto { first_ditto = first_ditto else text.count("\n") + 1 }
      text.add(if has_ditto { after } else { note.text() + after })
      has_ditto = has_ditto or note == :ditto
    }
  }

  sheet = if has_cr { text.replace("\n", "\r\n") } else { text }
  read = keys_read(kind, sheet, keys) catch e {
    expect e.line == first_ditto and e.message.contains("ditto mark")
    return
  }

  expect read == keys and first_ditto is none
}
