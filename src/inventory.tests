import ./inventory_report
import ./samples { Sample, read_inventory, tape }

const run = Sample {}
const two_tapes = tape("T1", run.continued(1, 100)) + tape("T2", run.last(2, 20))

fn statuses(text: Str, rows: [Str]) -> List<Status> {
  read_inventory(text, rows).map(entry => entry.status())
}

test "the sections have to add up to the catalog's total" {
  expect statuses(two_tapes, ["RUN,1987-03-14,120,"]) == [:complete]
  expect statuses(two_tapes, ["RUN,1987-03-14,{each(0, 20, 100, 119, 121)},"]) == [:broken]
}

test "the right total doesn't mend a broken chain" {
  expect statuses(tape("T1", run.continued(1, 100)), ["RUN,1987-03-14,100,"]) == [:broken]
}

test "a file that the catalog doesn't list is judged by its labels" {
  expect statuses(two_tapes, []) == [:complete]
}

test "a row says nothing of another name, date or set" {
  row = each("RUN2,1987-03-14,7,", "RUN,1987-03-15,7,", "RUN,undated,7,")
  expect statuses(two_tapes, [row]) == [:complete, :missing]
  expect statuses(two_tapes, ["RUN,1987-03-14,7,Z"]) == [:missing, :complete]
}

test "a row that's repeated is missing once" {
  expect statuses("", ["RUN,1987-03-14,7,", "RUN,1987-03-14,7,"]) == [:missing]
}

test "two versions from one day are matched with their rows by their totals" {
  rows: List<Str> = ["RUN,1987-03-14,120,", "RUN,1987-03-14,7,"]
  rewrite = tape("T3", Sample { set: "Z" }.last(1, 7))
  expect statuses(two_tapes + rewrite, rows) == [:complete, :complete]
  expect statuses(two_tapes, rows) == [:missing, :complete]
}

fn blocks_on_tapes(entry: Entry) -> Int? {
  if entry is :found(finding) { finding.chain.blocks } else { none }
}

test "entries are in order of name and date" {
  text = tape("T1", Sample { date: "001001" }.last(1, 1))
    + tape("T2", Sample { date: " 99001" }.last(1, 2))
    + tape("T3", Sample { name: "A", date: "005001" }.last(1, 3))
  expect read_inventory(text, ["RUN,2000-01-01,4,"]).map(blocks_on_tapes)
    == [some(3), some(2), none, some(1)]
}

test "rows that give different fields can cover the same version" {
  expect statuses(two_tapes, ["RUN,1987-03-14,7,", "RUN,1987-03-14,120,SET"])
    == [:missing, :complete]
  expect statuses(two_tapes, ["RUN,1987-03-14,120,", "RUN,1987-03-14,120,SET"]) == [:complete]
}

fn reason(rows: [Text]) -> List<Text> {
  entries = read_inventory(two_tapes, rows.map(row => row[..]))
  entries.filter(entry => entry.status() == :broken).flat_map(inventory_report.reasons)
}

test "only the first ten totals that differ are named" {
  rows = List.filled_by(12, i => "RUN,1987-03-14,{i},{if i < 7 { "" } else { "SET" }}")
  start = "the block count is 120 on the tapes, but 0 or 1 or 2 or 3 or 4 or 5 or 6 or 7 or 8 or 9"
  expect reason(rows[..10]) == ["{start} in the catalog"]
  expect reason(rows) == ["{start} (and 2 more rows) in the catalog"]
}

test "a broken version stands for one row that covers it, and for no other" {
  half = tape("T1", run.continued(1, 100))
  expect statuses(half, ["RUN,1987-03-14,7,"]) == [:broken]
  expect statuses(half, ["RUN,1987-03-14,7,", "RUN,1987-03-14,8,SET"]) == [:missing, :broken]
  expect statuses(half, ["RUN,1987-03-14,7,Z"]) == [:missing, :broken]
}

test "a row takes the first broken version in the inventory, even if another row needed it" {
  text = tape("T1", Sample { set: "B", generation: 2 }.continued(1, 1))
    + tape("T2", Sample { set: "B" }.continued(1, 1))
  by_set = "RUN,1987-03-14,7,B,"
  by_generation = "RUN,1987-03-14,8,,1"
  columns = "name,date,blocks,set,generation"
  expect read_inventory(text, [by_set, by_generation], columns).map(entry => entry.status())
    == [:missing, :broken, :broken]
  expect read_inventory(text, [by_generation, by_set], columns).map(entry => entry.status())
    == [:broken, :broken]
}

// All are of one name and day, and each field has two values, so that rows and versions overlap.
type Digit = Int where 1 <= it <= 2
type Total = Int where 1 <= it <= 4

data DrawnVersion { generation: Digit, revision: Digit, set: Digit, sequence: Digit, total: Total? }
data DrawnRow { generation: Digit?, revision: Digit?, set: Digit?, sequence: Digit?, total: Total }
type DrawnVersions = List<DrawnVersion> where it.size <= 8
type DrawnRows = List<DrawnRow> where it.size <= 24

fn DrawnVersion.labels(self) -> Text {
  sample = Sample {
    generation: @generation,
    revision: @revision,
    set: "{@set}",
    sequence: @sequence,
  }

  if @total is some(total) { sample.last(1, total) } else { sample.continued(1, 1) }
}

fn DrawnRow.cells(self) -> List<Text> {
  [@generation, @revision, @set, @sequence].map(field => field.map(digit => "{digit}") else "")
}

fn DrawnRow.line(self) -> Text { "RUN,1987-03-14,{@total},{@cells().join(",")}" }

fn label_cells(entry: Entry) -> List<Text> {
  file = entry.file()
  numbers = [file.generation, file.revision, file.set?.to_int(), file.sequence]
  numbers.map(field => field.map(digit => "{digit}") else "")
}

fn DrawnRow.fits(self, entry: Entry) -> Bool {
  for at, cell in @cells() {
    if not cell.is_empty() and cell != label_cells(entry)[at] { return false }
  }

  true
}

// The rule in NOTES.md, done slowly. `versions` are in the inventory's order.
fn model_missing(rows: [DrawnRow], versions: [Entry]) -> List<DrawnRow> {
  var others = List<DrawnRow>()
  for row in rows {
    is_set_aside = versions.any(entry => {
      entry.status() is :complete | :unavailable
        and row.fits(entry)
        and blocks_on_tapes(entry) == Int(row.total)
    })

    if not is_set_aside { others.push_unique(row) }
  }

  var untaken = versions.filter(entry => entry.status() == :broken), missing = List<DrawnRow>()
  for filled in reverse 0..=4 {
    for row in others.filter(row => row.cells().count(cell => not cell.is_empty()) == filled) {
      match untaken.find_where(entry => row.fits(entry)) {
        some(at) => _ = untaken.remove(at)
        none => missing.push(row)
      }
    }
  }

  missing
}

test "the rows that are missing are those that a slow pairing leaves over" (
  versions: DrawnVersions,
  rows: DrawnRows,
  is_lost: [Bool; 8],
) {
  var text = "", states = ""
  for at, version in versions {
    text.add(tape("T{at}", version.labels()))
    if is_lost[at] { states.add("T{at},lost,\n") }
  }

  lines = rows.map(row => row.line())
  columns = "name,date,blocks,generation,revision,set,sequence"
  entries = read_inventory(text, lines.map(line => line[..]), columns, [states])

  shown = entries.filter(entry => entry.status() == :missing).map(entry => {
    :missing(row) = entry else panic("only a row can be missing")
    "RUN,1987-03-14,{row.blocks},{label_cells(entry).join(",")}"
  })

  expected = model_missing(rows, entries.filter(entry => entry.status() != :missing))
  expect shown.sorted() == expected.map(row => row.line()).sorted()
}

// Describes the inventory of `two_tapes` when both are out of use.
fn without_tapes(rows: [Str]) -> List<(Status, List<Text>)> {
  read_inventory(two_tapes, rows, register_rows: ["T1,LOST,", "T2,unreadable,"])
    .map(entry => (entry.status(), inventory_report.reasons(entry)))
}

test "an unavailable file has a reason for each section, and a broken one has none of them" {
  reasons: List<Text> = [
    "section 1 has no usable tape: T1 is lost",
    "section 2 has no usable tape: T2 is unreadable",
  ]
  expect without_tapes([]) == [(:unavailable, reasons)]
  expect without_tapes(["RUN,1987-03-14,120,"]) == [(:unavailable, reasons)]
  expect without_tapes(["RUN,1987-03-14,7,"])
    == [(:broken, ["the block count is 120 on the tapes, but 7 in the catalog"])]
}

test "an unavailable file meets the rows with its total, and stands for no other" {
  entries = without_tapes(["RUN,1987-03-14,7,SET", "RUN,1987-03-14,120,", "RUN,1987-03-14,120,SET"])
  expect entries.map(entry => entry.0) == [:missing, :unavailable]
  expect entries[0].1 == ["it's in the catalog, with a block count of 7, but not on the tapes"]
}
