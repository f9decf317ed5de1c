import time
import ./samples { Sample, read_inventory, tape }

const first = Sample { set: "FIRST" }
const second = Sample { set: "SECOND", date: " 87074" }
const any_run = Pattern { name: "RUN" }
const first_day = time.Date { year: 1987, month: 3, day: 14 }

// Puts each text on a tape of its own, and describes the answer by the sets that it names.
fn ask(
  request: Pattern,
  labels: [Text],
  catalog: [Str] = [],
  columns: Str = "name,date,blocks,set",
  register_rows: [Str] = [],
) -> Text {
  var text = ""
  for index, each_tape in labels { text.add(tape("T{index}", each_tape)) }
  entries = read_inventory(text, catalog, columns, register_rows)
  match answer_all([Request { file: request }], entries)[0] {
    :recover(finding) => "recover {finding.file.set else "?"}"
    :unusable(entry) => "{entry.status().name} {entry.file().set else "?"}"
    :other_total(_) => panic("this request gives no total")
    :newer_missing(row, older) => "{row.file().set else "?"} stops {older.file.set else "?"}"
    :ambiguous(rivals, _) => rivals.map(entry => entry.file().set else "?").join(" or ")
    :not_found => "not found"
    :put_off(_) => panic("only a limit puts a request off")
  }
}

test "a bare name gets the newest version" {
  expect ask(any_run, [second.last(1, 5), first.last(1, 5)]) == "recover SECOND"
  expect ask(any_run, [Sample { ..first, generation: 9 }.last(1, 5), second.last(1, 5)])
    == "recover SECOND"
  expect ask(any_run, [first.last(1, 5), Sample { ..second, date: "000001" }.last(1, 5)])
    == "recover SECOND"
}

test "within a day, the generation decides, and then the revision" {
  later = each(Sample { generation: 2 }, Sample { revision: 2 })
  expect ask(any_run, [Sample { ..first, revision: 1 }.last(1, 5), later.last(1, 5)])
    == "recover SET"
}

test "an older version never stands in for a newer one that's broken or missing" {
  expect ask(any_run, [first.last(1, 5), second.continued(1, 5)]) == "broken SECOND"
  expect ask(any_run, [first.last(1, 5), second.last(1, 5)], ["RUN,1987-03-15,6,"])
    == "broken SECOND"
  expect ask(any_run, [first.last(1, 5)], ["RUN,1987-03-15,5,"]) == "missing ?"
}

test "a newer missing row stops a request that gives a field which the row leaves out" {
  request = each(
    Pattern { name: "RUN", set: "FIRST" },
    Pattern { name: "RUN", generation: 1 },
    Pattern { name: "RUN", revision: 0 },
    Pattern { name: "RUN", generation: 1, revision: 0, set: "FIRST", sequence: 1 },
  )
  expect ask(request, [first.last(1, 5)], ["RUN,1987-03-15,5,"]) == "? stops FIRST"
}

const all_columns = "name,date,blocks,set,generation,revision"

test "a missing row from the same day is newer by its generation or its revision" {
  request = Pattern { name: "RUN", created: :on(first_day), sequence: 1 }
  row = each("RUN,1987-03-14,6,LOST,2,", "RUN,1987-03-14,6,LOST,1,1")
  expect ask(request, [first.last(1, 5)], [row], all_columns) == "LOST stops FIRST"

  precise = Pattern { ..request, generation: 1, revision: 0 }
  expect ask(precise, [first.last(1, 5)], [row], all_columns) == "recover FIRST"
}

test "a missing row stops nothing if it's another file, is older or can't be ordered" {
  row = each(
    "RUN2,1988-01-10,6,,,",
    "RUN,1988-01-10,6,,2,",
    "RUN,1987-03-13,6,,,",
    "RUN,undated,6,,,",
    "RUN,1987-03-14,6,LOST,,9",
    "RUN,1987-03-14,6,LOST,1,0",
  )
  request = Pattern { name: "RUN", generation: 1, sequence: 1 }
  expect ask(request, [first.last(1, 5)], [row], all_columns) == "recover FIRST"
}

test "the newest of the missing rows that stop a request is named" {
  rows: List<Str> = [
    "RUN,1988-01-01,6,A,,",
    "RUN,2199-12-31,6,B,1,",
    "RUN,1989-01-01,6,C,1,",
    "RUN,undated,6,D,,",
  ]
  request = Pattern { name: "RUN", generation: 1, sequence: 1 }
  expect ask(request, [first.last(1, 5)], rows, all_columns) == "B stops FIRST"
}

test "a request that's refused anyway keeps its reason, though a newer row is missing" {
  request = Pattern { name: "RUN", generation: 1 }
  rows: List<Str> = ["RUN,1988-01-10,6,"]
  expect ask(request, [first.continued(1, 5)], rows) == "broken FIRST"
  expect ask(request, [first.last(1, 5), Sample {}.last(1, 5)], rows) == "FIRST or SET"
  expect ask(request, [], rows) == "not found"

  entries = read_inventory(tape("T1", first.last(1, 5)), rows)
  :found(finding) = entries[0] else panic("the version is older than the row")
  expect answer_all([Request { file: request, blocks: 6 }], entries) == [:other_total(finding)]
}

test "a row that's left over from an older, broken version ties with a complete one" {
  labels = [first.continued(1, 1), Sample { generation: 2 }.last(1, 2)]
  rows: List<Str> = ["RUN,1987-03-14,1,", "RUN,1987-03-14,2,", "RUN,1987-03-14,3,"]
  expect ask(any_run, labels, rows) == "? or SET"
  expect ask(any_run, labels, rows[..2]) == "recover SET"
}

test "a second row with all six fields and another total ties with a complete version" {
  rows: List<Str> = ["RUN,1987-03-14,5,FIRST,1,0,1", "RUN,1987-03-14,6,FIRST,1,0,1"]
  expect ask(any_run, [first.last(1, 5)], rows, "{all_columns},sequence") == "FIRST or FIRST"
}

test "a request can pick out an older version" {
  request = each(
    Pattern { name: "RUN", created: :on(first_day) },
    Pattern { name: "RUN", set: "FIRST" },
    Pattern { name: "RUN", generation: 1 },
    Pattern { name: "RUN", revision: 0 },
    Pattern { name: "RUN", sequence: 1 },
  )
  newer = Sample { ..second, generation: 2, revision: 1, sequence: 2 }
  expect ask(request, [first.last(1, 5), newer.last(1, 5)]) == "recover FIRST"
}

test "versions that can't be put in order are refused" {
  rival = each(Sample {}, Sample { date: " 00000" })
  expect ask(any_run, [first.last(1, 5), rival.last(1, 5)]) == "FIRST or SET"
  expect ask(any_run, [first.last(1, 5), Sample { generation: 0 }.last(1, 5)]) == "SET or FIRST"
}

test "a tie doesn't name a version that's known to be older than another" {
  labels = List.filled_by(13, generation => Sample { set: "G{generation}", generation }.last(1, 5))
  expect ask(any_run, labels) == "G0 or G12"
}

test "a tie between older versions doesn't matter" {
  expect ask(any_run, [first.last(1, 5), Sample {}.last(1, 5), second.last(1, 5)])
    == "recover SECOND"
}

test "a request that covers nothing" {
  request = each(Pattern { name: "run" }, Pattern { name: "RUN", set: "OTHER" })
  expect ask(request, [first.last(1, 5)]) == "not found"
}

test "a higher revision doesn't outrank a higher generation, or order generation 0" {
  revised = Sample { ..first, generation: each(1, 9), revision: 9 }
  expect ask(any_run, [revised.last(1, 5), Sample { generation: 10 }.last(1, 5)]) == "recover SET"
  expect ask(any_run, [revised.last(1, 5), Sample { generation: 0 }.last(1, 5)]) == "SET or FIRST"
}

test "each request gets its own answer, even if it repeats or overlaps another" {
  entries = read_inventory(tape("T1", first.last(1, 5)) + tape("T2", second.last(1, 5)), [])
  older = Pattern { name: "RUN", set: "FIRST" }
  files = [older, any_run, Pattern { name: "X" }, any_run, older]
  sets = answer_all(files.map(file => Request { file }), entries)
    .map(given => if given is :recover(finding) { finding.file.set else "?" } else { "refused" })
  expect sets == ["FIRST", "SECOND", "refused", "SECOND", "FIRST"]
}

test "a block count is that of the whole file, and is checked for each request that gives it" {
  entries = read_inventory(tape("T1", first.continued(1, 5)) + tape("T2", first.last(2, 7)), [])
  :found(finding) = entries[0] else panic("the catalog has no rows")
  totals: List<Int?> = [7, 12, 0, none]
  expect answer_all(totals.map(blocks => Request { file: any_run, blocks }), entries)
    == [:other_total(finding), :recover(finding), :other_total(finding), :recover(finding)]
}

test "an unavailable version competes to be the newest like any other" {
  labels = [first.last(1, 5), second.last(1, 5)]
  expect ask(any_run, labels, register_rows: ["T1,lost,"]) == "unavailable SECOND"
  expect ask(any_run, labels, register_rows: ["T0,lost,"]) == "recover SECOND"
  expect ask(any_run, [first.last(1, 5), Sample {}.last(1, 5)], register_rows: ["T0,lost,"])
    == "FIRST or SET"
}
