import ./inventory_report
import ./samples { Sample, read_inventory, tape }

const run = Sample {}
const two_tapes = tape("T1", run.continued(1, 100)) + tape("T2", run.last(2, 20))

fn statuses(text: Str, rows: [Str]) -> List<Status> {
  read_inventory(text, rows).map(entry => entry.status())
}

test "the sections have to add up to the catalog's total" {
  expect statuses(two_tapes, ["RUN,1987-03-14,120,"]) == [:complete]
  expect statuses(two_tapes, ["RUN,1987-03-14,{each(0, 20, 100, 119, 121)},"]) == [:broken]
}

test "the right total doesn't mend a broken chain" {
  expect statuses(tape("T1", run.continued(1, 100)), ["RUN,1987-03-14,100,"]) == [:broken]
}

test "a file that the catalog doesn't list is judged by its labels" {
  expect statuses(two_tapes, []) == [:complete]
}

test "a row says nothing of another name, date or set" {
  row = each("RUN2,1987-03-14,7,", "RUN,1987-03-15,7,", "RUN,undated,7,")
  expect statuses(two_tapes, [row]) == [:complete, :missing]
  expect statuses(two_tapes, ["RUN,1987-03-14,7,Z"]) == [:missing, :complete]
}

test "a row that's repeated is missing once" {
  expect statuses("", ["RUN,1987-03-14,7,", "RUN,1987-03-14,7,"]) == [:missing]
}

test "two versions from one day are matched with their rows by their totals" {
  rows: List<Str> = ["RUN,1987-03-14,120,", "RUN,1987-03-14,7,"]
  rewrite = tape("T3", Sample { set: "Z" }.last(1, 7))
  expect statuses(two_tapes + rewrite, rows) == [:complete, :complete]
  expect statuses(two_tapes, rows) == [:missing, :complete]
}

test "entries are in order of name and date" {
  text = tape("T1", Sample { date: "001001" }.last(1, 1))
    + tape("T2", Sample { date: " 99001" }.last(1, 2))
    + tape("T3", Sample { name: "A", date: "005001" }.last(1, 3))
  expect read_inventory(text, ["RUN,2000-01-01,4,"]).map(entry => entry.blocks())
    == [some(3), some(2), none, some(1)]
}

test "rows that give different fields can cover the same version" {
  expect statuses(two_tapes, ["RUN,1987-03-14,7,", "RUN,1987-03-14,120,SET"])
    == [:missing, :complete]
  expect statuses(two_tapes, ["RUN,1987-03-14,120,", "RUN,1987-03-14,120,SET"]) == [:complete]
}

fn reason(rows: [Text]) -> List<Text> {
  inventory_report.reasons(read_inventory(two_tapes, rows.map(row => row[..]))[0])
}

test "only the first ten totals that differ are named" {
  rows = List.filled_by(12, i => "RUN,1987-03-14,{i},{if i < 7 { "" } else { "SET" }}")
  start = "the block count is 120 on the tapes, but 0 or 1 or 2 or 3 or 4 or 5 or 6 or 7 or 8 or 9"
  expect reason(rows[..10]) == ["{start} in the catalog"]
  expect reason(rows) == ["{start} (and 2 more rows) in the catalog"]
}

test "a broken version stands for any row that covers it, and for no other" {
  half = tape("T1", run.continued(1, 100))
  expect statuses(half, ["RUN,1987-03-14,7,", "RUN,1987-03-14,8,SET"]) == [:broken]
  expect statuses(half, ["RUN,1987-03-14,7,Z"]) == [:missing, :broken]
}
