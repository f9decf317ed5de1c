import ./samples { Sample, read_dump, tape }

const a = Sample { name: "A" }.last(1, 5)
const b = Sample { name: "B", sequence: 2 }.last(1, 5)
const new_b = Sample { name: "B", sequence: 2, date: " 88001" }.last(1, 5)
const c = Sample { name: "C", sequence: 3 }.last(1, 5)

fn places(text: Str) -> List<Place> {
  place_sections(read_dump(text).tapes).map(placed => placed.place)
}

test "a tape that was dumped twice counts once" {
  expect places(tape("T1", a + b) + tape("T2", a) + tape("T1", a + b))
    == [:on("T1"), :on("T1"), :on("T2")]
}

test "where dumps of a tape differ, all that follows is disputed" {
  expect places(tape("T1", a + b + c) + tape("T1", a + new_b + c))
    == [:on("T1"), :disputed("T1"), :disputed("T1"), :disputed("T1")]
}

test "a file that only the longer dump has is disputed, whichever dump is read first" {
  expect places(tape("T1", a + b) + tape("T1", a)) == [:on("T1"), :disputed("T1")]
  expect places(tape("T1", a) + tape("T1", a + b)) == [:on("T1"), :disputed("T1")]
  expect places(tape("T1", a) + tape("T1", a) + tape("T1", "")) == [:disputed("T1")]
}

test "tapes without serials aren't taken for the same tape" {
  expect places(tape("", a) + tape("", a + b)) == [:unknown, :unknown, :unknown]
}

test "one short dump disputes the rest of the tape, wherever it comes among the others" {
  var dumps = List.filled(3, tape("T1", a + b + c))
  dumps[each(0..3)] = tape("T1", a)
  expect places(dumps.join("")) == [:on("T1"), :disputed("T1"), :disputed("T1")]
}
