import ./samples { Sample, header_of_zeros, read_dump, tape, unused_tape }

const a = Sample { name: "A" }
const b = Sample { name: "B", sequence: 2 }
const lost_volume = "a volume label seems to be missing, so the tape is unknown from here"

// Describes each tape, as in "T1: A1 B1". A section has < or > if it lacks a header or a trailer.
fn layout(text: Str) -> Text {
  tapes = read_dump(text).tapes.map(each_tape => {
    sections = each_tape.sections.map(section => {
      before = if section.header_blocks is none { "<" } else { "" }
      after = if section.end is none { ">" } else { "" }
      " {before}{section.version.name}{section.number}{after}"
    })

    "{each_tape.serial else "?"}:{sections.join("")}"
  })

  tapes.join(", ")
}

fn damage(text: Str) -> List<Text> {
  read_dump(text).damage.map(found => "{found.line}: {found.message}")
}

test "a dump can hold several tapes, each with several sections" {
  text = tape("T1", a.last(1, 5) + b.continued(1, 7)) + tape("T2", b.last(2, 9)) + tape("T3", "")
  expect layout(text) == "T1: A1 B1, T2: B2, T3:"
  expect damage(text).is_empty()
  expect read_dump(text).tapes[0].sections[1].end == End { ending: :end_of_volume, blocks: 7 }
}

test "a header without a trailer" {
  header = a.record("HDR1", 1, 0)
  expect layout(tape("T1", header)) == "T1: A1>"
  expect layout(tape("T1", header + b.last(1, 5))) == "T1: A1> B1"
  expect damage(tape("T1", header + b.last(1, 5))) == ["2: this header has no trailer"]
}

test "a trailer is never paired with a header on another tape" {
  text = tape("T1", a.record("HDR1", 1, 0)) + tape("T2", a.record("EOF1", 1, 5))
  expect layout(text) == "T1: A1>, T2: <A1"
  expect damage(text) == ["2: this header has no trailer", "4: this trailer has no header"]
}

test "a trailer is never paired with the header of another version" {
  other =
    each(Sample { ..a, date: " 87074" }, Sample { ..a, generation: 2 }, Sample { ..a, revision: 1 })
  header = a.record("HDR1", 1, 0)
  expect layout(tape("T1", header + other.record("EOF1", 1, 5) + b.last(1, 5))) == "T1: A1> <A1 B1"
}

test "a trailer from another place in the set may be on another tape" {
  header = a.record("HDR1", 1, 0)
  expect layout(tape("T1", header + a.record("EOF1", 2, 5) + b.last(1, 5))) == "T1: A1>, ?: <A2 B1"
  expect layout(
    tape("T1", header + Sample { ..a, set: "OTHER" }.record("EOF1", 1, 5) + b.last(1, 5))
  ) == "T1: A1>, ?: <A1 B1"
  expect layout(tape("T1", header + Sample { ..a, sequence: 2 }.record("EOF1", 1, 5)))
    == "T1: A1> <A1"
}

test "a garbled trailer still ends its tape, if it says that the file continues" {
  labels = a.record("HDR1", 1, 0) + Sample { name: "X" }.record("EOV1", 1, 5)
  expect layout(tape("T1", labels + b.last(1, 5))) == "T1: A1> <X1, ?: B1"
}

test "noise over the end of one tape and the start of the next" {
  rest = each("", a.record("EOF1", 2, 5))
  text = tape("T1", a.record("HDR1", 1, 0) + "noise\n".repeat(3) + rest + b.last(1, 5))
  expect layout(text) == if rest.is_empty() { "T1: A1>, ?: B1" } else { "T1: A1>, ?: <A2 B1" }
}

test "an unreadable label costs only its own section" {
  expect layout(tape("T1", "HDR1A\n" + a.record("EOF1", 1, 5) + b.last(1, 5))) == "T1: <A1 B1"
  expect layout(tape("T1", a.record("HDR1", 1, 0) + "EOF1A\n" + b.last(1, 5))) == "T1: A1> B1"
  expect layout(tape("T1", a.last(1, 5) + "noise\n" + b.last(1, 5))) == "T1: A1 B1"
}

test "files after a lost volume label aren't credited to the tape before" {
  volume = each("", "VOL1\n", "V0L1T2\n")
  expect layout(tape("T1", a.last(1, 5)) + volume + a.last(1, 5) + b.last(1, 5))
    == "T1: A1, ?: A1 B1"
  expect layout(tape("T1", a.last(1, 5)) + volume + b.last(2, 5)) == "T1: A1, ?: B2"
  expect layout(tape("T1", a.continued(1, 5)) + volume + b.last(1, 5)) == "T1: A1, ?: B1"
  expect layout(volume + a.last(1, 5) + tape("T3", b.last(1, 5))) == "?: A1, T3: B1"
}

test "a tape that's marked as unused holds no files" {
  expect layout(unused_tape("T1") + a.last(1, 5)) == "T1:, ?: A1"
  expect damage(unused_tape("T1") + a.last(1, 5)) == ["3: {lost_volume}"]
  expect layout(unused_tape("T1") + tape("T2", a.last(1, 5))) == "T1:, T2: A1"
  expect damage(unused_tape("T1") + tape("T2", a.last(1, 5))).is_empty()
}

test "of two headers in a row that can't be read, the first may have marked an unused tape" {
  expect layout(tape("T1", "HDR1\nHDR1\n" + a.record("EOF1", 1, 5) + b.last(1, 5)))
    == "T1:, ?: <A1 B1"
}

test "after a line of noise, a section stays on the tape only if it carries on the same set" {
  stranger = Sample { ..b, set: "OTHER" }.last(1, 5)
  expect layout(tape("T1", a.last(1, 5) + stranger)) == "T1: A1 B1"
  expect layout(tape("T1", a.last(1, 5) + "noise\n" + stranger)) == "T1: A1, ?: B1"
  expect layout(tape("T1", "V0L1T2\n" + a.last(1, 5))) == "T1:, ?: A1"
  expect damage(tape("T1", "V0L1T2\n" + a.last(1, 5)))
    == ["2: this isn't a label record", "3: {lost_volume}"]
}

test "damage over a whole file may hide a change of tape" {
  lost = each("noise\n".repeat(5), "HDR1\nEOV1\nHDR1\nEOF1\n", "HDR1\nEOF1\n")
  expect layout(tape("T1", a.last(1, 5) + lost + Sample { name: "C", sequence: 3 }.last(1, 5)))
    == "T1: A1, ?: C1"
}

test "after a lost label, a section stays on the tape only if it's the next in the same set" {
  stranger = each(Sample { ..b, set: "OTHER" }, Sample { ..b, sequence: 3 })
  expect layout(tape("T1", a.record("HDR1", 1, 0) + stranger.last(1, 5))) == "T1: A1>, ?: B1"
  expect layout(tape("T1", a.last(1, 5) + stranger.record("EOF1", 1, 5))) == "T1: A1, ?: <B1"
  expect layout(tape("T1", a.last(1, 5) + "HDR1\n" + stranger.last(1, 5))) == "T1: A1, ?: B1"
  expect layout(tape("T1", "HDR1\n" + stranger.last(1, 5))) == "T1:, ?: B1"
}

test "a line that's too wide may hide a change of tape, whatever it starts with" {
  hidden = tape("T2", a.last(2, 5)).replace("\n", "")
  line = "{a.record(each("HDR1", "EOF1"), 1, 0).trim_end().pad_end(80)}{hidden}\n"
  expect layout(tape("T1", line + b.last(1, 5))) == "T1:, ?: B1"
  expect layout(tape("T1", a.record("HDR1", 1, 0) + line + b.last(1, 5))) == "T1: A1>, ?: B1"
}

test "a file without labels is reported" {
  expect damage(each("", "# nothing\n")) == ["1: this file has no tape labels"]
}

// Few values, so that labels often match, or differ in just one field.
type Few = Int where 1 <= it <= 3
data Fields { is_b: Bool, sequence: Few, is_second: Bool }
type Line = volume(Few) | header(Fields) | trailer(Fields, Ending) | noise | cut_short(label.Kind)

// A step is one line, or a header and a trailer for the same place in a set.
type Step = one(Line) | pair(Fields, Ending, is_garbled: Bool)
type Steps = List<Step> where it.size <= 12

fn lines_of(step: Step) -> List<Line> {
  match step {
    :one(line) => [line]
    :pair(fields, ending, is_garbled) => [
      :header(fields),
      :trailer(Fields { ..fields, is_b: fields.is_b != is_garbled }, ending),
    ]
  }
}

fn Fields.record(self, kind: Str, blocks: Int) -> Text {
  sample = Sample { name: if @is_b { "B" } else { "A" }, sequence: @sequence }
  sample.record(kind, if @is_second { 2 } else { 1 }, blocks)
}

// A label's block count is its position, so each section shows which lines it was made from.
fn Line.text(self, at: Int) -> Text {
  match self {
    :volume(number) => "VOL1T{number}\n"
    :header(fields) => fields.record("HDR1", at)
    :trailer(fields, :end_of_file) => fields.record("EOF1", at)
    :trailer(fields, :end_of_volume) => fields.record("EOV1", at)
    :noise | :cut_short(:other | :unknown) => "noise\n"
    :cut_short(:volume) => "VOL1\n"
    :cut_short(:header) => "HDR1\n"
    :cut_short(:end_of_file) => "EOF1\n"
    :cut_short(:end_of_volume) => "EOV1\n"
  }
}

fn Line.starts_tape(self) -> Bool { self is :volume(_) | :cut_short(:volume) }

fn Line.ends_tape(self) -> Bool {
  self is :trailer(_, :end_of_volume) | :cut_short(:end_of_volume)
}

test "each label is in one section, with its own partner, and never on another tape" (
  steps: Steps,
) {
  lines = [Line.volume(1)] + steps.flat_map(lines_of)
  texts = List.filled_by(lines.size, at => lines[at].text(at))
  var used = List<Int>()
  for each_tape in read_dump(texts.join("")).tapes {
    for section in each_tape.sections {
      from = [section.header_blocks, section.end?.blocks].filter_map(at => at.map(n => Int(n)))
      used.extend(from)
      for at in from {
        (:header(read) | :trailer(Trailer { label: read, .. })) =
          label.parse(texts[at]) else panic("only headers and trailers have counts")
        expect read.version == section.version and read.section == section.number
      }

      if from is [header, trailer] {
        expect lines[header + 1..trailer].all(line => line.text(0) == "noise\n")
      }

      // The tape is that of the last volume label, and no label since has said that it was full.
      serial = each_tape.serial else continue
      start = lines[..from[0]].find_last_where(line => line.starts_tape()) else 0
      expect texts[start] == "VOL1{serial}\n"
      expect not lines[start..from[0]].any(line => line.ends_tape())
    }
  }

  readable =
    List.filled_by(lines.size, at => at).filter(at => lines[at] is :header(_) | :trailer(_, _))
  expect used == readable
}

fn text_of(steps: Steps) -> Text { steps.flat_map(lines_of).map(line => line.text(0)).join("") }

fn placed_sections(text: Str) -> List<(Text?, Section)> {
  read_dump(text).tapes.flat_map(found => found.sections.map(section => (found.serial, section)))
}

// The line gives no section, and what follows it reads like a new dump, whose tape is unknown until
// its first VOL1.
fn expect_tape_to_end(before: Str, line: Str, after: Str) {
  expect placed_sections("{before}{line}\n{after}")
    == placed_sections(before) + placed_sections(after)
}

const capitals_and_digits = "ABCDEFGHIJKLMNOPQRSTUVWXYZ0123456789"

test "nothing stays on the tape after a joined VOL1, whatever is left of the line before it" (
  first: Steps,
  last: Line,
  kept_columns: u8,
  picks: [u8; 6],
  rest: Steps,
) {
  start = last.text(0).trim_end().pad_end(90)[..1 + Int(kept_columns) % 90]
  is_file_label = ["HDR1", "EOF1", "EOV1"].any(kind => start.starts_with(kind))
  if is_file_label and start.size < 27 { return }  // That could be a name or a set.

  serial = picks.map(pick => "{Char(capitals_and_digits[Int(pick) % 36])}").join("")
  before = tape("T1", text_of(first))
  line = "{start}VOL1{serial}"
  expect_tape_to_end(before, line, text_of(rest))
  expect read_dump(before + line).damage.any(found => found.line == before.count("\n") + 1)
}

test "nothing stays on the tape after a header of zeros, wherever it comes" (
  first: Steps,
  rest: Steps,
) {
  // These would carry on from the lines before: with the next file, or with a header's trailer.
  (last, next) =
    each(("", ""), (a.last(1, 5), b.last(1, 5)), (a.record("HDR1", 1, 0), a.record("EOF1", 1, 5)))
  before = tape("T1", text_of(first) + last)
  after = each("", "noise\n", "HDR1\n", "EOF1\n") + next + text_of(rest)
  expect_tape_to_end(before, header_of_zeros, after)

  // It's damage if a file follows it, and none by itself.
  if placed_sections(after).first() is some((none, _)) {
    expect not damage("{before}{header_of_zeros}\n{after}").is_empty()
  }

  expect damage("{before}{header_of_zeros}\n") == damage(before)
}
