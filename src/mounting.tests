import ./samples { Sample, read_chains, tape }

const a = Sample { name: "A" }
const b = Sample { name: "B", sequence: 2 }
const c = Sample { name: "C", sequence: 3 }
const d = Sample { name: "D", set: "OTHER" }

// One set runs over T9, T1 and T5, and another is on T3.
const archive = tape("T1", a.last(2, 5) + b.last(1, 5) + c.continued(1, 5))
  + tape("T3", d.last(1, 5))
  + tape("T5", c.last(2, 5))
  + tape("T9", a.continued(1, 5))

// Takes one letter for each file.
fn files_named(letters: Str) -> List<Chain> {
  chains = read_chains(archive)
  letters.char_list().flat_map(letter => chains.filter(found => found.version.name == "{letter}"))
}

// Describes a plan as in "T9: A1, T1: A2".
fn describe(mounts: [Mount]) -> Text {
  tapes = mounts.map(mount => {
    reads = mount.reads.map(link => "{link.section.version.name}{link.section.number}")
    "{mount.serial}: {reads.join(" ")}"
  })

  tapes.join(", ")
}

fn plan_for(letters: Str) -> Text { describe(plan(files_named(letters))) }

test "a file's tapes are in order of its sections" { expect plan_for("A") == "T9: A1, T1: A2" }

test "a tape that several files share is mounted once, and read from front to back" {
  expect plan_for(each("ABC", "CBA", "BCA")) == "T9: A1, T1: A2 B1 C1, T5: C2"
}

test "another tape never comes between the tapes of a file" {
  expect plan_for("CD") == "T1: C1, T5: C2, T3: D1"
}

test "a file that's given twice is read once" { expect plan_for("BB") == "T1: B1" }

test "nothing is mounted for no files" { expect plan_for("") == "" }

test "labels that would make tapes loop or fork leave a file broken, and not a plan that hangs" {
  loops =
    tape("T1", b.last(2, 5) + a.continued(1, 5)) + tape("T2", a.last(2, 5) + b.continued(1, 5))
  forks = tape("T1", a.continued(1, 5) + b.continued(1, 5))
    + tape("T2", a.last(2, 5))
    + tape("T3", b.last(2, 5))
  merges = tape("T1", a.continued(1, 5))
    + tape("T2", b.continued(1, 5))
    + tape("T3", a.last(2, 5) + b.last(2, 5))
  for text, serials in Map.of_pairs([(loops, "T2 T1"), (forks, "T1 T2"), (merges, "T1 T3")]) {
    whole = read_chains(text).filter(found => found.problems.is_empty())
    expect whole.size == 1
    expect plan(whole).map(mount => mount.serial).join(" ") == serials
  }
}

// Describes what's left of the plan, and gives the letters of the files that dropped off.
fn cut_for(letters: Str, max_tapes: MaxTapes) -> (Text, Text) {
  var mounts = plan(files_named(letters))
  dropped = cut(edit mounts, max_tapes)
  (describe(mounts), dropped.map(version => version.name).sorted().join(""))
}

test "a plan within the limit is left alone" {
  expect cut_for("ABC", each(3, 4, 999_999)) == ("T9: A1, T1: A2 B1 C1, T5: C2", "")
  expect cut_for("", 1) == ("", "")
}

test "a plan stops after the last tape that the limit allows" {
  expect cut_for("CD", 2) == ("T1: C1, T5: C2", "D")
  expect cut_for("ABD", 1) == ("T3: D1", "AB")
}

test "a file that runs past the limit drops off whole, and the others on its tape stay" {
  expect cut_for("ABC", 2) == ("T9: A1, T1: A2 B1", "C")
}

test "a tape that was only there for such a file goes too, and no later one takes its place" {
  expect cut_for("ABCD", 2) == ("T3: D1", "ABC")
  expect cut_for("CD", 1) == ("", "CD")
}
