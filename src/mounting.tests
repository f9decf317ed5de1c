import ./samples { Sample, read_chains, tape }

const a = Sample { name: "A" }
const b = Sample { name: "B", sequence: 2 }
const c = Sample { name: "C", sequence: 3 }
const d = Sample { name: "D", set: "OTHER" }

// One set runs over T9, T1 and T5, and another is on T3.
const archive = tape("T1", a.last(2, 5) + b.last(1, 5) + c.continued(1, 5))
  + tape("T3", d.last(1, 5))
  + tape("T5", c.last(2, 5))
  + tape("T9", a.continued(1, 5))

// Takes one letter for each file, and describes the plan as in "T9: A1, T1: A2".
fn plan_for(letters: Str) -> Text {
  chains = read_chains(archive)
  files = letters.char_list()
    .flat_map(letter => { chains.filter(found => found.version.name == "{letter}") })

  mounts = plan(files).map(mount => {
    reads = mount.reads.map(link => "{link.section.version.name}{link.section.number}")
    "{mount.serial}: {reads.join(" ")}"
  })

  mounts.join(", ")
}

test "a file's tapes are in order of its sections" { expect plan_for("A") == "T9: A1, T1: A2" }

test "a tape that several files share is mounted once, and read from front to back" {
  expect plan_for(each("ABC", "CBA", "BCA")) == "T9: A1, T1: A2 B1 C1, T5: C2"
}

test "another tape never comes between the tapes of a file" {
  expect plan_for("CD") == "T1: C1, T5: C2, T3: D1"
}

test "a file that's asked for twice is read once" { expect plan_for("BB") == "T1: B1" }

test "nothing is mounted for no files" { expect plan_for("") == "" }

test "labels that would make tapes loop or fork leave a file broken, and not a plan that hangs" {
  loops =
    tape("T1", b.last(2, 5) + a.continued(1, 5)) + tape("T2", a.last(2, 5) + b.continued(1, 5))
  forks = tape("T1", a.continued(1, 5) + b.continued(1, 5))
    + tape("T2", a.last(2, 5))
    + tape("T3", b.last(2, 5))
  merges = tape("T1", a.continued(1, 5))
    + tape("T2", b.continued(1, 5))
    + tape("T3", a.last(2, 5) + b.last(2, 5))
  for text, serials in Map.of_pairs([(loops, "T2 T1"), (forks, "T1 T2"), (merges, "T1 T3")]) {
    whole = read_chains(text).filter(found => found.problems.is_empty())
    expect whole.size == 1
    expect plan(whole).map(mount => mount.serial).join(" ") == serials
  }
}
