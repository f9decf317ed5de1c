import ./samples { Sample, read_chains, tape }

const run = Sample {}

// Puts each text on a tape of its own: T1, T2 and so on.
fn on_tapes(labels: [Text], register_rows: [Str] = []) -> List<Chain> {
  var text = ""
  for index, each_tape in labels { text.add(tape("T{index + 1}", each_tape)) }
  read_chains(text, register_rows)
}

fn problems(labels: [Text], register_rows: [Str] = []) -> List<Problem> {
  [only] = on_tapes(labels, register_rows) else panic("these labels are of one version")
  only.problems
}

test "sections are chained whatever order their tapes come in" {
  chains = on_tapes([run.last(3, 1), run.continued(1, 100), run.continued(2, 20)])
  expect chains.size == 1 and chains[0].blocks == 121
  expect chains[0].links.map(link => link.place) == [:on("T2"), :on("T3"), :on("T1")]
}

test "a file can end with an empty section" {
  expect on_tapes([run.continued(1, 100), run.last(2, 0)])[0].blocks == 100
}

test "gaps" {
  expect problems([run.last(2, 5)]) == [:gap(1, 1)]
  expect problems([run.continued(1, 5), run.last(4, 5)]) == [:gap(2, 3)]
  expect problems([run.continued(2, 5), run.last(9999, 5)]) == [:gap(1, 1), :gap(3, 9998)]
  expect on_tapes([run.last(2, 5)])[0].blocks is none
}

test "the last section, and no other, has to end the file" {
  expect problems([run.continued(1, 5)]) == [:unfinished(1)]
  expect problems([run.last(1, 5), run.last(2, 5)]) == [:ends_early(1)]
}

test "a section needs both of its labels, and a tape that's known to hold it" {
  expect problems([run.record("HDR1", 1, 0)]) == [:faulty(1, :no_trailer)]
  expect problems([run.record("EOF1", 1, 5)]) == [:faulty(1, :no_header)]
  expect read_chains(run.last(1, 5))[0].problems == [:faulty(1, :unknown_tape)]
  expect read_chains(tape("T1", run.last(1, 5)) + tape("T1", ""))[0].problems
    == [:faulty(1, :disputed_tape)]
}

test "a header that has a block count has to agree with its trailer" {
  expect problems([run.record("HDR1", 1, 5) + run.record("EOF1", 1, 5)]).is_empty()
  expect problems([run.record("HDR1", 1, 4) + run.record("EOF1", 1, 5)])
    == [:faulty(1, :counts_differ)]
}

test "a gap is never filled from another version" {
  other = each(
    Sample { name: "RUN2" },
    Sample { date: " 87074" },
    Sample { date: " 00000" },
    Sample { generation: 2 },
    Sample { revision: 1 },
    Sample { set: "OTHER" },
    Sample { sequence: 2 },
  )
  chains = on_tapes([run.continued(1, 5), other.last(2, 5)])
  expect chains.map(each_chain => each_chain.problems) == [[:unfinished(1)], [:gap(1, 1)]]
}

test "a section that's on two tapes may be from a rewrite, so it breaks a longer file" {
  expect problems([run.continued(1, 5), run.last(2, 7), run.last(2, 7)]) == [:repeated(2)]
  expect problems([run.continued(1, 5), run.last(1, 5)]) == [:unfinished(1), :repeated(1)]
}

test "a file on one tape is read from a sound copy, and the other sound ones are spares" {
  chains = on_tapes([run.record("HDR1", 1, 0), run.last(1, 5), run.last(1, 5)])
  expect chains[0].blocks == 5
  expect chains[0].links.map(link => link.place) == [:on("T2")]
  expect chains[0].spares == ["T3"]
}

test "copies whose block counts differ are broken" {
  expect problems([run.last(1, 5), run.last(1, 6)]) == [:repeated(1)]
  expect problems([run.last(1, 5), run.record("EOF1", 1, 6)])
    == [:repeated(1), :faulty(1, :no_header)]
}

test "a count in the header of a faulty copy has to agree too" {
  expect problems([run.last(1, 5), run.record("HDR1", 1, 6)])
    == [:repeated(1), :faulty(1, :no_trailer)]
  expect problems([run.last(1, 5), run.record("HDR1", 1, 6) + run.record("EOF1", 1, 5)])
    == [:repeated(1), :faulty(1, :counts_differ)]
  expect problems([run.last(1, 5), run.record("HDR1", 1, 5)]).is_empty()
}

test "a section counts once if its tapes are one family, even through one that wasn't dumped" {
  labels = [run.continued(1, 5), run.last(2, 7), run.last(2, 7), run.continued(1, 5)]
  second = each("T3,,T2", "T2,,T3", "T2,,X\nT3,,X", "T3,,X\nX,,T2")
  [only] = on_tapes(labels, ["T4,,T1", second]) else panic("these labels are of one version")
  expect only.blocks == 12
  expect only.links.map(link => link.place) == [:on("T1"), :on("T2")]
  expect only.spares == ["T4", "T3"]
}

test "one copy from outside the family makes rivals of them all" {
  labels = [run.continued(1, 5), run.last(2, 7), run.last(2, 7), run.last(2, 7)]
  only = on_tapes(labels, ["T3,,T2", each("T4,,", "T4,,T1", "T4,,X")])[0]
  expect only.problems == [:repeated(2), :repeated(2)] and only.spares.is_empty()

  nowhere = run.last(2, 7) + tape("T1", run.continued(1, 5)) + tape("T2", run.last(2, 7))
  expect read_chains(nowhere, ["T2,,T1"])[0].problems == [:faulty(2, :unknown_tape), :repeated(2)]
}

test "a copy in the family is a rival if any count or kind of trailer differs" {
  odd = each(
    run.last(2, 8),
    run.continued(2, 7),
    run.record("HDR1", 2, 8),
    run.record("EOF1", 2, 0),
    run.record("HDR1", 2, 8) + run.record("EOF1", 2, 7),
  )
  expect problems([run.continued(1, 5), run.last(2, 7), odd], ["T3,,T2"]).has(:repeated(2))
}

test "a faulty copy in the family is passed over, if another is sound" {
  faulty = each(run.record("HDR1", 2, 0), run.record("HDR1", 2, 7), run.record("EOF1", 2, 7))
  only = on_tapes([run.continued(1, 5), faulty, run.last(2, 7)], ["T3,,T2"])[0]
  expect only.blocks == 12 and only.links[1].place == :on("T3") and only.spares.is_empty()
  expect problems([run.continued(1, 5), faulty, faulty], ["T3,,T2"]).has(:repeated(2))
}

test "a tape whose dumps differ is still in its family" {
  text = tape("T1", run.continued(1, 5)) + tape("T2", run.last(2, 7)) + tape("T2", "")
  only = read_chains(text + tape("T3", run.last(2, 7)), ["T3,,T2"])[0]
  expect only.blocks == 12 and only.links[1].place == :on("T3") and only.spares.is_empty()
}

test "the copies of a broken file's section count once too, and need a family" {
  unfinished = [run.continued(1, 5), run.continued(1, 5)]
  expect problems(unfinished, ["T2,,T1"]) == [:unfinished(1)]
  expect on_tapes(unfinished, ["T2,,T1"])[0].spares == ["T2"]
  expect problems(unfinished) == [:unfinished(1), :repeated(1), :unfinished(1)]
  expect problems([run.last(2, 5), run.last(2, 5)]) == [:gap(1, 1), :repeated(2)]
  expect problems([run.last(1, 5), run.last(1, 5), run.last(2, 5)]).has(:repeated(1))
}

test "each section is read from the usable sound copy with the lowest serial" {
  first = run.continued(1, 5)
  second = run.last(2, 7)
  rows: List<Str> = ["T2,ok,T1", "T3,,T2", "T4,lost,", "T5,unreadable,T4", "T6,,T5", "T7,,T4"]
  only = on_tapes([first, first, first, second, second, second, second], rows)[0]
  expect only.links.map(link => link.place) == [:on("T1"), :on("T6")]
  expect only.spares == ["T2", "T3", "T7"] and only.stranded.is_empty()
}

test "a section with no usable sound copy shows the lowest sound one" {
  labels = [run.record("HDR1", 1, 0), run.last(1, 5), run.last(1, 5)]
  only = on_tapes(labels, ["T3,lost,", "T2,unreadable,", "X,ok,T2"])[0]
  expect only.blocks == 5 and only.links[0].place == :on("T2") and only.spares.is_empty()
  expect only.stranded == [Stranded { number: 1, copies: [("T2", :unreadable), ("T3", :lost)] }]
}

test "the labels of a lost tape still count" {
  expect problems([run.last(1, 5), run.last(1, 6)], ["T2,lost,T1"]) == [:repeated(1)]
  expect problems([run.continued(1, 5), run.last(2, 7), run.last(2, 7)], ["T3,lost,"])
    == [:repeated(2)]
}
