import ./samples { Sample, read_chains, tape }

const run = Sample {}

// Puts each text on a tape of its own: T1, T2 and so on.
fn on_tapes(labels: [Text]) -> List<Chain> {
  var text = ""
  for index, each_tape in labels { text.add(tape("T{index + 1}", each_tape)) }
  read_chains(text)
}

fn problems(labels: [Text]) -> List<Problem> {
  [only] = on_tapes(labels) else panic("these labels are of one version")
  only.problems
}

test "sections are chained whatever order their tapes come in" {
  chains = on_tapes([run.last(3, 1), run.continued(1, 100), run.continued(2, 20)])
  expect chains.size == 1 and chains[0].blocks() == 121
  expect chains[0].links.map(link => link.place) == [:on("T2"), :on("T3"), :on("T1")]
}

test "a file can end with an empty section" {
  expect on_tapes([run.continued(1, 100), run.last(2, 0)])[0].blocks() == 100
}

test "gaps" {
  expect problems([run.last(2, 5)]) == [:gap(1, 1)]
  expect problems([run.continued(1, 5), run.last(4, 5)]) == [:gap(2, 3)]
  expect problems([run.continued(2, 5), run.last(9999, 5)]) == [:gap(1, 1), :gap(3, 9998)]
  expect on_tapes([run.last(2, 5)])[0].blocks() is none
}

test "the last section, and no other, has to end the file" {
  expect problems([run.continued(1, 5)]) == [:unfinished(1)]
  expect problems([run.last(1, 5), run.last(2, 5)]) == [:ends_early(1)]
}

test "a section needs both of its labels, and a tape that's known to hold it" {
  expect problems([run.record("HDR1", 1, 0)]) == [:faulty(1, :no_trailer)]
  expect problems([run.record("EOF1", 1, 5)]) == [:faulty(1, :no_header)]
  expect read_chains(run.last(1, 5))[0].problems == [:faulty(1, :unknown_tape)]
  expect read_chains(tape("T1", run.last(1, 5)) + tape("T1", ""))[0].problems
    == [:faulty(1, :disputed_tape)]
}

test "a header that has a block count has to agree with its trailer" {
  expect problems([run.record("HDR1", 1, 5) + run.record("EOF1", 1, 5)]).is_empty()
  expect problems([run.record("HDR1", 1, 4) + run.record("EOF1", 1, 5)])
    == [:faulty(1, :counts_differ)]
}

test "a gap is never filled from another version" {
  other = each(
    Sample { name: "RUN2" },
    Sample { date: " 87074" },
    Sample { date: " 00000" },
    Sample { generation: 2 },
    Sample { revision: 1 },
    Sample { set: "OTHER" },
    Sample { sequence: 2 },
  )
  chains = on_tapes([run.continued(1, 5), other.last(2, 5)])
  expect chains.map(each_chain => each_chain.problems) == [[:unfinished(1)], [:gap(1, 1)]]
}

test "a section that's on two tapes may be from a rewrite, so it breaks a longer file" {
  expect problems([run.continued(1, 5), run.last(2, 7), run.last(2, 7)]) == [:repeated(2)]
  expect problems([run.continued(1, 5), run.last(1, 5)]) == [:unfinished(1), :repeated(1)]
}

test "a file on one tape is read from a sound copy, and the other sound ones are spares" {
  chains = on_tapes([run.record("HDR1", 1, 0), run.last(1, 5), run.last(1, 5)])
  expect chains[0].blocks() == 5
  expect chains[0].links.map(link => link.place) == [:on("T2")]
  expect chains[0].spares == ["T3"]
}

test "copies whose block counts differ are broken" {
  expect problems([run.last(1, 5), run.last(1, 6)]) == [:repeated(1)]
  expect problems([run.last(1, 5), run.record("EOF1", 1, 6)])
    == [:repeated(1), :faulty(1, :no_header)]
}

test "a count in the header of a faulty copy has to agree too" {
  expect problems([run.last(1, 5), run.record("HDR1", 1, 6)])
    == [:repeated(1), :faulty(1, :no_trailer)]
  expect problems([run.last(1, 5), run.record("HDR1", 1, 6) + run.record("EOF1", 1, 5)])
    == [:repeated(1), :faulty(1, :counts_differ)]
  expect problems([run.last(1, 5), run.record("HDR1", 1, 5)]).is_empty()
}
