// Words the mounting list, and the requests that aren't on it.
import unicode
import ./chain { Chain }
import ./inventory_report
import ./label { Version }
import ./mounting { Mount }
import ./pattern { Pattern }
import ./recovery { Recovery }
import ./selection { Answer }
import ./sheets { Request }
import ./shelf { Placed }

const headings: List<Text> = [
  "MOUNT", "TAPE", "SEQUENCE", "NAME", "DATE", "GENERATION", "REVISION", "SET", "SECTION", "BLOCKS",
]

// After the headings, the table has a row for each section to read from each tape in turn.
spec fn is_table_of(rows: [List<Text>], planned: Recovery) -> Bool {
  rows.size == first_row(planned.mounts, planned.mounts.size)
    and every turn, mount in planned.mounts {
      every index, link in mount.reads {
        rows.get(first_row(planned.mounts, turn) + index) is some(row)
          and names_tape(row, turn, mount, index)
          and names_section(row, link, planned.files)
      }
    }
}

spec fn first_row(mounts: [Mount], turn: Int) -> Int {
  1 + mounts[..turn.clamp(0, mounts.size)].sum(mount => mount.reads.size)
}

// A tape is named on the first of its rows.
spec fn names_tape(row: [Text], turn: Int, mount: Mount, index: Int) -> Bool {
  row.size == 10
    and if index == 0 {
      row[0] == "{turn + 1}" and row[1] == mount.serial
    } else {
      row[0].is_empty() and row[1].is_empty()
    }
}

spec fn names_section(row: [Text], link: Placed, files: [Chain]) -> Bool {
  version = link.section.version
  row.size == 10
    and row[2] == "{version.sequence}"
    and row[3] == version.name
    and row[4] == version.created.text()
    and row[5] == "{version.generation}"
    and row[6] == "{version.revision}"
    and row[7] == version.set
    and (any file in files {
      file.version == version and row[8] == "{link.section.number} of {file.links.size}"
    })
    and link.section.end is some(end)
    and row[9] == "{end.blocks}"
}

spec fn names_each_tape_once(rows: [List<Text>]) -> Bool {
  every j in 1..rows.size {
    rows[j].size > 1 and every i in 1..j { rows[j][1].is_empty() or rows[i].get(1) != rows[j][1] }
  }
}

const alignments: List<unicode.Align> = [
  :right,
  :left,
  :right,
  :left,
  :left,
  :right,
  :right,
  :left,
  :left,
  :right,
]

pub fn as_text(planned: Recovery) -> Text {
  // The list is the plan's table and a summary. Lining up its columns is only tested.
  claim before unicode.format_table(rows, _) {
    is_table_of(rows, planned) and names_each_tape_once(rows)
  }

  claim if planned.mounts.is_empty() {
    result == summary(planned)
  } else {
    any unicode.format_table(_, _) returned aligned { result == "{aligned}\n{summary(planned)}" }
  }

  if planned.mounts.is_empty() { return summary(planned) }
  "{unicode.format_table(table_rows(planned), alignments)}\n{summary(planned)}"
}

fn summary(planned: Recovery) -> Text {
  tapes = planned.mounts.size.with_noun("tape")
  requests = planned.answers.size.with_noun("request")
  met = planned.answers.count(answer => answer is :recover(_))
  put_off = planned.answers.count(answer => answer is :put_off(_))
  rest = if put_off == 0 { "" } else { ", {put_off.with_commas()} put off" }
  "{tapes} to mount, for {met.with_commas()} of {requests}{rest}\n"
}

fn table_rows(planned: Recovery) -> List<List<Text>> {
  claim is_table_of(result, planned)
  claim names_each_tape_once(result)

  section_counts = Map.of(planned.files, file => (file.version, file.links.size))
  var rows: List<List<Text>> = [headings]
  for turn, mount in planned.mounts {
    invariant rows.size == first_row(planned.mounts, turn)

    // The tapes so far have their rows, in their places.
    invariant every done in 0..turn {
      every index, link in planned.mounts[done].reads {
        rows.get(first_row(planned.mounts, done) + index) is some(row)
          and names_tape(row, done, planned.mounts[done], index)
          and names_section(row, link, planned.files)
      }
    }

    invariant every i in 1..rows.size {
      rows[i][1].is_empty() or any done in 0..turn { rows[i][1] == planned.mounts[done].serial }
    }

    rows.append(tape_rows(turn, mount, section_counts, proof_only(planned.files)))
  }

  rows
}

fn tape_rows(
  turn: Size,
  mount: Mount,
  section_counts: Map<Version, Int>,
  files: ProofOnly<List<Chain>>,
) -> List<List<Text>> {
  proved require every version, count in section_counts {
    any file in files { file.version == version and file.links.size == count }
  }

  claim result.size == mount.reads.size
  claim every index, link in mount.reads {
    names_tape(result[index], turn, mount, index) and names_section(result[index], link, files)
  }

  var rows = List<List<Text>>()
  for index, link in mount.reads {
    tape: List<Text> = if index == 0 { ["{turn + 1}", mount.serial] } else { ["", ""] }
    rows.push(tape + section_cells(link, section_counts))
  }

  rows
}

fn section_cells(link: Placed, section_counts: Map<Version, Int>) -> List<Text> {
  version = link.section.version
  count = section_counts.get(version) else panic("only the files' own sections are read")
  end = link.section.end else panic("a whole chain has every trailer")
  [
    "{version.sequence}",
    version.name,
    version.created.text(),
    "{version.generation}",
    "{version.revision}",
    version.set,
    "{link.section.number} of {count}",
    "{end.blocks}",
  ]
}

pub fn warnings(requests: [Request], answers: [Answer]) -> List<Text> {
  // No request is refused or put off in silence.
  claim every i in 0..answers.size {
    answers[i] is :recover(_)
      or (i < requests.size
        and warning(requests[i], answers[i], repeats_refusal(answers, i)) is some(text)
        and result.has(text))
  }

  var texts = List<Text>(), explained = Set<Version>()
  for index, answer in answers {
    invariant every version: Version {
      explained.has(version) == any i in 0..index { unusable_version(answers[i]) == version }
    }

    refused = unusable_version(answer)
    is_explained = refused is some(version) and explained.has(version)
    if warning(requests[index], answer, is_explained) is some(text) { texts.push(text) }
    if refused is some(version) { explained.add(version) }
  }

  texts
}

// An earlier request was refused for the same broken or unavailable version.
spec fn repeats_refusal(answers: [Answer], at: Int) -> Bool {
  answers.get(at) is some(answer)
    and unusable_version(answer) is some(version)
    and any i in 0..at { unusable_version(answers[i]) == version }
}

fn unusable_version(answer: Answer) -> Version? {
  if answer is :unusable(:found(newest)) { newest.chain.version } else { none }
}

// Returns what the person who asked has to know about an answer, if anything. A version's reasons
// may name thousands of tapes, so they're left out once it has been explained.
fn warning(request: Request, answer: Answer, is_explained: Bool) -> Text? {
  claim result is not none or answer is :recover(_)

  refusal = "can't recover {describe(request.file)}"
  match answer {
    :recover(finding) if finding.verdict is :not_listed =>
      "{describe(finding.file)} isn't in the catalog, so its total of blocks wasn't checked"
    :recover(_) => none
    :unusable(newest) => "{refusal}: the newest match is {newest.status().name}"
      + indented([describe(newest.file())])
      + if is_explained { "" } else { indented(inventory_report.reasons(newest)) }
    :other_total(newest) => {
      found = newest.chain.blocks else panic("a complete file has a total")
      wanted = request.blocks else panic("only a request with a total is refused for it")
      "{refusal}: the newest match has {found.with_noun("block")}, not {wanted.with_commas()}"
        + indented([describe(newest.file)])
    }
    :newer_missing(row, older) => {
      advice = "giving the date, generation or revision gets the older version:"
      "{refusal}: a newer file that could be this one is missing"
        + indented([describe(row.file())] + inventory_report.reasons(row))
        + indented([advice, describe(older.file)])
    }
    :ambiguous(rivals, more) => {
      var lines = rivals.map(entry => "{describe(entry.file())}, which is {entry.status().name}")
      if more > 0 {
        lines.push("and {more.with_commas()} more, which the inventory lists")
      }

      "{refusal}: nothing shows which of these is newest, so ask for one of them" + indented(lines)
    }
    :not_found => "{refusal}: it's neither on the tapes nor in the catalog"
    :put_off(max_tapes) =>
      "put off {describe(request.file)}: it's beyond the limit of {max_tapes.with_noun("tape")}"
  }
}

fn indented(lines: [Text]) -> Text { lines.map(line => "\n  {line}").join("") }

// Names each field by its column in a file of requests.
fn describe(file: Pattern) -> Text {
  var fields = List<Text>()
  if file.created is some(created) { fields.push("date {created.text()}") }
  if file.generation is some(generation) { fields.push("generation {generation}") }
  if file.revision is some(revision) { fields.push("revision {revision}") }
  if file.set is some(set) { fields.push("set {set}") }
  if file.sequence is some(sequence) { fields.push("sequence {sequence}") }
  if fields.is_empty() { file.name } else { "{file.name} ({fields.join(", ")})" }
}
