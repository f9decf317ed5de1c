// Words the mounting list, and the requests that aren't on it.
import unicode
import ./inventory_report
import ./label { Version }
import ./pattern { Pattern }
import ./recovery { Recovery }
import ./selection { Answer }
import ./shelf { Placed }

const headings: List<Text> = [
  "MOUNT", "TAPE", "SEQUENCE", "NAME", "DATE", "GENERATION", "REVISION", "SET", "SECTION", "BLOCKS",
]

// Returns a table with a row for each section to read. A tape is named on the first of its rows.
pub fn as_text(planned: Recovery) -> Text {
  mounts = planned.mounts
  files = planned.files
  requests = planned.answers.size
  summary = "{mounts.size.with_noun("tape")} to mount, for {files.size.with_commas()} of {requests.with_noun("request")}\n"
  if mounts.is_empty() { return summary }

  section_counts = Map.of(files, file => (file.version, file.links.size))
  var rows: List<List<Text>> = [headings]
  for turn, mount in mounts {
    for index, link in mount.reads {
      tape: List<Text> = if index == 0 { ["{turn + 1}", mount.serial] } else { ["", ""] }
      rows.push(tape + section_cells(link, section_counts))
    }
  }

  aligned = unicode.format_table(rows, [
    :right,
    :left,
    :right,
    :left,
    :left,
    :right,
    :right,
    :left,
    :left,
    :right,
  ])
  "{aligned}\n{summary}"
}

fn section_cells(link: Placed, section_counts: Map<Version, Int>) -> List<Text> {
  version = link.section.version
  count = section_counts.get(version) else panic("only the files' own sections are read")
  end = link.section.end else panic("a whole chain has every trailer")
  [
    "{version.sequence}",
    version.name,
    version.created.text(),
    "{version.generation}",
    "{version.revision}",
    version.set,
    "{link.section.number} of {count}",
    "{end.blocks}",
  ]
}

pub fn warnings(requests: [Pattern], answers: [Answer]) -> List<Text> {
  // No request is refused in silence.
  claim every i in 0..answers.size {
    answers[i] is :recover(_)
      or (i < requests.size and warning(requests[i], answers[i]) is some(text) and result.has(text))
  }

  var texts = List<Text>()
  for index, answer in answers {
    if warning(requests[index], answer) is some(text) { texts.push(text) }
  }

  texts
}

// Returns what the person who asked has to know about an answer, if anything.
fn warning(request: Pattern, answer: Answer) -> Text? {
  claim result is not none or answer is :recover(_)

  refusal = "can't recover {describe(request)}"
  match answer {
    :recover(entry) if entry.verdict is :not_listed =>
      "{describe(entry.file)} isn't in the catalog, so its total of blocks wasn't checked"
    :recover(_) => none
    :unusable(newest) => "{refusal}: the newest match is {newest.status().name}"
      + indented([describe(newest.file)] + inventory_report.reasons(newest))
    :ambiguous(rivals, more) => {
      var lines = rivals.map(entry => "{describe(entry.file)}, which is {entry.status().name}")
      if more > 0 {
        lines.push("and {more.with_commas()} more, which the inventory lists")
      }

      "{refusal}: nothing shows which of these is newest, so ask for one of them" + indented(lines)
    }
    :not_found => "{refusal}: it's neither on the tapes nor in the catalog"
  }
}

fn indented(lines: [Text]) -> Text { lines.map(line => "\n  {line}").join("") }

// Names each field by its column in a file of requests.
fn describe(file: Pattern) -> Text {
  var fields = List<Text>()
  if file.created is some(created) { fields.push("date {created.text()}") }
  if file.generation is some(generation) { fields.push("generation {generation}") }
  if file.revision is some(revision) { fields.push("revision {revision}") }
  if file.set is some(set) { fields.push("set {set}") }
  if file.sequence is some(sequence) { fields.push("sequence {sequence}") }
  if fields.is_empty() { file.name } else { "{file.name} ({fields.join(", ")})" }
}
