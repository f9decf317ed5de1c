// Words the mounting list, and the requests that aren't on it.
import unicode
import ./chain { Chain }
import ./inventory_report
import ./label { Version }
import ./mounting { Mount }
import ./pattern { Pattern }
import ./selection { Answer }
import ./shelf { Placed }

const headings: List<Text> = [
  "MOUNT", "TAPE", "SEQUENCE", "NAME", "DATE", "GENERATION", "REVISION", "SET", "SECTION", "BLOCKS",
]

// Returns a table with a row for each section to read. A tape is named on the first of its rows.
// `files` has one item for each request that's met.
pub fn as_text(mounts: [Mount], files: [Chain], requests: Int) -> Text {
  summary = "{mounts.size.with_noun("tape")} to mount, for {files.size.with_commas()} of {requests.with_noun("request")}\n"
  if mounts.is_empty() { return summary }

  section_counts = Map.of(files, file => (file.version, file.links.size))
  var rows: List<List<Text>> = [headings]
  for turn, mount in mounts {
    for index, link in mount.reads {
      tape: List<Text> = if index == 0 { ["{turn + 1}", mount.serial] } else { ["", ""] }
      rows.push(tape + section_cells(link, section_counts))
    }
  }

  aligned = unicode.format_table(rows, [
    :right,
    :left,
    :right,
    :left,
    :left,
    :right,
    :right,
    :left,
    :left,
    :right,
  ])
  "{aligned}\n{summary}"
}

fn section_cells(link: Placed, section_counts: Map<Version, Int>) -> List<Text> {
  version = link.section.version
  count = section_counts.get(version) else panic("only the files' own sections are read")
  end = link.section.end else panic("a whole chain has every trailer")
  [
    "{version.sequence}",
    version.name,
    version.created.text(),
    "{version.generation}",
    "{version.revision}",
    version.set,
    "{link.section.number} of {count}",
    "{end.blocks}",
  ]
}

// Returns what the person who asked has to know about an answer, if anything.
pub fn warning(request: Pattern, answer: Answer) -> Text? {
  refusal = "can't recover {describe(request)}"
  match answer {
    :recover(entry) if entry.verdict is :not_listed =>
      "{describe(entry.file)} isn't in the catalog, so its total of blocks wasn't checked"
    :recover(_) => none
    :unusable(newest) => "{refusal}: the newest match is {newest.status().name}"
      + indented([describe(newest.file)] + inventory_report.reasons(newest))
    :ambiguous(
      rivals, more,
    ) => "{refusal}: nothing shows which of these is newest, so ask for one of them"
      + indented(rivals.map(entry => "{describe(entry.file)}, which is {entry.status().name}"))
      + if more == 0 {
        ""
      } else {
        "\n  and {more.with_commas()} more, which the inventory lists"
      }
    :not_found => "{refusal}: it's neither on the tapes nor in the catalog"
  }
}

fn indented(lines: [Text]) -> Text { lines.map(line => "\n  {line}").join("") }

// Names each field by its column in a file of requests.
fn describe(file: Pattern) -> Text {
  var fields = List<Text>()
  if file.created is some(created) { fields.push("date {created.text()}") }
  if file.generation is some(generation) { fields.push("generation {generation}") }
  if file.revision is some(revision) { fields.push("revision {revision}") }
  if file.set is some(set) { fields.push("set {set}") }
  if file.sequence is some(sequence) { fields.push("sequence {sequence}") }
  if fields.is_empty() { file.name } else { "{file.name} ({fields.join(", ")})" }
}
