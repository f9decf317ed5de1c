// Words the inventory.
import csv
import unicode
import ./catalog { Totals }
import ./chain { Chain, Problem, Stranded }
import ./inventory { Entry, Finding, Status }
import ./sheets { inventory_columns }
import ./shelf { Placed }

// Returns a table with a row for each entry, and what's wrong with it on the lines below.
pub fn as_text(entries: [Entry], has_register: Bool) -> Text {
  headings = inventory_columns.filter(column => column != "problems")
  var rows: List<List<Text>> = [headings.map(heading => heading.upper_ascii())]
  for entry in entries { rows.push(cells(entry)) }
  aligned = unicode.format_table(rows, [:left, :left, :left, :right, :right, :left, :right, :right])
  lines = aligned.lines()

  var text = "{lines[0]}\n"
  for index, entry in entries {
    text.add("{lines[index + 1]}\n")
    for reason in reasons(entry) { text.add("  - {reason}\n") }
  }

  statuses = Status.all.filter(status => has_register or status != :unavailable)
  counts = statuses.map(status => {
    "{entries.count(entry => entry.status() == status).with_commas()} {status.name}"
  })

  text + "\n{counts.join(", ")}\n"
}

// Returns the same table for a spreadsheet, with what's wrong in a column of its own.
pub fn as_csv(entries: [Entry]) -> Text {
  // This keeps a spreadsheet from running a name as a formula, or taking 1:004512 for a time.
  formats = inventory_columns.map(column => {
    if column == "date" { csv.ColumnFormat.general } else { :words }
  })

  var sheet = csv.Writer.for_people(',', formats, line_ending: :lf)
  sheet.write_row(inventory_columns)
  for entry in entries { sheet.write_row(cells(entry) + [reasons(entry).join("; ")]) }
  sheet.take_text()
}

fn cells(entry: Entry) -> List<Text> {
  (blocks, in_catalog, tapes): (Text, Text, Text) = match entry {
    :found(finding) =>
      (number_cell(finding.chain.blocks), catalog_cell(finding), tapes_cell(finding.chain))
    :missing(_) => ("", "listed", "")
  }

  file = entry.file()
  [
    entry.status().name,
    file.name,
    file.created.map(created => created.text()) else "",
    number_cell(file.generation),
    number_cell(file.revision),
    file.set else "",
    number_cell(file.sequence),
    blocks,
    in_catalog,
    tapes,
  ]
}

fn number_cell(number: Int?) -> Text { number.map(given => "{given}") else "" }

fn catalog_cell(finding: Finding) -> Text {
  match finding.verdict {
    :not_listed => "not listed"
    :agrees => "agrees"
    :listed(_) => if finding.chain.blocks is none { "listed" } else { "differs" }
  }
}

fn tapes_cell(found: Chain) -> Text {
  links = found.links.map(link => "{link.section.number}:{tape_name(link)}").join(" ")
  if found.spares.is_empty() { links } else { "{links} (also on {found.spares.join(" ")})" }
}

fn tape_name(link: Placed) -> Str { link.place.serial() else "?" }

// Says why an entry isn't complete.
pub fn reasons(entry: Entry) -> List<Text> {
  match entry {
    :found(finding) => reasons_for_version(finding)
    :missing(row) => [
      "it's in the catalog, with a block count of {row.blocks}, but not on the tapes",
    ]
  }
}

// Gives only the worst kind of reason: a broken chain, then a wrong total, then unusable tapes.
fn reasons_for_version(finding: Finding) -> List<Text> {
  found = finding.chain
  blocks =
    found.blocks else return Set.of(found.problems).keys().map(problem => describe(problem, found))

  if finding.verdict is :listed(totals) {
    listed = describe_totals(totals)
    return ["the block count is {blocks} on the tapes, but {listed} in the catalog"]
  }

  found.stranded.map(describe_stranded)
}

fn describe_stranded(section: Stranded) -> Text {
  copies = section.copies.map(((serial, state)) => "{serial} is {state.name}")
  "section {section.number} has no usable tape: {copies.join(", ")}"
}

fn describe_totals(totals: Totals) -> Text {
  first = totals.first.map(blocks => "{blocks}").join(" or ")
  more = totals.rows - totals.first.size
  if more == 0 { first } else { "{first} (and {more.with_noun("more row")})" }
}

fn describe(problem: Problem, found: Chain) -> Text {
  match problem {
    :gap(first, last) if first == last => "section {first} is missing"
    :gap(first, last) => "sections {first} to {last} are missing"
    :repeated(number) => {
      rivals = found.links.filter(link => link.section.number == number).map(describe_rival)
      "section {number} was found more than once: {rivals.join(", ")}"
    }
    :faulty(number, fault) => "section {number} {fault.message}"
    :ends_early(number) => "section {number} ends the file, but there are later sections"
    :unfinished(number) => "section {number} continues on a tape that wasn't found"
  }
}

fn describe_rival(link: Placed) -> Text {
  end = link.section.end else return "on {tape_name(link)}"
  "{end.blocks.with_noun("block")} on {tape_name(link)}"
}
