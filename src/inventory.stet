// Compares the chains with the catalog.
import ./catalog { Catalog, Totals, Verdict }
import ./chain { Chain }
import ./pattern { Pattern, describes }
import ./sheets { Listing }

// A version that's on the tapes, or a row of the catalog that isn't.
pub data Entry { file: Pattern, chain: Chain?, verdict: Verdict }

pub type Status = complete | broken | missing

pub fn Entry.status(self) -> Status {
  found = @chain else return :missing
  if found.problems.is_empty() and @verdict is :not_listed | :agrees { :complete } else { :broken }
}

// Either the catalog says nothing of this version, or one of its rows has the same total.
spec fn agrees_with(rows: [Listing], found: Chain) -> Bool {
  total = found.links.sum(link => link.section.end?.blocks else 0)
  (every row in rows { not describes(row.file, found.version) })
    or any row in rows { describes(row.file, found.version) and row.blocks == total }
}

spec fn is_judged_rightly(entry: Entry, rows: [Listing]) -> Bool {
  found = entry.chain else return entry.status() == :missing
  entry.file == pattern.exactly(found.version)
    and (entry.status() == :complete) == (chain.is_whole(found.links) and agrees_with(rows, found))
}

// Returns the entries in order of name and date.
pub fn compare(chains: [Chain], rows: [Listing]) -> List<Entry> {
  claim every entry in result { is_judged_rightly(entry, rows) }
  claim every found in chains {
    any entry in result { entry.chain == found }
  }

  listed = Catalog.of(rows)
  var entries = chains.map(found => found_entry(found, listed))
  entries.append(missing_entries(entries, listed))
  entries.sort_by(entry => sort_key(entry.file))
  entries
}

fn found_entry(found: Chain, listed: Catalog) -> Entry {
  verdict = listed.verdict(found.version, found.blocks())
  Entry { file: pattern.exactly(found.version), chain: found, verdict }
}

fn missing_entries(entries: [Entry], listed: Catalog) -> List<Entry> {
  // A complete version accounts only for rows with its own total. A broken one, whose total is none
  // here, accounts for any row that covers it.
  var accounted = Set<(Pattern, Int?)>()
  for entry in entries {
    found = entry.chain else continue
    total = if entry.status() == :complete { found.blocks() } else { none }
    for file in listed.names_for(found.version) { accounted.put((file, total)) }
  }

  var missing = List<Entry>()
  for row in listed.rows {
    if accounted.has((row.file, none)) or accounted.has((row.file, some(row.blocks))) { continue }
    totals = Totals { first: [row.blocks], rows: 1 }
    missing.push(Entry { file: row.file, chain: none, verdict: :listed(totals) })
  }

  missing
}

// Returns the blocks on the tapes, or none unless there's a whole chain.
pub fn Entry.blocks(self) -> Int? { (try @chain).blocks() }

// A field that a row of the catalog leaves out sorts first.
fn sort_key(file: Pattern) -> (Text, Text, Int, Int, Text, Int) {
  date = file.created.map(created => created.text()) else ""
  set = file.set else ""
  (file.name, date, file.generation else -1, file.revision else -1, set, file.sequence else -1)
}
