// Compares the chains with the catalog.
import ./chain { Chain }
import ./label { Created }
import ./pattern { Pattern, describes }
import ./sheets { Listing }

// A version that's on the tapes, or a row of the catalog that isn't.
pub data Entry {
  file: Pattern,
  chain: Chain?,
  listed_blocks: List<Int>,  // From each row of the catalog that covers this file.
}

pub type Status = complete | broken | missing

// A row may not tell apart two versions from the same day, so one row that agrees is enough.
pub fn Entry.status(self) -> Status {
  found = @chain else return :missing
  blocks = found.blocks() else return :broken
  if @listed_blocks.is_empty() or @listed_blocks.has(blocks) { :complete } else { :broken }
}

// Either the catalog says nothing of this version, or one of its rows has the same total.
spec fn agrees_with(catalog: [Listing], found: Chain) -> Bool {
  total = found.links.sum(link => link.section.end?.blocks else 0)
  (every row in catalog { not describes(row.file, found.version) })
    or any row in catalog { describes(row.file, found.version) and row.blocks == total }
}

spec fn is_judged_rightly(entry: Entry, catalog: [Listing]) -> Bool {
  found = entry.chain else return entry.status() == :missing
  entry.file == pattern.exactly(found.version)
    and (entry.status() == :complete)
      == (chain.is_whole(found.links) and agrees_with(catalog, found))
}

// Returns the entries in order of name and date.
pub fn compare(chains: [Chain], catalog: [Listing]) -> List<Entry> {
  claim every entry in result { is_judged_rightly(entry, catalog) }
  claim every found in chains {
    any entry in result { entry.chain == found }
  }

  var entries = found_entries(chains, catalog)
  entries.append(missing_entries(entries, catalog))
  entries.sort_by(entry => sort_key(entry.file))
  entries
}

fn found_entries(chains: [Chain], catalog: [Listing]) -> List<Entry> {
  claim every entry in result { is_judged_rightly(entry, catalog) }
  claim every found in chains {
    any entry in result { entry.chain == found }
  }

  by_day = catalog.group_by(row => name_and_day(row.file))
  var entries = List<Entry>()
  for found in chains {
    invariant every entry in entries { is_judged_rightly(entry, catalog) }

    file = pattern.exactly(found.version)
    rows = rows_of_day(by_day, file)
    prove every row in catalog {
      if row.file.covers(file) { rows.has(row) }
    }

    prove every row in rows { catalog.has(row) }
    entry = Entry { file, chain: found, listed_blocks: totals_for(file, rows) }
    prove is_judged_rightly(entry, catalog)
    entries.push(entry)
  }

  entries
}

fn rows_of_day(by_day: Map<(Text, Created?), List<Listing>>, file: Pattern) -> [Listing] {
  if by_day.get(name_and_day(file)) is some(rows) { rows } else { [] }
}

fn totals_for(file: Pattern, rows: [Listing]) -> List<Int> {
  claim result.is_empty() == every row in rows { not row.file.covers(file) }
  claim every total: Int {
    result.has(total) == any row in rows { row.file.covers(file) and row.blocks == total }
  }

  var totals = List<Int>()
  for row in rows {
    if row.file.covers(file) { totals.push(row.blocks) }
  }

  totals
}

fn missing_entries(found: [Entry], catalog: [Listing]) -> List<Entry> {
  by_day = found.group_by(entry => name_and_day(entry.file))
  var missing = List<Entry>()
  for row in Set.of(catalog) {
    is_found = by_day.get(name_and_day(row.file)) is some(entries)
      and entries.any(entry => accounts_for(entry, row))
    if not is_found {
      missing.push(Entry { file: row.file, chain: none, listed_blocks: [row.blocks] })
    }
  }

  missing
}

// A complete version with another total belongs to another row.
fn accounts_for(entry: Entry, row: Listing) -> Bool {
  row.file.covers(entry.file) and (entry.status() == :broken or entry.blocks() == row.blocks)
}

// Returns the blocks on the tapes, or none unless there's a whole chain.
pub fn Entry.blocks(self) -> Int? { (try @chain).blocks() }

fn name_and_day(file: Pattern) -> (Text, Created?) { (file.name, file.created) }

// A field that a row of the catalog leaves out sorts first.
fn sort_key(file: Pattern) -> (Text, Text, Int, Int, Text, Int) {
  date = file.created.map(created => created.text()) else ""
  set = file.set else ""
  (file.name, date, file.generation else -1, file.revision else -1, set, file.sequence else -1)
}
