// Compares the chains with the catalog.
import ./catalog { Catalog, Totals, Verdict }
import ./chain { Chain }
import ./pattern { Pattern, describes, matches }
import ./sheets { Listing }

// A version that's on the tapes, or a row of the catalog that isn't.
pub data Entry { file: Pattern, chain: Chain?, verdict: Verdict }

pub type Status = complete | broken | missing

pub fn Entry.status(self) -> Status {
  found = @chain else return :missing
  if found.problems.is_empty() and @verdict is :not_listed | :agrees { :complete } else { :broken }
}

pub spec fn total_of(found: Chain) -> Int {
  found.links.sum(link => link.section.end?.blocks else 0)
}

// Either the catalog says nothing of this version, or one of its rows has the same total.
spec fn agrees_with(rows: [Listing], found: Chain) -> Bool {
  (every row in rows { not describes(row.file, found.version) }) or any row in rows {
    describes(row.file, found.version) and row.blocks == total_of(found)
  }
}

pub spec fn is_complete(found: Chain, rows: [Listing]) -> Bool {
  chain.is_whole(found.links) and agrees_with(rows, found)
}

pub spec fn is_judged_rightly(entry: Entry, rows: [Listing]) -> Bool {
  found = entry.chain else return entry.status() == :missing
  entry.file == pattern.exactly(found.version)
    and (entry.status() == :complete) == is_complete(found, rows)
}

// No version on the tapes can be this row's file. A complete one with another total isn't.
pub spec fn is_missing(row: Listing, chains: [Chain], rows: [Listing]) -> Bool {
  every found in chains {
    if describes(row.file, found.version) {
      is_complete(found, rows) and total_of(found) != row.blocks
    }
  }
}

pub spec fn reports_missing(entry: Entry, row: Listing) -> Bool {
  entry.chain is none
    and entry.file == row.file
    and entry.verdict is :listed(totals)
    and totals.first == [row.blocks]
}

// Returns the entries in order of name and date.
pub fn compare(chains: [Chain], rows: [Listing]) -> List<Entry> {
  claim every entry in result { is_judged_rightly(entry, rows) }
  claim every found in chains {
    any entry in result { entry.chain == found }
  }

  // Every missing file is reported, and there are no other entries.
  claim every row in rows {
    if is_missing(row, chains, rows) {
      any entry in result { reports_missing(entry, row) }
    }
  }

  claim every entry in result {
    match entry.chain {
      some(found) => chains.has(found)
      none => any row in rows {
        reports_missing(entry, row) and is_missing(row, chains, rows)
      }
    }
  }

  // No row drops out: a request that matches one always finds an entry of that row's date.
  claim every row in rows {
    any entry in result { matches(row.file, entry.file) }
  }

  listed = Catalog.of(rows)
  var entries = chains.map(found => found_entry(found, listed))
  prove every entry in entries {
    is_judged_rightly(entry, rows) and entry.chain is some(found) and chains.has(found)
  }

  prove every found in chains {
    any entry in entries { entry.chain == found }
  }

  missing = missing_rows(entries, listed)
  prove every row in rows { missing.has(row) == is_missing(row, chains, rows) }
  prove every row in missing { rows.has(row) }
  entries.append(missing.map(missing_entry))
  entries.sort_by(entry => sort_key(entry.file))
  entries
}

fn found_entry(found: Chain, listed: Catalog) -> Entry {
  verdict = listed.verdict(found.version, found.blocks())
  Entry { file: pattern.exactly(found.version), chain: found, verdict }
}

fn missing_entry(row: Listing) -> Entry {
  Entry { file: row.file, chain: none, verdict: :listed(Totals { first: [row.blocks], rows: 1 }) }
}

spec fn accounts_for(entry: Entry, row: Listing) -> Bool {
  entry.chain is some(found)
    and describes(row.file, found.version)
    and (entry.status() != :complete or total_of(found) == row.blocks)
}

fn missing_rows(entries: [Entry], listed: Catalog) -> List<Listing> {
  claim every row: Listing {
    result.has(row)
      == (listed.rows.has(row) and every entry in entries { not accounts_for(entry, row) })
  }

  // A complete version accounts only for rows with its own total. A broken one, whose total is none
  // here, accounts for any row that covers it.
  var accounted = Set<(Pattern, Int?)>()
  for at, entry in entries {
    invariant every row in listed.rows {
      (accounted.has((row.file, none)) or accounted.has((row.file, some(row.blocks))))
        == any i in 0..at { accounts_for(entries[i], row) }
    }

    found = entry.chain else continue
    total = if entry.status() == :complete { found.blocks() } else { none }
    accounted.extend(listed.names_for(found.version).map(file => (file, total)))
  }

  listed.rows.keys().filter(row => {
    not accounted.has((row.file, none)) and not accounted.has((row.file, some(row.blocks)))
  })
}

// Returns the blocks on the tapes, or none unless there's a whole chain.
pub fn Entry.blocks(self) -> Int? { (try @chain).blocks() }

// A field that a row of the catalog leaves out sorts first.
fn sort_key(file: Pattern) -> (Text, Text, Int, Int, Text, Int) {
  date = file.created.map(created => created.text()) else ""
  set = file.set else ""
  (file.name, date, file.generation else -1, file.revision else -1, set, file.sequence else -1)
}
