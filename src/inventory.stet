// Compares the chains with the catalog.
import ./catalog { Catalog, Verdict }
import ./chain { Chain }
import ./label { Version }
import ./pairing
import ./pattern { Pattern, describes, matches }
import ./sheets { Listing }

part proofs/inventory

pub type Entry =
  | found(Finding)
  | missing(Listing)  // A row of the catalog that no version accounts for.

// A version that's on the tapes, and what the catalog says of it. A chain may have thousands of
// sections or copies, so all the answers that name a version share its chain.
pub data Finding { file: Pattern, chain: Frozen<Chain>, verdict: Verdict }

pub type Status = complete | unavailable | broken | missing

pub fn Entry.status(self) -> Status {
  match self {
    :found(finding) => finding.status()
    :missing(_) => :missing
  }
}

pub fn Finding.status(self) -> Status {
  if not @chain.problems.is_empty() or @verdict is :listed(_) { return :broken }
  if @chain.stranded.is_empty() { :complete } else { :unavailable }
}

// A version has all of the label fields, and a row has those that the catalog gives.
pub fn Entry.file(self) -> read Pattern {
  match self {
    :found(finding) => finding.file
    :missing(row) => row.file
  }
}

pub spec fn Entry.chain(self) -> Chain? {
  if self is :found(finding) { finding.chain.value } else { none }
}

pub spec fn total_of(found: Chain) -> Int {
  found.links.sum(link => link.section.end?.blocks else 0)
}

// Either the catalog says nothing of this version, or one of its rows has the same total.
spec fn agrees_with(rows: [Listing], found: Chain) -> Bool {
  (every row in rows { not describes(row.file, found.version) }) or any row in rows {
    describes(row.file, found.version) and row.blocks == total_of(found)
  }
}

// The file is complete, or would be if no tape were lost or unreadable.
pub spec fn is_intact(found: Chain, rows: [Listing]) -> Bool {
  chain.is_whole(found.links) and agrees_with(rows, found)
}

pub spec fn is_judged_rightly(entry: Entry, rows: [Listing]) -> Bool {
  status = entry.status()
  match entry {
    :missing(row) => status == :missing and entry.file() == row.file
    :found(finding) => {
      found = finding.chain
      entry.file() == pattern.exactly(found.version)
        and (status is :complete | :unavailable) == is_intact(found, rows)
        and (status == :complete) == (is_intact(found, rows) and found.stranded.is_empty())
    }
  }
}

spec fn has_intact_version(row: Listing, chains: [Chain], rows: [Listing]) -> Bool {
  any found in chains {
    describes(row.file, found.version) and is_intact(found, rows) and total_of(found) == row.blocks
  }
}

// `stands_for` gives the row that a broken version stands for. Only a row with no intact version
// takes one, and takes no more. A row goes without only if all those that it matches are taken.
spec fn is_pairing(stands_for: Map<Version, Listing>, chains: [Chain], rows: [Listing]) -> Bool {
  (every version, row in stands_for {
    rows.has(row)
      and describes(row.file, version)
      and not has_intact_version(row, chains, rows)
      and any found in chains { found.version == version and not is_intact(found, rows) }
  })
    and pairing.takes_one_each(stands_for)
    and every row in rows {
      if is_missing(row, chains, rows, stands_for) {
        every found in chains {
          if describes(row.file, found.version) and not is_intact(found, rows) {
            stands_for.has(found.version)
          }
        }
      }
    }
}

spec fn is_missing(
  row: Listing,
  chains: [Chain],
  rows: [Listing],
  stands_for: Map<Version, Listing>,
) -> Bool {
  not has_intact_version(row, chains, rows) and every _, taker in stands_for { taker != row }
}

pub spec fn shows_missing(
  entries: [Entry],
  chains: [Chain],
  rows: [Listing],
  stands_for: Map<Version, Listing>,
) -> Bool {
  is_pairing(stands_for, chains, rows) and every row in rows {
    is_missing(row, chains, rows, stands_for) == entries.has(:missing(row))
  }
}

pub spec fn has_chains_once(entries: [Entry]) -> Bool {
  every a in entries {
    every b in entries {
      if a.chain() is not none and a.chain() == b.chain() { a == b }
    }
  }
}

// Returns the entries in order of name and date.
pub fn compare(chains: [Chain], rows: [Listing]) -> List<Entry> {
  claim every entry in result { is_judged_rightly(entry, rows) }
  claim every found in chains {
    any entry in result { entry.chain() == found }
  }

  // The rows that are reported are just the missing ones, and there are no other entries. The
  // pairing has a name so that a proof can show that marking a tape doesn't change it.
  claim pairing_of(chains, rows) returns _
  claim shows_missing(result, chains, rows, pairing_of(chains, rows))
  claim every entry in result {
    match entry {
      :found(finding) => chains.has(finding.chain)
      :missing(row) => rows.has(row)
    }
  }

  claim has_chains_once(result)

  // No row drops out: a request that matches one always finds an entry of that row's date.
  claim every row in rows {
    any entry in result { matches(row.file, entry.file()) }
  }

  listed = Catalog.of(rows)
  var entries = found_entries(chains, listed)
  prove every entry in entries {
    is_judged_rightly(entry, rows) and entry.chain() is some(found) and chains.has(found)
  }

  prove every found in chains {
    any entry in entries { entry.chain() == found }
  }

  unmet = unmet_rows(entries, listed)
  prove every row in rows { unmet.has(row) == not has_intact_version(row, chains, rows) }

  stands_for = pair_rows(unmet, broken_versions(entries))
  paired = Set.of(stands_for.values())
  missing = unmet.filter(row => not paired.has(row))
  prove every row in rows {
    missing.has(row) == is_missing(row, chains, rows, stands_for)
  }

  prove every row in missing { rows.has(row) }
  prove is_pairing(stands_for, chains, rows)
  entries.append(missing.map(row => Entry.missing(row)))
  entries.sort_by(entry => sort_key(entry.file()))
  prove every row in rows { missing.has(row) == entries.has(:missing(row)) }

  prove shows_missing(entries, chains, rows, stands_for)
  prove every row in rows {
    missing.has(row) or any found in chains { describes(row.file, found.version) }
  }

  entries
}

fn found_entries(chains: [Chain], listed: Catalog) -> List<Entry> {
  claim has_chains_once(result)
  claim every rows: List<Listing> {
    if every row: Listing { listed.rows.has(row) == rows.has(row) } {
      are_entries_of(result, chains, rows)
    }
  }

  chains.map(found => found_entry(found, listed))
}

fn found_entry(found: Chain, listed: Catalog) -> Entry {
  verdict = listed.verdict(found.version, found.blocks)
  :found(Finding { file: pattern.exactly(found.version), chain: Frozen.of(found), verdict })
}

spec fn meets(entry: Entry, row: Listing) -> Bool {
  entry.chain() is some(found)
    and describes(row.file, found.version)
    and entry.status() is :complete | :unavailable
    and total_of(found) == row.blocks
}

// Returns the rows that match no intact version with their total, in the catalog's order.
fn unmet_rows(entries: [Entry], listed: Catalog) -> List<Listing> {
  claim result.all_distinct(row => row)
  claim result == not_met(listed.rows.keys(), entries)
  claim every row: Listing {
    result.has(row) == (listed.rows.has(row) and every entry in entries { not meets(entry, row) })
  }

  var met = Set<(Pattern, Int?)>()
  for at, entry in entries {
    invariant every row in listed.rows {
      met.has((row.file, some(row.blocks))) == any i in 0..at { meets(entries[i], row) }
    }

    if entry is :found(finding) and finding.status() is :complete | :unavailable {
      total = finding.chain.blocks
      met.extend(listed.names_for(finding.chain.version).map(file => (file, total)))
    }
  }

  listed.rows.keys().filter(row => not met.has((row.file, some(row.blocks))))
}

fn pair_rows(unmet: [Listing], broken: [Version]) -> Map<Version, Listing> {
  proved require unmet.all_distinct(row => row)

  pairing.pair(unmet.sorted_by(row => -row.file.field_count()), broken)
}

// Returns them in the inventory's order.
fn broken_versions(entries: [Entry]) -> List<Version> {
  claim every version: Version {
    result.has(version) == any entry in entries {
      entry.status() == :broken and entry.chain()?.version == version
    }
  }

  entries.filter_map(broken_version).sorted_by(version => sort_key(pattern.exactly(version)))
}

fn broken_version(entry: Entry) -> Version? {
  if entry is :found(finding) and finding.status() == :broken {
    finding.chain.version
  } else {
    none
  }
}

// A field that a row of the catalog leaves out sorts first.
fn sort_key(file: Pattern) -> (Text, Text, Int, Int, Text, Int) {
  date = file.created.map(created => created.text()) else ""
  set = file.set else ""
  (file.name, date, file.generation else -1, file.revision else -1, set, file.sequence else -1)
}
