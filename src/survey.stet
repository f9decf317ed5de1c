// Joins the steps from the dumps and the catalog to the inventory.
import ./chain { Chain }
import ./dump { Section, Tape }
import ./inventory { Entry }
import ./label { Version }
import ./mounting
import ./pattern { describes, matches }
import ./register { Register, only_marks }
import ./sheets { Listing }
import ./shelf { Placed, fit_together, is_dumped, is_held, place_of }

// No two entries have different chains for one version, and all their sections could be on their
// tapes at once.
pub spec fn is_consistent(entries: [Entry]) -> Bool {
  every a in entries {
    every b in entries {
      if a.chain() is some(one) and b.chain() is some(other) { mounting.go_together(one, other) }
    }
  }
}

// The file's chain is whole and agrees with the catalog. Each of its sections is in every dump of
// its tape, and no dump has a section of this version that says otherwise.
pub spec fn is_recoverable(file: Chain, tapes: [Tape], rows: [Listing]) -> Bool {
  inventory.is_intact(file, rows)
    and (every link in file.links {
      link.place is :on(serial) and is_held(link.section, serial, tapes)
    })
    and every tape in tapes {
      every section in tape.sections {
        if section.version == file.version { bears_out(section, file) }
      }
    }
}

// The chain has a section with this number, and any trailer or count here is the same as that
// one's.
pub spec fn bears_out(section: Section, file: Chain) -> Bool {
  file.links.get(section.number - 1) is some(link)
    and link.section.end is some(end)
    and (section.end is none or section.end == end)
    and if section.header_blocks is some(blocks) { blocks == 0 or blocks == end.blocks }
}

pub spec fn lists_versions_once(entries: [Entry]) -> Bool {
  every a in entries {
    every b in entries {
      if a.chain() is not none and b.chain() is not none and a.file() == b.file() { a == b }
    }
  }
}

pub spec fn lists_version(entries: [Entry], section: Section) -> Bool {
  any entry in entries {
    entry.chain() is some(found) and found.version == section.version
  }
}

// The row is shown as missing, or has an intact version with its total, or a broken one of its
// own. `stands_for` has room for only one row to a version.
spec fn accounts_for(entries: [Entry], row: Listing, stands_for: Map<Version, Listing>) -> Bool {
  any entry in entries {
    match entry {
      :missing(shown) => shown == row
      :found(finding) => describes(row.file, finding.chain.version)
        and if finding.status() is :complete | :unavailable {
          inventory.total_of(finding.chain) == row.blocks
        } else {
          stands_for.get(finding.chain.version) == row
        }
    }
  }
}

pub fn inventory_of(tapes: [Tape], rows: [Listing], register: Register) -> List<Entry> {
  // So all that the three steps claim is true of the inventory.
  claim result
    == inventory.compare(chain.chain_sections(shelf.place_sections(tapes), register), rows)
  claim is_consistent(result)
  claim lists_versions_once(result)
  claim every entry in result { inventory.is_judged_rightly(entry, rows) }

  // No file is called complete, or just unavailable, if the dumps or the catalog speak against it.
  claim every entry in result {
    if entry.status() is :complete | :unavailable {
      entry.chain() is some(file) and is_recoverable(file, tapes, rows)
    }
  }

  // Of those, the complete ones are just those that need no lost or unreadable tape.
  claim every entry in result {
    if entry.status() is :complete | :unavailable {
      entry.chain() is some(file)
        and (entry.status() == :complete) == chain.is_at_hand(file, register)
    }
  }

  // Nothing that's in a dump or in the catalog drops out.
  claim every tape in tapes {
    every section in tape.sections { lists_version(result, section) }
  }

  claim every row in rows {
    any entry in result { matches(row.file, entry.file()) }
  }

  // No lost file hides behind a broken version that stands for another row.
  claim any stands_for: Map<Version, Listing> {
    every row in rows { accounts_for(result, row, stands_for) }
  }

  placed = shelf.place_sections(tapes)
  chains = chain.chain_sections(placed, register)
  prove every file in chains {
    if inventory.is_intact(file, rows) { is_recoverable(file, tapes, rows) }
  }

  // This carries the reader's claim about each Tape to the chains, where the plan needs it.
  prove every one in chains {
    every other in chains { mounting.go_together(one, other) }
  } by {
    prove every a in one.links {
      every b in other.links { fit_together(a, b) }
    } by {
      // Every link is a section of some dump.
      shelf.dumped_sections_fit(a, b, tapes)
    }
  }

  entries = inventory.compare(chains, rows)
  prove every stands_for: Map<Version, Listing> {
    if inventory.shows_missing(entries, chains, rows, stands_for) {
      every row in rows { accounts_for(entries, row, stands_for) }
    }
  } by {
    every_row_is_accounted_for(entries, chains, rows, stands_for)
  }

  entries
}

proof fn every_row_is_accounted_for(
  entries: [Entry],
  chains: [Chain],
  rows: [Listing],
  stands_for: Map<Version, Listing>,
) {
  require inventory.shows_missing(entries, chains, rows, stands_for)
  require every entry in entries { inventory.is_judged_rightly(entry, rows) }
  require every found in chains {
    any entry in entries { entry.chain() == found }
  }

  claim every row in rows { accounts_for(entries, row, stands_for) }
}

// Marking tapes can make a complete file unavailable, but adds no entry and removes none.
pub proof fn marking_keeps_inventory(
  tapes: [Tape],
  rows: [Listing],
  before: Register,
  after: Register,
) {
  require only_marks(before, after)
  claim if inventory_of(tapes, rows, before) returns a
      and inventory_of(tapes, rows, after) returns b {
    inventory.have_same_entries(a, b)
  }

  if shelf.place_sections(tapes) returns placed
      and chain.chain_sections(placed, before) returns one
      and chain.chain_sections(placed, after) returns other {
    chain.marking_keeps_chains(placed, before, after)
    inventory.marking_keeps_entries(one, other, rows)
  }
}
