// Why marking a tape doesn't change which versions are intact, or which rows are missing.
part of inventory

// This names the pairing that `compare` makes, so that a proof can compare two of them.
fn pairing_of(chains: [Chain], rows: [Listing]) -> Map<Version, Listing> {
  listed = Catalog.of(rows)
  entries = found_entries(chains, listed)
  pair_rows(unmet_rows(entries, listed), broken_versions(entries))
}

spec fn not_met(rows: [Listing], entries: [Entry]) -> [Listing] {
  rows.filter(row => every entry in entries { not meets(entry, row) })
}

// The two lists have the same broken versions, and meet the same rows.
spec fn look_alike(a: [Entry], b: [Entry]) -> Bool {
  a.size == b.size and every i in 0..a.size {
    broken_version(a[i]) == broken_version(b[i])
      and every row: Listing { meets(a[i], row) == meets(b[i], row) }
  }
}

proof fn same_are_unmet(a: [Entry], b: [Entry], rows: [Listing]) {
  require look_alike(a, b)
  claim not_met(rows, a) == not_met(rows, b)

  filter_same(
    rows,
    row => every entry in a { not meets(entry, row) },
    row => every entry in b { not meets(entry, row) },
  )
}

proof fn same_are_broken(a: [Entry], b: [Entry]) {
  require look_alike(a, b)
  decreases a.size
  claim a.filter_map(broken_version) == b.filter_map(broken_version)

  if a.size > 0 { same_are_broken(a[..a.size - 1], b[..a.size - 1]) }
}

proof fn marking_keeps_verdict(before: Chain, after: Chain, rows: [Listing]) {
  require chain.is_marked(before, after)
  claim is_intact(before, rows) == is_intact(after, rows)
  claim if is_intact(after, rows) { total_of(before) == total_of(after) }
}

spec fn are_entries_of(entries: [Entry], chains: [Chain], rows: [Listing]) -> Bool {
  entries.size == chains.size and every i in 0..chains.size {
    entries[i].chain() == chains[i] and is_judged_rightly(entries[i], rows)
  }
}

proof fn marking_keeps_looks(
  a: [Entry],
  b: [Entry],
  before: [Chain],
  after: [Chain],
  rows: [Listing],
) {
  require chain.are_marked(before, after)
  require are_entries_of(a, before, rows), are_entries_of(b, after, rows)
  claim look_alike(a, b)
}

proof fn marking_keeps_pairing(before: [Chain], after: [Chain], rows: [Listing]) {
  require chain.are_marked(before, after)
  claim if pairing_of(before, rows) returns one and pairing_of(after, rows) returns other {
    one == other
  }

  if Catalog.of(rows) returns listed
      and found_entries(before, listed) returns a
      and found_entries(after, listed) returns b {
    marking_keeps_looks(a, b, before, after, rows)
    same_are_unmet(a, b, listed.rows.keys())
    same_are_broken(a, b)

    // So both pairings are made from the same rows and the same versions.
    prove if unmet_rows(a, listed) returns one and unmet_rows(b, listed) returns other {
      one == other
    }

    prove if broken_versions(a) returns one and broken_versions(b) returns other { one == other }
  }
}

// They're the same version or missing row. If it's complete after the marking, it was before.
pub spec fn is_same_entry(before: Entry, after: Entry) -> Bool {
  before.file() == after.file()
    and (before.chain() is none) == (after.chain() is none)
    and if after.status() == :complete {
      before.status() == :complete
        and before.chain() is some(one)
        and after.chain() is some(other)
        and total_of(one) == total_of(other)
    }
}

pub spec fn have_same_entries(before: [Entry], after: [Entry]) -> Bool {
  (every a in before {
    any b in after { is_same_entry(a, b) }
  })
    and every b in after {
      any a in before { is_same_entry(a, b) }
    }
}

pub proof fn marking_keeps_entries(before: [Chain], after: [Chain], rows: [Listing]) {
  require chain.are_marked(before, after)
  claim if compare(before, rows) returns a and compare(after, rows) returns b {
    have_same_entries(a, b)
  }

  if compare(before, rows) returns a and compare(after, rows) returns b {
    marking_keeps_pairing(before, after, rows)
    if pairing_of(before, rows) returns one and pairing_of(after, rows) returns other {
      same_rows_are_missing(before, after, rows, one, other)
      same_entries_are_listed(a, b, before, after, rows, one, other)
    }
  }
}

proof fn same_rows_are_missing(
  before: [Chain],
  after: [Chain],
  rows: [Listing],
  one: Map<Version, Listing>,
  other: Map<Version, Listing>,
) {
  require chain.are_marked(before, after), one == other
  claim every row in rows {
    is_missing(row, before, rows, one) == is_missing(row, after, rows, other)
  }

  prove every i in 0..before.size {
    is_intact(before[i], rows) == is_intact(after[i], rows)
      and if is_intact(after[i], rows) { total_of(before[i]) == total_of(after[i]) }
  }
}

// What `compare` claims of its entries.
spec fn is_inventory_of(
  entries: [Entry],
  chains: [Chain],
  rows: [Listing],
  stands_for: Map<Version, Listing>,
) -> Bool {
  (every found in chains {
    any entry in entries { entry.chain() == found }
  })
    and (every row in rows {
      is_missing(row, chains, rows, stands_for) == entries.has(:missing(row))
    })
    and every entry in entries {
      is_judged_rightly(entry, rows) and match entry {
        :found(finding) => chains.has(finding.chain)
        :missing(row) => rows.has(row)
      }
    }
}

proof fn same_entries_are_listed(
  a: [Entry],
  b: [Entry],
  before: [Chain],
  after: [Chain],
  rows: [Listing],
  one: Map<Version, Listing>,
  other: Map<Version, Listing>,
) {
  require chain.are_marked(before, after)
  require is_inventory_of(a, before, rows, one), is_inventory_of(b, after, rows, other)
  require every row in rows {
    is_missing(row, before, rows, one) == is_missing(row, after, rows, other)
  }

  claim have_same_entries(a, b)

  prove every i in 0..before.size {
    every x in a {
      every y in b {
        if x.chain() == before[i] and y.chain() == after[i] { is_same_entry(x, y) }
      }
    }
  } by {
    // A version is intact after the marking just if it was before, and has the same total.
    marking_keeps_verdict(before[i], after[i], rows)
  }

  prove every x in a {
    any y in b { is_same_entry(x, y) }
  }
}
