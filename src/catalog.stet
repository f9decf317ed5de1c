// Looks up what the catalog says of a version. Thousands of rows may cover the same one, so nothing
// here goes through them all.
import ./label { Version }
import ./pattern { Pattern, describes }
import ./pattern_index { PatternIndex }
import ./sheets { Listing }

// A report names at most this many totals for one file.
const max_totals_shown = 10

pub type Catalog {
  pub readonly rows: Set<Listing>,
  files: PatternIndex,
  totals: Map<Pattern, List<Int>>,
}
  claim every row in @rows { @files.patterns.has(row.file) }
  claim every file in @files.patterns {
    any row in @rows { row.file == file }
  }

pub type Verdict =
  | not_listed
  | agrees  // A row may not tell apart two versions from one day, so one row that agrees is enough.
  | listed(Totals)

// The first few totals of the rows that cover a file, and how many such rows there are.
pub data Totals { first: List<Int>, rows: Int }

pub fn Catalog.of(rows: [Listing]) -> Catalog {
  claim every row: Listing { result.rows.has(row) == rows.has(row) }

  var totals = Map<Pattern, List<Int>>()
  for row in rows { totals.get_or_insert(row.file, []).push(row.blocks) }
  Catalog { rows: Set.of(rows), files: PatternIndex.of(rows.map(row => row.file)), totals }
}

// Returns the different ways in which the catalog's rows name this version.
pub fn Catalog.names_for(self, version: Version) -> List<Pattern> {
  claim every row in @rows { result.has(row.file) == describes(row.file, version) }
  claim every file in result {
    any row in @rows { row.file == file }
  }

  @files.covering(pattern.exactly(version))
}

// `blocks` is the total on the tapes, or none if the chain is broken.
pub fn Catalog.verdict(self, version: Version, blocks: Int?) -> Verdict {
  claim (result is :not_listed) == every row in @rows { not describes(row.file, version) }
  claim (result is :agrees)
    == any row in @rows { describes(row.file, version) and row.blocks == blocks }

  files = @names_for(version)
  if files.is_empty() { return :not_listed }
  if blocks is some(total) and files.any(file => @rows.has(Listing { file, blocks: total })) {
    return :agrees
  }

  :listed(@totals_for(files))
}

fn Catalog.totals_for(self, files: [Pattern]) -> Totals {
  var first = List<Int>(), rows = 0
  for file in files {
    totals = @totals.get(file) else panic("each of the catalog's files has its totals")
    first.extend(totals.first_items(max_totals_shown - first.size))
    rows += totals.size
  }

  Totals { first, rows }
}
