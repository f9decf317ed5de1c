// Pairs rows of the catalog with broken versions, which have no total to tell them apart by.
import ./label { Version }
import ./pattern { Pattern, describes }
import ./pattern_index { find_matches, positions_for }
import ./sheets { Listing }

// Each row in turn takes the first version that it matches and that no row has taken. Returns the
// row that each version stands for.
pub fn pair(rows: [Listing], broken: [Version]) -> Map<Version, Listing> {
  proved require rows.all_distinct(row => row)
  claim every version, row in result {
    broken.has(version) and rows.has(row) and describes(row.file, version)
  }

  claim takes_one_each(result)
  claim every row in rows { is_served(row, broken, result) }

  matching = find_matches(rows.map(row => row.file), broken, pattern.exactly)

  // Rows that name a file alike go on from where the last one stopped, or many would be slow.
  var stands_for = Map<Version, Listing>(), passed = Map<Pattern, Size>()
  for at, row in rows {
    invariant every version, taker in stands_for {
      broken.has(version) and rows[..at].has(taker) and describes(taker.file, version)
    }

    invariant takes_one_each(stands_for)
    invariant every i in 0..at { is_served(rows[i], broken, stands_for) }
    invariant every file, count in passed {
      count <= positions_for(matching, file).size and every i in 0..count {
        broken.get(positions_for(matching, file)[i]) is some(version) and stands_for.has(version)
      }
    }

    candidates = positions_for(matching, row.file)
    if candidates.is_empty() { continue }

    var next = passed.get(row.file) else 0
    while next < candidates.size and stands_for.has(broken[candidates[next]]) {
      invariant next <= candidates.size
      invariant every i in 0..next { stands_for.has(broken[candidates[i]]) }

      next += 1
    }

    if next < candidates.size { stands_for[broken[candidates[next]]] = row }
    passed[row.file] = next
  }

  stands_for
}

pub spec fn takes_one_each(stands_for: Map<Version, Listing>) -> Bool {
  every a, row in stands_for {
    every b, other in stands_for {
      if row == other { a == b }
    }
  }
}

// The row has a version, or all those that it matches are taken.
spec fn is_served(row: Listing, broken: [Version], stands_for: Map<Version, Listing>) -> Bool {
  (any _, taker in stands_for { taker == row }) or every version in broken {
    if describes(row.file, version) { stands_for.has(version) }
  }
}
