// Says which of two files is newer, and finds the newest of many. Some files can't be put in order,
// so there may be several that no other is newer than.
import ./inventory { Entry }
import ./pattern { Pattern }

// The rule in README.md, which the claims use in place of `is_newer`: the latest date, then the
// highest generation, then the highest revision. Two files of the same day are ordered by revision
// only if their generations are the same, and generation 0 can't be ordered against another.
pub spec fn supersedes(a: Pattern, b: Pattern) -> Bool {
  is_same_day = a.created == b.created
  is_later_day(a, b)
    or (is_same_day and is_higher(a.generation, b.generation) and (b.generation else 0) > 0)
    or (is_same_day and a.generation == b.generation and is_higher(a.revision, b.revision))
}

pub spec fn is_later_day(a: Pattern, b: Pattern) -> Bool {
  a.created is some(:on(x))
    and b.created is some(:on(y))
    and (x.year > y.year
      or (x.year == y.year and (x.month > y.month or (x.month == y.month and x.day > y.day))))
}

spec fn is_higher(a: Int?, b: Int?) -> Bool { a is some(x) and b is some(y) and x > y }

// Returns the entries that no other is newer than.
pub fn find_unbeaten(entries: [Entry]) -> List<Entry> {
  claim every kept in result {
    entries.has(kept) and every entry in entries { not supersedes(entry.file(), kept.file()) }
  }

  claim every entry in entries {
    result.has(entry) or any kept in result { supersedes(kept.file(), entry.file()) }
  }

  leaders = find_leaders(entries)
  entries.filter(entry => not leaders.any(leader => is_newer(entries[leader].file(), entry.file())))
}

// Returns the positions of the entries that no other is newer than. One stands for all that are as
// new as it is, so there are only ever a few leaders.
pub fn find_leaders(entries: [Entry]) -> List<Size> {
  claim every leader in result {
    leader < entries.size
      and every entry in entries { not supersedes(entry.file(), entries[leader].file()) }
  }

  claim every entry in entries {
    any leader in result { is_at_least_as_new(entries[leader].file(), entry.file()) }
  }

  var leaders = List<Size>()
  for at, entry in entries {
    invariant every leader in leaders {
      leader < at and every i in 0..at { not supersedes(entries[i].file(), entries[leader].file()) }
    }

    invariant every i in 0..at {
      any leader in leaders {
        is_at_least_as_new(entries[leader].file(), entries[i].file())
      }
    }

    if leaders.any(leader => is_at_least_as_new(entries[leader].file(), entry.file())) { continue }
    leaders.retain(leader => not is_newer(entry.file(), entries[leader].file()))
    leaders.push(at)
  }

  leaders
}

pub fn is_at_least_as_new(a: Pattern, b: Pattern) -> Bool {
  is_newer(a, b)
    or (a.created == b.created and a.generation == b.generation and a.revision == b.revision)
}

// The later date is newer, and within a day, the higher generation and then revision. Two versions
// that don't both give the deciding field can't be put in order.
pub fn is_newer(a: Pattern, b: Pattern) -> Bool {
  // An earlier day is never taken for newer, whatever the generations say.
  claim if a.created is some(:on(a_day)) and b.created is some(:on(b_day)) and a_day != b_day {
    result == (b_day < a_day)
  }

  claim result == supersedes(a, b)

  if a.created != b.created {
    return a.created is some(:on(a_day)) and b.created is some(:on(b_day)) and a_day > b_day
  }

  // Generations count from 1, so 0 is a field that wasn't filled in.
  if a.generation != b.generation {
    return a.generation is some(higher) and b.generation is some(lower) and 0 < lower < higher
  }

  a.revision is some(higher) and b.revision is some(lower) and lower < higher
}
