// Decides which version of a file each request gets.
import ./inventory { Entry }
import ./pattern { Pattern, matches }

pub type Answer =
  | recover(Entry)
  | unusable(newest: Entry)  // It's broken or missing, and an older one isn't what was asked for.
  | ambiguous(rivals: List<Entry>)  // Nothing shows which of these is the newest.
  | not_found

// The rule in NOTES.md, which the claims use in place of `is_newer`: the latest date, then the
// highest generation, then the highest revision. Two files of the same day are ordered by revision
// only if their generations are the same, and generation 0 can't be ordered against another.
pub spec fn supersedes(a: Pattern, b: Pattern) -> Bool {
  is_same_day = a.created == b.created
  is_later_day(a, b)
    or (is_same_day and is_higher(a.generation, b.generation) and (b.generation else 0) > 0)
    or (is_same_day and a.generation == b.generation and is_higher(a.revision, b.revision))
}

pub spec fn is_later_day(a: Pattern, b: Pattern) -> Bool {
  a.created is some(:on(x))
    and b.created is some(:on(y))
    and (x.year > y.year
      or (x.year == y.year and (x.month > y.month or (x.month == y.month and x.day > y.day))))
}

spec fn is_higher(a: Int?, b: Int?) -> Bool { a is some(x) and b is some(y) and x > y }

// The entry is one that the request matches, and it's newer than every other such entry.
pub spec fn is_newest(entry: Entry, request: Pattern, entries: [Entry]) -> Bool {
  entries.has(entry) and matches(request, entry.file) and every other in entries {
    if matches(request, other.file) and other != entry { supersedes(entry.file, other.file) }
  }
}

// A request is met if it can be, and a refusal gives the true reason.
pub spec fn is_right(answer: Answer, request: Pattern, entries: [Entry]) -> Bool {
  match answer {
    :recover(entry) => is_newest(entry, request, entries) and entry.status() == :complete
    :unusable(entry) => is_newest(entry, request, entries) and entry.status() != :complete
    :ambiguous(rivals) => rivals.size > 1
      and (every rival in rivals { entries.has(rival) and matches(request, rival.file) })
      and every entry in entries { not is_newest(entry, request, entries) }
    :not_found => every entry in entries { not matches(request, entry.file) }
  }
}

// At most one entry is the newest, so a request that could be met is never refused.
pub proof fn is_met_if_it_can_be(answer: Answer, request: Pattern, entries: [Entry], entry: Entry) {
  require is_right(answer, request, entries)
  claim (answer is :recover(given) and given == entry)
    == (is_newest(entry, request, entries) and entry.status() == :complete)
}

// Returns an answer for each request, in the same order.
pub fn answer_all(requests: [Pattern], entries: [Entry]) -> List<Answer> {
  claim result.size == requests.size
  claim every i in 0..requests.size { is_right(result[i], requests[i], entries) }

  by_name = entries.group_by(entry => entry.file.name)
  var answers = List<Answer>()
  for at, request in requests {
    invariant answers.size == at

    named = entries_named(by_name, request.name)
    prove every entry in entries {
      if matches(request, entry.file) { named.has(entry) }
    }

    prove every entry in named { entries.has(entry) }
    given = answer(request, named)
    prove is_right(given, request, entries)
    answers.push(given)
  }

  answers
}

fn entries_named(by_name: Map<Text, List<Entry>>, name: Str) -> [Entry] {
  if by_name.get(name) is some(entries) { entries } else { [] }
}

fn answer(request: Pattern, entries: [Entry]) -> Answer {
  claim is_right(result, request, entries)

  covered = entries.filter(entry => request.covers(entry.file))
  if covered.is_empty() { return :not_found }

  newest = covered[find_newest(covered)]
  rivals = covered.filter(entry => not is_newer(newest.file, entry.file))
  if rivals.any(entry => entry != newest) { return :ambiguous(rivals) }
  if newest.status() == :complete { :recover(newest) } else { :unusable(newest) }
}

// Returns the position of an entry that no other is newer than.
fn find_newest(entries: [Entry]) -> Size {
  require entries.size > 0
  claim result < entries.size
  claim every entry in entries { not supersedes(entry.file, entries[result].file) }

  var newest = 0
  for at, entry in entries {
    if is_newer(entry.file, entries[newest].file) { newest = at }
  }

  newest
}

// The later date is newer, and within a day, the higher generation and then revision. Two versions
// that don't both give the deciding field can't be put in order.
fn is_newer(a: Pattern, b: Pattern) -> Bool {
  // An earlier day is never taken for newer, whatever the generations say.
  claim if a.created is some(:on(a_day)) and b.created is some(:on(b_day)) and a_day != b_day {
    result == (b_day < a_day)
  }

  claim result == supersedes(a, b)

  if a.created != b.created {
    return a.created is some(:on(a_day)) and b.created is some(:on(b_day)) and a_day > b_day
  }

  // Generations count from 1, so 0 is a field that wasn't filled in.
  if a.generation != b.generation {
    return a.generation is some(higher) and b.generation is some(lower) and 0 < lower < higher
  }

  a.revision is some(higher) and b.revision is some(lower) and lower < higher
}
