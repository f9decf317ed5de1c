// Decides which version of a file each request gets.
import ./inventory { Entry }
import ./pattern { Pattern }

pub type Answer =
  | recover(Entry)
  | unusable(newest: Entry)  // It's broken or missing, and an older one isn't what was asked for.
  | ambiguous(rivals: List<Entry>)  // Nothing shows which of these is the newest.
  | not_found

// The entry is one that the request covers, and it's newer than every other such entry.
pub spec fn is_newest(entry: Entry, request: Pattern, entries: [Entry]) -> Bool {
  entries.has(entry) and request.covers(entry.file) and every other in entries {
    if request.covers(other.file) and other != entry { is_newer(entry.file, other.file) }
  }
}

pub spec fn is_right(answer: Answer, request: Pattern, entries: [Entry]) -> Bool {
  if answer is :recover(entry) {
    is_newest(entry, request, entries) and entry.status() == :complete
  } else {
    every entry in entries {
      not (is_newest(entry, request, entries) and entry.status() == :complete)
    }
  }
}

// Returns an answer for each request, in the same order.
pub fn answer_all(requests: [Pattern], entries: [Entry]) -> List<Answer> {
  claim result.size == requests.size
  claim every i in 0..requests.size { is_right(result[i], requests[i], entries) }

  by_name = entries.group_by(entry => entry.file.name)
  var answers = List<Answer>()
  for at, request in requests {
    invariant answers.size == at

    named = entries_named(by_name, request.name)
    prove every entry in entries {
      if request.covers(entry.file) { named.has(entry) }
    }

    prove every entry in named { entries.has(entry) }
    given = answer(request, named)
    prove is_right(given, request, entries)
    answers.push(given)
  }

  answers
}

fn entries_named(by_name: Map<Text, List<Entry>>, name: Str) -> [Entry] {
  if by_name.get(name) is some(entries) { entries } else { [] }
}

fn answer(request: Pattern, entries: [Entry]) -> Answer {
  claim is_right(result, request, entries)

  covered = entries.filter(entry => request.covers(entry.file))
  if covered.is_empty() { return :not_found }

  newest = covered[find_newest(covered)]
  rivals = covered.filter(entry => not is_newer(newest.file, entry.file))
  if rivals.any(entry => entry != newest) { return :ambiguous(rivals) }
  if newest.status() == :complete { :recover(newest) } else { :unusable(newest) }
}

// Returns the position of an entry that no other is newer than.
fn find_newest(entries: [Entry]) -> Size {
  require entries.size > 0
  claim result < entries.size
  claim every entry in entries { not is_newer(entry.file, entries[result].file) }

  var newest = 0
  for at, entry in entries {
    if is_newer(entry.file, entries[newest].file) { newest = at }
  }

  newest
}

// The later date is newer, and within a day, the higher generation and then revision. Two versions
// that don't both give the deciding field can't be put in order.
fn is_newer(a: Pattern, b: Pattern) -> Bool {
  // An earlier day is never taken for newer, whatever the generations say.
  claim if a.created is some(:on(a_day)) and b.created is some(:on(b_day)) and a_day != b_day {
    result == (b_day < a_day)
  }

  if a.created != b.created {
    return a.created is some(:on(a_day)) and b.created is some(:on(b_day)) and a_day > b_day
  }

  // Generations count from 1, so 0 is a field that wasn't filled in.
  if a.generation != b.generation {
    return a.generation is some(higher) and b.generation is some(lower) and 0 < lower < higher
  }

  a.revision is some(higher) and b.revision is some(lower) and lower < higher
}
