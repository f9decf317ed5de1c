// Decides which version of a file each request gets.
import ./inventory { Entry, Finding }
import ./missing_index { MissingIndex }
import ./pattern { Pattern, could_be, matches }
import ./pattern_index { Shape, find_matches, positions_for, shape_of }
import ./sheets { Request }

// A refusal names at most this many of the versions that tie.
const max_rivals_shown = 10

// There may be very many answers, so a box keeps each of them to the size of one entry.
pub type Answer =
  | recover(Finding)
  | unusable(newest: Entry)  // It isn't complete, and an older one isn't what was asked for.
  | other_total(newest: Finding)  // It's complete, but the request gives another block count.
  | newer_missing(row: Box<Entry>, older: Finding)  // It isn't a match, but could be the file.
  | ambiguous(rivals: List<Entry>, more: Int)  // Nothing shows which of these is the newest.
  | not_found
  | put_off(max_tapes: Int)  // It would be met, but the mounting list stops short of its file.

// The rule in NOTES.md, which the claims use in place of `is_newer`: the latest date, then the
// highest generation, then the highest revision. Two files of the same day are ordered by revision
// only if their generations are the same, and generation 0 can't be ordered against another.
pub spec fn supersedes(a: Pattern, b: Pattern) -> Bool {
  is_same_day = a.created == b.created
  is_later_day(a, b)
    or (is_same_day and is_higher(a.generation, b.generation) and (b.generation else 0) > 0)
    or (is_same_day and a.generation == b.generation and is_higher(a.revision, b.revision))
}

pub spec fn is_later_day(a: Pattern, b: Pattern) -> Bool {
  a.created is some(:on(x))
    and b.created is some(:on(y))
    and (x.year > y.year
      or (x.year == y.year and (x.month > y.month or (x.month == y.month and x.day > y.day))))
}

spec fn is_higher(a: Int?, b: Int?) -> Bool { a is some(x) and b is some(y) and x > y }

// The entry is one that the request matches, and it's newer than every other such entry.
pub spec fn is_newest(entry: Entry, request: Pattern, entries: [Entry]) -> Bool {
  entries.has(entry) and matches(request, entry.file()) and every other in entries {
    if matches(request, other.file()) and other != entry { supersedes(entry.file(), other.file()) }
  }
}

// The entry is one that the request matches, and no other such entry is newer.
spec fn may_be_newest(entry: Entry, request: Pattern, entries: [Entry]) -> Bool {
  entries.has(entry) and matches(request, entry.file()) and every other in entries {
    if matches(request, other.file()) { not supersedes(other.file(), entry.file()) }
  }
}

// The request gives no block count, or it gives the total of this version's sections.
spec fn has_total(finding: Finding, request: Request) -> Bool {
  if request.blocks is some(blocks) { inventory.total_of(finding.chain) == blocks }
}

// The row is missing, could be the file that was asked for, and is newer than this file.
spec fn stops(row: Entry, request: Pattern, file: Pattern) -> Bool {
  row.status() == :missing and could_be(request, row.file()) and supersedes(row.file(), file)
}

// A request is met if it can be, and a refusal gives the true reason.
pub spec fn is_right(answer: Answer, request: Request, entries: [Entry]) -> Bool {
  match answer {
    :recover(finding) => is_right_for_matches(answer, request, entries)
      and every row in entries { not stops(row, request.file, finding.file) }
    :newer_missing(row, older) => is_right_for_matches(:recover(older), request, entries)
      and entries.has(row)
      and stops(row, request.file, older.file)
      and every other in entries { not stops(other, request.file, row.file()) }
    else => is_right_for_matches(answer, request, entries)
  }
}

// The answer would be right if the entries that the request matches were the only ones.
spec fn is_right_for_matches(answer: Answer, request: Request, entries: [Entry]) -> Bool {
  wanted = request.file
  match answer {
    :recover(finding) => is_newest(:found(finding), wanted, entries)
      and finding.status() == :complete
      and has_total(finding, request)
    :other_total(finding) => is_newest(:found(finding), wanted, entries)
      and finding.status() == :complete
      and not has_total(finding, request)
    :unusable(entry) => is_newest(entry, wanted, entries) and entry.status() != :complete
    :ambiguous(rivals, _) => rivals.size > 1
      and (every rival in rivals { may_be_newest(rival, wanted, entries) })
      and every entry in entries { not is_newest(entry, wanted, entries) }
    :newer_missing(_, _) | :put_off(_) => false
    :not_found => every entry in entries { not matches(wanted, entry.file()) }
  }
}

// At most one entry is the newest, so a request that could be met is never refused.
pub proof fn is_met_if_it_can_be(
  answer: Answer,
  request: Request,
  entries: [Entry],
  finding: Finding,
) {
  require is_right(answer, request, entries)
  claim (answer is :recover(given) and given == finding)
    == (is_newest(:found(finding), request.file, entries)
      and finding.status() == :complete
      and has_total(finding, request)
      and every row in entries { not stops(row, request.file, finding.file) })
}

// Returns an answer for each request, in the same order.
pub fn answer_all(requests: [Request], entries: [Entry]) -> List<Answer> {
  claim result.size == requests.size
  claim every i in 0..requests.size { is_right(result[i], requests[i], entries) }

  unchecked = answer_any_total(requests.map(request => request.file), entries)
  var answers = List<Answer>()
  for at, given in take unchecked {
    invariant every i in 0..at { is_right_for_matches(answers[i], requests[i], entries) }

    answers.push(check_total(given, requests[at]))
  }

  check_missing(edit answers, requests, entries)
  answers
}

// Refuses each request that would be met, if a newer row that could be its file is missing.
fn check_missing(edit answers: List<Answer>, requests: [Request], entries: [Entry]) {
  proved require answers.size == requests.size
  proved require every i in 0..requests.size {
    is_right_for_matches(answers[i], requests[i], entries)
  }

  claim answers.size == requests.size
  claim every i in 0..requests.size { is_right(answers[i], requests[i], entries) }

  shapes = Set.of(requests.map(request => shape_of(request.file)))
  for shape in shapes {
    invariant answers.size == requests.size
    invariant every i in 0..requests.size {
      if _rest.has(shape_of(requests[i].file)) {
        answers[i] == (old answers)[i]
      } else {
        is_right(answers[i], requests[i], entries)
      }
    }

    rows = passed_over(entries, requests, shape)
    index = MissingIndex.of(rows, shape)
    spec before = answers
    for at, request in requests {
      invariant answers.size == requests.size
      invariant every i in 0..requests.size {
        if i < at and shape_of(requests[i].file) == shape {
          is_right(answers[i], requests[i], entries)
        } else {
          answers[i] == before[i]
        }
      }

      if shape_of(request.file) == shape
          and answers[at] is :recover(finding)
          and index.newer_than(finding.file, request.file, proof_only(rows)) is some(row) {
        answers[at] = :newer_missing(Box.of(row), copy finding)
      }
    }
  }
}

// Returns the missing rows that a request of this shape names, but can't match. One that gives all
// of the request's fields has already competed with the versions.
fn passed_over(entries: [Entry], requests: [Request], shape: Shape) -> List<Entry> {
  claim every row in result { entries.has(row) and row.status() == :missing }
  claim every request in requests {
    every row in entries {
      if shape_of(request.file) == shape
          and row.status() == :missing
          and could_be(request.file, row.file()) {
        result.has(row) or matches(request.file, row.file())
      }
    }
  }

  var names = Set<Str>()
  for request in requests {
    if shape_of(request.file) == shape { names.add(request.file.name) }
  }

  entries.filter(entry => {
    entry.status() == :missing
      and not shape.is_given_by(entry.file())
      and names.has(entry.file().name)
  })
}

fn check_total(take given: Answer, request: Request) -> Answer {
  blocks = request.blocks else return given
  if given is :recover(finding) and finding.chain.blocks != blocks {
    :other_total(finding)
  } else {
    given
  }
}

// Answers requests as if none gave a block count.
fn answer_any_total(requests: [Pattern], entries: [Entry]) -> List<Answer> {
  claim result.size == requests.size
  claim every i in 0..requests.size {
    is_right_for_matches(result[i], Request { file: requests[i] }, entries)
  }

  // Many requests may be the same, and match many entries, so each is only worked out once.
  matching = find_matches(requests, entries, entry => entry.file())
  var answers = List<Answer>(), answered_at = Map<Pattern, Size>()
  for at, request in requests {
    invariant every i in 0..at {
      is_right_for_matches(answers[i], Request { file: requests[i] }, entries)
    }

    invariant every asked, earlier in answered_at { earlier < at and requests[earlier] == asked }

    if answered_at.get(request) is some(earlier) {
      answers.push(answers[earlier])
      continue
    }

    matched = positions_for(matching, request).map(position => entries[position])
    prove every entry in entries {
      if matches(request, entry.file()) { matched.has(entry) }
    }

    prove every entry in matched { entries.has(entry) and matches(request, entry.file()) }
    given = answer(request, matched)
    answers.push(given)
    answered_at[request] = at
  }

  answers
}

fn answer(request: Pattern, matched: [Entry]) -> Answer {
  proved require every entry in matched { matches(request, entry.file()) }
  claim is_right_for_matches(result, Request { file: request }, matched)

  rivals = find_unbeaten(matched)
  newest = rivals.first() else return :not_found
  if rivals.all(rival => rival == newest) {
    if newest is :found(finding) and finding.status() == :complete { return :recover(finding) }
    return :unusable(newest)
  }

  shown = rivals.first_items(max_rivals_shown)
  :ambiguous(shown, rivals.size - shown.size)
}

// Returns the entries that no other is newer than.
pub fn find_unbeaten(entries: [Entry]) -> List<Entry> {
  claim every kept in result {
    entries.has(kept) and every entry in entries { not supersedes(entry.file(), kept.file()) }
  }

  claim every entry in entries {
    result.has(entry) or any kept in result { supersedes(kept.file(), entry.file()) }
  }

  leaders = find_leaders(entries)
  entries.filter(entry => not leaders.any(leader => is_newer(entries[leader].file(), entry.file())))
}

// Returns the positions of the entries that no other is newer than. One stands for all that are as
// new as it is, so there are only ever a few leaders.
pub fn find_leaders(entries: [Entry]) -> List<Size> {
  claim every leader in result {
    leader < entries.size
      and every entry in entries { not supersedes(entry.file(), entries[leader].file()) }
  }

  claim every entry in entries {
    any leader in result { is_at_least_as_new(entries[leader].file(), entry.file()) }
  }

  var leaders = List<Size>()
  for at, entry in entries {
    invariant every leader in leaders {
      leader < at and every i in 0..at { not supersedes(entries[i].file(), entries[leader].file()) }
    }

    invariant every i in 0..at {
      any leader in leaders {
        is_at_least_as_new(entries[leader].file(), entries[i].file())
      }
    }

    if leaders.any(leader => is_at_least_as_new(entries[leader].file(), entry.file())) { continue }
    leaders.retain(leader => not is_newer(entry.file(), entries[leader].file()))
    leaders.push(at)
  }

  leaders
}

pub fn is_at_least_as_new(a: Pattern, b: Pattern) -> Bool {
  is_newer(a, b)
    or (a.created == b.created and a.generation == b.generation and a.revision == b.revision)
}

// The later date is newer, and within a day, the higher generation and then revision. Two versions
// that don't both give the deciding field can't be put in order.
pub fn is_newer(a: Pattern, b: Pattern) -> Bool {
  // An earlier day is never taken for newer, whatever the generations say.
  claim if a.created is some(:on(a_day)) and b.created is some(:on(b_day)) and a_day != b_day {
    result == (b_day < a_day)
  }

  claim result == supersedes(a, b)

  if a.created != b.created {
    return a.created is some(:on(a_day)) and b.created is some(:on(b_day)) and a_day > b_day
  }

  // Generations count from 1, so 0 is a field that wasn't filled in.
  if a.generation != b.generation {
    return a.generation is some(higher) and b.generation is some(lower) and 0 < lower < higher
  }

  a.revision is some(higher) and b.revision is some(lower) and lower < higher
}
