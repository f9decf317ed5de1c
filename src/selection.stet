// Decides which version of a file each request gets.
import ./inventory { Entry, Finding }
import ./missing_index { MissingIndex }
import ./newness { find_unbeaten, supersedes }
import ./pattern { Pattern, could_be, matches }
import ./pattern_index { Shape, find_matches, positions_for, shape_of }
import ./sheets { Request }

// A refusal names at most this many of the versions that tie.
const max_rivals_shown = 10

// There may be very many answers, so a box keeps each of them to the size of one entry.
pub type Answer =
  | recover(Finding)
  | unusable(newest: Entry)  // It isn't complete, and an older one isn't what was asked for.
  | other_total(newest: Finding)  // It's complete, but the request gives another block count.
  | newer_missing(row: Box<Entry>, older: Finding)  // It isn't a match, but could be the file.
  | ambiguous(rivals: List<Entry>, more: Int)  // Nothing shows which of these is the newest.
  | not_found
  | put_off(max_tapes: Int)  // It would be met, but the mounting list stops short of its file.

// The entry is one that the request matches, and it's newer than every other such entry.
pub spec fn is_newest(entry: Entry, request: Pattern, entries: [Entry]) -> Bool {
  entries.has(entry) and matches(request, entry.file()) and every other in entries {
    if matches(request, other.file()) and other != entry { supersedes(entry.file(), other.file()) }
  }
}

// The entry is one that the request matches, and no other such entry is newer.
spec fn may_be_newest(entry: Entry, request: Pattern, entries: [Entry]) -> Bool {
  entries.has(entry) and matches(request, entry.file()) and every other in entries {
    if matches(request, other.file()) { not supersedes(other.file(), entry.file()) }
  }
}

// The request gives no block count, or it gives the total of this version's sections.
spec fn has_total(finding: Finding, request: Request) -> Bool {
  if request.blocks is some(blocks) { inventory.total_of(finding.chain) == blocks }
}

// The row is missing, could be the file that was asked for, and is newer than this file.
spec fn stops(row: Entry, request: Pattern, file: Pattern) -> Bool {
  row.status() == :missing and could_be(request, row.file()) and supersedes(row.file(), file)
}

// A request is met if it can be, and a refusal gives the true reason.
pub spec fn is_right(answer: Answer, request: Request, entries: [Entry]) -> Bool {
  match answer {
    :recover(finding) => is_right_for_matches(answer, request, entries)
      and every row in entries { not stops(row, request.file, finding.file) }
    :newer_missing(row, older) => is_right_for_matches(:recover(older), request, entries)
      and entries.has(row)
      and stops(row, request.file, older.file)
      and every other in entries { not stops(other, request.file, row.file()) }
    else => is_right_for_matches(answer, request, entries)
  }
}

// The answer would be right if the entries that the request matches were the only ones.
spec fn is_right_for_matches(answer: Answer, request: Request, entries: [Entry]) -> Bool {
  wanted = request.file
  match answer {
    :recover(finding) => is_newest(:found(finding), wanted, entries)
      and finding.status() == :complete
      and has_total(finding, request)
    :other_total(finding) => is_newest(:found(finding), wanted, entries)
      and finding.status() == :complete
      and not has_total(finding, request)
    :unusable(entry) => is_newest(entry, wanted, entries) and entry.status() != :complete
    :ambiguous(rivals, _) => rivals.size > 1
      and (every rival in rivals { may_be_newest(rival, wanted, entries) })
      and every entry in entries { not is_newest(entry, wanted, entries) }
    :newer_missing(_, _) | :put_off(_) => false
    :not_found => every entry in entries { not matches(wanted, entry.file()) }
  }
}

// At most one entry is the newest, so a request that could be met is never refused.
pub proof fn is_met_if_it_can_be(
  answer: Answer,
  request: Request,
  entries: [Entry],
  finding: Finding,
) {
  require is_right(answer, request, entries)
  claim (answer is :recover(given) and given == finding)
    == (is_newest(:found(finding), request.file, entries)
      and finding.status() == :complete
      and has_total(finding, request)
      and every row in entries { not stops(row, request.file, finding.file) })
}

// Returns an answer for each request, in the same order. It takes three steps, and the last two can
// only refuse a request that's still met, so the first reason that's found is the one that's given.
// 1. The label fields choose the newest match. That's the costly step, and requests with the same
//    fields share it.
// 2. A block count doesn't choose among versions, so it's only compared with the chosen one's.
// 3. A missing row that isn't a match may still be the file. Whether it's newer depends on which
//    version was chosen.
pub fn answer_all(requests: [Request], entries: [Entry]) -> List<Answer> {
  claim result.size == requests.size
  claim every i in 0..requests.size { is_right(result[i], requests[i], entries) }

  chosen = choose_versions(requests.map(request => request.file), entries)
  var answers = List<Answer>()
  for at, given in take chosen {
    invariant every i in 0..at { is_right_for_matches(answers[i], requests[i], entries) }

    answers.push(check_total(given, requests[at]))
  }

  check_missing(edit answers, requests, entries)
  answers
}

// Answers each request from the entries that it matches, as if it gave no block count.
fn choose_versions(requests: [Pattern], entries: [Entry]) -> List<Answer> {
  claim result.size == requests.size
  claim every i in 0..requests.size {
    is_right_for_matches(result[i], Request { file: requests[i] }, entries)
  }

  // Many requests may be the same, and match many entries, so each is only worked out once.
  matching = find_matches(requests, entries, entry => entry.file())
  var answers = List<Answer>(), answered_at = Map<Pattern, Size>()
  for at, request in requests {
    invariant every i in 0..at {
      is_right_for_matches(answers[i], Request { file: requests[i] }, entries)
    }

    invariant every asked, earlier in answered_at { earlier < at and requests[earlier] == asked }

    if answered_at.get(request) is some(earlier) {
      answers.push(answers[earlier])
      continue
    }

    matched = positions_for(matching, request).map(position => entries[position])
    prove every entry in entries {
      if matches(request, entry.file()) { matched.has(entry) }
    }

    prove every entry in matched { entries.has(entry) and matches(request, entry.file()) }
    given = answer(request, matched)
    answers.push(given)
    answered_at[request] = at
  }

  answers
}

fn answer(request: Pattern, matched: [Entry]) -> Answer {
  proved require every entry in matched { matches(request, entry.file()) }
  claim is_right_for_matches(result, Request { file: request }, matched)

  rivals = find_unbeaten(matched)
  newest = rivals.first() else return :not_found
  if rivals.all(rival => rival == newest) {
    if newest is :found(finding) and finding.status() == :complete { return :recover(finding) }
    return :unusable(newest)
  }

  shown = rivals.first_items(max_rivals_shown)
  :ambiguous(shown, rivals.size - shown.size)
}

// Refuses a request that would be met, if it gives another block count than the version has.
fn check_total(take given: Answer, request: Request) -> Answer {
  blocks = request.blocks else return given
  if given is :recover(finding) and finding.chain.blocks != blocks {
    :other_total(finding)
  } else {
    given
  }
}

// Refuses each request that would be met, if a newer row that could be its file is missing.
//
// Trying every row for every request would be too slow, so the rows are indexed. Only the fields
// that a request gives can rule a row out, so an index serves just the requests of one shape, which
// give the same fields. There are at most 32 shapes, and taking them in turn needs only one index
// in memory at a time.
fn check_missing(edit answers: List<Answer>, requests: [Request], entries: [Entry]) {
  proved require answers.size == requests.size
  proved require every i in 0..requests.size {
    is_right_for_matches(answers[i], requests[i], entries)
  }

  claim answers.size == requests.size
  claim every i in 0..requests.size { is_right(answers[i], requests[i], entries) }

  shapes = Set.of(requests.map(request => shape_of(request.file)))
  for shape in shapes {
    invariant answers.size == requests.size
    invariant every i in 0..requests.size {
      if _rest.has(shape_of(requests[i].file)) {
        answers[i] == (old answers)[i]
      } else {
        is_right(answers[i], requests[i], entries)
      }
    }

    rows = passed_over(entries, requests, shape)
    index = MissingIndex.of(rows, shape)
    spec before = answers
    for at, request in requests {
      invariant answers.size == requests.size
      invariant every i in 0..requests.size {
        if i < at and shape_of(requests[i].file) == shape {
          is_right(answers[i], requests[i], entries)
        } else {
          answers[i] == before[i]
        }
      }

      if shape_of(request.file) == shape
          and answers[at] is :recover(finding)
          and index.newer_than(finding.file, request.file, proof_only(rows)) is some(row) {
        answers[at] = :newer_missing(Box.of(row), copy finding)
      }
    }
  }
}

// Returns the missing rows that a request of this shape names, but can't match. One that gives all
// of the request's fields has already competed with the versions.
fn passed_over(entries: [Entry], requests: [Request], shape: Shape) -> List<Entry> {
  claim every row in result { entries.has(row) and row.status() == :missing }
  claim every request in requests {
    every row in entries {
      if shape_of(request.file) == shape
          and row.status() == :missing
          and could_be(request.file, row.file()) {
        result.has(row) or matches(request.file, row.file())
      }
    }
  }

  var names = Set<Str>()
  for request in requests {
    if shape_of(request.file) == shape { names.add(request.file.name) }
  }

  entries.filter(entry => {
    entry.status() == :missing
      and not shape.is_given_by(entry.file())
      and names.has(entry.file().name)
  })
}
