// Joins the steps from the requests to the tapes to mount.
import ./chain { Chain }
import ./dump { Tape }
import ./inventory { Entry, Finding }
import ./label { Version }
import ./mounting { MaxTapes, Mount }
import ./newness { is_later_day, supersedes }
import ./pattern { Pattern, could_be, describes, exactly, matches }
import ./register { Register, only_marks }
import ./selection { Answer }
import ./sheets { Listing, Request }
import ./survey

pub type Recovery {
  pub readonly answers: List<Answer>,  // One for each request.
  pub readonly files: List<Chain>,     // Each file that's recovered, however often it's asked for.
  pub readonly mounts: List<Mount>,
}
  // The files are the ones that the answers give.
  claim @files.all_distinct(file => file.version)
  claim every answer in @answers {
    if answer is :recover(finding) { @files.has(finding.chain) }
  }

  claim every file in @files {
    any answer in @answers { answer is :recover(finding) and finding.chain == file }
  }

  claim mounting.can_be_planned(@files)
  claim mounting.is_plan_for(@mounts, @files)

// The file is one that was asked for, and it's newer than any other such version in any dump. No
// row of the catalog that the request matches has a later date.
pub spec fn is_latest(file: Chain, request: Pattern, tapes: [Tape], rows: [Listing]) -> Bool {
  describes(request, file.version)
    and (every tape in tapes {
      every section in tape.sections {
        if describes(request, section.version) and section.version != file.version {
          supersedes(exactly(file.version), exactly(section.version))
        }
      }
    })
    and every row in rows {
      if matches(request, row.file) { not is_later_day(row.file, exactly(file.version)) }
    }
}

pub fn Recovery.of(
  requests: [Request],
  tapes: [Tape],
  rows: [Listing],
  register: Register,
) -> Recovery {
  // Each request gets the answer that the inventory calls for.
  claim result.answers.size == requests.size
  claim every i in 0..requests.size {
    selection.is_right(result.answers[i], requests[i], survey.inventory_of(tapes, rows, register))
  }

  // Nobody gets an older version, or a broken one, in place of the one that they asked for.
  claim every i in 0..requests.size {
    if result.answers[i] is :recover(finding) {
      survey.is_recoverable(finding.chain, tapes, rows)
        and is_latest(finding.chain, requests[i].file, tapes, rows)
    }
  }

  // Nor does the inventory show a newer one, on the tapes or missing, that could be their file.
  claim every i in 0..requests.size {
    every shown in survey.inventory_of(tapes, rows, register) {
      if result.answers[i] is :recover(finding) and could_be(requests[i].file, shown.file()) {
        not supersedes(shown.file(), finding.file)
      }
    }
  }

  // Nor do they get a file of another size than the one that they gave.
  claim every i in 0..requests.size {
    if result.answers[i] is :recover(finding) and requests[i].blocks is some(blocks) {
      inventory.total_of(finding.chain) == blocks
    }
  }

  // Nobody is sent for a tape that's lost or unreadable.
  claim every mount in result.mounts { register.state(mount.serial) is not :lost | :unreadable }

  entries = survey.inventory_of(tapes, rows, register)
  answers = selection.answer_all(requests, entries)
  files = recovered_files(answers)

  prove every i in 0..requests.size {
    if answers[i] is :recover(finding) { is_latest(finding.chain, requests[i].file, tapes, rows) }
  } by {
    if answers[i] is :recover(given) {
      newest_is_latest(given, requests[i].file, entries, tapes, rows)
    }
  }

  prove every i in 0..requests.size {
    every shown in entries {
      if answers[i] is :recover(finding) and could_be(requests[i].file, shown.file()) {
        not supersedes(shown.file(), finding.file)
      }
    }
  } by {
    // Without this lemma, the proof takes a long search.
    nothing_newer_is_shown(answers[i], requests[i], entries, rows)
  }

  mounts = mounting.plan(files)
  prove every mount in mounts { register.state(mount.serial) is not :lost | :unreadable } by {
    prove mount.reads.has(mount.reads[0])
  }

  Recovery { mounts, answers, files }
}

// Marking tapes lost or unreadable gets the same version as before, or a refusal.
pub proof fn marking_gets_no_other_version(
  requests: [Request],
  tapes: [Tape],
  rows: [Listing],
  before: Register,
  after: Register,
) {
  require only_marks(before, after)
  claim if Recovery.of(requests, tapes, rows, before) returns first
      and Recovery.of(requests, tapes, rows, after) returns second {
    every i in 0..requests.size { is_same_or_refused(first.answers[i], second.answers[i]) }
  }

  if Recovery.of(requests, tapes, rows, before) returns first
      and Recovery.of(requests, tapes, rows, after) returns second
      and survey.inventory_of(tapes, rows, before) returns a
      and survey.inventory_of(tapes, rows, after) returns b {
    survey.marking_keeps_inventory(tapes, rows, before, after)
    prove every i in 0..requests.size {
      is_same_or_refused(first.answers[i], second.answers[i])
    } by {
      same_entries_give_same_version(requests[i], first.answers[i], second.answers[i], a, b)
    }
  }
}

spec fn is_same_or_refused(before: Answer, after: Answer) -> Bool {
  if after is :recover(finding) { before is :recover(earlier) and earlier.file == finding.file }
}

fn recovered_files(answers: [Answer]) -> List<Chain> {
  proved require every a in answers {
    every b in answers {
      if a is :recover(one) and b is :recover(other) and one.chain.version == other.chain.version {
        one.chain == other.chain
      }
    }
  }

  claim result.all_distinct(file => file.version)
  claim every answer in answers {
    if answer is :recover(finding) { result.has(finding.chain) }
  }

  claim every file in result {
    any answer in answers { answer is :recover(finding) and finding.chain == file }
  }

  var files = List<Chain>(), seen = Set<Version>()
  for at, answer in answers {
    invariant every version: Version {
      seen.has(version) == any file in files { file.version == version }
    }

    invariant every file in files {
      any i in 0..at { answers[i] is :recover(finding) and finding.chain == file }
    }

    if answer is :recover(finding) and not seen.has(finding.chain.version) {
      seen.add(finding.chain.version)
      files.push(finding.chain.value)
    }
  }

  files
}

// A request is put off just when it was met, and a section of its file is beyond the limit. Every
// other answer is as it was, and so is each tape's turn.
pub spec fn is_stopped_at(after: Recovery, before: Recovery, max_tapes: MaxTapes) -> Bool {
  after.answers.size == before.answers.size
    and (every i, answer in before.answers {
      if answer is :recover(finding)
          and mounting.is_beyond(finding.chain.version, before.mounts, max_tapes) {
        after.answers[i] == :put_off(max_tapes)
      } else {
        after.answers[i] == answer
      }
    })
    and mounting.is_cut_of(after.mounts, before.mounts, max_tapes)
}

// Stops the list at the limit, and puts off the requests whose files drop off it.
pub fn Recovery.stop_at(edit self, max_tapes: MaxTapes) {
  claim is_stopped_at(self, old self, max_tapes)
  claim if (old @mounts).size <= max_tapes { @mounts == old @mounts and @answers == old @answers }

  // Nobody is sent for more tapes than they can fetch.
  claim @mounts.size <= max_tapes

  // Nobody gets another version or copy, or a file that was refused.
  claim every i, answer in @answers {
    if answer is :recover(_) { answer == (old @answers)[i] }
  }

  claim every turn, mount in @mounts {
    mount.serial == (old @mounts)[turn].serial
      and every link in mount.reads { (old @mounts)[turn].reads.has(link) }
  }

  dropped = mounting.cut(edit @mounts, max_tapes)
  for edit answer in @answers {
    if answer is :recover(finding) and dropped.has(finding.chain.version) {
      answer = :put_off(max_tapes)
    }
  }

  @files = recovered_files(@answers)
  proof mounting.cut_is_a_plan(@mounts, old @mounts, @files, old @files, max_tapes)
}

pub fn Recovery.meets_every_request(self) -> Bool {
  claim result == every answer in @answers { answer is :recover(_) }

  @answers.all(answer => answer is :recover(_))
}

proof fn newest_is_latest(
  finding: Finding,
  request: Pattern,
  entries: [Entry],
  tapes: [Tape],
  rows: [Listing],
) {
  require selection.is_newest(:found(finding), request, entries)
  require every other in entries { inventory.is_judged_rightly(other, rows) }
  require every tape in tapes {
    every section in tape.sections { survey.lists_version(entries, section) }
  }

  require every row in rows {
    any other in entries { matches(row.file, other.file()) }
  }

  claim is_latest(finding.chain, request, tapes, rows)
}

// A version gives every field, so one that could be the file is a match.
proof fn nothing_newer_is_shown(
  answer: Answer,
  request: Request,
  entries: [Entry],
  rows: [Listing],
) {
  require selection.is_right(answer, request, entries)
  require every shown in entries { inventory.is_judged_rightly(shown, rows) }
  claim every shown in entries {
    if answer is :recover(finding) and could_be(request.file, shown.file()) {
      not supersedes(shown.file(), finding.file)
    }
  }
}

proof fn same_entries_give_same_version(
  request: Request,
  first: Answer,
  second: Answer,
  before: [Entry],
  after: [Entry],
) {
  require selection.is_right(first, request, before), selection.is_right(second, request, after)
  require inventory.have_same_entries(before, after), survey.lists_versions_once(before)
  claim is_same_or_refused(first, second)

  if second is :recover(finding)
      and before.first_where(other => inventory.is_same_entry(other, :found(finding)))
        is some(:found(earlier)) {
    selection.is_met_if_it_can_be(first, request, before, earlier)
  }
}
