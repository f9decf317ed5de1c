// Why the runs of tapes never fork, merge or loop.
part of mounting

spec fn is_needed(serial: Text, files: [Chain]) -> Bool {
  any file in files {
    any link in file.links { link.place == :on(serial) }
  }
}

// The file goes from one tape to the other, with the link at `i`.
spec fn hands_over(file: Chain, i: Int, from: Text, to: Text) -> Bool {
  0 < i < file.links.size
    and file.links[i - 1].place == :on(from)
    and file.links[i].place == :on(to)
}

spec fn is_handover(from: Text, to: Text, files: [Chain]) -> Bool {
  any file in files {
    any i in 1..file.links.size { hands_over(file, i, from, to) }
  }
}

spec fn has_all_but_last(next: Map<Text, Text>, file: Chain, size: Int) -> Bool {
  every i in 1..min(size, file.links.size) {
    file.links[i - 1].place is :on(from) and next.has(from)
  }
}

spec fn is_next_map(next: Map<Text, Text>, files: [Chain]) -> Bool {
  (every from, to in next { is_handover(from, to, files) })
    and every file in files { has_all_but_last(next, file, file.links.size) }
}

// Two links on one tape are the same, or the first ends its file and the second starts one.
proof fn links_on_one_tape(files: [Chain], a: Chain, i: Int, b: Chain, j: Int) {
  require can_be_planned(files), files.has(a), files.has(b)
  require 0 <= i < a.links.size, 0 <= j < b.links.size, a.links[i].place == b.links[j].place
  claim (a == b and i == j)
    or (a.version.sequence < b.version.sequence and i == a.links.size - 1 and j == 0)
    or (b.version.sequence < a.version.sequence and j == b.links.size - 1 and i == 0)
}

// A tape hands over to at most one other, and takes over from at most one.
proof fn one_handover(
  files: [Chain],
  file: Chain,
  i: Int,
  from: Text,
  to: Text,
  other_from: Text,
  other_to: Text,
) {
  require can_be_planned(files), files.has(file), hands_over(file, i, from, to)
  require is_handover(other_from, other_to, files)
  claim (from == other_from) == (to == other_to)
}

proof fn runs_never_merge(files: [Chain], next: Map<Text, Text>) {
  require can_be_planned(files), is_next_map(next, files)
  claim never_merge(next)
  claim every _, to in next { is_needed(to, files) }

  prove every file in files {
    every i in 1..file.links.size {
      every a, after_a in next {
        every b, after_b in next {
          if hands_over(file, i, a, after_a) and after_a == after_b { a == b }
        }
      }
    }
  } by {
    one_handover(files, file, i, a, after_a, b, after_b)
  }
}

spec fn has_whole_runs(order: [Text], files: [Chain], next: Map<Text, Text>) -> Bool {
  keeps_runs(order, order.size, next) and every serial: Text {
    if is_needed(serial, files) and starts_run(serial, next) { order.has(serial) }
  }
}

// Going back along a run lowers the section number, or the sequence number, so it reaches a start.
proof fn link_is_reached(
  files: [Chain],
  next: Map<Text, Text>,
  order: [Text],
  file: Chain,
  i: Int,
  serial: Text,
) {
  require can_be_planned(files), is_next_map(next, files), has_whole_runs(order, files, next)
  require files.has(file), 0 <= i < file.links.size, file.links[i].place == :on(serial)
  decreases (file.version.sequence - Int.min_value(), i)
  claim order.has(serial)

  prove every from, to in next {
    every earlier in files {
      every j in 1..earlier.links.size {
        if to == serial and hands_over(earlier, j, from, to) { order.has(serial) }
      }
    }
  } by {
    links_on_one_tape(files, file, i, earlier, j)
    link_is_reached(files, next, order, earlier, j - 1, from)
  }
}

proof fn runs_never_loop(files: [Chain], next: Map<Text, Text>, order: [Text]) {
  require can_be_planned(files), is_next_map(next, files), has_whole_runs(order, files, next)
  claim every serial: Text {
    if is_needed(serial, files) { order.has(serial) }
  }

  prove every file in files {
    every i in 0..file.links.size {
      if file.links[i].place is :on(serial) { order.has(serial) }
    }
  } by {
    if file.links[i].place is :on(tape) { link_is_reached(files, next, order, file, i, tape) }
  }
}

proof fn file_is_a_run(
  file: Chain,
  files: [Chain],
  next: Map<Text, Text>,
  order: [Text],
  mounts: [Mount],
) {
  require can_be_planned(files), is_next_map(next, files), files.has(file)
  require keeps_runs(order, order.size, next)
  require every serial: Text {
    if is_needed(serial, files) { order.has(serial) }
  }

  require mounts.size == order.size, every i in 0..order.size { mounts[i].serial == order[i] }
  claim is_unbroken_run(file, mounts)

  prove every i in 1..file.links.size {
    any turn in 1..mounts.size {
      file.links[i - 1].place == :on(mounts[turn - 1].serial)
        and file.links[i].place == :on(mounts[turn].serial)
    }
  } by {
    if file.links[i - 1].place is :on(from)
        and file.links[i].place is :on(to)
        and next.get(from) is some(mapped) {
      one_handover(files, file, i, from, to, from, mapped)
    }
  }
}

// A file's sections are as far apart in the plan as they are in the file.
proof fn turns_follow(file: Chain, mounts: [Mount], a: Int, a_turn: Int, b: Int, b_turn: Int) {
  require is_unbroken_run(file, mounts), mounts.all_distinct(mount => mount.serial)
  require 0 <= a <= b < file.links.size, 0 <= a_turn < mounts.size, 0 <= b_turn < mounts.size
  require file.links[a].place == :on(mounts[a_turn].serial)
  require file.links[b].place == :on(mounts[b_turn].serial)
  decreases b - a
  claim b_turn - a_turn == b - a

  if a < b { turns_follow(file, mounts, a, a_turn, b - 1, b_turn - 1) }
}

// A file fills every tape between two of its own.
proof fn fills_tapes_between(
  mounts: [Mount],
  files: [Chain],
  file: Chain,
  a: Int,
  a_turn: Int,
  b: Int,
  b_turn: Int,
  turn: Int,
) {
  require can_be_planned(files), is_plan_for(mounts, files), files.has(file)
  require 0 <= a < file.links.size, 0 <= b < file.links.size
  require 0 <= a_turn < turn < b_turn < mounts.size
  require file.links[a].place == :on(mounts[a_turn].serial)
  require file.links[b].place == :on(mounts[b_turn].serial)
  decreases turn - a_turn
  claim every link in mounts[turn].reads { link.section.version == file.version }

  // The earlier tape has the earlier section, so the section after it isn't the file's last.
  if a <= b {
    turns_follow(file, mounts, a, a_turn, b, b_turn)
  } else {
    turns_follow(file, mounts, b, b_turn, a, a_turn)
  }

  if a_turn + 1 < turn {
    fills_tapes_between(mounts, files, file, a + 1, a_turn + 1, b, b_turn, turn)
  } else {
    prove every other in files {
      every j in 0..other.links.size {
        if other.links[j].place == :on(mounts[turn].serial) { other == file }
      }
    } by {
      links_on_one_tape(files, file, a + 1, other, j)
    }
  }
}

// Once a tape has a section of a file that's beyond the limit, no later tape has any other kind.
proof fn rest_is_beyond(mounts: [Mount], files: [Chain], max_tapes: Int, first: Int, turn: Int) {
  require can_be_planned(files), is_plan_for(mounts, files), 0 <= first < turn < mounts.size
  require is_beyond(mounts[first].reads[0].section.version, mounts, max_tapes)
  claim every link in mounts[turn].reads { is_beyond(link.section.version, mounts, max_tapes) }

  early = mounts[first].reads[0]
  if turn < max_tapes
      and files.first_where(each => each.links.has(early)) is some(file)
      and file.links.find(early) is some(a) {
    prove every last in max_tapes..mounts.size {
      every b in 0..file.links.size {
        if file.links[b].place == :on(mounts[last].serial) {
          every link in mounts[turn].reads { link.section.version == file.version }
        }
      }
    } by {
      fills_tapes_between(mounts, files, file, a, first, b, last, turn)
    }
  }
}

// What's left of a plan is a plan for the files that are wholly within the limit.
pub proof fn cut_is_a_plan(
  after: [Mount],
  before: [Mount],
  kept: [Chain],
  files: [Chain],
  max_tapes: Int,
) {
  require can_be_planned(files), is_plan_for(before, files), is_cut_of(after, before, max_tapes)
  require every file: Chain {
    kept.has(file) == (files.has(file) and not is_beyond(file.version, before, max_tapes))
  }

  claim can_be_planned(kept)
  claim is_plan_for(after, kept)

  prove every turn in after.size..before.size {
    every link in before[turn].reads { is_beyond(link.section.version, before, max_tapes) }
  } by {
    if after.size < turn { rest_is_beyond(before, files, max_tapes, after.size, turn) }
  }
}
