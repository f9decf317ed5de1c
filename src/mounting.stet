// Lists the tapes to mount to recover some files.
import ./chain { Chain }
import ./label { Version }
import ./runs { keeps_runs, never_merge, starts_run }
import ./shelf { Placed, fit_together }

part proofs/mounting

// A tape, and the sections to read from it, in the order in which they pass the head.
pub data Mount { serial: Text, reads: List<Placed> }

// How many tapes can be fetched at once.
pub type MaxTapes = Int where 1 <= it <= 999_999, "has to be a whole number from 1 to 999999"

// They're the same file or different versions, and could be on their tapes at the same time.
pub spec fn go_together(one: Chain, other: Chain) -> Bool {
  (one.version != other.version or one == other) and every a in one.links {
    every b in other.links { fit_together(a, b) }
  }
}

// This is what keeps runs of tapes from forking or looping.
pub spec fn can_be_planned(files: [Chain]) -> Bool {
  every file in files {
    file.problems.is_empty() and every other in files { go_together(file, other) }
  }
}

// The tape of each of the file's sections comes right after that of the section before.
pub spec fn is_unbroken_run(file: Chain, mounts: [Mount]) -> Bool {
  every i in 1..file.links.size {
    any turn in 1..mounts.size {
      file.links[i - 1].place == :on(mounts[turn - 1].serial)
        and file.links[i].place == :on(mounts[turn].serial)
    }
  }
}

pub spec fn is_in_tape_order(links: [Placed]) -> Bool {
  every j in 0..links.size {
    every i in 0..j {
      links[i] != links[j]
        and links[i].section.version.sequence <= links[j].section.version.sequence
    }
  }
}

pub spec fn is_plan_for(mounts: [Mount], files: [Chain]) -> Bool {
  has_each_tape_once = mounts.all_distinct(mount => mount.serial)
  reads_every_section = every file in files {
    every link in file.links {
      any mount in mounts { mount.reads.has(link) }
    }
  }

  reads_nothing_else = every mount in mounts {
    every link in mount.reads {
      any file in files { file.links.has(link) }
    }
  }

  // Every tape is needed, and holds what's to be read from it.
  has_the_right_tapes = every mount in mounts {
    mount.reads.size > 0 and every link in mount.reads { link.place == :on(mount.serial) }
  }

  // No tape has to be put aside or wound back, and no section is read twice.
  is_in_order = (every file in files { is_unbroken_run(file, mounts) })
    and every mount in mounts { is_in_tape_order(mount.reads) }

  has_each_tape_once
    and reads_every_section
    and reads_nothing_else
    and has_the_right_tapes
    and is_in_order
}

// Each chain has to be whole. The tapes of a file come one after another, in order of its sections.
pub fn plan(files: [Chain]) -> List<Mount> {
  require every file in files { file.problems.is_empty() }
  proved require can_be_planned(files)
  claim terminates
  claim never panics
  claim is_plan_for(result, files)

  by_tape = group_by_tape(needed_sections(files))
  next = next_tapes(files)
  serials = by_tape.keys()
  prove every serial: Text { serials.has(serial) == is_needed(serial, files) }
  proof runs_never_merge(files, next)
  order = runs.in_order(serials, next)
  proof runs_never_loop(files, next, order)
  mounts = order.map(serial => Mount {
    serial,
    reads: by_tape.get(serial) else panic("runs only has these tapes"),
  })

  prove mounts.size == order.size and every i in 0..order.size {
    mounts[i].serial == order[i] and by_tape.get(order[i]) == mounts[i].reads
  }

  prove every file in files { is_unbroken_run(file, mounts) } by {
    file_is_a_run(file, files, next, order, mounts)
  }

  mounts
}

// A section of this version is to be read from a tape that's beyond the limit.
pub spec fn is_beyond(version: Version, mounts: [Mount], max_tapes: Int) -> Bool {
  any turn, mount in mounts {
    turn >= max_tapes and any link in mount.reads { link.section.version == version }
  }
}

// The tape has just those of its reads whose files are wholly within the limit.
spec fn is_left_of(after: Mount, before: Mount, mounts: [Mount], max_tapes: Int) -> Bool {
  after.serial == before.serial and is_in_tape_order(after.reads) and every link: Placed {
    after.reads.has(link)
      == (before.reads.has(link) and not is_beyond(link.section.version, mounts, max_tapes))
  }
}

// Each tape keeps its turn. The plan ends at the limit, or at the first tape with nothing left.
pub spec fn is_cut_of(after: [Mount], before: [Mount], max_tapes: Int) -> Bool {
  after.size <= min(before.size, max_tapes)
    and (every turn, mount in after {
      mount.reads.size > 0 and is_left_of(mount, before[turn], before, max_tapes)
    })
    and if after.size < before.size {
      every link in before[after.size].reads { is_beyond(link.section.version, before, max_tapes) }
    }
}

// Stops a plan at the limit, and returns the versions that drop off it. Part of a file is no use,
// so one that runs past the limit drops off whole, with any tapes that were there only for it.
pub fn cut(edit mounts: List<Mount>, max_tapes: MaxTapes) -> Set<Version> {
  proved require every mount in mounts { mount.reads.size > 0 and is_in_tape_order(mount.reads) }
  claim is_cut_of(mounts, old mounts, max_tapes)
  claim every version: Version {
    result.has(version) == is_beyond(version, old mounts, max_tapes)
  }

  claim if (old mounts).size <= max_tapes { mounts == old mounts }

  if mounts.size <= max_tapes { return Set() }

  dropped = versions_beyond(mounts, max_tapes)
  mounts.truncate(max_tapes)
  for turn, edit mount in mounts {
    invariant every i in 0..mounts.size {
      if i < turn {
        is_left_of(mounts[i], (old mounts)[i], old mounts, max_tapes)
      } else {
        mounts[i] == (old mounts)[i]
      }
    }

    mount.reads.retain(link => not dropped.has(link.section.version))
  }

  mounts.truncate(mounts.find_where(mount => mount.reads.is_empty()) else max_tapes)
  dropped
}

fn versions_beyond(mounts: [Mount], max_tapes: MaxTapes) -> Set<Version> {
  claim every version: Version { result.has(version) == is_beyond(version, mounts, max_tapes) }

  var versions = Set<Version>()
  for turn in max_tapes..mounts.size {
    versions.extend(mounts[turn].reads.map(link => link.section.version))
  }

  versions
}

// Returns the files' sections, each once, in the order in which they'd pass the head.
fn needed_sections(files: [Chain]) -> List<Placed> {
  claim every file in files {
    every link in file.links { result.has(link) }
  }

  claim every link in result {
    any file in files { file.links.has(link) }
  }

  claim is_in_tape_order(result)

  var needed = Set<Placed>()
  for file in files { needed.extend(file.links) }
  needed.keys().sorted_by(link => link.section.version.sequence)
}

fn group_by_tape(links: [Placed]) -> Map<Text, List<Placed>> {
  claim every link in links {
    link.place is :on(serial) and result.get(serial) is some(reads) and reads.has(link)
  }

  claim every serial, reads in result {
    reads.size > 0 and every link in reads { links.has(link) and link.place == :on(serial) }
  }

  claim if is_in_tape_order(links) {
    every _, reads in result { is_in_tape_order(reads) }
  }

  links.group_by(serial_of)
}

fn serial_of(link: Placed) -> Text {
  :on(serial) = link.place else panic("a whole chain's tapes are known")
  serial
}

// Returns the tape on which each tape's last file continues, if it's one of these files.
fn next_tapes(files: [Chain]) -> Map<Text, Text> {
  claim is_next_map(result, files)

  var next = Map<Text, Text>()
  for at, file in files {
    invariant every from, to in next { is_handover(from, to, files) }
    invariant every f in 0..at { has_all_but_last(next, files[f], files[f].links.size) }

    for i in 1..file.links.size {
      invariant every from, to in next { is_handover(from, to, files) }
      invariant every f in 0..at { has_all_but_last(next, files[f], files[f].links.size) }
      invariant has_all_but_last(next, file, i)

      next[serial_of(file.links[i - 1])] = serial_of(file.links[i])
    }
  }

  next
}
