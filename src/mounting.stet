// Lists the tapes to mount to recover some files.
import ./chain { Chain }
import ./shelf { Placed }

// A tape, and the sections to read from it, in the order in which they pass the head.
pub data Mount { serial: Text, reads: List<Placed> }

// Each chain has to be whole. The tapes of a file come one after another, in order of its sections.
pub fn plan(files: [Chain]) -> List<Mount> {
  require every file in files { file.problems.is_empty() }

  // Each tape appears once.
  claim result.all_distinct(mount => mount.serial)

  // Every section of every file is read, and nothing else is.
  claim every file in files {
    every link in file.links {
      any mount in result { mount.reads.has(link) }
    }
  }

  claim every mount in result {
    every link in mount.reads {
      any file in files { file.links.has(link) }
    }
  }

  // Every tape is needed, and holds what's to be read from it.
  claim every mount in result {
    mount.reads.size > 0 and every link in mount.reads { link.place == :on(mount.serial) }
  }

  var mounts = group_by_tape(needed_sections(files))
  turns = choose_turns(files, mounts)
  mounts.sort_by(mount => turns.get(mount.serial) else panic("every tape has a turn"))
  mounts
}

// A file that was asked for twice is read once.
fn needed_sections(files: [Chain]) -> List<Placed> {
  claim every file in files {
    every link in file.links { result.has(link) }
  }

  claim every link in result {
    any file in files { file.links.has(link) }
  }

  var needed = Set<Placed>()
  for file in files { needed.extend(file.links) }
  needed.keys().sorted_by(link => link.section.version.sequence)
}

fn group_by_tape(links: [Placed]) -> List<Mount> {
  claim result.all_distinct(mount => mount.serial)
  claim every link in links {
    any mount in result { mount.reads.has(link) }
  }

  claim every mount in result {
    mount.reads.size > 0
      and every link in mount.reads { links.has(link) and link.place == :on(mount.serial) }
  }

  links.group_by(serial_of).map((serial, reads) => Mount { serial, reads })
}

fn serial_of(link: Placed) -> Text {
  :on(serial) = link.place else panic("a whole chain's tapes are known")
  serial
}

// Numbers the tapes in order of their serials, except that a tape that continues a file comes right
// after the tape before it. Only a tape's first section can continue a file, only its last can be
// continued, and sequence numbers go up (dump.can_follow), so these runs never fork or loop.
fn choose_turns(files: [Chain], mounts: [Mount]) -> Map<Text, Int> {
  var next = Map<Text, Text>()
  for file in files {
    for i in 1..file.links.size {
      next[serial_of(file.links[i - 1])] = serial_of(file.links[i])
    }
  }

  continuations = Set.of(next.values())
  starts = mounts.map(mount => mount.serial).filter(serial => not continuations.has(serial))
  var turns = Map<Text, Int>()
  for start in starts.sorted() {
    var serial = start
    loop {
      turns[serial] = turns.size
      serial = next.get(serial) else break
    }
  }

  turns
}
