// Puts the dumps together. A tape may have been dumped more than once, and may have been written
// over in between.
import ./dump { Section, Tape, is_paired, precedes }

pub type Place =
  | on(serial: Text)
  | disputed(serial: Text)  // Some dumps of that tape have the section, and some don't.
  | unknown

pub data Placed { section: Section, place: Place }

pub fn Place.serial(self) -> Str? {
  match self {
    :on(serial) | :disputed(serial) => serial
    :unknown => none
  }
}

// The tape was dumped, and every dump of it has the section.
pub spec fn is_held(section: Section, serial: Str, tapes: [Tape]) -> Bool {
  (any tape in tapes { tape.serial == serial }) and every tape in tapes {
    if tape.serial == serial { tape.sections.has(section) }
  }
}

// Where the section at position `at` in one of the dumps is. It's on the tape if every dump of that
// tape is the same up to there.
pub spec fn place_of(tape: Tape, at: Int, tapes: [Tape]) -> Place {
  serial = tape.serial else return :unknown
  is_agreed = every other in tapes {
    if other.serial == serial { start_alike(tape.sections, other.sections, at + 1) }
  }

  if is_agreed { :on(serial) } else { :disputed(serial) }
}

spec fn start_alike(a: [Section], b: [Section], size: Int) -> Bool {
  size <= a.size and size <= b.size and every i in 0..size { a[i] == b[i] }
}

// The list has every section of this dump, in its place.
pub spec fn lists_all(placed: [Placed], tape: Tape, tapes: [Tape]) -> Bool {
  every at, section in tape.sections {
    placed.has(Placed { section, place: place_of(tape, at, tapes) })
  }
}

// Some dump has the section, and gives it this place.
pub spec fn is_dumped(placed: Placed, tapes: [Tape]) -> Bool {
  any tape in tapes {
    any at, section in tape.sections {
      placed.section == section and placed.place == place_of(tape, at, tapes)
    }
  }
}

pub proof fn is_on_a_tape_that_holds_it(placed: Placed, tapes: [Tape]) {
  require is_dumped(placed, tapes)
  claim if placed.place is :on(serial) { is_held(placed.section, serial, tapes) }
}

// If these are different sections on the same tape, one of them could be written after the other.
pub spec fn fit_together(a: Placed, b: Placed) -> Bool {
  if a.place is :on(_) and a.place == b.place and is_paired(a.section) and is_paired(b.section) {
    a == b or precedes(a.section, b.section) or precedes(b.section, a.section)
  }
}

// Both are in the same dump, and the reader keeps each dump in order.
pub proof fn dumped_sections_fit(a: Placed, b: Placed, tapes: [Tape]) {
  require is_dumped(a, tapes), is_dumped(b, tapes)
  claim fit_together(a, b)
}

// Returns every section in the dumps. One that all the dumps of a tape agree on is listed once.
pub fn place_sections(tapes: [Tape]) -> List<Placed> {
  // No section is lost or made up, and each has the place that the dumps give it.
  claim every tape in tapes { lists_all(result, tape, tapes) }
  claim every placed in result { is_dumped(placed, tapes) }

  // Nobody is sent to a tape for a section that some dump of that tape lacks.
  claim every placed in result {
    if placed.place is :on(serial) { is_held(placed.section, serial, tapes) }
  } by {
    is_on_a_tape_that_holds_it(placed, tapes)
  }

  var placed = List<Placed>()
  by_serial = tapes.group_by(tape => tape.serial)
  for serial, dumps in by_serial {
    invariant every tape in tapes { _rest.has(tape.serial) or lists_all(placed, tape, tapes) }

    prove every tape in tapes {
      if tape.serial == serial { dumps.has(tape) }
    }

    prove every tape in dumps { tapes.has(tape) and tape.serial == serial }
    found = if serial is some(known) { merge_dumps(known, dumps) } else { place_nowhere(dumps) }
    prove every tape in dumps {
      every at in 0..tape.sections.size { place_of(tape, at, tapes) == place_of(tape, at, dumps) }
    }

    prove every tape in dumps { lists_all(found, tape, tapes) }
    placed.append(found)
  }

  placed
}

fn place_nowhere(dumps: [Tape]) -> List<Placed> {
  proved require every tape in dumps { tape.serial is none }
  claim every tape in dumps { lists_all(result, tape, dumps) }
  claim every placed in result { is_dumped(placed, dumps) }

  var placed = List<Placed>()
  for tape in dumps { placed.append(place_all(tape.sections, :unknown)) }
  placed
}

// Writing on a tape destroys all that came after that point. Nothing says which dump is the latest,
// so only the sections before their first difference are sure to be there still.
fn merge_dumps(serial: Str, dumps: [Tape]) -> List<Placed> {
  proved require every tape in dumps { tape.serial == serial }
  claim every tape in dumps { lists_all(result, tape, dumps) }
  claim every placed in result { is_dumped(placed, dumps) }

  agreed = count_agreed(dumps)
  prove every tape in dumps {
    every at in 0..tape.sections.size {
      place_of(tape, at, dumps) == if at < agreed { :on(serial) } else { :disputed(serial) }
    }
  }

  place_all(dumps[0].sections[..agreed], :on(serial))
    + place_all(sections_from(agreed, dumps), :disputed(serial))
}

// Returns how many sections all the dumps begin with in common.
fn count_agreed(dumps: [Tape]) -> Size {
  require dumps.size > 0
  claim every tape in dumps { start_alike(dumps[0].sections, tape.sections, result) }
  claim any tape in dumps {
    not start_alike(dumps[0].sections, tape.sections, result + 1)
  }

  first = dumps[0].sections
  var agreed = first.size
  for tape in dumps { agreed = min(agreed, common_start(first, tape.sections)) }
  agreed
}

// Returns how many sections the two lists begin with in common.
fn common_start(a: [Section], b: [Section]) -> Size {
  claim start_alike(a, b, result) and not start_alike(a, b, result + 1)

  var size = 0
  while size < a.size and size < b.size and a[size] == b[size] { size += 1 }
  size
}

// Returns each section that some dump has at position `start` or later, once.
fn sections_from(start: Size, dumps: [Tape]) -> List<Section> {
  claim every tape in dumps {
    every at in start..tape.sections.size { result.has(tape.sections[at]) }
  }

  claim every section in result {
    any tape in dumps {
      any at in start..tape.sections.size { tape.sections[at] == section }
    }
  }

  var sections = Set<Section>()
  for tape in dumps { sections.extend(tape.sections[start..]) }
  sections.keys()
}

fn place_all(sections: [Section], place: Place) -> List<Placed> {
  sections.map(section => Placed { section, place })
}
