// Puts the dumps together. A tape may have been dumped more than once, and may have been written
// over in between.
import ./dump { Section, Tape }

pub type Place =
  | on(serial: Text)
  | disputed(serial: Text)  // Some dumps of that tape have the section, and some don't.
  | unknown

pub data Placed { section: Section, place: Place }

pub fn Place.serial(self) -> Str? {
  match self {
    :on(serial) | :disputed(serial) => serial
    :unknown => none
  }
}

// Returns every section in the dumps. One that all the dumps of a tape agree on is listed once.
pub fn place_sections(tapes: [Tape]) -> List<Placed> {
  var placed = List<Placed>()
  for serial, dumps in tapes.group_by(tape => tape.serial) {
    if serial is some(known) {
      placed.append(merge_dumps(known, dumps))
    } else {
      for tape in dumps { placed.append(place_all(tape.sections, :unknown)) }
    }
  }

  placed
}

// Writing on a tape destroys all that came after that point. Nothing says which dump is the latest,
// so only the sections before their first difference are sure to be there still.
fn merge_dumps(serial: Str, dumps: [Tape]) -> List<Placed> {
  first = dumps[0].sections
  var agreed = first.size
  for tape in dumps { agreed = min(agreed, common_start(first, tape.sections)) }

  var disputed = Set<Section>()
  for tape in dumps { disputed.extend(tape.sections[agreed..]) }

  place_all(first[..agreed], :on(serial)) + place_all(disputed.keys(), :disputed(serial))
}

// Returns how many sections the two lists begin with in common.
fn common_start(a: [Section], b: [Section]) -> Size {
  var size = 0
  while size < a.size and size < b.size and a[size] == b[size] { size += 1 }
  size
}

fn place_all(sections: [Section], place: Place) -> List<Placed> {
  sections.map(section => Placed { section, place })
}
