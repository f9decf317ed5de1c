// What the laboratory knows of its tapes and the labels can't show: which can't be read any more,
// and which are copies of others.
import ./dump { Tape }

// A warning names at most this many serials.
const max_serials_shown = 10

pub type State = ok | lost | unreadable

// `copy_of` is the tape that this one was copied from.
pub data Row { serial: Text, state: State, copy_of: Text? }

// This tape is a copy of itself, directly or through others.
pub data CopyLoop { serial: Text }

pub type Register {
  serials: Set<Text>,  // Those in either column, in the register's order.
  states: Map<Text, State>,
  origins: Map<Text, Text>,  // For each copy, the tape in its family that isn't a copy.
}

pub fn Register.empty() -> Register { Register { serials: Set(), states: Map(), origins: Map() } }

// Each serial has to have one row at most.
pub fn Register.of(rows: [Row]) -> Register {
  var serials = Set<Text>(), states = Map<Text, State>(), copied_from = Map<Text, Text>()
  for row in rows {
    serials.add(row.serial)
    states[row.serial] = row.state
    if row.copy_of is some(original) {
      serials.add(original)
      copied_from[row.serial] = original
    }
  }

  Register { serials, states, origins: find_origins(copied_from) }
}

pub fn Register.state(self, serial: Str) -> State { @states.get(serial) else :ok }

pub fn Register.is_usable(self, serial: Str) -> Bool { @state(serial) == :ok }

// A family goes by the serial of the tape that all the others come from.
pub fn Register.family(self, serial: Str) -> Str {
  if @origins.get(serial) is some(origin) { origin } else { serial }
}

// A serial that no dump has may be misspelled, which would leave a lost tape in use.
pub fn Register.warning(self, tapes: [Tape]) -> Text? {
  dumped = Set.of(tapes.filter_map(tape => tape.serial))
  undumped = @serials.keys().filter(serial => not dumped.has(serial))
  if undumped.is_empty() { return none }

  shown = undumped.first_items(max_serials_shown)
  more = undumped.size - shown.size
  "the register names {undumped.size.with_noun("tape")} that no dump has: {shown.join(", ")}"
    + if more > 0 { " and {more.with_commas()} more" } else { "" }
}

// Each link is followed only once, since a family may be one long line of copies.
fn find_origins(copied_from: Map<Text, Text>) -> Map<Text, Text> {
  var origins = Map<Text, Text>()
  for start, _ in copied_from {
    var trail = Set<Text>(), serial = start
    while not origins.has(serial) and copied_from.get(serial) is some(original) {
      if trail.has(serial) { fail CopyLoop { serial } }
      trail.add(serial)
      serial = original
    }

    origin = origins.get(serial) else serial
    for copied in trail { origins[copied] = origin }
  }

  origins
}
