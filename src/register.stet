// What the laboratory knows of its tapes and the labels can't show: which can't be read any more,
// and which are copies of others.
import ./dump { Tape }

// A warning names at most this many serials.
const max_serials_shown = 10

pub type State = ok | lost | unreadable

// `copy_of` is the tape that this one was copied from.
pub data Row { serial: Text, state: State, copy_of: Text? }

// This tape is a copy of itself, directly or through others.
pub data CopyLoop { serial: Text }

pub type Register {
  serials: Set<Text>,  // Those in either column, in the register's order.
  states: Map<Text, State>,
  origins: Map<Text, Text>,  // For each copy, the tape in its family that isn't a copy.
}

pub fn Register.empty() -> Register { Register { serials: Set(), states: Map(), origins: Map() } }

// The tape has the state in its row, and the family of the tape that it was copied from, if any.
spec fn Register.follows(self, row: Row) -> Bool {
  @state(row.serial) == row.state
    and @family(row.serial)
      == if row.copy_of is some(original) { @family(original) } else { row.serial }
}

// Each serial has to have one row at most. Fails if the copies form a loop.
pub fn Register.of(rows: [Row]) -> Register {
  claim if succeeds and rows.all_distinct(row => row.serial) {
    every row in rows { result.follows(row) }
  }

  // A tape needs no row.
  claim if succeeds {
    every serial: Text {
      (any row in rows { row.serial == serial })
        or (result.state(serial) == :ok and result.family(serial) == serial)
    }
  }

  var serials = Set<Text>(), states = Map<Text, State>(), copied_from = Map<Text, Text>()
  for at, row in rows {
    invariant if rows.all_distinct(other => other.serial) {
      every i in 0..at {
        states.get(rows[i].serial) == rows[i].state
          and copied_from.get(rows[i].serial) == rows[i].copy_of
      }
    }

    invariant every serial, _ in states {
      any i in 0..at { rows[i].serial == serial }
    }

    invariant every serial, _ in copied_from { states.has(serial) }

    serials.add(row.serial)
    states[row.serial] = row.state
    if row.copy_of is some(original) {
      serials.add(original)
      copied_from[row.serial] = original
    }
  }

  Register { serials, states, origins: find_origins(copied_from) }
}

pub fn Register.state(self, serial: Str) -> State { @states.get(serial) else :ok }

pub fn Register.is_usable(self, serial: Str) -> Bool { @state(serial) == :ok }

// A family goes by the serial of the tape that all the others come from.
pub fn Register.family(self, serial: Str) -> Str {
  if @origins.get(serial) is some(origin) { origin } else { serial }
}

pub spec fn has_same_families(a: Register, b: Register) -> Bool {
  every serial: Text { a.family(serial) == b.family(serial) }
}

// All that has changed is that some tapes are marked lost or unreadable.
pub spec fn only_marks(before: Register, after: Register) -> Bool {
  has_same_families(before, after) and every serial: Text {
    if after.state(serial) == :ok { before.state(serial) == :ok }
  }
}

// A serial that no dump has may be misspelled, which would leave a lost tape in use.
pub fn Register.warning(self, tapes: [Tape]) -> Text? {
  dumped = Set.of(tapes.filter_map(tape => tape.serial))
  undumped = @serials.keys().filter(serial => not dumped.has(serial))
  if undumped.is_empty() { return none }

  shown = undumped.first_items(max_serials_shown)
  more = undumped.size - shown.size
  "the register names {undumped.size.with_noun("tape")} that no dump has: {shown.join(", ")}"
    + if more > 0 { " and {more.with_commas()} more" } else { "" }
}

spec fn are_origins(origins: Map<Text, Text>, copied_from: Map<Text, Text>) -> Bool {
  every serial, origin in origins {
    copied_from.get(serial) is some(original)
      and if copied_from.has(original) {
        origins.get(original) == origin
      } else {
        original == origin
      }
  }
}

// Each link is followed only once, since a family may be one long line of copies.
fn find_origins(copied_from: Map<Text, Text>) -> Map<Text, Text> {
  claim if succeeds { are_origins(result, copied_from) }
  claim if succeeds {
    every serial, _ in copied_from { result.has(serial) }
  }

  var origins = Map<Text, Text>()
  for start, _ in copied_from {
    invariant are_origins(origins, copied_from)
    invariant every copied, _ in copied_from { _rest.has(copied) or origins.has(copied) }

    var trail = Set<Text>(), serial = start
    while not origins.has(serial) and copied_from.get(serial) is some(original) {
      invariant serial == start or trail.has(start)
      invariant every copied in trail {
        not origins.has(copied)
          and copied_from.get(copied) is some(next)
          and (next == serial or trail.has(next))
      }

      if trail.has(serial) { fail CopyLoop { serial } }
      trail.add(serial)
      serial = original
    }

    origin = origins.get(serial) else serial
    spec before = origins
    for copied in trail { origins[copied] = origin }
    prove every copied in trail { origins.get(copied) == origin }
    prove every other: Text { trail.has(other) or origins.get(other) == before.get(other) }
  }

  origins
}
