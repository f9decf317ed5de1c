import ./samples { read_dump, read_register, tape, unused_tape }

test "the warning names the first ten serials that no dump has, once each, and counts the rest" {
  tapes = read_dump(tape("T1", "") + unused_tape("T2") + tape("", "")).tapes
  expect read_register(["T2,lost,T1"]).warning(tapes) is none

  rows: List<Str> = ["Z,,Y", "T1,,Y", "Y,,T2", "t1,,", "A,,B", "C,,D", "E,,F", "G,,"]
  first = "that no dump has: Z, Y, t1, A, B, C, D, E, F, G"
  expect read_register(rows).warning(tapes) == "the register names 10 tapes {first}"
  expect read_register(rows + ["H,,I"]).warning(tapes)
    == "the register names 12 tapes {first} and 2 more"
}

type Reel = Int where 0 <= it <= 6
data DrawnCopy { reel: Reel, original: Reel }

// The tapes that some links join to this one, in either direction.
fn joined_to(reel: Reel, copies: [DrawnCopy]) -> Set<Reel> {
  var joined = Set.of([reel])
  for _ in copies {
    for link in copies {
      if joined.has(link.reel) or joined.has(link.original) {
        joined.extend([link.reel, link.original])
      }
    }
  }

  joined
}

fn is_in_loop(reel: Reel, copies: [DrawnCopy]) -> Bool {
  var at = reel
  for _ in copies {
    at = copies.first_where(link => link.reel == at)?.original else return false
    if at == reel { return true }
  }

  false
}

test "tapes are a family just if links join them, and just loops are refused" (
  drawn: List<DrawnCopy>,
  avoids_loops: Bool,
) {
  var copies = List<DrawnCopy>()
  for link in drawn {
    if copies.any(earlier => earlier.reel == link.reel) { continue }
    if not (avoids_loops and is_in_loop(link.reel, copies + [link])) { copies.push(link) }
  }

  looping = copies.filter(link => is_in_loop(link.reel, copies)).map(link => "{link.reel}")
  rows = copies.map(link => Row { serial: "{link.reel}", state: :ok, copy_of: "{link.original}" })
  tapes = Register.of(rows) catch e {
    expect looping.has(e.serial)
    return
  }

  expect looping.is_empty()
  for a in 0..=6 {
    for b in 0..=6 {
      expect (tapes.family("{a}") == tapes.family("{b}")) == joined_to(a, copies).has(b)
    }
  }
}
