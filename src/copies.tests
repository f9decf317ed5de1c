// Compares what the inventory says of a file's copies with a slow model of the rules in README.md
// and NOTES.md.
import csv
import ./inventory_report
import ./register { State }
import ./samples { Sample, read_inventory, tape }

// Most copies have no flaw, so that many files are whole.
type Flaw = no_header | no_trailer | counted_header | odd_header | odd_count | odd_ending | disputed
type Chance = Int where 0 <= it <= 3

data DrawnCopy { state: State, flaw: Flaw, flaw_chance: Chance, outsider_chance: Chance }
type DrawnCopies = List<DrawnCopy> where it.size <= 3
type DrawnFile = List<DrawnCopies> where 1 <= it.size <= 3

// One section on a tape of its own. A label that's none was lost.
data Reel {
  serial: Text,
  family: Text,
  state: State,
  number: Int,
  header: Int?,
  trailer: (Text, Int)?,
  is_disputed: Bool,
}

// Serials go down, so that the order of the dump is no guide.
fn reels_of(file: DrawnFile) -> List<Reel> {
  var reels = List<Reel>()
  for at, copies in file {
    for drawn in copies {
      flaw = if drawn.flaw_chance == 1 { some(drawn.flaw) } else { none }
      kind = if (at == file.size - 1) != (flaw == :odd_ending) { "EOF1" } else { "EOV1" }
      reels.push(Reel {
        serial: "T{99 - reels.size}",
        family: if drawn.outsider_chance == 1 { "OTHER" } else { "MAIN" },
        state: drawn.state,
        number: at + 1,
        header: match flaw {
          some(:no_header) => none
          some(:counted_header) => 5
          some(:odd_header) => 6
          else => 0
        },
        trailer: match flaw {
          some(:no_trailer) => none
          some(:odd_count) => (kind, 6)
          else => (kind, 5)
        },
        is_disputed: flaw == :disputed,
      })
    }
  }

  reels
}

fn Reel.dump(self) -> Text {
  header = @header.map(blocks => Sample {}.record("HDR1", @number, blocks)) else ""
  trailer = @trailer.map(((kind, blocks)) => Sample {}.record(kind, @number, blocks)) else ""
  tape(@serial, header + trailer) + if @is_disputed { tape(@serial, "") } else { "" }
}

fn Reel.counts(self) -> List<Int> {
  var counts = List<Int>()
  if @header is some(blocks) and blocks != 0 { counts.push(blocks) }
  if @trailer is some((_, blocks)) { counts.push(blocks) }
  counts
}

fn Reel.is_sound(self) -> Bool {
  @header is not none and @trailer is not none and Set.of(@counts()).size == 1 and not @is_disputed
}

data Listed { status: Text, tapes: Text, unavailable_because: List<Text> }

fn model(reels: [Reel]) -> Listed {
  highest = reels.map(reel => reel.number).max() else panic("there's a reel")
  var is_whole = true, shown = List<Reel>(), spares = List<Text>(), reasons = List<Text>()
  for number in 1..=highest {
    copies = reels.filter(reel => reel.number == number).sorted_by(reel => reel.serial)
    sound = copies.filter(reel => reel.is_sound())
    usable = sound.filter(reel => reel.state == :ok)
    kinds = Set.of(copies.filter_map(reel => reel.trailer?.0)).keys()
    is_one_family = Set.of(copies.map(reel => reel.family)).size == 1
    counts_once = (is_one_family or (highest == 1 and kinds == ["EOF1"]))
      and sound.size > 0
      and kinds.size == 1
      and Set.of(copies.flat_map(reel => reel.counts())).size == 1
    if not counts_once or (kinds[0] == "EOF1") != (number == highest) { is_whole = false }

    if not counts_once {
      shown.extend(copies)
    } else if usable.is_empty() {
      shown.push(sound[0])
      states = sound.map(reel => "{reel.serial} is {reel.state.name}")
      reasons.push("section {number} has no usable tape: {states.join(", ")}")
    } else {
      shown.push(usable[0])
      spares.extend(usable[1..].map(reel => reel.serial))
    }
  }

  var tapes = shown.map(reel => "{reel.number}:{reel.serial}").join(" ")
  if spares.size > 0 { tapes.add(" (also on {spares.join(" ")})") }
  if not is_whole {
    return Listed { status: "broken", tapes, unavailable_because: [] }
  }

  status = if reasons.is_empty() { "complete" } else { "unavailable" }
  Listed { status, tapes, unavailable_because: reasons }
}

test "a file's status, tapes and reasons are those of a slow model" (file: DrawnFile) {
  reels = reels_of(file)
  if reels.is_empty() { return }

  dump = reels.map(reel => reel.dump()).join("")
  rows = reels.map(reel => "{reel.serial},{reel.state.name},{reel.family}").join("\n")
  entries = read_inventory(dump, [], register_rows: [rows])
  sheet = inventory_report.as_csv(entries)
  var reader = csv.named_reader(sheet, ',')
  cells = reader.read_all()[0]
  reasons = inventory_report.reasons(entries[0]).filter(reason => reason.contains("usable"))
  expect entries.size == 1
  expect Listed { status: cells[0], tapes: cells[9], unavailable_because: reasons } == model(reels)
}
