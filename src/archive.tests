// Plays out a laboratory's history of writing tapes, and checks what the program makes of their
// labels against what really happened.
import ./inventory { Entry }
import ./mounting_report
import ./pattern { Pattern }
import ./recovery { Recovery }
import ./register { State }
import ./samples { Sample, read_dump, read_inventory, read_register, unused_tape }
import ./selection
import ./sheets { Request }

// There are few names and days, so that files are often rewritten, even on the same day.
type Name = run | calib
type Day = Int where 1 <= it <= 3
type SectionBlocks = List<u8> where 1 <= it.size <= 3
type Cataloged = rightly | wrongly | not_at_all

data Writing {
  name: Name,
  day: Day,
  sections: SectionBlocks,
  starts_a_set: Bool,  // Otherwise it's added to the last tape.
  cataloged: Cataloged,
}

type History = List<Writing> where it.size <= 6

data Reel { serial: Text, lines: List<Text> }
data Written { writing: Writing, sample: Sample, serials: List<Text> }
data Archive { reels: List<Reel> = [], files: List<Written> = [], catalog: List<Text> = [] }

// Serials go down, so that their order is no guide to the order of a file's sections.
fn Archive.load_reel(edit self) {
  serial = "T{99 - @reels.size}"
  @reels.push(Reel { serial, lines: ["VOL1{serial}\n"] })
}

fn play(history: [Writing]) -> Archive {
  var archive = Archive {}, set = "", sequence = 0
  for index, writing in history {
    if index == 0 or writing.starts_a_set {
      archive.load_reel()
      set = "S{index}"
      sequence = 0
    }

    sequence += 1
    sample = Sample { name: writing.name.name, set, sequence, date: " 8700{writing.day}" }
    var serials = List<Text>()
    for at, blocks in writing.sections {
      if at > 0 { archive.load_reel() }
      edit reel = archive.reels[archive.reels.size - 1]
      kind = if at == writing.sections.size - 1 { "EOF1" } else { "EOV1" }
      reel.lines.extend([sample.record("HDR1", at + 1, 0), sample.record(kind, at + 1, blocks)])
      serials.push(reel.serial)
    }

    archive.files.push(Written { writing, sample, serials })
    if writing.cataloged != :not_at_all {
      total = writing.sections.sum(blocks => Int(blocks))
      listed = if writing.cataloged == :rightly { total } else { total + 1000 }
      archive.catalog.push("{sample.name},1987-01-0{writing.day},{listed},{set},{sequence}")
    }
  }

  archive
}

const columns = "name,date,blocks,set,sequence"

fn Archive.take_inventory(self, lines: [Text]) -> List<Entry> {
  read_inventory(lines.join(""), @catalog.map(row => row[..]), columns)
}

fn Written.request(self) -> Pattern {
  Pattern { name: @sample.name, set: @sample.set, sequence: @sample.sequence }
}

fn Archive.request_for_each_file(self) -> List<Request> {
  @files.map(file => Request { file: file.request() })
}

fn recover_from(
  lines: [Text],
  requests: [Request],
  catalog: [Text],
  register_rows: [Text] = [],
) -> Recovery {
  Recovery.of(
    requests,
    read_dump(lines.join("")).tapes,
    sheets.read_catalog("{columns}\n{catalog.join("\n")}"),
    read_register([register_rows.join("\n")]),
  )
}

// A row of the printed list, as the person who mounts the tapes would read it.
data PrintedRead { turn: Int, serial: Text, set: Text, sequence: Text, blocks: Int? }

// Returns the tapes that a printed list names, and its rows.
fn read_list(text: Str) -> (List<Text>, List<PrintedRead>) {
  var serials = List<Text>(), reads = List<PrintedRead>()
  lines = text.lines()
  for at in 1..lines.size - 2 {
    words = lines[at].words().list()
    if words.size == 12 {
      serials.push(words[1])
      expect words[0] == "{serials.size}"
    }

    [sequence, _, _, _, _, set, _, "of", _, blocks] = words.last_items(10) else panic("not a row")
    serial = serials[serials.size - 1]
    reads.push(PrintedRead { turn: serials.size, serial, set, sequence, blocks: blocks.to_int() })
  }

  (serials, reads)
}

// Asks for every file, and returns those that are recovered. The list has to name each tape once,
// and read each of those files from the tapes that it was written on, one after another.
fn check_recovery(archive: Archive, lines: [Text]) -> List<Written> {
  planned = recover_from(lines, archive.request_for_each_file(), archive.catalog)
  (serials, printed) = read_list(mounting_report.as_text(planned))

  var recovered = List<Written>()
  for index, file in archive.files {
    reads = printed.filter(read => {
      read.set == file.sample.set and read.sequence == "{file.sample.sequence}"
    })

    if planned.answers[index] is not :recover(_) {
      expect reads.is_empty()
      continue
    }

    recovered.push(file)
    expect reads.size == file.serials.size
    for at, read in reads {
      expect read.serial == file.serials[at] and read.blocks == Int(file.writing.sections[at])
      expect read.turn == reads[0].turn + at
    }
  }

  needed = Set.of(recovered.flat_map(file => file.serials)).keys()
  expect serials.sorted() == needed.sorted()
  recovered
}

test "a file is recovered just when all its tapes survive and the catalog agrees" (
  history: History,
  losses: List<u8>,
  is_reversed: Bool,
  is_dumped_twice: Bool,
) {
  archive = play(history)
  lost = losses.first_items(2).map(loss => "T{99 - loss % 8}")
  var reels = archive.reels.filter(reel => not lost.has(reel.serial))
  if is_reversed { reels.reverse() }
  if is_dumped_twice { reels = reels + reels }

  lines = reels.flat_map(reel => reel.lines)
  entries = archive.take_inventory(lines)
  is_good = archive.files.filter(file => {
    file.writing.cataloged != :wrongly and not file.serials.any(serial => lost.has(serial))
  })

  expect check_recovery(archive, lines) == is_good
  expect entries.count(entry => entry.status() == :complete) == is_good.size

  // Any file that left a trace is in the inventory, and a bare name gets the last day's only one.
  known = archive.files.filter(file => {
    file.writing.cataloged != :not_at_all or file.serials.any(serial => not lost.has(serial))
  })

  expect entries.size == known.size
  for name in Name.all {
    named = known.filter(file => file.writing.name == name)
    last = named.filter(file => named.all(other => other.writing.day <= file.writing.day))
    answer = selection.answer_all([Request { file: Pattern { name: name.name } }], entries)[0]
    if last is [only] and is_good.has(only) {
      expect answer is :recover(finding)
        and finding.file.name == only.sample.name
        and finding.file.set == only.sample.set
        and finding.file.sequence == only.sample.sequence
    } else {
      expect answer is not :recover(_)
    }
  }
}

// Some lines in a row.
type StretchLength = Int where 1 <= it <= 6
data Stretch { start: u8, length: StretchLength }

fn Stretch.ends(self, lines: [Text]) -> (Int, Int) {
  start = Int(@start) % lines.size
  (start, min(start + @length, lines.size))
}

type Garbling = noise | cut_short

test "damage never sends anyone to the wrong tape" (
  history: History,
  garbled: List<(Stretch, Garbling)>,
  dropped_line: u8?,
  is_reversed: Bool,
  has_unused_tapes: Bool,
) {
  archive = play(history)
  reels = if is_reversed { archive.reels.reversed() } else { archive.reels }
  var lines = List<Text>()
  for reel in reels {
    if has_unused_tapes {
      lines.append(unused_tape("U{lines.size}").lines().map(x => "{x}\n"))
    }

    lines.extend(reel.lines)
  }

  if lines.is_empty() { return }

  for (stretch, garbling) in garbled.first_items(2) {
    (start, end) = stretch.ends(lines)
    for edit line in lines[start..end] {
      line = if garbling == :cut_short { "{line[..4]}\n" } else { "noise\n" }
    }
  }

  if dropped_line is some(at) { _ = lines.remove(Int(at) % lines.size) }
  _ = check_recovery(archive, lines)
}

test "lost line breaks never send anyone to the wrong tape" (
  history: History,
  stretches: List<Stretch>,
) {
  archive = play(history)
  var lines = archive.reels.flat_map(reel => reel.lines)
  if lines.is_empty() { return }

  for stretch in stretches.first_items(2) {
    (start, end) = stretch.ends(lines)
    for edit line in lines[start..end] { line = line.trim_end().pad_end(80) }
  }

  _ = check_recovery(archive, lines)
}

// Lines can also go without any sign of damage, a limit that README.md gives.
test "lost lines that show as damage never put two sets on one tape" (
  history: History,
  stretch: Stretch,
) {
  var lines = play(history).reels.flat_map(reel => reel.lines)
  if lines.is_empty() { return }

  (start, end) = stretch.ends(lines)
  lines.remove_range(start, end)
  found = read_dump(lines.join(""))
  if found.damage.is_empty() { return }

  for known in found.tapes.filter(each_tape => each_tape.serial is not none) {
    expect Set.of(known.sections.map(section => section.version.set)).size <= 1
  }
}

// What became of a reel: its state, and that of each copy. Each copy was made from the one before.
type States = List<State> where 1 <= it.size <= 3
type Fates = List<States> where it.size > 0

data Shelved { serial: Text, original: Text, copy_of: Text, state: State, lines: List<Text> }

// One copy's serial is lower than its original's, and the other's is higher.
fn Archive.shelve(self, fates: Fates) -> List<Shelved> {
  var shelved = List<Shelved>()
  for at, reel in @reels {
    var copy_of = ""
    for generation, state in fates[at % fates.size] {
      serial = "{["T", "A", "Z"][generation]}{reel.serial[1..]}"
      lines = ["VOL1{serial}\n"] + reel.lines[1..]
      shelved.push(Shelved { serial, original: reel.serial, copy_of, state, lines })
      copy_of = serial
    }
  }

  shelved
}

fn recover_from_shelf(shelved: [Shelved], requests: [Request], catalog: [Text]) -> Recovery {
  register_rows = shelved.map(reel => "{reel.serial},{reel.state.name},{reel.copy_of}")
  recover_from(shelved.flat_map(reel => reel.lines), requests, catalog, register_rows)
}

test "a file is read from the lowest usable copy of each of its reels, if each has one" (
  history: History,
  fates: Fates,
) {
  archive = play(history)
  shelved = archive.shelve(fates)
  planned = recover_from_shelf(shelved, archive.request_for_each_file(), archive.catalog)
  (serials, printed) = read_list(mounting_report.as_text(planned))
  expect Set.of(serials).size == serials.size

  usable = shelved.filter(reel => reel.state == :ok)
  for file in archive.files {
    reads = printed.filter(read => {
      read.set == file.sample.set and read.sequence == "{file.sample.sequence}"
    })

    lowest = file.serials.filter_map(serial => {
      usable.filter(reel => reel.original == serial).map(reel => reel.serial).min()
    })

    is_good = file.writing.cataloged != :wrongly and lowest.size == file.serials.size
    expect reads.map(read => read.serial) == if is_good { lowest } else { [] }
    for at, read in reads { expect read.turn == reads[0].turn + at }
  }
}

test "marking a tape gets the same version or a refusal, and never mounts that tape" (
  history: History,
  fates: Fates,
  undumped: u8?,
  rows_are_vague: Bool,
) {
  archive = play(history)
  var shelved = archive.shelve(fates)
  if undumped is some(at) and shelved.size > 0 { shelved[Int(at) % shelved.size].lines.clear() }

  // Without its set and sequence, a row can match several versions.
  catalog = archive.catalog.map(row => {
    if rows_are_vague { "{row.split(',').list()[..3].join(",")},," } else { row }
  })

  requests = archive.request_for_each_file()
    + Name.all.map(name => Request { file: Pattern { name: name.name } })
  before = recover_from_shelf(shelved, requests, catalog)
  for at, reel in shelved {
    if reel.state != :ok { continue }

    var marked = copy shelved
    marked[at].state = if at % 2 == 0 { :lost } else { :unreadable }
    after = recover_from_shelf(marked, requests, catalog)
    for mount in after.mounts {
      expect marked.any(known => known.serial == mount.serial and known.state == :ok)
    }

    for index, answer in after.answers {
      if answer is :recover(finding) {
        expect before.answers[index] is :recover(earlier) and earlier.file == finding.file
      }
    }
  }
}

// The slow model reads the printed list that has no limit, and strikes out each file that has a
// row beyond it.
test "a limit leaves the rows of the files that are wholly within it, and puts off the rest" (
  history: History,
  fates: Fates,
  picks: List<u8>,
) {
  archive = play(history)
  if archive.files.is_empty() { return }

  // A file may be asked for several times, or not at all.
  wanted = picks.first_items(8).map(pick => archive.files[Int(pick) % archive.files.size])
  requests = wanted.map(file => Request { file: file.request() })
  whole = recover_from_shelf(archive.shelve(fates), requests, archive.catalog)
  (all_serials, all_reads) = read_list(mounting_report.as_text(whole))

  for max_tapes in 1..=all_serials.size + 1 {
    var limited = copy whole
    limited.stop_at(max_tapes)
    (serials, reads) = read_list(mounting_report.as_text(limited))

    beyond = all_reads.filter(read => read.turn > max_tapes).map(read => (read.set, read.sequence))
    expect reads == all_reads.filter(read => not beyond.has((read.set, read.sequence)))
    expect serials.size <= max_tapes and serials == all_serials[..serials.size]
    for index, file in wanted {
      is_beyond = beyond.has((file.sample.set, "{file.sample.sequence}"))
      expect limited.answers[index]
        == if is_beyond { :put_off(max_tapes) } else { whole.answers[index] }
    }

    met = limited.answers.count(answer => answer is :recover(_))
    expect mounting_report.as_text(limited).contains("for {met} of {requests.size} request")
  }
}

test "asking for a file again changes neither the tapes to mount nor their rows" (
  history: History,
  fates: Fates,
  picks: List<(u8, Bool)>,
) {
  archive = play(history)
  if archive.files.is_empty() { return }

  // A file is asked for with or without its generation, so repeats needn't be worded alike.
  var requests = List<Request>(), wanted = List<Pattern>()
  for (pick, gives_generation) in picks.first_items(12) {
    file = archive.files[Int(pick) % archive.files.size].request()
    wanted.push_unique(file)
    requests.push(Request {
      file: Pattern { ..file, generation: if gives_generation { 1 } else { none } },
    })
  }

  shelved = archive.shelve(fates)
  var once = recover_from_shelf(shelved, wanted.map(file => Request { file }), archive.catalog)
  var again = recover_from_shelf(shelved, requests, archive.catalog)
  if each(none, 1, 2, 4) is some(max_tapes) {
    once.stop_at(max_tapes)
    again.stop_at(max_tapes)
  }

  (table, last) = cut_last_line(mounting_report.as_text(again))
  expect table == cut_last_line(mounting_report.as_text(once)).0
  expect again.meets_every_request() == once.meets_every_request()
  expect last.contains(
    "for {again.answers.count(answer => answer is :recover(_))} of {requests.size} "
  )

  // Nor is the file planned for again.
  expect again.files == once.files
}

fn cut_last_line(text: Str) -> (Text, Text) {
  lines = text.lines()
  (lines[..lines.size - 1].join("\n"), lines[lines.size - 1])
}
