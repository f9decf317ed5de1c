// Reads the lines of one dump file, pairs each header with its trailer, and works out which tape
// each section is on. Damage is recorded, and reading goes on.
import ./label { Blocks, Ending, FileLabel, SectionNumber, Trailer, Version }

// The part of a file that's on one tape. The count or the end is none if its label was lost.
pub data Section { version: Version, number: SectionNumber, header_blocks: Blocks?, end: End? }
pub data End { ending: Ending, blocks: Blocks }

// The serial is none if the volume label was lost.
pub type Tape { pub readonly serial: Text?, pub readonly sections: List<Section> = [] }
  // However damaged its dump is, a known tape's sections are in an order that could be written.
  claim @serial is none or every j in 0..@sections.size {
    if is_paired(@sections[j]) {
      every i in 0..j {
        if is_paired(@sections[i]) { precedes(@sections[i], @sections[j]) }
      }
    }
  }

pub spec fn is_paired(section: Section) -> Bool {
  section.header_blocks is not none and section.end is not none
}

// Sequence numbers go up, only a tape's last section is continued, and only its first continues.
pub spec fn precedes(a: Section, b: Section) -> Bool { leaves_room(a, b.version, b.number) }

spec fn leaves_room(before: Section, version: Version, number: Int) -> Bool {
  before.version.sequence < version.sequence and not is_continued(before) and number == 1
}

pub spec fn is_continued(section: Section) -> Bool {
  section.end is some(end) and end.ending == :end_of_volume
}

pub data Damage { line: Int, message: Text }
pub data Dump { tapes: List<Tape> = [], damage: List<Damage> = [] }

pub type Reader {
  dump: Dump = Dump {},
  line: Int = 0,
  open: OpenHeader? = none,
  previous: Section? = none,  // The last section that began on the current tape.
  doubt: Doubt = :clear,      // The worst that has been seen since then.
}
  claim if @doubt == :tape_ended { @open is none }
  claim if @open is some(open) { has_room(@dump, open.label.version, open.label.section) }
  // What can follow the previous section can follow all the others.
  claim every section in paired_so_far(@dump) {
    @previous is some(previous)
      and section.version.sequence <= previous.version.sequence
      and (not is_continued(section) or is_continued(previous))
  }

data OpenHeader { label: FileLabel, line: Int }

// Why the next section may not be on the current tape, from the least reason to the worst.
type Doubt =
  | clear
  | damaged        // A label is lost or garbled, and others may have gone with it.
  | may_hide_tape  // Nothing accounts for a line, or a garbled trailer says that the tape is full.
  | tape_ended     // A header of zeros has said that the tape has no more files.

// The sections of the current tape that have both their labels, if that tape is known.
spec fn paired_so_far(dump: Dump) -> [Section] {
  tape = dump.tapes.last() else return []
  if tape.serial is none { [] } else { tape.sections.filter(section => is_paired(section)) }
}

spec fn has_room(dump: Dump, version: Version, number: Int) -> Bool {
  every section in paired_so_far(dump) { leaves_room(section, version, number) }
}

// No section can be put on a known tape before the next VOL1.
spec fn Reader.is_off_tape(self) -> Bool {
  @doubt == :tape_ended or @dump.tapes.last()?.serial is none
}

spec fn has_same_known_tapes(after: Dump, before: Dump) -> Bool {
  every i, tape in after.tapes { tape.serial is none or before.tapes.get(i) == tape }
}

pub fn Reader.new() -> Reader { Reader {} }

pub fn Reader.add_line(edit self, line: [u8]) {
  // After a joined VOL1 or a header of zeros, no file is put on a known tape until the next VOL1.
  claim if label.parse failed :joined_volume or label.parse returned :header_of_zeros {
    @is_off_tape()
  }

  claim if (old self).is_off_tape() and not (label.parse returned :volume(_)) {
    @is_off_tape() and has_same_known_tapes(@dump, old @dump)
  }

  @line += 1
  record = label.parse(line) catch reason {
    @report(@line, reason.message)
    @allow_for(loss_in(label.kind_of(line), reason))
    return
  }

  match record {
    :volume(serial) => @start_tape(serial)
    :header(header) => @add_header(header)
    :trailer(trailer) => @add_trailer(trailer)
    :header_of_zeros => @add_header_of_zeros()
    :other => {}
  }
}

pub fn Reader.finish(take self) -> Dump {
  claim if (old self).is_off_tape() { has_same_known_tapes(result, old @dump) }

  @abandon_header()
  if @dump.tapes.is_empty() { @report(1, "this file has no tape labels") }
  @dump.damage.sort_by(damage => damage.line)
  @dump
}

// What a line that can't be read is taken to have held.
type Loss =
  | change_of_tape  // It's a VOL1, or an EOV1, which nothing follows on the same tape.
  | header
  | trailer
  | label_and_more  // It starts as a header or a trailer, and any labels may follow that.
  | anything

table loss_in(kind: label.Kind, reason: label.Unreadable) -> Loss {
  _                         | :joined_volume => :change_of_tape
  :volume or :end_of_volume | _              => :change_of_tape
  :header or :end_of_file   | :too_wide      => :label_and_more
  :header                   | _              => :header
  :end_of_file              | _              => :trailer
  :other or :unknown        | _              => :anything
}

fn Reader.allow_for(edit self, loss: Loss) {
  match loss {
    :change_of_tape => @start_tape(none)
    :header => {
      @meet_header()
      @raise_doubt(:damaged)
    }
    :trailer => if @open is none { @raise_doubt(:may_hide_tape) } else { @abandon_header() }
    :label_and_more => {
      @abandon_header()
      @raise_doubt(:may_hide_tape)
    }
    :anything => @raise_doubt(:may_hide_tape)
  }
}

fn Reader.start_tape(edit self, take serial: Text?) {
  @abandon_header()
  @dump.tapes.push(Tape { serial })
  @previous = none
  @doubt = :clear
}

// That's no damage, unless a file follows before the next volume label.
fn Reader.add_header_of_zeros(edit self) {
  @abandon_header()
  @raise_doubt(:tape_ended)
}

// Closes what came before a header, whether or not the header can be read.
fn Reader.meet_header(edit self) {
  @abandon_header()

  // The tape's first file was lost, so there's no set to compare this one's with.
  if @previous is none and @doubt == :damaged { @raise_doubt(:may_hide_tape) }
}

fn Reader.add_header(edit self, take header: FileLabel) {
  @meet_header()
  @begin_section(header)
  @open = OpenHeader { label: header, line: @line }
}

fn Reader.add_trailer(edit self, trailer: Trailer) {
  end = End { ending: trailer.ending, blocks: trailer.label.blocks }
  alone = section_of(trailer.label, header_blocks: none, end: end)
  open = @open else {
    @report(@line, "this trailer has no header")
    @raise_doubt(:damaged)
    @begin_section(trailer.label)
    @end_section(alone)
    return
  }

  if open.label.version == trailer.label.version and open.label.section == trailer.label.section {
    @end_section(section_of(open.label, header_blocks: open.label.blocks, end: end))
    return
  }

  // One of the two is garbled, or the lines between them were lost, so each stands by itself.
  @abandon_header()
  @report(@line, "this trailer doesn't match the header before it")
  if is_same_slot(open.label, trailer.label) {
    @keep(alone)
    if trailer.ending == :end_of_volume { @raise_doubt(:may_hide_tape) }  // Nothing can follow it.
  } else {
    @begin_section(trailer.label)
    @end_section(alone)
  }
}

// Such labels are about the same place on a tape, even if a name or a date is garbled.
fn is_same_slot(a: FileLabel, b: FileLabel) -> Bool {
  a.version.set == b.version.set
    and a.version.sequence == b.version.sequence
    and a.section == b.section
}

fn Reader.abandon_header(edit self) {
  open = @open.take() else return
  @report(open.line, "this header has no trailer")
  @raise_doubt(:damaged)
  @end_section(section_of(open.label, header_blocks: open.label.blocks, end: none))
}

// If a volume label is lost, the next tape's files must not be credited to the tape before it.
fn Reader.begin_section(edit self, next: FileLabel) {
  claim has_room(@dump, next.version, next.section)

  is_lost = match @dump.tapes.last() {
    none => true
    some(tape) => tape.serial is not none and not can_follow(@previous, next, @doubt)
  }

  if is_lost {
    @report(@line, "a volume label seems to be missing, so the tape is unknown from here")
    @start_tape(none)
  }

  @doubt = :clear
}

// Only a tape's first section can continue a file, only its last can be continued, and sequence
// numbers go up. After any damage, this file has to be the very next in its set. If that may hide a
// change of tape, the last file has to have ended too.
fn can_follow(previous: Section?, next: FileLabel, doubt: Doubt) -> Bool {
  before = previous else return doubt is :clear | :damaged
  ending = before.end?.ending
  if next.section != 1 or ending == :end_of_volume { return false }

  is_next_in_set =
    next.version.set == before.version.set and next.version.sequence == before.version.sequence + 1
  match doubt {
    :clear => next.version.sequence > before.version.sequence
    :damaged => is_next_in_set
    :may_hide_tape => is_next_in_set and ending == :end_of_file
    :tape_ended => false
  }
}

fn Reader.end_section(edit self, take section: Section) {
  proved require has_room(@dump, section.version, section.number)

  @open = none
  @previous = section
  @keep(section)
}

fn Reader.keep(edit self, take section: Section) {
  proved require if is_paired(section) {
    @open is none and @previous == section and has_room(@dump, section.version, section.number)
  }

  edit tape = @dump.tapes.last() else panic("begin_section has started a tape")
  tape.sections.push(section)
}

fn Reader.report(edit self, line: Int, message: Str) { @dump.damage.push(Damage { line, message }) }

// Doubt only grows, until a section or a tape begins.
fn Reader.raise_doubt(edit self, doubt: Doubt) {
  proved require if doubt == :tape_ended { @open is none }

  if Int(doubt) > Int(@doubt) { @doubt = doubt }
}

fn section_of(from: FileLabel, header_blocks: Blocks?, end: End?) -> Section {
  Section { version: from.version, number: from.section, header_blocks, end }
}
