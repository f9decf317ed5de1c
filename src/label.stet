// Reads one eighty-column label record, in the layout that ANSI X3.27 and IBM standard labels
// share. Columns are numbered from 1, as they are in those standards.
import time

const record_width = 80
pub const name_width = 17
pub const set_width = 6
pub const serial_width = 6
const serial_characters = ascii_set_where(c => c is 'A'..='Z' | '0'..='9')

// These stand for fields that were left blank. Each is wider than its field, so that no label can
// really hold it.
pub const blank_name = "(blank file identifier)"
pub const blank_set = "(blank)"

pub type SectionNumber = Int where 1 <= it <= 9999
pub type Blocks = Int where 0 <= it <= 9_999_999_999  // A label has room for ten digits.
pub type Created = undated | on(time.Date)

// One writing of a file. Every label of every section repeats all of these fields, so labels that
// differ in any of them belong to different versions.
pub data Version {
  name: Text,
  created: Created,
  generation: Int,
  revision: Int,  // The standards call this the generation version number.
  set: Text,      // The file set, which is usually named after its first tape.
  sequence: Int,  // The file's place in that set.
}

// The fields that a header and a trailer both have.
pub data FileLabel { version: Version, section: SectionNumber, blocks: Blocks }

// `end_of_volume` means that the file continues on another tape.
pub type Ending = end_of_file | end_of_volume
pub data Trailer { label: FileLabel, ending: Ending }

pub type Record =
  | volume(serial: Text)
  | header(FileLabel)
  | trailer(Trailer)
  | header_of_zeros  // The tape has no more files.
  | other            // A blank line, a comment, or a label that says nothing about chains.

// What a record's first four columns say that it is.
pub type Kind = volume | header | end_of_file | end_of_volume | other | unknown

pub table Unreadable | message: Str {
  not_a_label        | "this isn't a label record"
  joined_volume      | "a VOL1 is joined to this line, so the tape is unknown from here"
  too_wide           | "the record is wider than 80 columns"
  bad_character      | "the label has a character that isn't printable ASCII"
  bad_serial         | "the volume serial in columns 5-10 is blank"
  bad_section        | "columns 28-31 aren't a section number"
  bad_sequence       | "columns 32-35 aren't a file sequence number"
  bad_generation     | "columns 36-41 aren't a generation and its version"
  bad_date           | "columns 42-47 aren't a date"
  bad_blocks         | "columns 55-60 and 77-80 aren't a block count"
}

pub fn Created.text(self) -> Text {
  match self {
    :undated => "undated"
    :on(date) => "{date}"
  }
}

pub fn kind_of(line: [u8]) -> Kind {
  if line.trim().is_empty() or line[0] is '#' | '*' { return :other }
  match line {
    ['V', 'O', 'L', '1', ..] => :volume
    ['H', 'D', 'R', '1', ..] => :header
    ['E', 'O', 'F', '1', ..] => :end_of_file
    ['E', 'O', 'V', '1', ..] => :end_of_volume
    [_, _, _, '2'..='9', ..] if starts_with_any(line, ["VOL", "HDR", "EOF", "EOV"]) => :other
    else => if starts_with_any(line, ["UVL", "UHL", "UTL"]) { :other } else { :unknown }
  }
}

fn starts_with_any(line: [u8], prefixes: [Str]) -> Bool {
  prefixes.any(prefix => line.starts_with(prefix))
}

// A line has a column for each character if it's valid UTF-8, and otherwise one for each byte.
pub fn parse(line: [u8]) -> Record {
  if line.is_ascii() or line.utf8() is none { return parse_columns(line) }

  // No field may hold a character that isn't ASCII, so its first byte can stand for all of it.
  parse_columns(line.filter(byte => not continues_character(byte)))
}

fn continues_character(byte: u8) -> Bool { byte is 0x80..=0xbf }

// Here and below, a line has one byte for each column.
fn parse_columns(line: [u8]) -> Record {
  if line.first() is some('#' | '*') { return :other }

  // These come first, since a label may be hidden in columns that aren't read, or past the last.
  if has_joined_volume(line) { fail Unreadable.joined_volume }
  if line.trim_end().size > record_width { fail Unreadable.too_wide }

  match kind_of(line) {
    :volume => :volume(serial(line))
    :header => if is_header_of_zeros(line) { :header_of_zeros } else { :header(file_label(line)) }
    :end_of_file => :trailer(Trailer { label: file_label(line), ending: :end_of_file })
    :end_of_volume => :trailer(Trailer { label: file_label(line), ending: :end_of_volume })
    :other => :other
    :unknown => fail Unreadable.not_a_label
  }
}

// Looks for a VOL1 and a full serial after the first column. A file's name and set, which end in
// column 27, may say anything.
fn has_joined_volume(line: [u8]) -> Bool {
  first = if kind_of(line) is :header | :end_of_file | :end_of_volume { 28 } else { 2 }
  var rest = columns(line, first, line.size)
  while rest.cut_bytes("VOL1") is (_, some(after)) {
    if after.skip(0, serial_characters) >= serial_width { return true }
    rest = after
  }

  false
}

// IBM's tape initializer writes a header of zeros on a tape that has no files yet.
fn is_header_of_zeros(line: [u8]) -> Bool {
  line.size >= record_width and columns(line, 5, record_width).all(byte => byte == '0')
}

fn serial(line: [u8]) -> Text {
  text = printable(columns(line, 5, 10))
  if text.is_empty() { fail Unreadable.bad_serial }
  text
}

fn file_label(line: [u8]) -> FileLabel {
  name = printable(columns(line, 5, 21))
  set = printable(columns(line, 22, 27))
  section = digits(line, 28, 31) else fail Unreadable.bad_section
  version = Version {
    name: if name.is_empty() { blank_name } else { name },
    set: if set.is_empty() { blank_set } else { set },
    sequence: digits(line, 32, 35) else fail Unreadable.bad_sequence,
    generation: digits_or_blank(line, 36, 39) else fail Unreadable.bad_generation,
    revision: digits_or_blank(line, 40, 41) else fail Unreadable.bad_generation,
    created: creation_date(line) else fail Unreadable.bad_date,
  }

  FileLabel {
    version,
    section: SectionNumber.of(section) else fail Unreadable.bad_section,
    blocks: block_count(line) else fail Unreadable.bad_blocks,
  }
}

// A date is written cyyddd. The century c is 0 for 20yy and 1 for 21yy, and ddd is the day of the
// year. Some systems left c blank after 1999 too, and the laboratory has no tape from before 1960.
fn creation_date(line: [u8]) -> Created? {
  if columns(line, 42, 47).all(byte => byte is ' ' | '0') { return :undated }

  day = try digits(line, 45, 47)
  short_year = try digits(line, 43, 44)
  century = if columns(line, 42, 42).trim().is_empty() {
    if short_year < 60 { 20 } else { 19 }
  } else {
    20 + try digits(line, 42, 42)
  }

  year = century * 100 + short_year
  new_year = try time.Date.of(year, 1, 1)
  date = try new_year.plus_days(day - 1)
  if date.year == year { :on(date) } else { none }
}

// IBM systems put the millions in columns 77-80. Other systems leave those blank, or use them for
// text of their own. A number that stops before the last column may have been cut short.
fn block_count(line: [u8]) -> Blocks? {
  millions = columns(line, 77, 80).trim().parse_digits(10)
  if millions is not none and line.trim_end().size < record_width { return none }
  Blocks.of(Int(millions else 0) * 1_000_000 + try digits(line, 55, 60))
}

// Dumps often drop trailing blanks, so this returns just the part of the field that the line has.
fn columns(line: [u8], first: Size, last: Size) -> [u8] {
  line[min(first - 1, line.size)..min(last, line.size)]
}

// Digits have to fill the field, so that a line that was cut short can't pass for a smaller number.
fn digits(line: [u8], first: Size, last: Size) -> Int? {
  if line.size < last { return none }
  Int(try columns(line, first, last).parse_digits(10))
}

fn digits_or_blank(line: [u8], first: Size, last: Size) -> Int? {
  if columns(line, first, last).trim().is_empty() { 0 } else { digits(line, first, last) }
}

fn printable(field: [u8]) -> Text {
  if not is_printable(field) { fail Unreadable.bad_character }
  field.trim().utf8_lossy()
}

pub fn is_printable(field: [u8]) -> Bool { field.all(byte => byte is ' '..='~') }
