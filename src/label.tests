//                       1         2         3         4         5         6         7
//              1234567890123456789012345678901234567890123456789012345678901234567890123
const sample = "EOV1RUN0042.RAW      A0001700020003000405 87073 99365 012345DECFILE11A"

// Returns the sample with `text` written over it, starting at `column`.
fn altered(column: Size, text: Str) -> Text {
  line = sample.pad_end(80)
  "{line[..column - 1]}{text}{line[column - 1 + text.size..]}"
}

fn fields(line: Str) -> FileLabel {
  :trailer(trailer) = parse(line) else panic("the sample is a trailer")
  trailer.label
}

test "each field is read from its own columns" {
  version = Version {
    name: "RUN0042.RAW",
    created: :on(time.Date { year: 1987, month: 3, day: 14 }),
    generation: 4,
    revision: 5,
    set: "A00017",
    sequence: 3,
  }

  label = FileLabel { version, section: 2, blocks: 12345 }

  expect parse(sample) == :trailer(Trailer { label, ending: :end_of_volume })
  expect parse(altered(1, "EOF1")) == :trailer(Trailer { label, ending: :end_of_file })
  expect parse(altered(1, "HDR1")) == :header(label)
  expect fields(altered(5, "SEVENTEEN LETTERS")).version.name == "SEVENTEEN LETTERS"
}

test "a volume label gives the tape's serial" {
  expect parse("VOL1A000170                          OWNER") == :volume("A00017")
  expect parse("VOL1T1") == :volume("T1")
  expect parse("VOL1") fails :bad_serial
}

test "dates" {
  expect fields(altered(42, " 99365")).version.created.text() == "1999-12-31"
  expect fields(altered(42, "000001")).version.created.text() == "2000-01-01"
  expect fields(altered(42, " 88366")).version.created.text() == "1988-12-31"
  expect fields(altered(42, "105060")).version.created.text() == "2105-03-01"
  expect fields(altered(42, each(" 00000", "000000", "      "))).version.created == :undated
}

// The laboratory has no tape from before 1960.
test "each day of a hundred years reads back as itself, with its century or with a blank" {
  year = each(1960..2060)
  centuries = if year < 2000 { " " } else { " 0" }
  days = if year % 4 == 0 { 366 } else { 365 }
  for century in centuries.chars {
    start = "{century}{(year % 100).zero_pad(2)}"
    var date = time.Date.of(year, 1, 1) else panic("each year has a first day")
    for day in 1..=days {
      expect fields(altered(42, start + day.zero_pad(3))).version.created == :on(date)
      date = date.plus_days(1) else panic("each day has a next")
    }

    expect parse(altered(42, "{start}{days + 1}")) fails :bad_date
  }
}

test "a century that's filled in holds for every year" {
  for century in 0..=9 {
    for year in 0..=99 {
      created = fields(altered(42, "{century}{year.zero_pad(2)}001")).version.created
      expect created.text() == "{2000 + century * 100 + year}-01-01"
    }
  }
}

test "a day that doesn't exist is refused" {
  expect parse(altered(42, each(" 87366", " 87000", " 87999", "X87001", " 8 001"))) fails :bad_date
}

test "blank fields" {
  expect fields(altered(36, "      ")).version.generation == 0
  expect fields(altered(5, " ".repeat(17))).version.name == blank_name
  expect fields(altered(22, "      ")).version.set == blank_set
}

test "a block count can pass a million" {
  expect fields(altered(77, each("0012", "  12"))).blocks == 12_012_345
  expect fields(altered(77, "9999")).blocks == 9_999_012_345
  expect fields(altered(77, "V2.1")).blocks == 12_345
}

test "records that say nothing about chains are passed over" {
  line = each("", "  ", "# reel 7", "* TAPE MARK", "HDR2F0320000080", "EOF2", "UHLA", "VOL2")
  expect parse(line) == :other
  expect parse("#".repeat(200)) == :other
}

test "a header of zeros marks an unused tape" {
  expect parse("HDR1{"0".repeat(76)}") == :header_of_zeros
}

test "damaged records are refused" {
  expect parse(each("V0L1A00017", " VOL1T1", "HDR", "EOF0")) fails :not_a_label
  expect parse("{"HDR2".pad_end(80)}VOL1T2") fails :too_wide
  expect parse(each(" VOL1A00017", "{"HDR2".pad_end(80)}VOL1A00018")) fails :joined_volume
  expect parse(altered(6, "\t")) fails :bad_character
  expect parse(altered(28, each("0000", "00O1", "+001"))) fails :bad_section
  expect parse(altered(32, "    ")) fails :bad_sequence
  expect parse(altered(each(36, 40), "?")) fails :bad_generation
  expect parse(altered(55, " ")) fails :bad_blocks
}

test "a joined VOL1 has six capitals or digits, and doesn't begin in a name or a set" {
  expect parse(altered(each(28, 48, 61, 71), "VOL1A00002")) fails :joined_volume
  expect parse(
    each("EOF2VOL1VOL1A00002", "EOF2VOL1 VOL1A00002", "UHL1VOL1A00002 OWNER")
  ) fails :joined_volume
  expect parse(each("EOF2VOL1A0002", "EOF2VOL1A0002 X", "EOF2VOL1a00002", "* VOL1A00002")) == :other

  expect fields(altered(each(5..=18), "VOL1A00002")).blocks == 12_345
  expect fields(altered(25, "VOL1002")).section == 1002
  expect parse(altered(27, "VOL1000000")) fails :bad_section
}

test "a record that's cut short before the end of its block count is refused" {
  expect parse(sample[..each(1..60)]) fails _
}

test "a record that's cut short in its millions of blocks is refused" {
  expect parse(altered(77, "0012")[..79]) fails :bad_blocks
}

// A record that stops between its two counts looks like one whose blanks were dropped.
test "a record that's cut short is refused, or says what the whole one does" (blocks: Blocks) {
  digits = Int(blocks).zero_pad(10)
  whole = altered(55, digits[4..])[..76] + digits[..4]
  size = each(1..=80)
  if 60 <= size <= 76 { return }

  record = parse(whole[..size]) catch _ { return }
  expect record == parse(whole) and fields(whole).blocks == blocks
}

test "no damage makes the reader panic" (column: u8, byte: u8, size: u8) {
  var line = copy sample.pad_end(80).bytes
  line[Int(column) % 80] = byte
  line.truncate(Int(size))
  _ = parse(line) catch _ { :other }
}

fn outcome(line: [u8]) -> Text {
  "{parse(line)}" catch reason { reason.message }
}

// They take two, three and four bytes in UTF-8.
const accents: List<Text> = ["Ü", "€", "\u{1f4fc}"]

test "an accent takes one column, in UTF-8 or in Latin-1, as any byte that isn't ASCII does" (
  places: List<u8>,
) {
  line = each(
    altered(77, "0012"),
    altered(77, "0012") + "X",
    altered(5, "ARCHIVE.DATA.VOL1"),
    altered(28, "VOL1A00002"),
    "VOL1A00017".pad_end(79) + "3",
    "UHL1".pad_end(79) + "X",
  )
  var utf8 = line.char_list().map(char => "{char}"), latin1 = copy line.bytes
  for at, place in places.first_items(3) {
    utf8[Int(place) % line.size] = accents[at]
    latin1[Int(place) % line.size] = 0xdc
  }

  expect outcome(utf8.join("")) == outcome(latin1)
}

test "a line that isn't all UTF-8 has a column for each byte" {
  start = concat([sample, "Ü", [0xdc]])
  expect outcome(concat([start, "   0012"])) == outcome(altered(77, "0012"))
  expect parse(concat([start, "    0012"])) fails :too_wide
}

test "a serial, a name or a set can't have an accent" {
  expect parse(
    each("VOL1A0000Ü", "{sample[..20]}Ü{sample[21..]}", "{sample[..26]}Ü{sample[27..]}")
  ) fails :bad_character
}
