// Writes the label records that the tests read.
import ./chain
import ./dump
import ./inventory
import ./register { Register }
import ./sheets
import ./shelf
import ./survey

// The fields that tell one writing of a file from another, as they appear on a label.
pub data Sample {
  name: Text = "RUN",
  set: Text = "SET",
  sequence: Int = 1,
  generation: Int = 1,
  revision: Int = 0,
  date: Text = " 87073",  // 1987-03-14
}

pub fn Sample.record(self, kind: Str, section: Int, blocks: Int) -> Text {
  "{kind}{@name.pad_end(17)}{@set.pad_end(6)}{section.zero_pad(4)}{@sequence.zero_pad(4)}"
    + "{@generation.zero_pad(4)}{@revision.zero_pad(2)}{@date} 00000 {blocks.zero_pad(6)}\n"
}

// A section that continues on another tape.
pub fn Sample.continued(self, section: Int, blocks: Int) -> Text {
  @record("HDR1", section, 0) + @record("EOV1", section, blocks)
}

// A section that ends the file.
pub fn Sample.last(self, section: Int, blocks: Int) -> Text {
  @record("HDR1", section, 0) + @record("EOF1", section, blocks)
}

pub fn tape(serial: Str, labels: Str) -> Text { "VOL1{serial}\n{labels}" }

// What IBM's tape initializer leaves on a tape.
pub const header_of_zeros = "HDR1{"0".repeat(76)}"

pub fn unused_tape(serial: Str) -> Text { tape(serial, "{header_of_zeros}\n") }

pub fn read_dump(text: Str) -> dump.Dump {
  var reader = dump.Reader.new()
  for line in text.lines() { reader.add_line(line) }
  reader.finish()
}

// Each row has a serial, a state and the tape that it's a copy of.
pub fn read_register(rows: [Str]) -> Register {
  sheets.read_register("serial,state,copy_of\n{rows.join("\n")}")
}

pub fn read_chains(text: Str, register_rows: [Str] = []) -> List<chain.Chain> {
  chain.chain_sections(shelf.place_sections(read_dump(text).tapes), read_register(register_rows))
}

// `rows` and `columns` are the catalog's.
pub fn read_inventory(
  text: Str,
  rows: [Str],
  columns: Str = "name,date,blocks,set",
  register_rows: [Str] = [],
) -> List<inventory.Entry> {
  catalog = sheets.read_catalog("{columns}\n{rows.join("\n")}")
  survey.inventory_of(read_dump(text).tapes, catalog, read_register(register_rows))
}
