// The inputs and answers that the tests of several subjects share.
import ../samples { Sample, tape }
import ./files { Files }

pub const two_tape_run = Sample {}
pub const unlisted_calib = Sample { name: "CALIB", sequence: 2 }

// RUN is on T2 and then T1, where CALIB follows it. Both are complete, and the catalog lists RUN.
pub const sound_folder = Files {
  dumps: [
    ("a", tape("T2", two_tape_run.continued(1, 100))),
    ("1987/b", tape("T1", two_tape_run.last(2, 20) + unlisted_calib.last(1, 7))),
  ],
  catalog: "name,date,blocks\nRUN,1987-03-14,120\n",
}

// A file from 1987-03-14, in the set A00001.
pub fn file_named(name: Str, sequence: Int = 1) -> Sample {
  Sample { name, set: "A00001", sequence }
}

// What `mount` prints if it refuses its only request.
pub const empty_list = "0 tapes to mount, for 0 of 1 request\n"

// Has a row of 100 blocks from 1987-03-14 for each name.
pub fn catalog_of(names: [Str]) -> Text {
  "name,date,blocks\n" + names.map(name => "{name},1987-03-14,100\n").join("")
}

// The tape A00001, whose one file is complete and has 100 blocks.
pub fn tape_with(name: Str) -> Text { tape("A00001", file_named(name).last(1, 100)) }
