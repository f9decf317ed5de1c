// The inventory as text and as CSV, and how it accounts for the rows of the catalog.
import server/scenarios { CommandResult }
import ../samples { Sample, tape }
import ./files { Files }
import ./fixtures { empty_list, file_named, sound_folder, two_tape_run, unlisted_calib }

const tape_with_broken_cal = tape("A00001", file_named("CAL").continued(1, 40))

test "an inventory of complete files" with scenarios {
  stdout = """
    STATUS    NAME   DATE        GENERATION  REVISION  SET  SEQUENCE  BLOCKS  CATALOG     TAPES
    complete  CALIB  1987-03-14           1         0  SET         2       7  not listed  1:T1
    complete  RUN    1987-03-14           1         0  SET         1     120  agrees      1:T2 2:T1

    2 complete, 0 broken, 0 missing

    """
  files = sound_folder.with_dump(".hidden", "not labels")
  dumps = each("dumps", "dumps/1987/b dumps/a", "dumps/ dumps/a")
  expect files.run("inventory {dumps} --catalog catalog") == CommandResult { stdout }
}

test "an inventory says what's wrong with each file" with scenarios {
  gappy = Sample { name: "GAPPY" }
  stdout = """
    STATUS   NAME   DATE        GENERATION  REVISION  SET  SEQUENCE  BLOCKS  CATALOG     TAPES
    broken   CALIB  1987-03-14           1         0  SET         2       7  differs     1:T1
      - the block count is 7 on the tapes, but 8 in the catalog
    broken   GAPPY  1987-03-14           1         0  SET         1          not listed  2:T4 5:?
      - section 1 is missing
      - section 2 ends the file, but there are later sections
      - sections 3 to 4 are missing
      - section 5 is on a tape whose volume label is lost
      - section 5 continues on a tape that wasn't found
    missing  LOST   1990-01-01                                               listed
      - it's in the catalog, with a block count of 3, but not on the tapes
    broken   RUN    1987-03-14           1         0  SET         1          not listed  1:T2 2:T1 2:T3
      - section 2 was found more than once: 20 blocks on T1, 21 blocks on T3

    0 complete, 3 broken, 1 missing

    """
  stderr = "tapechain: dumps/c:7: the volume serial in columns 5-10 is blank\n"
  more = tape("T3", two_tape_run.last(2, 21))
    + tape("T4", gappy.last(2, 1))
    + tape("", gappy.continued(5, 1))
  catalog = "name,date,blocks\nCALIB,1987-03-14,8\nLOST,1990-01-01,3\n"
  expect Files { ..sound_folder.with_dump("c", more), catalog }.run("inventory dumps -c catalog")
    == CommandResult { exit_code: 1, stdout, stderr }
}

test "each way for a chain to break has its own reason" with scenarios {
  stdout = """
    STATUS  NAME   DATE        GENERATION  REVISION  SET     SEQUENCE  BLOCKS  CATALOG     TAPES
    broken  COUNT  1987-03-14           1         0  A00001         1          not listed  1:A00001
      - section 1 has different block counts in its header and trailer
    broken  EARLY  1987-03-14           1         0  A00001         3          not listed  1:A00001 2:A00002
      - section 1 ends the file, but there are later sections
    broken  GAP    1987-03-14           1         0  B00001         1          listed      1:B00001 4:B00004
      - sections 2 to 3 are missing
    broken  TAIL   1987-03-14           1         0  C00001         1          not listed  1:C00001
      - section 1 has no header
    broken  TOTAL  1987-03-14           1         0  A00001         2     100  differs     1:A00001
      - the block count is 100 on the tapes, but 101 in the catalog

    0 complete, 5 broken, 0 missing

    """
  count = file_named("COUNT")
  early = file_named("EARLY", sequence: 3)
  gap = Sample { name: "GAP", set: "B00001" }
  first = count.record("HDR1", 1, 4)
    + count.record("EOF1", 1, 5)
    + file_named("TOTAL", sequence: 2).last(1, 100)
    + early.last(1, 10)
  dump = tape("A00001", first)
    + tape("A00002", early.last(2, 10))
    + tape("B00001", gap.continued(1, 10))
    + tape("B00004", gap.last(4, 10))
    + tape("C00001", Sample { name: "TAIL", set: "C00001" }.record("EOF1", 1, 7))
  catalog = "name,date,blocks\nGAP,1987-03-14,20\nTOTAL,1987-03-14,101\n"
  stderr = "tapechain: dump:18: this trailer has no header\n"
  expect Files { dump, catalog }.run("inventory dump -c catalog")
    == CommandResult { exit_code: 1, stdout, stderr }
}

test "an inventory as CSV is safe to open in a spreadsheet" with scenarios {
  stdout = """
    status,name,date,generation,revision,set,sequence,blocks,catalog,tapes,problems
    "broken","'=A1","undated","1","0","'000123","1","","not listed","2:T3","section 1 is missing; section 2 has no header"
    complete,CALIB,1987-03-14,1,0,SET,2,7,not listed,1:T1 (also on T4),
    complete,RUN,1987-03-14,1,0,SET,1,120,agrees,1:T2 2:T1,

    """
  odd = Sample { name: "=A1", set: "000123", date: " 00000" }
  more = tape("T3", odd.record("EOF1", 2, 1)) + tape("T4", unlisted_calib.last(1, 7))
  expect sound_folder.with_dump("c", more).run("inventory dumps -c catalog --csv").stdout == stdout
}

test "a tape whose serial is all digits isn't taken for a time by a spreadsheet" with scenarios {
  files = sound_folder.with_dump("c", tape("004512", Sample { name: "A" }.last(1, 7)))
  expect files.run("inventory dumps -c catalog --csv").stdout.contains("'1:004512")
}

test "blank fields and escaped cells can be asked for as the CSV inventory has them"
    with scenarios {
  sheet = """
    status,name,date,generation,revision,set,sequence,blocks,catalog,tapes,problems
    "complete","(blank file identifier)","undated","0","0","(blank)","1","3","not listed","1:A00001",""
    "complete","'=A1","1987-03-14","1","0","'000123","2","4","not listed","1:A00001",""

    """
  stdout = """
    MOUNT  TAPE    SEQUENCE  NAME                     DATE        GENERATION  REVISION  SET      SECTION  BLOCKS
        1  A00001         1  (blank file identifier)  undated              0         0  (blank)  1 of 1        3
                          2  =A1                      1987-03-14           1         0  000123   1 of 1        4

    1 tape to mount, for 2 of 2 requests

    """
  blank = Sample { name: "", set: "", date: " 00000" }.last(1, 3).replace("000100 ", " ".repeat(7))
  dump = tape("A00001", blank + Sample { name: "=A1", set: "000123", sequence: 2 }.last(1, 4))
  expect Files { dump }.run("inventory dump -c catalog --csv") == CommandResult { stdout: sheet }

  result = Files { dump, requests: sheet }.run("mount dump -c catalog -r requests")
  expect result.exit_code == 0 and result.stdout == stdout
  expect result.stderr.contains(
    "=A1 (date 1987-03-14, generation 1, revision 0, set 000123, sequence 2) isn't in the catalog"
  )
}

test "a broken version doesn't hide another lost file from the same day" with scenarios {
  inventory = """
    STATUS    NAME  DATE        GENERATION  REVISION  SET     SEQUENCE  BLOCKS  CATALOG  TAPES
    missing   CAL   1987-03-14                                                  listed
      - it's in the catalog, with a block count of 90, but not on the tapes
    broken    CAL   1987-03-14           1         0  A00001         1          listed   1:A00001
      - section 1 continues on a tape that wasn't found
    complete  CAL   1987-03-14           2         0  B00002         1      70  agrees   1:B00002

    1 complete, 1 broken, 1 missing

    """
  stderr = """
    tapechain: can't recover CAL: nothing shows which of these is newest, so ask for one of them
      CAL (date 1987-03-14), which is missing
      CAL (date 1987-03-14, generation 2, revision 0, set B00002, sequence 1), which is complete

    """
  stdout = """
    MOUNT  TAPE    SEQUENCE  NAME  DATE        GENERATION  REVISION  SET     SECTION  BLOCKS
        1  B00002         1  CAL   1987-03-14           2         0  B00002  1 of 1       70

    1 tape to mount, for 1 of 1 request

    """
  dump = tape_with_broken_cal
    + tape("B00002", Sample { ..file_named("CAL"), set: "B00002", generation: 2 }.last(1, 70))
  catalog = "name,date,blocks\nCAL,1987-03-14,50\nCAL,1987-03-14,70\nCAL,1987-03-14,90\n"
  (command, expected) = each(
    ("inventory", CommandResult { exit_code: 1, stdout: inventory }),
    ("mount -n CAL", CommandResult { exit_code: 1, stdout: empty_list, stderr }),
    ("mount -r requests", CommandResult { stdout }),
  )
  expect Files { dump, catalog, requests: "name,generation\nCAL,2\n" }.run(
    "{command} dump -c catalog"
  ) == expected
}

test "a broken version stands for the row with more fields, however often it's repeated"
    with scenarios {
  stdout = """
    STATUS   NAME  DATE        GENERATION  REVISION  SET     SEQUENCE  BLOCKS  CATALOG  TAPES
    missing  CAL   1987-03-14                                                  listed
      - it's in the catalog, with a block count of 90, but not on the tapes
    broken   CAL   1987-03-14           1         0  A00001         1          listed   1:A00001
      - section 1 continues on a tape that wasn't found

    0 complete, 1 broken, 1 missing

    """
  catalog = """
    name,date,blocks,generation
    CAL,1987-03-14,90,
    CAL,1987-03-14,50,1
    CAL,1987-03-14,50,1
    """
  expect Files { dump: tape_with_broken_cal, catalog }.run("inventory dump -c catalog")
    == CommandResult { exit_code: 1, stdout }
}
