// How the dumps are read: their dates and characters, and what damage does.
import server/scenarios { CommandResult }
import ../samples { Sample, header_of_zeros, tape, unused_tape }
import ./files { Files }
import ./fixtures { catalog_of, empty_list, file_named, sound_folder, tape_with }

test "a blank century gives a year from 1960 to 2059" with scenarios {
  stdout = """
    STATUS    NAME  DATE        GENERATION  REVISION  SET     SEQUENCE  BLOCKS  CATALOG  TAPES
    complete  A     2000-12-31           1         0  A00001         1       1  agrees   1:A00001
    complete  B     2059-12-31           1         0  A00001         2       2  agrees   1:A00001
    complete  C     1960-01-01           1         0  A00001         3       3  agrees   1:A00001
    complete  D     undated              1         0  A00001         4       4  agrees   1:A00001
    complete  E     2060-01-01           1         0  A00001         5       5  agrees   1:A00001

    5 complete, 0 broken, 0 missing

    """
  catalog = """
    name,date,blocks
    A,2000-12-31,1
    B,2059-12-31,2
    C,1960-01-01,3
    D,undated,4
    E,2060-01-01,5
    """
  files = [("A", " 00366"), ("B", " 59365"), ("C", " 60001"), ("D", " 00000"), ("E", "060001")]
  var labels = ""
  for at, (name, date) in files {
    labels.add(Sample { ..file_named(name, sequence: at + 1), date }.last(1, at + 1))
  }

  expect Files { dump: tape("A00001", labels), catalog }.run("inventory dump -c catalog")
    == CommandResult { stdout }
}

test "a file from 2000 with a blank century is newer than one from 1999" with scenarios {
  stdout = """
    MOUNT  TAPE    SEQUENCE  NAME  DATE        GENERATION  REVISION  SET     SECTION  BLOCKS
        1  B00002         1  RUN   2000-01-10           1         0  B00002  1 of 1      120

    1 tape to mount, for 1 of 1 request

    """
  dump = tape("A00001", Sample { ..file_named("RUN"), date: " 99365" }.last(1, 100))
    + tape("B00002", Sample { set: "B00002", date: " 00010" }.last(1, 120))
  catalog = "name,date,blocks\nRUN,1999-12-31,100\n"
  result = Files { dump, catalog }.run("mount dump -c catalog -n RUN")
  expect result.exit_code == 0 and result.stdout == stdout
}

test "labels of 80 characters can have accents, and quoted notes can have commas and lines"
    with scenarios {
  stdout = """
    STATUS    NAME  DATE        GENERATION  REVISION  SET     SEQUENCE   BLOCKS  CATALOG  TAPES
    complete  X     1987-03-14           1         0  A00001         1  1000100  agrees   1:A00001
    complete  Y     1987-03-14           1         0  A00001         2      100  agrees   1:A00001

    2 complete, 0 broken, 0 missing

    """
  dump = "VOL1A00001{" ".repeat(27)}MÜLLER{" ".repeat(36)}3\n"
    + file_named("X").record("HDR1", 1, 0)
    + "UHL1µ{" ".repeat(74)}x\n"
    + "{file_named("X").record("EOF1", 1, 100).trim_end()}MÜLLER{" ".repeat(10)}0001\n"
    + file_named("Y", sequence: 2).last(1, 100)
  catalog = "name,date,blocks,note\nX,1987-03-14,1000100,\"wet,\nthen dried\"\n"
    + "Y,1987-03-14,100,\"\"\"\"\nY,1987-03-14,100,\", as above\"\n"
  expect Files { dump, catalog }.run("inventory dump -c catalog") == CommandResult { stdout }
}

test "dumps of one tape count once, as far as they agree" with scenarios {
  stdout = """
    STATUS    NAME  DATE        GENERATION  REVISION  SET     SEQUENCE  BLOCKS  CATALOG  TAPES
    complete  X     1987-03-14           1         0  A00001         1     100  agrees   1:A00001
    broken    Y     1987-03-14           1         0  A00001         2          listed   1:A00001
      - section 1 isn't in every dump of its tape
    complete  Z     1987-03-14           1         0  B00001         1     100  agrees   1:B00001

    2 complete, 1 broken, 0 missing

    """
  same = tape("B00001", Sample { name: "Z", set: "B00001" }.last(1, 100))
  files = Files {
    dumps: [
      ("1987/a", tape_with("X") + file_named("Y", sequence: 2).last(1, 100)),
      ("1995/a", tape_with("X")),
      ("1987/b", same),
      ("1995/b", same),
      (".old/b", tape("B00001", "")),
    ],
    catalog: catalog_of(["X", "Y", "Z"]),
  }

  expect files.run("inventory dumps -c catalog") == CommandResult { exit_code: 1, stdout }
}

test "damage alone makes the inventory exit with 1" with scenarios {
  result = sound_folder.with_dump("empty", "").run("inventory dumps -c catalog")
  expect result.exit_code == 1 and result.stdout.ends_with("2 complete, 0 broken, 0 missing\n")
  expect result.stderr == "tapechain: dumps/empty:1: this file has no tape labels\n"
}

test "damage elsewhere gets one warning, and doesn't stop a recovery" with scenarios {
  result = sound_folder.with_dump("c", "VOL1T3\nHDR1\nEOF1\n").run("mount dumps -c catalog -n RUN")
  expect result.exit_code == 0
  expect result.stderr
    == "tapechain: the dumps are damaged in 2 places, which could hide a newer "
      + "version; the inventory command says where\n"
}

test "a file whose VOL1 is lost isn't put on the tape of another dump file" with scenarios {
  files = sound_folder
    .with_dump("c", tape("T3", Sample { name: "A" }.last(1, 1)))
    .with_dump("d", Sample { name: "B", sequence: 2 }.last(1, 1))
  result = files.run("mount dumps -c catalog -n B")
  expect result.exit_code == 1 and result.stdout == empty_list
  expect result.stderr.contains("section 1 is on a tape whose volume label is lost")
}

test "a VOL1 that's joined to a trailer is damage, and none of its line is read" with scenarios {
  stdout = """
    STATUS    NAME  DATE        GENERATION  REVISION  SET     SEQUENCE  BLOCKS  CATALOG     TAPES
    broken    X     1987-03-14           1         0  A00001         1          not listed  1:A00001
      - section 1 has no trailer
    broken    Y     1987-03-14           1         0  A00001         2          not listed  1:?
      - section 1 is on a tape whose volume label is lost
    complete  Z     1987-03-14           1         0  A00003         1     100  not listed  1:A00003

    1 complete, 2 broken, 0 missing

    """
  stderr = """
    tapechain: dump:2: this header has no trailer
    tapechain: dump:3: a VOL1 is joined to this line, so the tape is unknown from here

    """
  dump = tape("A00001", file_named("X").last(1, 100).trim_end() + each("", "DECFILE11A"))
    + tape("A00002", file_named("Y", sequence: 2).last(1, 100))
    + tape("A00003", Sample { name: "Z", set: "A00003" }.last(1, 100))
  expect Files { dump }.run("inventory dump -c catalog")
    == CommandResult { exit_code: 1, stdout, stderr }
}

test "no file is mounted after a VOL1 that's joined to another label or a byte-order mark"
    with scenarios {
  stdout = """
    MOUNT  TAPE    SEQUENCE  NAME  DATE        GENERATION  REVISION  SET     SECTION  BLOCKS
        1  A00001         1  X     1987-03-14           1         0  A00001  1 of 1      100
        2  A00005         1  Z     1987-03-14           1         0  A00005  1 of 1      100

    2 tapes to mount, for 2 of 5 requests

    """
  dump = "\u{feff}"
    + tape("A00001", file_named("X").last(1, 100) + "EOF2F0204800080")
    + tape("A00002", file_named("Y", sequence: 2).last(1, 100) + "VOL1A00003")
    + tape("A00004", Sample { name: "W", set: "A00004" }.last(1, 100))
    + tape("A00005", Sample { name: "Z", set: "A00005" }.last(1, 100) + "\u{feff}")
    + tape("A00006", Sample { name: "U", set: "A00005", sequence: 2 }.last(1, 100))
  catalog = catalog_of(["U", "W", "X", "Y", "Z"])
  result = Files { dump, catalog }.run("mount dump -c catalog -r catalog")
  expect result.exit_code == 1 and result.stdout == stdout
  expect result.stderr.contains("the dumps are damaged in 3 places")
}

test "VOL1 in a comment, a name or a set, or with no serial after it, is no damage" with scenarios {
  stdout = """
    STATUS    NAME               DATE        GENERATION  REVISION  SET     SEQUENCE  BLOCKS  CATALOG  TAPES
    complete  ARCHIVE.DATA.VOL1  1987-03-14           1         0  A00001         1     100  agrees   1:VOL123
    complete  VOL1BACKUP         1987-03-14           1         0  A00001         2     100  agrees   1:VOL123
    complete  Y                  1987-03-14           1         0  MYVOL1         3     100  agrees   1:VOL123

    3 complete, 0 broken, 0 missing

    """
  archived = file_named("ARCHIVE.DATA.VOL1")
  labels = "# VOL1A00009 was next\n"
    + archived.record("HDR1", 1, 0)
    + "HDR2F020480008030BKUPVOL1/STEP1\n"
    + archived.record("EOF1", 1, 100)
    + file_named("VOL1BACKUP", sequence: 2).last(1, 100)
    + Sample { name: "Y", set: "MYVOL1", sequence: 3 }.last(1, 100)
  dump = tape("VOL123", labels) + unused_tape("A00002")
  catalog = catalog_of(["ARCHIVE.DATA.VOL1", "VOL1BACKUP", "Y"])
  expect Files { dump, catalog }.run("inventory dump -c catalog") == CommandResult { stdout }
}

test "the next files in a set don't stay on the tape after a header of zeros" with scenarios {
  stdout = """
    STATUS    NAME  DATE        GENERATION  REVISION  SET     SEQUENCE  BLOCKS  CATALOG  TAPES
    complete  X     1987-03-14           1         0  A00001         1     100  agrees   1:A00001
    broken    Y     1987-03-14           1         0  A00001         2          listed   1:?
      - section 1 is on a tape whose volume label is lost
    broken    Z     1987-03-14           1         0  A00001         3          listed   1:?
      - section 1 is on a tape whose volume label is lost

    1 complete, 2 broken, 0 missing

    """
  stderr =
    "tapechain: dump:5: a volume label seems to be missing, so the tape is unknown from here\n"
  dump = tape_with("X")
    + "{header_of_zeros}\n"
    + file_named("Y", sequence: 2).last(1, 100)
    + file_named("Z", sequence: 3).last(1, 100)
  expect Files { dump, catalog: catalog_of(["X", "Y", "Z"]) }.run("inventory dump -c catalog")
    == CommandResult { exit_code: 1, stdout, stderr }
}

test "a header of zeros parts a header from its trailer" with scenarios {
  stdout = """
    STATUS    NAME  DATE        GENERATION  REVISION  SET     SEQUENCE  BLOCKS  CATALOG  TAPES
    complete  X     1987-03-14           1         0  A00001         1     100  agrees   1:A00001
    broken    Y     1987-03-14           1         0  A00001         2          listed   1:? 1:A00001
      - section 1 has no header
      - section 1 was found more than once: 100 blocks on ?, on A00001
      - section 1 has no trailer
    complete  Z     1987-03-14           1         0  A00002         1     100  agrees   1:A00002

    2 complete, 1 broken, 0 missing

    """
  parted = file_named("Y", sequence: 2)
  dump = tape_with("X")
    + parted.record("HDR1", 1, 0)
    + "{header_of_zeros}\n"
    + parted.record("EOF1", 1, 100)
    + tape("A00002", Sample { name: "Z", set: "A00002" }.last(1, 100))
  result = Files { dump, catalog: catalog_of(["X", "Y", "Z"]) }.run("inventory dump -c catalog")
  expect result.exit_code == 1 and result.stdout == stdout
  expect result.stderr.contains("dump:4: this header has no trailer")
}
