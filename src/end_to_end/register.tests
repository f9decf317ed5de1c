// What a register of lost tapes and safety copies does to both commands.
import server/scenarios { CommandResult }
import ../samples { Sample, tape }
import ./files { Files }
import ./fixtures { catalog_of, file_named, tape_with }

test "a file passes from an original to a copy, or is unavailable" with scenarios {
  inventory = """
    STATUS       NAME  DATE        GENERATION  REVISION  SET     SEQUENCE  BLOCKS  CATALOG  TAPES
    complete     CAL   1987-03-14           1         0  A00001         1      30  agrees   1:A00001 (also on C00001)
    unavailable  LOG   1988-01-10           1         0  B00003         1       7  agrees   1:B00003
      - section 1 has no usable tape: B00003 is lost, C00003 is unreadable
    complete     RUN   1987-03-14           1         0  A00001         2     140  agrees   1:A00001 2:C00002 (also on C00001)

    2 complete, 1 unavailable, 0 broken, 0 missing

    """
  mounts = """
    MOUNT  TAPE    SEQUENCE  NAME  DATE        GENERATION  REVISION  SET     SECTION  BLOCKS
        1  A00001         1  CAL   1987-03-14           1         0  A00001  1 of 1       30
                          2  RUN   1987-03-14           1         0  A00001  1 of 2      100
        2  C00002         2  RUN   1987-03-14           1         0  A00001  2 of 2       40

    2 tapes to mount, for 2 of 2 requests

    """
  long = file_named("RUN", sequence: 2)
  first = file_named("CAL").last(1, 30) + long.continued(1, 100)
  second = long.last(2, 40)
  third = Sample { name: "LOG", set: "B00003", date: " 88010" }.last(1, 7)
  dump = tape("A00001", first)
    + tape("A00002", second)
    + tape("B00003", third)
    + tape("C00001", first)
    + tape("C00002", second)
    + tape("C00003", third)
  catalog = "name,date,blocks\nCAL,1987-03-14,30\nRUN,1987-03-14,140\nLOG,1988-01-10,7\n"
  register = """
    serial,rack,state,copy_of
    A00002,4,Unreadable,
    B00003,4,lost,
    C00001,9,ok,A00001
    C00002,9,,A00002
    C00003,9,UNREADABLE,B00003
    """
  (command, expected) = each(
    ("inventory --tapes register", CommandResult { exit_code: 1, stdout: inventory }),
    ("mount -t register -n RUN -n CAL", CommandResult { stdout: mounts }),
  )
  expect Files { dump, catalog, register }.run("{command} dump -c catalog") == expected
}

test "an older version isn't given in place of an unavailable one" with scenarios {
  stdout = """
    MOUNT  TAPE    SEQUENCE  NAME  DATE        GENERATION  REVISION  SET     SECTION  BLOCKS
        1  A00001         1  RUN   1987-03-14           1         0  A00001  1 of 1      100

    1 tape to mount, for 1 of 2 requests

    """
  stderr = """
    tapechain: can't recover RUN: the newest match is unavailable
      RUN (date 1988-01-10, generation 1, revision 0, set B00001, sequence 1)
      section 2 has no usable tape: B00002 is lost

    """
  newer = Sample { set: "B00001", date: " 88010" }
  dump =
    tape_with("RUN") + tape("B00001", newer.continued(1, 90)) + tape("B00002", newer.last(2, 30))
  files = Files {
    dump,
    catalog: catalog_of(["RUN"]),
    requests: "name,date\nRUN,\nRUN,1987-03-14\n",
    register: "serial,state,copy_of\nB00002,lost,",
  }

  expect files.run("mount dump -c catalog -t register -r requests")
    == CommandResult { exit_code: 1, stdout, stderr }
}

test "copies count once only within a family, and if their counts agree" with scenarios {
  stdout = """
    status,name,date,generation,revision,set,sequence,blocks,catalog,tapes,problems
    complete,ONE,1987-03-14,1,0,A00001,1,15,not listed,1:A00001 2:A00002 (also on Z00001 K00002),
    broken,RIVAL,1987-03-14,1,0,B00001,1,,not listed,1:B00001 2:B00002 2:B00009,"section 2 was found more than once: 5 blocks on B00002, 5 blocks on B00009"
    broken,SHORT,1987-03-14,1,0,G00001,1,,not listed,1:G00001 2:G00002 2:H00002 (also on H00001),"section 2 was found more than once: 5 blocks on G00002, 4 blocks on H00002"

    """
  one = file_named("ONE")
  rival = Sample { name: "RIVAL", set: "B00001" }
  short = Sample { name: "SHORT", set: "G00001" }
  dump = tape("A00001", one.continued(1, 10))
    + tape("A00002", one.last(2, 5))
    + tape("Z00001", one.continued(1, 10))
    + tape("K00002", one.last(2, 5))
    + tape("B00001", rival.continued(1, 10))
    + tape("B00002", rival.last(2, 5))
    + tape("B00009", rival.last(2, 5))
    + tape("G00001", short.continued(1, 10))
    + tape("G00002", short.last(2, 5))
    + tape("H00001", short.continued(1, 10))
    + tape("H00002", short.last(2, 4))
  register = "serial,state,copy_of\n"
    + "Z00001,,M00001\nM00001,,A00001\nK00002,,A00002\nB00009,lost,\nH00001,,G00001\nH00002,,G00002"
  stderr = "tapechain: the register names 1 tape that no dump has: M00001\n"
  expect Files { dump, register }.run("inventory dump -c catalog -t register --csv")
    == CommandResult { exit_code: 1, stdout, stderr }
}

test "a faulty copy is never read, and a broken file on a lost tape stays broken" with scenarios {
  stdout = """
    status,name,date,generation,revision,set,sequence,blocks,catalog,tapes,problems
    unavailable,CUT,1987-03-14,1,0,A00001,1,15,not listed,1:A00001 2:A00002,section 2 has no usable tape: A00002 is lost
    complete,MENDED,1987-03-14,1,0,B00001,1,15,not listed,1:B00001 2:K00002,
    broken,PART,1987-03-14,1,0,G00001,1,,not listed,1:G00001,section 1 continues on a tape that wasn't found

    """
  cut = file_named("CUT")
  mended = Sample { name: "MENDED", set: "B00001" }
  dump = tape("A00001", cut.continued(1, 10))
    + tape("A00002", cut.last(2, 5))
    + tape("B00001", mended.continued(1, 10))
    + tape("K00002", mended.last(2, 5))
    + tape("G00001", Sample { name: "PART", set: "G00001" }.continued(1, 10))
    + tape("C00002", cut.record("HDR1", 2, 0))
    + tape("B00002", mended.record("HDR1", 2, 0))
  register = "serial,state,copy_of\nA00002,lost,\nC00002,,A00002\nK00002,,B00002\nG00001,lost,"
  result = Files { dump, register }.run("inventory dump -c catalog -t register --csv")
  expect result.exit_code == 1 and result.stdout == stdout
}

test "an unavailable file hides no missing row, and a short file needs no family" with scenarios {
  stdout = """
    status,name,date,generation,revision,set,sequence,blocks,catalog,tapes,problems
    missing,CAL,1987-03-14,,,,,,listed,,"it's in the catalog, with a block count of 50, but not on the tapes"
    unavailable,CAL,1987-03-14,1,0,A00001,1,70,agrees,1:A00001,section 1 has no usable tape: A00001 is unreadable
    complete,LOG,1987-03-14,1,0,B00001,1,9,agrees,1:B00002 (also on B00003),

    """
  log = Sample { name: "LOG", set: "B00001" }.last(1, 9)
  dump = tape("A00001", file_named("CAL").last(1, 70))
    + tape("B00001", log)
    + tape("B00002", log)
    + tape("B00003", log)
  catalog = "name,date,blocks\nCAL,1987-03-14,50\nCAL,1987-03-14,70\nLOG,1987-03-14,9"
  register = "serial,state,copy_of\nA00001,unreadable,\nB00001,lost,"
  expect Files { dump, catalog, register }.run("inventory dump -c catalog -t register --csv")
    == CommandResult { exit_code: 1, stdout }
}

fn sound_run_with(register: Str) -> Files {
  Files { dump: tape_with("RUN"), catalog: catalog_of(["RUN"]), register }
}

const inventory_of_run = """
  STATUS    NAME  DATE        GENERATION  REVISION  SET     SEQUENCE  BLOCKS  CATALOG  TAPES
  complete  RUN   1987-03-14           1         0  A00001         1     100  agrees   1:A00001

  1 complete, 0 unavailable, 0 broken, 0 missing

  """

const mounting_list_for_run = """
  MOUNT  TAPE    SEQUENCE  NAME  DATE        GENERATION  REVISION  SET     SECTION  BLOCKS
      1  A00001         1  RUN   1987-03-14           1         0  A00001  1 of 1      100

  1 tape to mount, for 1 of 1 request

  """

test "a register with no rows still gives four counts" with scenarios {
  expect sound_run_with("serial,state,copy_of\n").run("inventory dump -c catalog -t register")
    == CommandResult { stdout: inventory_of_run }
}

test "a serial that no dump has gets a warning, which doesn't change the exit code" with scenarios {
  stderr = "tapechain: the register names 1 tape that no dump has: A001\n"
  (command, stdout) = each(("inventory", inventory_of_run), ("mount -n RUN", mounting_list_for_run))
  files = sound_run_with("serial,state,copy_of\nA001,lost,")
  expect files.run("{command} dump -c catalog -t register") == CommandResult { stdout, stderr }
}
