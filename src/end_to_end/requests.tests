// What a request gets: its place in the mounting list, or a refusal with its reason.
import server/scenarios { CommandResult }
import ../samples { Sample, tape }
import ./files { Files }
import ./fixtures {
  catalog_of, empty_list, file_named, sound_folder, tape_with, two_tape_run, unlisted_calib,
}

test "a mounting list, from names, from a file of requests or from an inventory" with scenarios {
  stdout = """
    MOUNT  TAPE  SEQUENCE  NAME   DATE        GENERATION  REVISION  SET  SECTION  BLOCKS
        1  T2           1  RUN    1987-03-14           1         0  SET  1 of 2      100
        2  T1           1  RUN    1987-03-14           1         0  SET  2 of 2       20
                        2  CALIB  1987-03-14           1         0  SET  1 of 1        7

    2 tapes to mount, for 2 of 2 requests

    """
  stderr = "tapechain: CALIB (date 1987-03-14, generation 1, revision 0, set SET, sequence 2) "
    + "isn't in the catalog, so its total of blocks wasn't checked\n"
  (options, requests) = each(
    ("--name CALIB --name RUN", ""),
    ("-n CALIB --requests requests", "name,date\nRUN,1987-03-14\n"),
    ("-r requests", sound_folder.run("inventory dumps -c catalog --csv").stdout),
  )
  expect Files { ..sound_folder, requests }.run("mount dumps -c catalog {options}")
    == CommandResult { stdout, stderr }
}

test "tapes are in order of their serials, except where a file continues" with scenarios {
  stdout = """
    MOUNT  TAPE    SEQUENCE  NAME  DATE        GENERATION  REVISION  SET     SECTION  BLOCKS
        1  B00001         1  SOLO  1987-03-14           1         0  B00001  1 of 1        5
        2  M00001         1  LONG  1987-03-14           1         0  M00001  1 of 2       10
        3  A00005         1  LONG  1987-03-14           1         0  M00001  2 of 2       20
                          3  NEXT  1987-03-14           1         0  M00001  1 of 2       30
        4  Z00009         3  NEXT  1987-03-14           1         0  M00001  2 of 2        0
        5  N00001         1  LAST  1987-03-14           1         0  N00001  1 of 1        6

    5 tapes to mount, for 4 of 4 requests

    """
  long = Sample { name: "LONG", set: "M00001" }
  skipped = Sample { ..long, name: "SKIP", sequence: 2 }
  next = Sample { ..long, name: "NEXT", sequence: 3 }
  dump = tape("A00005", long.last(2, 20) + skipped.last(1, 1) + next.continued(1, 30))
    + tape("B00001", Sample { name: "SOLO", set: "B00001" }.last(1, 5))
    + tape("M00001", long.continued(1, 10))
    + tape("N00001", Sample { name: "LAST", set: "N00001" }.last(1, 6))
    + tape("Z00009", next.last(2, 0))
  catalog = """
    name,date,blocks
    LONG,1987-03-14,30
    NEXT,1987-03-14,30
    SOLO,1987-03-14,5
    LAST,1987-03-14,6
    """
  expect Files { dump, catalog }.run("mount dump -c catalog -n SOLO -n NEXT -n LONG -n LAST")
    == CommandResult { stdout }
}

test "each refusal has its reason, and the other requests are still met" with scenarios {
  stdout = """
    MOUNT  TAPE  SEQUENCE  NAME  DATE        GENERATION  REVISION  SET  SECTION  BLOCKS
        1  T2           1  RUN   1987-03-14           1         0  SET  1 of 2      100
        2  T1           1  RUN   1987-03-14           1         0  SET  2 of 2       20

    2 tapes to mount, for 1 of 4 requests

    """
  stderr = """
    tapechain: can't recover RUN: the newest match is broken
      RUN (date 1988-01-01, generation 1, revision 0, set SET, sequence 1)
      section 1 continues on a tape that wasn't found
    tapechain: can't recover CALIB: nothing shows which of these is newest, so ask for one of them
      CALIB (date 1987-03-14, generation 1, revision 0, set OTHER, sequence 2), which is complete
      CALIB (date 1987-03-14, generation 1, revision 0, set SET, sequence 2), which is complete
    tapechain: can't recover RUN (date 1986-01-01): it's neither on the tapes nor in the catalog

    """
  files = sound_folder
    .with_dump("c", tape("T3", Sample { date: " 88001" }.continued(1, 100)))
    .with_dump("d", tape("T4", Sample { ..unlisted_calib, set: "OTHER" }.last(1, 7)))
  requests = "name,date\nRUN,\nCALIB,\nRUN,1986-01-01\nRUN,1987-03-14\n"
  expect Files { ..files, requests }.run("mount dumps -c catalog -r requests")
    == CommandResult { exit_code: 1, stdout, stderr }
  expect files.run("mount dumps -c catalog -n RUN").stdout == empty_list
}

test "a request that gives a block count never gets a file with another" with scenarios {
  stdout = """
    MOUNT  TAPE  SEQUENCE  NAME  DATE        GENERATION  REVISION  SET  SECTION  BLOCKS
        1  T3           1  RUN   1987-03-14           2         0  SET  1 of 1        9

    1 tape to mount, for 1 of 2 requests

    """
  stderr = """
    tapechain: can't recover RUN (date 1987-03-14): the newest match has 9 blocks, not 120
      RUN (date 1987-03-14, generation 2, revision 0, set SET, sequence 1)

    """
  files = sound_folder.with_dump("c", tape("T3", Sample { generation: 2 }.last(1, 9)))
  catalog = "name,date,blocks\nRUN,1987-03-14,120\nRUN,1987-03-14,9\n"
  expect Files { ..files, catalog }.run("mount dumps -c catalog -r catalog")
    == CommandResult { exit_code: 1, stdout, stderr }
}

test "a block count doesn't choose between a dated version and an undated one" with scenarios {
  stdout = """
    MOUNT  TAPE    SEQUENCE  NAME  DATE     GENERATION  REVISION  SET     SECTION  BLOCKS
        1  B00001         1  Y     undated           1         0  B00001  1 of 1        8

    1 tape to mount, for 1 of 3 requests

    """
  files = Files {
    dump: tape_with("X")
      + file_named("Y", sequence: 2).last(1, 7)
      + tape("B00001", Sample { name: "Y", set: "B00001", date: " 00000" }.last(1, 8)),
    catalog: "name,date,blocks\nX,1987-03-14,100\nY,1987-03-14,7\nY,undated,8\n",
    requests: "name,set,blocks\nX,,90\nY,,7\nY,B00001,8\n",
  }

  result = files.run("mount dump -c catalog -r requests")
  expect result.exit_code == 1 and result.stdout == stdout
  expect result.stderr.contains(
    "the newest match has 100 blocks, not 90\n"
      + "  X (date 1987-03-14, generation 1, revision 0, set A00001, sequence 1)\n"
      + "tapechain: can't recover Y: nothing shows which of these is newest"
  )
}

test "a rival that lost its trailer is named, though it has no count" with scenarios {
  files = sound_folder.with_dump("c", tape("T3", two_tape_run.record("HDR1", 2, 0)))
  result = files.run("mount dumps -c catalog -n RUN")
  expect result.exit_code == 1
  expect result.stderr.contains("section 2 was found more than once: 20 blocks on T1, on T3\n")
}

test "a newer file that's only in the catalog stops an older one from being mounted"
    with scenarios {
  stderr = """
    tapechain: can't recover RUN: the newest match is missing
      RUN (date 2199-12-31)
      it's in the catalog, with a block count of 9, but not on the tapes

    """
  catalog = "name,date,blocks\nRUN,2199-12-31,9\nRUN,1987-03-14,120\n"
  expect Files { ..sound_folder, catalog }.run("mount dumps -c catalog -n RUN")
    == CommandResult { exit_code: 1, stdout: empty_list, stderr }
}

test "a newer missing file stops a request that gives a field which its row leaves out"
    with scenarios {
  stderr = """
    tapechain: can't recover RUN (generation 1): a newer file that could be this one is missing
      RUN (date 1988-01-10)
      it's in the catalog, with a block count of 120, but not on the tapes
      giving the date, generation or revision gets the older version:
      RUN (date 1987-03-14, generation 1, revision 0, set A00001, sequence 1)

    """
  files = Files {
    dump: tape_with("RUN"),
    catalog: "name,date,blocks\nRUN,1987-03-14,100\nRUN,1988-01-10,120\n",
    requests: "name,generation\nRUN,1\n",
  }

  expect files.run("mount dump -c catalog -r requests")
    == CommandResult { exit_code: 1, stdout: empty_list, stderr }
}

test "a newer missing file stops only the requests that it could be for" with scenarios {
  stdout = """
    MOUNT  TAPE    SEQUENCE  NAME  DATE        GENERATION  REVISION  SET     SECTION  BLOCKS
        1  A00001         1  RUN   1987-03-14           1         0  A00001  1 of 1      100
                          2  CAL   1987-03-14           1         0  A00001  1 of 1        7

    1 tape to mount, for 2 of 3 requests

    """
  catalog = """
    name,date,blocks,generation,set
    RUN,1987-03-14,100,,
    RUN,1988-01-10,120,,
    CAL,1987-03-14,7,,
    CAL,1988-01-10,8,,B00002
    LOG,1987-03-14,9,1,
    LOG,1987-03-14,11,2,
    """
  requests = "name,date,generation,set\nRUN,1987-03-14,1,\nCAL,,1,A00001\nLOG,1987-03-14,,A00001\n"
  labels = file_named("RUN").last(1, 100)
    + file_named("CAL", sequence: 2).last(1, 7)
    + file_named("LOG", sequence: 3).last(1, 9)
  files = Files { dump: tape("A00001", labels), catalog, requests }
  result = files.run("mount dump -c catalog -r requests")
  expect result.exit_code == 1 and result.stdout == stdout
  expect result.stderr.contains("\n  LOG (date 1987-03-14, generation 2)\n")
}

test "a broken version's reasons come with its first refusal only" with scenarios {
  stdout = """
    MOUNT  TAPE    SEQUENCE  NAME  DATE        GENERATION  REVISION  SET     SECTION  BLOCKS
        1  A00001         1  X     1987-03-14           1         0  A00001  1 of 1      100

    1 tape to mount, for 2 of 5 requests

    """
  stderr = """
    tapechain: can't recover Y: the newest match is broken
      Y (date 1987-03-14, generation 1, revision 0, set A00001, sequence 2)
      section 1 continues on a tape that wasn't found
    tapechain: can't recover Y: the newest match is broken
      Y (date 1987-03-14, generation 1, revision 0, set A00001, sequence 2)
    tapechain: can't recover Y: the newest match is broken
      Y (date 1987-03-14, generation 1, revision 0, set A00001, sequence 2)

    """
  dump = tape_with("X") + file_named("Y", sequence: 2).continued(1, 100)
  files = Files { dump, catalog: catalog_of(["X", "Y"]) }
  expect files.run("mount dump -c catalog -n Y -n X -n Y -n Y -n X")
    == CommandResult { exit_code: 1, stdout, stderr }
}

test "each version has its reasons once, however it's asked for, and a missing row has its each time"
    with scenarios {
  stderr = """
    tapechain: can't recover X: the newest match is unavailable
      X (date 1988-01-10, generation 1, revision 0, set A00001, sequence 2)
      section 1 has no usable tape: A00001 is lost
    tapechain: can't recover Y: the newest match is missing
      Y (date 1987-03-14)
      it's in the catalog, with a block count of 100, but not on the tapes
    tapechain: can't recover X (date 1987-03-14): the newest match is unavailable
      X (date 1987-03-14, generation 1, revision 0, set A00001, sequence 1)
      section 1 has no usable tape: A00001 is lost
    tapechain: can't recover X (date 1988-01-10): the newest match is unavailable
      X (date 1988-01-10, generation 1, revision 0, set A00001, sequence 2)
    tapechain: can't recover Y: the newest match is missing
      Y (date 1987-03-14)
      it's in the catalog, with a block count of 100, but not on the tapes

    """
  files = Files {
    dump: tape_with("X") + Sample { ..file_named("X", sequence: 2), date: " 88010" }.last(1, 100),
    catalog: catalog_of(["Y"]),
    requests: "name,date\nX,\nY,\nX,1987-03-14\nX,1988-01-10\nY,\n",
    register: "serial,state,copy_of\nA00001,lost,\n",
  }

  expect files.run("mount dump -c catalog -t register -r requests")
    == CommandResult { exit_code: 1, stdout: "0 tapes to mount, for 0 of 5 requests\n", stderr }
}
