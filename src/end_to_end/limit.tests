// What --max-tapes does to a mounting list.
import server/scenarios { CommandResult }
import ../samples { Sample, tape }
import ./files { Files }
import ./fixtures { file_named }

fn labels_of_run(number: Int) -> Text {
  Sample { name: "RUN{number}", set: "A0000{number}" }.last(1, 10 * number)
}

// RUN1 is alone on A00001, and so on.
const three_runs = Files {
  dump: [1, 2, 3].map(n => tape("A0000{n}", labels_of_run(n))).join(""),
  catalog: "name,date,blocks\nRUN1,1987-03-14,10\nRUN2,1987-03-14,20\nRUN3,1987-03-14,30\n",
}

const table_of_run1_and_run2 = """
  MOUNT  TAPE    SEQUENCE  NAME  DATE        GENERATION  REVISION  SET     SECTION  BLOCKS
      1  A00001         1  RUN1  1987-03-14           1         0  A00001  1 of 1       10
      2  A00002         1  RUN2  1987-03-14           1         0  A00002  1 of 1       20

  """

const table_of_run2 = """
  MOUNT  TAPE    SEQUENCE  NAME  DATE        GENERATION  REVISION  SET     SECTION  BLOCKS
      1  A00002         1  RUN2  1987-03-14           1         0  A00002  1 of 1       20

  """

test "a list stops at the limit, and a request beyond it is put off" with scenarios {
  stdout = "{table_of_run1_and_run2}\n2 tapes to mount, for 2 of 3 requests, 1 put off\n"
  stderr = "tapechain: put off RUN3 (date 1987-03-14): it's beyond the limit of 2 tapes\n"
  requests = "name,date\nRUN1,\nRUN2,\nRUN3,1987-03-14\n"
  expect Files { ..three_runs, requests }.run("mount dump -c catalog -r requests -m 2")
    == CommandResult { exit_code: 1, stdout, stderr }
}

test "a limit that the list is within changes nothing" with scenarios {
  stdout = """
    MOUNT  TAPE    SEQUENCE  NAME  DATE        GENERATION  REVISION  SET     SECTION  BLOCKS
        1  A00001         1  RUN1  1987-03-14           1         0  A00001  1 of 1       10
        2  A00003         1  RUN3  1987-03-14           1         0  A00003  1 of 1       30

    2 tapes to mount, for 2 of 2 requests

    """
  refusal = CommandResult {
    exit_code: 1,
    stdout: "{table_of_run2}\n1 tape to mount, for 1 of 2 requests\n",
    stderr: "tapechain: can't recover RUN9: it's neither on the tapes nor in the catalog\n",
  }

  (options, expected) = each(
    ("-n RUN3 -n RUN1 --max-tapes 2", CommandResult { stdout }),
    ("-n RUN2 -n RUN9 -m 999999", refusal),
  )
  expect three_runs.run("mount dump -c catalog {options}") == expected
}

test "the columns are only as wide as the rows within the limit need" with scenarios {
  stdout = """
    MOUNT  TAPE    SEQUENCE  NAME  DATE        GENERATION  REVISION  SET     SECTION  BLOCKS
        1  A00001         1  CAL   1987-03-14           1         0  A00001  1 of 1        5
                          2  GEOM  1987-03-14           1         0  A00001  1 of 1        7

    1 tape to mount, for 2 of 3 requests, 1 put off

    """
  stderr = "tapechain: put off LONG.NAME.RUN.RAW: it's beyond the limit of 1 tape\n"
  dump = tape("B00001", Sample { name: "LONG.NAME.RUN.RAW", set: "B00001" }.last(1, 900))
    + tape("A00001", file_named("CAL").last(1, 5) + file_named("GEOM", sequence: 2).last(1, 7))
  catalog =
    "name,date,blocks\nCAL,1987-03-14,5\nGEOM,1987-03-14,7\nLONG.NAME.RUN.RAW,1987-03-14,900\n"
  files = Files { dump, catalog }
  expect files.run("mount dump -c catalog -n LONG.NAME.RUN.RAW -n GEOM -n CAL --max-tapes 1")
    == CommandResult { exit_code: 1, stdout, stderr }
}

test "each request that's put off has its line among the refusals, and no other warning"
    with scenarios {
  stdout = "{table_of_run1_and_run2}\n2 tapes to mount, for 3 of 6 requests, 2 put off\n"
  stderr = """
    tapechain: put off RUN3: it's beyond the limit of 2 tapes
    tapechain: can't recover RUN9: it's neither on the tapes nor in the catalog
    tapechain: put off RUN3: it's beyond the limit of 2 tapes

    """
  requests = "name\nRUN3\nRUN1\nRUN9\nRUN3\nRUN2\nRUN1\n"
  catalog = "name,date,blocks\nRUN1,1987-03-14,10\nRUN2,1987-03-14,20\n"
  expect Files { ..three_runs, catalog, requests }.run("mount dump -c catalog -r requests -m 2")
    == CommandResult { exit_code: 1, stdout, stderr }
}

test "an older version within the limit isn't given in place of one beyond it" with scenarios {
  stdout = """
    MOUNT  TAPE    SEQUENCE  NAME  DATE        GENERATION  REVISION  SET     SECTION  BLOCKS
        1  A00001         1  RUN1  1987-03-14           1         0  A00001  1 of 1       10

    1 tape to mount, for 1 of 2 requests, 1 put off

    """
  stderr = "tapechain: put off CAL: it's beyond the limit of 1 tape\n"
  dump = tape("A00001", labels_of_run(1) + file_named("CAL", sequence: 2).last(1, 5))
    + tape("B00001", Sample { name: "CAL", set: "B00001", date: " 88010" }.last(1, 6))
  catalog = "name,date,blocks\nRUN1,1987-03-14,10\nCAL,1987-03-14,5\nCAL,1988-01-10,6\n"
  expect Files { dump, catalog }.run("mount dump -c catalog -n RUN1 -n CAL -m 1")
    == CommandResult { exit_code: 1, stdout, stderr }
}

test "the limit goes by the copy that's read, and an unavailable file is still refused"
    with scenarios {
  stdout = "{table_of_run2}\n1 tape to mount, for 1 of 3 requests, 1 put off\n"
  stderr = """
    tapechain: put off RUN1: it's beyond the limit of 1 tape
    tapechain: can't recover RUN3: the newest match is unavailable
      RUN3 (date 1987-03-14, generation 1, revision 0, set A00003, sequence 1)
      section 1 has no usable tape: A00003 is unreadable

    """
  dump = three_runs.dump + tape("C00001", labels_of_run(1))
  register = "serial,state,copy_of\nA00001,lost,\nC00001,ok,A00001\nA00003,unreadable,\n"
  files = Files { ..three_runs, dump, register }
  expect files.run("mount dump -c catalog -t register -n RUN1 -n RUN2 -n RUN3 -m 1")
    == CommandResult { exit_code: 1, stdout, stderr }
}

test "a file that runs past the limit is put off whole, and no tape is fetched for it"
    with scenarios {
  only_cal = """
    MOUNT  TAPE    SEQUENCE  NAME  DATE        GENERATION  REVISION  SET     SECTION  BLOCKS
        1  A00001         1  CAL   1987-03-14           1         0  A00001  1 of 1        5

    1 tape to mount, for 1 of 2 requests, 1 put off

    """
  long = file_named("RUN", sequence: 2)
  dump = tape("A00001", file_named("CAL").last(1, 5) + long.continued(1, 10))
    + tape("A00002", long.continued(2, 10))
    + tape("A00003", long.last(3, 10))
  catalog = "name,date,blocks\nCAL,1987-03-14,5\nRUN,1987-03-14,30\n"
  (max_tapes, limit) = each((1, "1 tape"), (2, "2 tapes"))
  (names, stdout) = each(
    ("-n CAL -n RUN", only_cal),
    ("-n RUN", "0 tapes to mount, for 0 of 1 request, 1 put off\n"),
  )
  stderr = "tapechain: put off RUN: it's beyond the limit of {limit}\n"
  expect Files { dump, catalog }.run("mount dump -c catalog {names} -m {max_tapes}")
    == CommandResult { exit_code: 1, stdout, stderr }
}

test "a limit is one whole number from 1 to 999999, and only for a mounting list" with scenarios {
  command = each(
    "mount -n RUN1 -m 0",
    "mount -n RUN1 -m -1",
    "mount -n RUN1 -m 1000000",
    "mount -n RUN1 -m 99999999999999999999",
    "mount -n RUN1 -m 1.5",
    "mount -n RUN1 -m two",
    "mount -n RUN1 --max-tapes=",
    "mount -n RUN1 -m 2 --max-tapes 2",
    "inventory -m 2",
  )
  result = three_runs.run("{command} dump -c catalog")
  expect result.exit_code == 2 and result.stdout == ""
}
