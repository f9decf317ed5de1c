// These tests run the real main on a simulated machine.
import server/scenarios { CommandResult, run_command, start_command, write_file }
import ./samples { Sample, tape }

const run_file = Sample {}
const calibration = Sample { name: "CALIB", sequence: 2 }

// RUN is on T2 and then T1, where CALIB follows it.
fn with_archive(scene: fn()) {
  first = tape("T2", run_file.continued(1, 100))
  second = tape("T1", run_file.last(2, 20) + calibration.last(1, 7))
  catalog = "name,date,blocks\nRUN,1987-03-14,120\n"
  files: List<(Str, Str)> = [("dumps/a", first), ("dumps/1987/b", second), ("catalog", catalog)]
  scenarios.run(main, autostart: false, files: files.map(x => (x.0, x.1.bytes)), scene)
}

fn refused(message: Str) -> CommandResult {
  CommandResult { exit_code: 2, stderr: "tapechain: {message}\n" }
}

test "input that can't be used gives no inventory" with scenarios {
  with_archive(() => {
    expect run_command("inventory dumps x -c catalog") == refused("\"x\": no such file or folder")
    expect run_command("inventory dumps -c x") == refused("\"x\": no such file or folder")
    expect run_command("inventory -c catalog").exit_code == 2
    expect run_command("inventory dumps").exit_code == 2

    write_file("catalog", "name,date,blocks\nRUN,1987-03-14,\n")
    expect run_command("inventory dumps -c catalog")
      == refused("catalog:2: the block count is empty")
  })
}

test "requests that can't be used give no mounting list" with scenarios {
  with_archive(() => {
    result = run_command("mount dumps -c catalog")
    expect result.exit_code == 2 and result.stderr.contains("say what to recover")

    write_file("wanted", "name,date\nRUN,yesterday\n")
    expect run_command("mount dumps -c catalog -r wanted")
      == refused("wanted:2: the date isn't YYYY-MM-DD or undated")
  })
}

test "a name that no label can hold is a mistake, wherever it's given" with scenarios {
  with_archive(() => {
    expect run_command("mount dumps -c catalog -n RUN -n EIGHTEEN.LETTERS.X")
      == refused("--name: the name is longer than the 17 characters on a label")

    write_file("catalog", "name,date,blocks\nRUN,1987-03-14,120\nRUN\u{a0},1988-01-01,9\n")
    expect run_command("mount dumps -c catalog -n RUN")
      == refused("catalog:3: the name has a character that isn't printable ASCII")
  })
}

test "a second catalog or file of requests is refused, and doesn't replace the first"
    with scenarios {
  with_archive(() => {
    write_file("first", "name,date,blocks\nCALIB,1987-03-14,8\n")
    result = run_command(
      each(
        "mount dumps -c catalog -r first -r catalog",
        "mount dumps -c first -c catalog -n CALIB",
        "inventory dumps -c first --catalog catalog",
      )
    )
    expect result.exit_code == 2 and result.stdout == ""
    expect result.stderr.contains("was given twice")
  })
}

test "a reader that goes away ends the tool with 141" with scenarios {
  with_archive(() => {
    process = start_command("inventory dumps -c catalog")
    process.close_output()
    expect process.wait_for_exit(1m) == 141
  })
}

// Runs a command on one dump and a catalog. The file "wanted" holds the requests, and "tapes" the
// register.
fn run_on(
  command: Str,
  dump: Str,
  catalog: Str,
  requests: Str = "",
  register: Str = "",
) -> CommandResult {
  var result = CommandResult {}
  files: List<(Str, Str)> = [
    ("dump", dump),
    ("catalog", catalog),
    ("wanted", requests),
    ("tapes", register),
  ]
  scenarios.run(main, autostart: false, files: files.map(x => (x.0, x.1.bytes)), () => {
    result = run_command("{command} dump -c catalog")
  })

  result
}

const on_a = Sample { set: "A00001" }

const cal = Sample { name: "CAL", set: "A00001" }

// Runs a command with a register of these rows.
fn run_with(command: Str, dump: Str, catalog: Str, rows: Str, requests: Str = "") -> CommandResult {
  run_on(
    "{command} -t tapes",
    dump,
    "name,date,blocks\n{catalog}",
    requests,
    "serial,state,copy_of\n{rows}",
  )
}

test "a register that can't be used stops either command" with scenarios {
  command = each("inventory", "mount -n RUN")
  expect run_with(
    command,
    tape("A00001", on_a.last(1, 100)),
    "RUN,1987-03-14,100",
    "B00001,ok,A00001\nA00001,missing,",
  ) == refused("tapes:3: the state isn't lost, unreadable, ok or empty")
}

test "a register that isn't there, or a second one, is refused" with scenarios {
  with_archive(() => {
    write_file("tapes", "serial,state,copy_of\n")
    for command in ["inventory dumps -c catalog", "mount dumps -c catalog -n RUN"] {
      expect run_command("{command} -t x") == refused("\"x\": no such file or folder")
      result = run_command("{command} -t tapes --tapes tapes")
      expect result.exit_code == 2 and result.stderr.contains("was given twice")
    }
  })
}

// RUN1 is alone on A00001, and so on.
fn run_number(number: Int) -> Text {
  Sample { name: "RUN{number}", set: "A0000{number}" }.last(1, 10 * number)
}

const three_runs = [1, 2, 3].map(n => tape("A0000{n}", run_number(n))).join("")
const two_rows = "name,date,blocks\nRUN1,1987-03-14,10\nRUN2,1987-03-14,20\n"
const three_rows = two_rows + "RUN3,1987-03-14,30\n"

const first_two_runs = """
  MOUNT  TAPE    SEQUENCE  NAME  DATE        GENERATION  REVISION  SET     SECTION  BLOCKS
      1  A00001         1  RUN1  1987-03-14           1         0  A00001  1 of 1       10
      2  A00002         1  RUN2  1987-03-14           1         0  A00002  1 of 1       20

  """

const second_run = """
  MOUNT  TAPE    SEQUENCE  NAME  DATE        GENERATION  REVISION  SET     SECTION  BLOCKS
      1  A00002         1  RUN2  1987-03-14           1         0  A00002  1 of 1       20

  """

test "a list stops at the limit, and a request beyond it is put off" with scenarios {
  stdout = "{first_two_runs}\n2 tapes to mount, for 2 of 3 requests, 1 put off\n"
  stderr = "tapechain: put off RUN3 (date 1987-03-14): it's beyond the limit of 2 tapes\n"
  requests = "name,date\nRUN1,\nRUN2,\nRUN3,1987-03-14\n"
  expect run_on("mount -r wanted -m 2", three_runs, three_rows, requests)
    == CommandResult { exit_code: 1, stdout, stderr }
}

test "a limit that the list is within changes nothing" with scenarios {
  stdout = """
    MOUNT  TAPE    SEQUENCE  NAME  DATE        GENERATION  REVISION  SET     SECTION  BLOCKS
        1  A00001         1  RUN1  1987-03-14           1         0  A00001  1 of 1       10
        2  A00003         1  RUN3  1987-03-14           1         0  A00003  1 of 1       30

    2 tapes to mount, for 2 of 2 requests

    """
  refusal = CommandResult {
    exit_code: 1,
    stdout: "{second_run}\n1 tape to mount, for 1 of 2 requests\n",
    stderr: "tapechain: can't recover RUN9: it's neither on the tapes nor in the catalog\n",
  }

  (command, expected) = each(
    ("mount -n RUN3 -n RUN1 --max-tapes 2", CommandResult { stdout }),
    ("mount -n RUN2 -n RUN9 -m 999999", refusal),
  )
  expect run_on(command, three_runs, three_rows) == expected
}

test "the columns are only as wide as the rows within the limit need" with scenarios {
  stdout = """
    MOUNT  TAPE    SEQUENCE  NAME  DATE        GENERATION  REVISION  SET     SECTION  BLOCKS
        1  A00001         1  CAL   1987-03-14           1         0  A00001  1 of 1        5
                          2  GEOM  1987-03-14           1         0  A00001  1 of 1        7

    1 tape to mount, for 2 of 3 requests, 1 put off

    """
  stderr = "tapechain: put off LONG.NAME.RUN.RAW: it's beyond the limit of 1 tape\n"
  dump = tape("B00001", Sample { name: "LONG.NAME.RUN.RAW", set: "B00001" }.last(1, 900))
    + tape("A00001", cal.last(1, 5) + Sample { ..on_a, name: "GEOM", sequence: 2 }.last(1, 7))
  catalog =
    "name,date,blocks\nCAL,1987-03-14,5\nGEOM,1987-03-14,7\nLONG.NAME.RUN.RAW,1987-03-14,900\n"
  expect run_on("mount -n LONG.NAME.RUN.RAW -n GEOM -n CAL --max-tapes 1", dump, catalog)
    == CommandResult { exit_code: 1, stdout, stderr }
}

test "each request that's put off has its line among the refusals, and no other warning"
    with scenarios {
  stdout = "{first_two_runs}\n2 tapes to mount, for 3 of 6 requests, 2 put off\n"
  stderr = """
    tapechain: put off RUN3: it's beyond the limit of 2 tapes
    tapechain: can't recover RUN9: it's neither on the tapes nor in the catalog
    tapechain: put off RUN3: it's beyond the limit of 2 tapes

    """
  requests = "name\nRUN3\nRUN1\nRUN9\nRUN3\nRUN2\nRUN1\n"
  expect run_on("mount -r wanted -m 2", three_runs, two_rows, requests)
    == CommandResult { exit_code: 1, stdout, stderr }
}

test "an older version within the limit isn't given in place of one beyond it" with scenarios {
  stdout = """
    MOUNT  TAPE    SEQUENCE  NAME  DATE        GENERATION  REVISION  SET     SECTION  BLOCKS
        1  A00001         1  RUN1  1987-03-14           1         0  A00001  1 of 1       10

    1 tape to mount, for 1 of 2 requests, 1 put off

    """
  stderr = "tapechain: put off CAL: it's beyond the limit of 1 tape\n"
  dump = tape("A00001", run_number(1) + Sample { ..cal, sequence: 2 }.last(1, 5))
    + tape("B00001", Sample { name: "CAL", set: "B00001", date: " 88010" }.last(1, 6))
  catalog = "name,date,blocks\nRUN1,1987-03-14,10\nCAL,1987-03-14,5\nCAL,1988-01-10,6\n"
  expect run_on("mount -n RUN1 -n CAL -m 1", dump, catalog)
    == CommandResult { exit_code: 1, stdout, stderr }
}

test "the limit goes by the copy that's read, and an unavailable file is still refused"
    with scenarios {
  stdout = "{second_run}\n1 tape to mount, for 1 of 3 requests, 1 put off\n"
  stderr = """
    tapechain: put off RUN1: it's beyond the limit of 1 tape
    tapechain: can't recover RUN3: the newest match is unavailable
      RUN3 (date 1987-03-14, generation 1, revision 0, set A00003, sequence 1)
      section 1 has no usable tape: A00003 is unreadable

    """
  dump = three_runs + tape("C00001", run_number(1))
  register = "serial,state,copy_of\nA00001,lost,\nC00001,ok,A00001\nA00003,unreadable,\n"
  expect run_on("mount -t tapes -n RUN1 -n RUN2 -n RUN3 -m 1", dump, three_rows, register: register)
    == CommandResult { exit_code: 1, stdout, stderr }
}

test "a file that runs past the limit is put off whole, and no tape is fetched for it"
    with scenarios {
  only_cal = """
    MOUNT  TAPE    SEQUENCE  NAME  DATE        GENERATION  REVISION  SET     SECTION  BLOCKS
        1  A00001         1  CAL   1987-03-14           1         0  A00001  1 of 1        5

    1 tape to mount, for 1 of 2 requests, 1 put off

    """
  long = Sample { ..on_a, sequence: 2 }
  dump = tape("A00001", cal.last(1, 5) + long.continued(1, 10))
    + tape("A00002", long.continued(2, 10))
    + tape("A00003", long.last(3, 10))
  catalog = "name,date,blocks\nCAL,1987-03-14,5\nRUN,1987-03-14,30\n"
  (max_tapes, limit) = each((1, "1 tape"), (2, "2 tapes"))
  (names, stdout) = each(
    ("-n CAL -n RUN", only_cal),
    ("-n RUN", "0 tapes to mount, for 0 of 1 request, 1 put off\n"),
  )
  stderr = "tapechain: put off RUN: it's beyond the limit of {limit}\n"
  expect run_on("mount {names} -m {max_tapes}", dump, catalog)
    == CommandResult { exit_code: 1, stdout, stderr }
}

test "a limit is one whole number from 1 to 999999, and only for a mounting list" with scenarios {
  command = each(
    "mount -n RUN1 -m 0",
    "mount -n RUN1 -m -1",
    "mount -n RUN1 -m 1000000",
    "mount -n RUN1 -m 99999999999999999999",
    "mount -n RUN1 -m 1.5",
    "mount -n RUN1 -m two",
    "mount -n RUN1 --max-tapes=",
    "mount -n RUN1 -m 2 --max-tapes 2",
    "inventory -m 2",
  )
  result = run_on(command, three_runs, three_rows)
  expect result.exit_code == 2 and result.stdout == ""
}

const x_file = Sample { ..on_a, name: "X" }

// Has a row of 100 blocks for each name.
fn catalog_of(names: [Str]) -> Text {
  "name,date,blocks\n" + names.map(name => "{name},1987-03-14,100\n").join("")
}

const only_x = tape("A00001", x_file.last(1, 100))

const ditto_mark = "a lone \" opens a cell that runs over a line break; if it's a ditto mark, "
  + "write out what it stands for"

test "ditto marks in the register don't hide a lost tape" with scenarios {
  register = "serial,state,copy_of,note\nA00007,lost,,flood\nA00008,lost,,\"\nA00001,lost,,\"\n"
  command = each("inventory", "mount -n X")
  expect run_on("{command} -t tapes", only_x, catalog_of(["X"]), register: register)
    == refused("tapes:3: {ditto_mark}")
}

test "ditto marks in the catalog don't hide a newer file" with scenarios {
  catalog = "name,owner,date,blocks\r\nW,\"beam group,\r\nhall 2\",1987-03-14,100\r\n"
    + "X,\",1987-03-14,100\r\nX,\",1988-01-10,200\r\n"
  expect run_on("mount -n X", only_x, catalog) == refused("catalog:4: {ditto_mark}")
}

test "ditto marks don't hide a request" with scenarios {
  expect run_on("mount -r wanted", only_x, catalog_of(["X"]), "name,problems\nX,\"\nY,\"\n")
    == refused("wanted:2: {ditto_mark}")
}
