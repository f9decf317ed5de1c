// These tests run the real main on a simulated machine.
import server/scenarios { CommandResult, run_command, start_command, write_file }
import ./samples { Sample, tape }

const run_file = Sample {}
const calibration = Sample { name: "CALIB", sequence: 2 }

// RUN is on T2 and then T1, where CALIB follows it.
fn with_archive(scene: fn()) {
  first = tape("T2", run_file.continued(1, 100))
  second = tape("T1", run_file.last(2, 20) + calibration.last(1, 7))
  catalog = "name,date,blocks\nRUN,1987-03-14,120\n"
  files: List<(Str, Str)> = [("dumps/a", first), ("dumps/1987/b", second), ("catalog", catalog)]
  scenarios.run(main, autostart: false, files: files.map(x => (x.0, x.1.bytes)), scene)
}

fn refused(message: Str) -> CommandResult {
  CommandResult { exit_code: 2, stderr: "tapechain: {message}\n" }
}

test "input that can't be used gives no inventory" with scenarios {
  with_archive(() => {
    expect run_command("inventory dumps x -c catalog") == refused("\"x\": no such file or folder")
    expect run_command("inventory dumps -c x") == refused("\"x\": no such file or folder")
    expect run_command("inventory -c catalog").exit_code == 2
    expect run_command("inventory dumps").exit_code == 2

    write_file("catalog", "name,date,blocks\nRUN,1987-03-14,\n")
    expect run_command("inventory dumps -c catalog")
      == refused("catalog:2: the block count is empty")
  })
}

test "requests that can't be used give no mounting list" with scenarios {
  with_archive(() => {
    result = run_command("mount dumps -c catalog")
    expect result.exit_code == 2 and result.stderr.contains("say what to recover")

    write_file("wanted", "name,date\nRUN,yesterday\n")
    expect run_command("mount dumps -c catalog -r wanted")
      == refused("wanted:2: the date isn't YYYY-MM-DD or undated")
  })
}

test "a name that no label can hold is a mistake, wherever it's given" with scenarios {
  with_archive(() => {
    expect run_command("mount dumps -c catalog -n RUN -n EIGHTEEN.LETTERS.X")
      == refused("--name: the name is longer than the 17 characters on a label")

    write_file("catalog", "name,date,blocks\nRUN,1987-03-14,120\nRUN\u{a0},1988-01-01,9\n")
    expect run_command("mount dumps -c catalog -n RUN")
      == refused("catalog:3: the name has a character that isn't printable ASCII")
  })
}

test "a second catalog or file of requests is refused, and doesn't replace the first"
    with scenarios {
  with_archive(() => {
    write_file("first", "name,date,blocks\nCALIB,1987-03-14,8\n")
    result = run_command(
      each(
        "mount dumps -c catalog -r first -r catalog",
        "mount dumps -c first -c catalog -n CALIB",
        "inventory dumps -c first --catalog catalog",
      )
    )
    expect result.exit_code == 2 and result.stdout == ""
    expect result.stderr.contains("was given twice")
  })
}

test "a reader that goes away ends the tool with 141" with scenarios {
  with_archive(() => {
    process = start_command("inventory dumps -c catalog")
    process.close_output()
    expect process.wait_for_exit(1m) == 141
  })
}

// Runs a command on one dump and a catalog. The file "wanted" holds the requests, and "tapes" the
// register.
fn run_on(
  command: Str,
  dump: Str,
  catalog: Str,
  requests: Str = "",
  register: Str = "",
) -> CommandResult {
  var result = CommandResult {}
  files: List<(Str, Str)> = [
    ("dump", dump),
    ("catalog", catalog),
    ("wanted", requests),
    ("tapes", register),
  ]
  scenarios.run(main, autostart: false, files: files.map(x => (x.0, x.1.bytes)), () => {
    result = run_command("{command} dump -c catalog")
  })

  result
}

const on_a = Sample { set: "A00001" }

// Runs a command with a register of these rows.
fn run_with(command: Str, dump: Str, catalog: Str, rows: Str, requests: Str = "") -> CommandResult {
  run_on(
    "{command} -t tapes",
    dump,
    "name,date,blocks\n{catalog}",
    requests,
    "serial,state,copy_of\n{rows}",
  )
}

test "a register that can't be used stops either command" with scenarios {
  command = each("inventory", "mount -n RUN")
  expect run_with(
    command,
    tape("A00001", on_a.last(1, 100)),
    "RUN,1987-03-14,100",
    "B00001,ok,A00001\nA00001,missing,",
  ) == refused("tapes:3: the state isn't lost, unreadable, ok or empty")
}

test "a register that isn't there, or a second one, is refused" with scenarios {
  with_archive(() => {
    write_file("tapes", "serial,state,copy_of\n")
    for command in ["inventory dumps -c catalog", "mount dumps -c catalog -n RUN"] {
      expect run_command("{command} -t x") == refused("\"x\": no such file or folder")
      result = run_command("{command} -t tapes --tapes tapes")
      expect result.exit_code == 2 and result.stderr.contains("was given twice")
    }
  })
}

const x_file = Sample { ..on_a, name: "X" }

// Has a row of 100 blocks for each name.
fn catalog_of(names: [Str]) -> Text {
  "name,date,blocks\n" + names.map(name => "{name},1987-03-14,100\n").join("")
}

const only_x = tape("A00001", x_file.last(1, 100))

const ditto_mark = "a lone \" opens a cell that runs over a line break; if it's a ditto mark, "
  + "write out what it stands for"

test "ditto marks in the register don't hide a lost tape" with scenarios {
  register = "serial,state,copy_of,note\nA00007,lost,,flood\nA00008,lost,,\"\nA00001,lost,,\"\n"
  command = each("inventory", "mount -n X")
  expect run_on("{command} -t tapes", only_x, catalog_of(["X"]), register: register)
    == refused("tapes:3: {ditto_mark}")
}

test "ditto marks in the catalog don't hide a newer file" with scenarios {
  catalog = "name,owner,date,blocks\r\nW,\"beam group,\r\nhall 2\",1987-03-14,100\r\n"
    + "X,\",1987-03-14,100\r\nX,\",1988-01-10,200\r\n"
  expect run_on("mount -n X", only_x, catalog) == refused("catalog:4: {ditto_mark}")
}

test "ditto marks don't hide a request" with scenarios {
  expect run_on("mount -r wanted", only_x, catalog_of(["X"]), "name,problems\nX,\"\nY,\"\n")
    == refused("wanted:2: {ditto_mark}")
}
