// What stops a command: an argument or an input that can't be used, or a reader that has gone.
import server/scenarios { CommandResult, start_command }
import ./files { Files }
import ./fixtures { catalog_of, sound_folder, tape_with }

fn stopped_with(message: Str) -> CommandResult {
  CommandResult { exit_code: 2, stderr: "tapechain: {message}\n" }
}

test "input that can't be used gives no inventory" with scenarios {
  expect sound_folder.run(each("inventory dumps x -c catalog", "inventory dumps -c x"))
    == stopped_with("\"x\": no such file or folder")
  expect sound_folder.run("inventory -c catalog").exit_code == 2
  expect sound_folder.run("inventory dumps").exit_code == 2

  catalog = "name,date,blocks\nRUN,1987-03-14,\n"
  expect Files { ..sound_folder, catalog }.run("inventory dumps -c catalog")
    == stopped_with("catalog:2: the block count is empty")
}

test "requests that can't be used give no mounting list" with scenarios {
  result = sound_folder.run("mount dumps -c catalog")
  expect result.exit_code == 2 and result.stderr.contains("say what to recover")

  requests = "name,date\nRUN,yesterday\n"
  expect Files { ..sound_folder, requests }.run("mount dumps -c catalog -r requests")
    == stopped_with("requests:2: the date isn't YYYY-MM-DD or undated")
}

test "a register that can't be used stops either command" with scenarios {
  command = each("inventory", "mount -n RUN")
  register = "serial,state,copy_of\nB00001,ok,A00001\nA00001,missing,"
  files = Files { dump: tape_with("RUN"), catalog: catalog_of(["RUN"]), register }
  expect files.run("{command} dump -c catalog -t register")
    == stopped_with("register:3: the state isn't lost, unreadable, ok or empty")
}

test "a tape that's a copy of itself is a loop" with scenarios {
  register = "serial,state,copy_of\nA00001,ok,\nC00001,ok,C00001\n"
  files = Files { dump: tape_with("X"), catalog: catalog_of(["X"]), register }
  expect files.run("inventory dump -c catalog -t register")
    == stopped_with("register:3: the copies form a loop that leads back to C00001")
}

test "a name that no label can hold is a mistake, wherever it's given" with scenarios {
  expect sound_folder.run("mount dumps -c catalog -n RUN -n EIGHTEEN.LETTERS.X")
    == stopped_with("--name: the name is longer than the 17 characters on a label")

  catalog = "name,date,blocks\nRUN,1987-03-14,120\nRUN\u{a0},1988-01-01,9\n"
  expect Files { ..sound_folder, catalog }.run("mount dumps -c catalog -n RUN")
    == stopped_with("catalog:3: the name has a character that isn't printable ASCII")
}

test "a second catalog or file of requests is refused, and doesn't replace the first"
    with scenarios {
  // The file of requests will also do as a catalog.
  files = Files { ..sound_folder, requests: "name,date,blocks\nCALIB,1987-03-14,8\n" }
  command = each(
    "mount dumps -c catalog -r requests -r catalog",
    "mount dumps -c requests -c catalog -n CALIB",
    "inventory dumps -c requests --catalog catalog",
  )
  result = files.run(command)
  expect result.exit_code == 2 and result.stdout == ""
  expect result.stderr.contains("was given twice")
}

test "a register that isn't there, or a second one, is refused" with scenarios {
  files = Files { ..sound_folder, register: "serial,state,copy_of\n" }
  command = each("inventory dumps -c catalog", "mount dumps -c catalog -n RUN")
  expect files.run("{command} -t x") == stopped_with("\"x\": no such file or folder")
  result = files.run("{command} -t register --tapes register")
  expect result.exit_code == 2 and result.stderr.contains("was given twice")
}

const ditto_message = "a lone \" opens a cell that runs over a line break; if it's a ditto mark, "
  + "write out what it stands for"

test "ditto marks in the register don't hide a lost tape" with scenarios {
  register = "serial,state,copy_of,note\nA00007,lost,,flood\nA00008,lost,,\"\nA00001,lost,,\"\n"
  command = each("inventory", "mount -n X")
  files = Files { dump: tape_with("X"), catalog: catalog_of(["X"]), register }
  expect files.run("{command} dump -c catalog -t register")
    == stopped_with("register:3: {ditto_message}")
}

test "ditto marks in the catalog don't hide a newer file" with scenarios {
  catalog = "name,owner,date,blocks\r\nW,\"beam group,\r\nhall 2\",1987-03-14,100\r\n"
    + "X,\",1987-03-14,100\r\nX,\",1988-01-10,200\r\n"
  expect Files { dump: tape_with("X"), catalog }.run("mount dump -c catalog -n X")
    == stopped_with("catalog:4: {ditto_message}")
}

test "ditto marks don't hide a request" with scenarios {
  requests = "name,problems\nX,\"\nY,\"\n"
  files = Files { dump: tape_with("X"), catalog: catalog_of(["X"]), requests }
  expect files.run("mount dump -c catalog -r requests")
    == stopped_with("requests:2: {ditto_message}")
}

test "a reader that goes away ends the tool with 141" with scenarios {
  sound_folder.on_new_machine(() => {
    process = start_command("inventory dumps -c catalog")
    process.close_output()
    expect process.wait_for_exit(1m) == 141
  })
}
