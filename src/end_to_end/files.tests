// The tests in this folder run the real main on a simulated machine, and each file has one subject.
// A test says what's on the disk in a Files, and calls `run` with a whole command line.
import server/scenarios { CommandResult, run_command }
import ../main

// Each field is the file or the folder of the same name.
pub data Files {
  dump: Text = "",
  dumps: List<(Text, Text)> = [],  // Each has its path inside the folder, and its text.
  catalog: Text = "name,date,blocks\n",
  requests: Text = "",
  register: Text = "",
}

pub fn Files.with_dump(self, path: Str, text: Str) -> Files {
  Files { ..self, dumps: @dumps + [(path, text)] }
}

pub fn Files.run(self, command: Str) -> CommandResult {
  var result = CommandResult {}
  @on_new_machine(() => { result = run_command(command) })
  result
}

// Only a test that acts while the command is running needs this.
pub fn Files.on_new_machine(self, scene: fn()) {
  files = @dumps.map(((path, text)) => ("dumps/{path}", text))
    + [("dump", @dump), ("catalog", @catalog), ("requests", @requests), ("register", @register)]
  scenarios.run(main.main, autostart: false, files: files.map(x => (x.0[..], x.1.bytes)), scene)
}
