// Helpers for the tests that run the real main on a simulated machine.
import codec
import io
import server/scenarios { CommandResult, main_host, read_file_bytes, run_command, write_file }
import ./frame
import ./main

// Runs a scene on a machine that has the program and an empty disk.
pub fn on_machine(scene: fn()) { scenarios.run(main.main, autostart: false, scene) }

// The commands that make a store, and the rows for the `add-all` among them.
pub data Sample { commands: List<Text>, rows: Text = "" }

pub fn Sample.build(self, folder: Str) {
  for command in @commands {
    printed = picks_in(folder, command, @rows)
    if command == "add-all" { expect printed == "added lines 1 to {@rows.lines().size}\n" }
  }
}

// Runs a scene on a machine that has this store in the folder db.
pub fn with_store(sample: Sample, scene: fn()) {
  on_machine(() => {
    sample.build("db")
    scene()
  })
}

// Runs a scene on a machine whose folder db has these files, each as its path and its bytes in hex.
pub fn with_files(files: [(Text, Text)], scene: fn()) {
  on_machine(() => {
    for (name, hex) in files { write_hex(name, hex) }
    scene()
  })
}

pub fn write_hex(name: Str, hex: Str) {
  write_file("db/{name}", codec.from_hex(hex) else panic("{name} isn't in hex"))
}

// Runs a command that has to succeed with no warning, and returns what it prints.
pub fn picks_in(folder: Str, arguments: Str, input: Str = "") -> Text {
  outcome = run_command("{folder} {arguments}", input: input)
  expect outcome.exit_code == 0 and outcome.stderr == ""
  outcome.stdout
}

pub fn picks(arguments: Str, input: Str = "") -> Text { picks_in("db", arguments, input) }

pub fn failure(exit_code: Int, message: Str) -> CommandResult {
  CommandResult { exit_code, stderr: "picks: {message}\n" }
}

// What follows the report of a page that's an index's.
pub fn advice(index: Str) -> Text {
  ". It belongs to the index {index}, and drop-index loses no lines"
}

pub fn contents_of(path: Str) -> List<u8> { read_file_bytes(path) else panic("there's no {path}") }

// Each of the store's files, by its path below the folder.
pub fn store_files(folder: Str = "db") -> Map<Text, List<u8>> {
  names = ["manifest"] + io.list_names("./{folder}/data").map(name => "data/{name}")
  Map.of(names, name => (name, contents_of("{folder}/{name}")))
}

pub fn write_files(folder: Str, files: Map<Text, List<u8>>) {
  for name, contents in files { write_file("{folder}/{name}", contents) }
}

// The path of the store's log, below its folder.
pub fn log_name() -> Text {
  store_files().keys().first_where(name => name.ends_with(".log")) else panic("there's no log")
}

pub fn leave_room(size: Int) { main_host().edit_disk(disk => disk.free_bytes = size) }

// Leaves the log as a crash does, with its last change whole and half of that change's seal.
pub fn cut_last_seal() {
  path = "db/{log_name()}"
  contents = contents_of(path)
  write_file(path, contents[..contents.size - frame.header_size / 2])
}

// Leaves the log as a crash does, with the first byte of another change after its last seal.
pub fn leave_partial_change() {
  path = "db/{log_name()}"
  write_file(path, contents_of(path) + [1])
}
