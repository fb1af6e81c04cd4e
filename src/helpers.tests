import codec
import io
import server/scenarios { CommandResult, read_file_bytes, run_command, write_file }

// Runs a command that has to succeed with no warning, and returns what it prints.
pub fn picks_in(folder: Str, arguments: Str, input: Str = "") -> Text {
  outcome = run_command("{folder} {arguments}", input: input)
  expect outcome.exit_code == 0 and outcome.stderr == ""
  outcome.stdout
}

pub fn picks(arguments: Str, input: Str = "") -> Text { picks_in("db", arguments, input) }

pub fn failure(exit_code: Int, message: Str) -> CommandResult {
  CommandResult { exit_code, stderr: "picks: {message}\n" }
}

// What follows the report of a page that's an index's.
pub fn advice(index: Str) -> Text {
  ". It belongs to the index {index}, and drop-index loses no lines"
}

pub fn contents_of(path: Str) -> List<u8> { read_file_bytes(path) else panic("there's no {path}") }

pub fn write_hex(name: Str, hex: Str) {
  write_file("db/{name}", codec.from_hex(hex) else panic("{name} isn't in hex"))
}

// Each of the store's files, by its path below the folder.
pub fn store_files(folder: Str = "db") -> Map<Text, List<u8>> {
  names = ["manifest"] + io.list_names("./{folder}/data").map(name => "data/{name}")
  Map.of(names, name => (name, contents_of("{folder}/{name}")))
}

pub fn write_files(folder: Str, files: Map<Text, List<u8>>) {
  for name, contents in files { write_file("{folder}/{name}", contents) }
}
