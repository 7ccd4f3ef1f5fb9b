// Runs commands in the workspace, as an editor would.
import server/scenarios { run_command }
import ../../entry { Language }

// Runs a command that has to succeed, and returns what it prints.
pub fn both(command: Str, input: Str = "") -> Text {
  outcome = run_command("guide {command}", input: input)
  expect outcome.stderr == "" and outcome.exit_code == 0
  outcome.stdout
}

// Runs a command that has to fail, and returns its message.
pub fn refusal(command: Str, input: [u8] = []) -> Text {
  outcome = run_command("guide {command}", input: input)
  expect outcome.stdout == "" and outcome.exit_code == 1
  outcome.stderr.trim_prefix("both: ").trim_end()
}

pub fn save_both(name: Str, english: Str, french: Str) {
  _ = both("save {name} en -", english)
  _ = both("save {name} fr -", french)
}

// Returns the revision's number.
pub fn save_fees(language: Language, text: Str) -> Int {
  said = both("save fees {language.name} -", text).trim_suffix(".\n")
  said.cut_last(' ').1?.to_int() else panic("a save ends with its number")
}

pub fn approve_both(name: Str, number: Int, english: Str, french: Str) {
  save_both(name, english, french)
  _ = both("approve {name} --en {number} --fr {number}")
}
