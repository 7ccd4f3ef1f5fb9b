import cli
import io
import system
import ./drafts
import ./entry { Id, Language }
import ./wording
import ./workspace { Refusal }

// Publishes guidance in English and French together, or not at all.
data Options { folder: cli.File, command: Command }

type Command =
  | init                     // make an empty workspace
  | save(entry: Text, Save)  // save a new revision of a section, or of term:NAME

data Save { language: Language, file: cli.FileOrDash }

Options is cli.Cli { folder as "WORKSPACE", command as "COMMAND" }
Save is cli.Cli { language as "LANGUAGE", file as "FILE" }

fn parse_id(text: Str) -> Id {
  Id.parse(text) else fail Refusal {
    message: "\"{text}\" isn't an id such as fees, 2.1-late-fees or term:dependant",
  }
}

fn save(path: Path, id: Id, language: Language, file: cli.FileOrDash) -> Text {
  bytes = io.reader_or_stdin(file.path()).read_all()
  source = bytes.utf8() else fail Refusal { message: "{file.text()}: it isn't UTF-8" }
  text = wording.parse(source) catch e { fail Refusal { message: "{file.text()}: {e}" } }
  saved = drafts.save(workspace.open_to_edit(path), id, language, text)
  "{if saved.is_new { "Saved" } else { "Already saved" }} {id} as {language.name} {saved.number}.\n"
}

fn run(options: Options, edit output: Text) {
  path = options.folder.path()
  match options.command {
    :init => workspace.create(path)
    :save(name, draft) => output.add(save(path, parse_id(name), draft.language, draft.file))
  }
}

fn main() -> u8 {
  options = cli.read<Options>("both") catch e { return cli.report(e) }

  // Output waits until the workspace is unlocked, so that a slow reader can't hold up the editors.
  var output = "", failure: Text? = none
  run(options, edit output) catch e {
    failure = match e {
      Refusal(refusal) => refusal.message
      io.Error(error) => error.unquoted()
    }
  }

  io.write_stdout(output) catch e { failure = failure else "output was lost: {e}" }
  if failure is some(message) { return io.report(1, "both: {system.unquoted_line(message)}") }
  0
}
