// The commands `save` and `approve`, which add revisions and pairs.
import cli
import io
import ../approvals
import ../command_line { Approve }
import ../drafts
import ../entry { Id, Language }
import ../pair { Pair }
import ../removal_file
import ../workspace { Refusal }

pub fn save(path: Path, id: Id, language: Language, file: cli.FileOrDash) -> Text {
  text = drafts.parse(file.text(), io.reader_or_stdin(file.path()).read_all())
  space = workspace.open_to_edit(path)
  pairs = approvals.load_if_any(space, id)
  saved = drafts.save(space, id, language, text, pairs, removal_file.load(space))
  "{if saved.is_new { "Saved" } else { "Already saved" }} {id} as {language.name} {saved.number}.\n"
}

pub fn approve(path: Path, id: Id, numbers: Approve) -> Text {
  claim if succeeds { approvals.add returned _ and removal_file.save returned _ }

  space = workspace.open_to_edit(path)
  removed = removal_file.load(space)
  if removed.is_retired(id) {
    fail Refusal { message: "can't approve {id}: it's retired, so reinstate it first" }
  }

  english = drafts.load(space, id, :en, numbers.english)
  french = drafts.load(space, id, :fr, numbers.french)
  approved = Pair(english, french) catch e { fail Refusal { message: "can't approve {id}: {e}" } }
  recorded = approvals.add(space, id, approved)

  // If its numbers were withdrawn, the pair only counts from this step on.
  pairs = removal_file.save(space, removed, :approve(id, approved)).remaining_pairs(id, recorded)
  if pair.newest(pairs) is some(newest) and newest != approved {
    return "Approved {id} as {approved}, but {newest} is newer.\n"
  }

  "Approved {id} as {approved}.\n"
}
