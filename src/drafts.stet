// Each revision is a text file, such as drafts/section-fees/en-2.txt. Saving only adds files.
import io
import ./edition { Approved }
import ./edition_files
import ./entry { Id, Language }
import ./holdups { Draft, Latest }
import ./manifest { Listing }
import ./pair { Number, Pair, Revision }
import ./removals { Removals }
import ./wording { Wording }
import ./workspace { Refusal, Workspace }

// This discourages edits in place, which could change a revision while someone is reviewing it.
const read_only = 0o444

pub data Saved { number: Number, is_new: Bool }

// Whether the revision's file was read, and had this text.
spec fn has_text(id: Id, language: Language, number: Number, text: Str) -> Bool {
  any io.Folder.read(_, path, _) returned found {
    path == path_of(id, language, number) and found == text.bytes
  }
}

// Adds a revision, unless the latest one has this very text. So it's safe to repeat after a crash.
pub fn save(
  space: Workspace,
  id: Id,
  language: Language,
  text: Wording,
  pairs: [Pair],
  removed: Removals,
) -> Saved {
  // `save_new` fails if the name is taken, so no revision is ever replaced or removed.
  claim never uses files except [
    files.read,
    io.Folder.make_folders,
    io.Folder.sync,
    io.Folder.save_new,
  ]

  // The revision that it names has this text, and both its contents and its name are durable.
  claim if succeeds {
    if result.is_new {
      any io.Folder.save_new(_, path, saved, _, durable) returned _ {
        path == path_of(id, language, result.number) and saved == text.source.bytes and durable
      }
    } else {
      has_text(id, language, result.number, text.source)
        and io.Folder.sync(path: path_of(id, language, result.number)) returned _
        and io.Folder.sync(path: folder_of(id)) returned _
    }
  }

  // No approved revision outranks it, and a new one never takes the number of one whose file is
  // gone. Otherwise its pair could count as older than the wording that it replaces.
  claim if succeeds {
    every approved in pairs {
      approved.side(language).number < result.number
        or (approved.side(language).number == result.number and not result.is_new)
    }
  }

  // The same goes for a withdrawn one, even if its approval is gone too.
  claim if succeeds {
    every listing, _ in removed.withdrawals {
      listing.id != id
        or listing.number(language) < result.number
        or (listing.number(language) == result.number and not result.is_new)
    }
  }

  // And for the one that readers have, even if every other trace of it is gone.
  claim if succeeds {
    edition_files.live_pairs failed or any edition_files.live_pairs(_) returned listed {
      every listing in listed {
        listing.id != id
          or listing.number(language) < result.number
          or (listing.number(language) == result.number and not result.is_new)
      }
    }
  }

  // Editors have to be able to save, whatever has happened to the live edition.
  shown = edition_files.live_pairs(space) catch _ { Set<Listing>() }
  space.folder.make_folders(folder_of(id))
  var highest = max(pair.highest_number(pairs, language), removed.highest_number(id, language))
  highest = max(highest, manifest.highest_number(shown.keys(), id, language))
  if latest_number(space, id, language) is some(latest) and latest >= highest {
    path = path_of(id, language, latest)
    if read_if_file(space, path) is some(bytes) and bytes == text.source.bytes {
      space.folder.sync(path)           // It may have been edited in place.
      space.folder.sync(folder_of(id))  // The run that saved it may have died before its sync.
      return Saved { number: latest, is_new: false }
    }

    highest = latest
  }

  number = highest.checked_add(1) else fail space.folder.error(folder_of(id), :too_large)
  space.folder.save_new(path_of(id, language, number), text.source, mode: read_only)
  Saved { number, is_new: true }
}

// Reads a revision as it stands now, which may be after an edit in place.
pub fn load(space: Workspace, id: Id, language: Language, number: Number) -> Revision {
  claim if succeeds {
    result.number == number and has_text(id, language, number, result.wording.source)
  }

  path = path_of(id, language, number)
  bytes = space.folder.read(path) catch io.Error { reason: :missing, .. } {
    fail Refusal { message: "{id} has no {language.title} revision {number}" }
  }

  Revision { number, wording: parse(space.folder.name_of(path), bytes) }
}

// Whether the entry has a revision in either language.
pub fn has_any(space: Workspace, id: Id) -> Bool {
  space.folder.stat(folder_of(id))?.kind == :folder
    and Language.all.any(language => latest_number(space, id, language) is not none)
}

pub fn load_latest(space: Workspace, approved: Approved) -> Map<Id, Latest> {
  var entries = Map<Id, Latest>()
  for name in space.folder.list_names(workspace.drafts) {
    id = Id.from_slug(name) else continue
    if space.folder.stat(folder_of(id))?.kind != :folder { continue }
    newest = pair.newest(if approved.get(id) is some(pairs) { pairs[..] } else { [] })
    entries[id] = Latest {
      english: latest_draft(space, id, :en, newest),
      french: latest_draft(space, id, :fr, newest),
    }
  }

  entries
}

fn latest_draft(space: Workspace, id: Id, language: Language, newest: read Pair?) -> Draft {
  number = latest_number(space, id, language) else return :absent
  bytes = read_if_file(space, path_of(id, language, number)) else return :malformed(number)
  text = wording.parse(bytes.utf8() else return :malformed(number)) catch _ {
    return :malformed(number)
  }

  // Garbled text can't be approved, but it needs no repair if the newest pair already has it.
  revision = Revision { number, wording: text }
  if wording.find_garbling(text.source) is not none and newest?.side(language) != revision {
    return :malformed(number)
  }

  :written(revision)
}

// Returns none if a link, a folder or a pipe has taken the revision's name.
fn read_if_file(space: Workspace, path: Str) -> List<u8>? {
  claim if succeeds and result is some(bytes) { io.Folder.read(path: path) returned bytes }

  space.folder.read(path) catch io.Error { reason: :link | :is_folder | :not_file, .. } { none }
}

pub fn parse(origin: Str, bytes: [u8]) -> Wording {
  source = bytes.utf8() else fail Refusal { message: "{origin}: it isn't UTF-8" }
  if wording.find_garbling(source) is some(found) {
    fail Refusal { message: "{origin}: {found.message}" }
  }

  wording.parse(source) catch e { fail Refusal { message: "{origin}: {e}" } }
}

fn latest_number(space: Workspace, id: Id, language: Language) -> Number? {
  space.folder.list_names(folder_of(id)).filter_map(name => number_in(name, language)).max()
}

fn folder_of(id: Id) -> Text { "{workspace.drafts}/{id.slug()}" }
fn file_name(language: Language, number: Number) -> Text { "{language.name}-{number}.txt" }

fn path_of(id: Id, language: Language, number: Number) -> Text {
  "{folder_of(id)}/{file_name(language, number)}"
}

// Returns none for any other file, such as an editor's backup or what a crashed save left.
fn number_in(name: Str, language: Language) -> Number? {
  digits = name.trim_prefix("{language.name}-").trim_suffix(".txt")
  number = try Number.of(try digits.to_int())
  if name == file_name(language, number) { number } else { none }
}
