// Finds editions on disk, and reads what's in them. Nothing here changes a file.
import file_details
import io
import ./edition { Edition }
import ./manifest { Listing }
import ./pages { Files, PageFiles }
import ./workspace { Refusal, Workspace }

pub const live_link = "live"
pub type State = unpublished | current(Int) | outdated(Int)

pub fn path_of(number: Int) -> Text { "{workspace.editions}/{number}" }
pub fn manifest_path(number: Int) -> Text { "{path_of(number)}/{manifest.file_name}" }

// Returns none if there's no such link. The edition that it names may not exist.
pub fn linked_edition(folder: io.Folder, link: Str) -> Int? {
  claim if succeeds {
    if result is some(number) {
      any file_details.link_target_in(_, path) returned target {
        path == link and target.utf8_lossy() == path_of(number)
      }
    } else {
      io.Folder.stat(path: link) returned none
    }
  }

  stat = try folder.stat(link)
  if stat.kind is :link {
    target = file_details.link_target_in(folder, link).utf8_lossy()
    if target.trim_prefix("{workspace.editions}/").to_int() is some(number)
        and target == path_of(number) {
      return number
    }
  }

  fail Refusal { message: "{folder.name_of(link)} isn't a link to an edition, so move it away" }
}

// Compares what readers have with this edition.
pub fn live_state(space: Workspace, chosen: Edition) -> State {
  number = linked_edition(space.folder, live_link) else return :unpublished
  if holds(space.folder, number, pages.render(chosen)) {
    :current(number)
  } else {
    :outdated(number)
  }
}

// Whether the edition was seen not to be a folder, or its manifest not to be a plain file.
spec fn lacks_manifest(number: Int) -> Bool {
  any io.Folder.stat(_, path) returned found {
    (path == path_of(number) and found?.kind != :folder)
      or (path == manifest_path(number) and found?.kind != :file)
  }
}

// Returns the pairs that readers have. It makes do with whatever is left of the manifest, so that a
// plain publish can still replace a damaged edition.
pub fn live_pairs(space: Workspace) -> Set<Listing> {
  claim never uses files except [files.read]

  // They come from the live edition's own file. No failure to read it is taken for an empty list.
  claim if succeeds {
    any linked_edition(_, link) returned linked {
      link == live_link
        and if linked is some(number) {
          lacks_manifest(number) or any io.Folder.read(_, path, _) returned saved {
            path == manifest_path(number) and identical(result, manifest.decode(saved))
          }
        }
    }
  }

  number = linked_edition(space.folder, live_link) else return Set()
  saved = read_manifest(space.folder, number) else return Set()
  manifest.decode(saved)
}

// Returns none if the edition has lost it, as when a link or a folder has taken its name.
pub fn read_manifest(folder: io.Folder, number: Int) -> List<u8>? {
  if has_manifest(folder, number) { folder.read(manifest_path(number)) } else { none }
}

fn has_manifest(folder: io.Folder, number: Int) -> Bool {
  folder.stat(path_of(number))?.kind == :folder
    and folder.stat(manifest_path(number))?.kind == :file
}

// Returns the pages that readers have. A damaged edition is never taken for an empty one.
pub fn live_pages(space: Workspace) -> PageFiles {
  claim never uses files except [files.read]

  claim if succeeds {
    any linked_edition(_, link) returned linked {
      link == live_link
        and if linked is some(number) {
          has_manifest(number: number) returned true
        } else {
          result.is_empty()
        }
    }
  }

  folder = space.folder
  number = linked_edition(folder, live_link) else return PageFiles()
  if not has_manifest(folder, number) {
    fail Refusal {
      message: "the live edition has lost its {manifest.file_name}, so restore it, or else use a "
        + "plain `publish`, which sends out all that's ready",
    }
  }

  pages_of(folder, number)
}

pub fn pages_of(folder: io.Folder, number: Int) -> PageFiles {
  var found = PageFiles()
  top = path_of(number)
  for item in folder.walk(top, _ => true) {
    if item.stat.kind is :file and pages.address_of(item.name) is some(address) {
      found[address] = folder.read("{top}/{item.name}")
    }
  }

  found
}

spec fn was_read(number: Int, name: Str, text: Str) -> Bool {
  any io.Folder.read(_, path, _) returned found {
    path == "{path_of(number)}/{name}" and found == text.bytes
  }
}

// Compares the files themselves, so that publishing also repairs a live page that was tampered
// with.
pub fn holds(folder: io.Folder, number: Int, files: Files) -> Bool {
  // An edition never passes for current while it lacks a page, or has other wording on one.
  claim if succeeds and result {
    every name, text in files { was_read(number, name, text) }
  }

  top = path_of(number)
  if folder.stat(top)?.kind != :folder { return false }
  found = folder.walk(top, _ => true).filter(item => item.stat.kind is not :folder)
  if found.size != files.size { return false }
  if not found.all(item => item.stat.kind is :file and files.has(item.name)) { return false }
  for path, text in files {
    if folder.read("{top}/{path}") != text.bytes { return false }
  }

  true
}
