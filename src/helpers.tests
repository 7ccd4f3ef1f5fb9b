import ./edition { Approved }
import ./entry { Id }
import ./manifest
import ./pages { PageFiles }
import ./pair { Number, Pair, Revision }
import ./site { Site }
import ./wording

pub fn id(text: Str) -> Id { Id.parse(text) else panic("a test's id is valid") }

pub fn revision(number: Number, source: Str) -> Revision {
  Revision { number, wording: wording.parse(source) }
}

// A pair whose two sides have the same text below their titles.
pub fn pair_of(english: Number, french: Number, body: Str = "") -> Pair {
  Pair(revision(english, "Title\n{body}"), revision(french, "Titre\n{body}"))
}

// Each approval is an id and a pair.
pub fn approved_of(approvals: [(Str, Pair)]) -> Approved {
  var approved = Approved()
  for (name, approval) in approvals { approved.get_or_insert(id(name), []).push(approval) }
  approved
}

// What readers have while these files are live.
pub fn site_of(files: pages.Files) -> Site {
  var found = PageFiles()
  for path, text in files {
    if pages.address_of(path) is some(address) { found[address] = copy text.bytes }
  }

  Site.from_pages(manifest.decode(files[manifest.file_name]), found)
}
