import ./entry { Id }
import ./pair { Number, Pair, Revision }
import ./wording

pub fn id(text: Str) -> Id { Id.parse(text) else panic("a test's id is valid") }

pub fn revision(number: Number, source: Str) -> Revision {
  Revision { number, wording: wording.parse(source) }
}

// A pair whose two sides have the same text below their titles.
pub fn pair_of(english: Number, french: Number, body: Str = "") -> Pair {
  Pair(revision(english, "Title\n{body}"), revision(french, "Titre\n{body}"))
}
