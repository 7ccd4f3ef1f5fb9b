// An edition's manifest is the file that lists its pairs, with a line such as "fees en 2 = fr 1"
// for each. It's the only record of what's live that doesn't depend on the approvals. Despite the
// file's name, it isn't the table of contents, which is a page for readers.
import json { Json }
import ./edition { Edition }
import ./entry { Id, Language }
import ./pair { Number, Pair }

pub const file_name = "contents.txt"

// A pair as that file knows it, which is by its numbers alone.
pub data Listing { id: Id, english: Number, french: Number }
pub Listing is Json

pub fn Listing.of(id: Id, approved: Pair) -> Listing {
  Listing { id, english: approved.english.number, french: approved.french.number }
}

pub fn Listing.number(self, language: Language) -> Number {
  if language is :en { @english } else { @french }
}

pub Listing is Shown {
  fn text(self) -> Text { "{@id} (en {@english} = fr {@french})" }
}

pub fn encode(chosen: Edition, ids: [Id]) -> Text {
  ids.map(id => Listing.of(id, chosen.pairs[id]).line() + "\n").join("")
}

// Passes over any line that isn't a pair.
pub fn decode(saved: [u8]) -> Set<Listing> {
  claim every listing: Listing {
    result.has(listing) == any line in saved.utf8_lossy().lines() { line == listing.line() }
  }

  Set.of(saved.utf8_lossy().lines().filter_map(line => Listing.parse(line)))
}

// What's left of such a line may pass for another pair, as "fr 1" is left of "fr 12".
pub fn ends_mid_line(saved: [u8]) -> Bool { saved.last() is some(byte) and byte != '\n' }

fn Listing.line(self) -> Text { "{@id} en {@english} = fr {@french}" }

fn Listing.parse(line: Str) -> Listing? {
  claim every listing: Listing { (result == listing) == (line == listing.line()) }

  (name, rest) = line.cut(' ')
  (english, tail) = (try (try rest).strip_prefix("en ")).cut(' ')
  french = try (try tail).strip_prefix("= fr ")
  listing = Listing {
    id: try Id.parse(name),
    english: try Number.of(try english.to_int()),
    french: try Number.of(try french.to_int()),
  }

  if line == listing.line() { listing } else { none }
}

// Returns 0 if none of these is the entry's.
pub fn highest_number(listings: [Listing], id: Id, language: Language) -> Int {
  claim result >= 0 and every listing in listings {
    if listing.id == id {
      (if language is :en { listing.english } else { listing.french }) <= result
    }
  }

  var highest = 0
  for listing in listings {
    if listing.id == id { highest = max(highest, listing.number(language)) }
  }

  highest
}
