// A pair is an English revision and a French one that are approved as equivalent.
import ./entry { Id, Language }
import ./wording { Wording }

// Each entry numbers its revisions from 1, separately in each language.
pub type Number = Int where it >= 1
pub data Revision { number: Number, wording: Wording }

// A pair owns the wording that was approved, so no later edit of a draft can change it.
pub type Pair { pub readonly english: Revision, pub readonly french: Revision }
  // Both languages refer to the same sections and terms.
  claim @english.wording.references == @french.wording.references

pub data Mismatch { only_english: List<Id>, only_french: List<Id> }

pub Mismatch is Shown {
  fn text(self) -> Text {
    var parts = List<Text>()
    for id in @only_english { parts.push("only the English refers to {id}") }
    for id in @only_french { parts.push("only the French refers to {id}") }
    parts.join(", and ")
  }
}

// The references may come in any order, and any number of times, as each language's grammar needs.
pub fn Pair.new(english: Revision, french: Revision) -> Pair {
  claim succeeds == (english.wording.references == french.wording.references)
  claim if succeeds {
    identical(result.english, english) and identical(result.french, french)
  }

  in_english = english.wording.references
  in_french = french.wording.references
  if in_english != in_french {
    fail Mismatch {
      only_english: in_english.difference(in_french).keys(),
      only_french: in_french.difference(in_english).keys(),
    }
  }

  Pair { english, french }
}

pub fn Pair.side(self, language: Language) -> read Revision {
  match language {
    :en => @english
    :fr => @french
  }
}

pub fn Pair.references(self) -> read Set<Id> { @english.wording.references }

pub Pair is Shown {
  fn text(self) -> Text { "en {@english.number} = fr {@french.number}" }
}

// Pairs are listed in the order of their approval. One is newer than another if its revision
// numbers add up to more, or if they tie and it was approved later.
pub spec fn is_newer(pairs: [Pair], first: Int, second: Int) -> Bool {
  if not (0 <= first < pairs.size and 0 <= second < pairs.size) { return false }
  lead = (pairs[first].english.number - pairs[second].english.number)
    + (pairs[first].french.number - pairs[second].french.number)
  lead > 0 or (lead == 0 and first > second)
}

fn Pair.recency(self) -> i128 { i128(@english.number) + i128(@french.number) }

// Returns the position of the newest pair that `is_wanted`.
pub fn find_newest(pairs: [Pair], is_wanted: pure fn(Pair) -> Bool) -> Size? {
  claim (result is none) == every candidate in pairs { not is_wanted(candidate) }
  claim if result is some(at) {
    at < pairs.size and is_wanted(pairs[at]) and every other in 0..pairs.size {
      if is_newer(pairs, other, at) { not is_wanted(pairs[other]) }
    }
  }

  var newest: Size? = none
  for index, pair in pairs {
    if newest is some(best) and pairs[best].recency() > pair.recency() { continue }
    if is_wanted(pair) { newest = index }
  }

  newest
}

pub fn newest(pairs: [Pair]) -> read Pair? { pairs[try find_newest(pairs, _ => true)] }

// Returns 0 if there are no pairs.
pub fn highest_number(pairs: [Pair], language: Language) -> Int {
  claim result >= 0 and every approved in pairs { approved.side(language).number <= result }

  var highest = 0
  for approved in pairs { highest = max(highest, approved.side(language).number) }
  highest
}
