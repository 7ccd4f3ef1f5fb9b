// What the commands print, where several tests expect the same words.

pub const no_interruption = "No publish was interrupted.\n"
pub const discarded = "Discarded the staging of an interrupted publish.\n"
pub const finished = "Finished an interrupted publish of edition 2.\n"
pub const nothing_outstanding = "\nNo translations are outstanding.\n"

// The first line about an edition that has no terms.
pub fn headline(number: Int, state: Str, sections: Str = "1 section") -> Text {
  "Edition {number} is {state}, with {sections} and 0 terms in both languages.\n"
}

// All that's printed about such an edition, if nothing is waiting.
pub fn summary(number: Int, state: Str, sections: Str = "1 section") -> Text {
  headline(number, state, sections) + nothing_outstanding
}
