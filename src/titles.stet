// Works out which title an entry was published under, since links to it show that. Its page or the
// contents may have been changed by hand, and its approval may be gone, so no one of them will do.
import ./edition { Approved }
import ./entry { Language }
import ./layout { Address }
import ./manifest { Listing }
import ./pages

// What tells of one entry's title in one language.
pub type Clues {
  approved: List<Text>,  // the titles of its recorded pairs that have the live numbers
  printed: List<Text>,   // those on its page and in the contents, where they can be read
}

pub fn Clues.new() -> Clues { Clues { approved: [], printed: [] } }

pub fn gather(
  listed: Set<Listing>,
  files: Map<Address, List<u8>>,
  recorded: Approved,
) -> Map<Address, Clues> {
  var found = Map<Address, Clues>()
  for address, file in files {
    if address.id is none {
      for id, title in pages.titles_listed_in(file) {
        found.get_or_insert(Address { ..address, id }, Clues()).printed.push(title)
      }
    } else if pages.title_in(file) is some(title) {
      found.get_or_insert(address, Clues()).printed.insert(0, title)
    }
  }

  for id, pairs in recorded {
    for candidate in pairs {
      if not listed.has(Listing.of(id, candidate)) { continue }
      for language in Language.all {
        title = candidate.side(language).wording.title
        found.get_or_insert(Address { language, id }, Clues()).approved.push(title)
      }
    }
  }

  found
}

// Goes by two clues that agree, if there are any. Returns "" if there are none at all.
pub fn Clues.likeliest(self) -> Text {
  @confirmed() else @agreed() else @approved.last() else @printed.first() else ""
}

// Returns each title that it may have had. Unless a page confirms an approved one, those approvals
// may be of other wording than readers have.
pub fn Clues.candidates(self) -> List<Text> {
  all = if @confirmed() is some(title) { [title] + @approved } else { @approved + @printed }
  Set.of(all).keys()
}

// Whether it may have had a title that only the links to it still show.
pub fn Clues.are_lacking(self) -> Bool { @approved.is_empty() and @agreed() is none }

fn Clues.confirmed(self) -> Text? { @printed.first_where(title => @approved.has(title)) }

fn Clues.agreed(self) -> Text? {
  if @printed is [on_page, in_contents] and on_page == in_contents { on_page } else { none }
}
