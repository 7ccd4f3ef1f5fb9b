// Works out which title each entry of an edition was published under, since links to it show that
// and editions don't record it. Its page or the contents may have been changed by hand, and its
// approval may be gone, so no one of them will do.
import ./edition { Approved }
import ./entry { Id, Language }
import ./layout { Address, Page }
import ./manifest { Listing }
import ./pages { PageFiles }
import ./pair { Pair }

// A title that nothing tells of is left out.
pub type Titles { known: Map<Address, Text> }

// Goes by each entry's own page, and failing that by the table of contents.
pub fn Titles.from_pages(files: PageFiles) -> Titles { likeliest_titles(printed_clues(files)) }

// Goes by the approvals too, so `recorded` should have the withdrawn pairs as well. The named entry
// gets whichever of its possible titles best fits the pages that link to it.
pub fn Titles.fitted_to(
  named: Id,
  listed: Set<Listing>,
  files: PageFiles,
  recorded: Approved,
) -> Titles {
  var clues = printed_clues(files)
  add_approved_clues(edit clues, listed, recorded)
  var titles = likeliest_titles(clues)
  for language in Language.all {
    address = Address { language, id: named }
    links = Links { target: named, language, listed, files, recorded, titles }
    if links.best_title(clues.get(address) else Clues()) is some(title) {
      titles.known[address] = title
    }
  }

  titles
}

pub fn Titles.get(self, language: Language, id: Id) -> Text? {
  @known.get(Address { language, id })
}

// The page that this pair would have beside entries with these titles.
pub fn Titles.page_for(self, id: Id, candidate: Pair, language: Language) -> Page {
  layout.entry_page(id, candidate, language, target => link_words(@get(language, target)))
}

// A link whose title isn't known is laid out with no words. No title is empty, so such a page
// matches none that was published.
fn link_words(take title: Text?) -> Text { title else "" }

// What tells of one entry's title in one language.
type Clues {
  approved: List<Text>,  // the titles of its recorded pairs that have the live numbers
  printed: List<Text>,   // those on its page and in the contents, where they can be read
}

fn Clues.new() -> Clues { Clues { approved: [], printed: [] } }

fn printed_clues(files: PageFiles) -> Map<Address, Clues> {
  var found = Map<Address, Clues>()
  for address, file in files {
    if address.id is none {
      for id, title in pages.titles_listed_in(file) {
        found.get_or_insert(Address { ..address, id }, Clues()).printed.push(title)
      }
    } else if pages.title_in(file) is some(title) {
      found.get_or_insert(address, Clues()).printed.insert(0, title)
    }
  }

  found
}

fn add_approved_clues(edit clues: Map<Address, Clues>, listed: Set<Listing>, recorded: Approved) {
  for id, pairs in recorded {
    for candidate in pairs {
      if not listed.has(Listing.of(id, candidate)) { continue }
      for language in Language.all {
        title = candidate.side(language).wording.title
        clues.get_or_insert(Address { language, id }, Clues()).approved.push(title)
      }
    }
  }
}

fn likeliest_titles(clues: Map<Address, Clues>) -> Titles {
  Titles {
    known: Map.of_pairs(clues.filter_map((address, found) => (address, try found.likeliest()))),
  }
}

// Goes by two clues that agree, if there are any.
fn Clues.likeliest(self) -> Text? {
  @confirmed() else @agreed() else @approved.last() else @printed.first()
}

// Returns each title that it may have had. Unless a page confirms an approved one, those approvals
// may be of other wording than readers have.
fn Clues.candidates(self) -> List<Text> {
  all = if @confirmed() is some(title) { [title] + @approved } else { @approved + @printed }
  Set.of(all).keys()
}

// Whether it may have had a title that only the links to it still show.
fn Clues.are_lacking(self) -> Bool { @approved.is_empty() and @agreed() is none }

fn Clues.confirmed(self) -> Text? { @printed.first_where(title => @approved.has(title)) }

fn Clues.agreed(self) -> Text? {
  if @printed is [on_page, in_contents] and on_page == in_contents { on_page } else { none }
}

// The links to one entry in one language, with all that's needed to check the pages that have them.
type Links {
  target: Id,
  language: Language,
  listed: read Set<Listing>,
  files: read PageFiles,
  recorded: read Approved,
  titles: read Titles,
}

// Returns the title that leaves the fewest of those pages wrong.
fn Links.best_title(self, clues: Clues) -> Text? {
  var candidates = clues.candidates()
  if clues.are_lacking()
      and @misfits(clues.likeliest()).first() is some(other)
      and @file_of(other) is some(file) {
    candidates.append(pages.labels_in(file, Address { language: @language, id: @target }))
  }

  if candidates is [only] { return only }
  candidates.min_by(title => @misfits(title).size)
}

// Returns the entries that link to the target, and whose pages would be wrong if it had this title.
fn Links.misfits(self, title: Text?) -> List<Id> {
  @recorded.filter_map((other, pairs) => {
    if other == @target or not pairs.any(candidate => candidate.references().has(@target)) {
      return none
    }

    file = @file_of(other) else return none
    fits = pairs.any(candidate => {
      if not @listed.has(Listing.of(other, candidate)) { return false }
      page = layout.entry_page(other, candidate, @language, linked => {
        link_words(if linked == @target { title } else { @titles.get(@language, linked) })
      })

      file == pages.html_of(page).bytes
    })

    if fits { none } else { other }
  })
}

fn Links.file_of(self, id: Id) -> read List<u8>? { @files.get(Address { language: @language, id }) }
