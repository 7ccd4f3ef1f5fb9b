// What readers have. An edition lists its pairs by their numbers, but a draft can be edited in
// place and approved again, so only the pages themselves tell which wording is live.
import ./contents { Listing }
import ./entry { Id, Language }
import ./layout { Address }
import ./pages
import ./pair { Pair }

// The file of each page that an edition has.
pub type PageFiles = Map<Address, List<u8>>

pub type Site {
  pub readonly listed: Set<Listing>,
  pub readonly files: PageFiles,
  pub readonly entries: Set<Id>,  // each one that's listed or has a page
  titles: Map<Address, Text>,
}

pub fn Site.new(take listed: Set<Listing>, take files: PageFiles) -> Site {
  var entries = Set.of(listed.map(listing => listing.id))
  entries.extend(files.filter_map((address, _) => address.id))
  Site { titles: titles_in(files), entries, listed, files }
}

// If an entry's own page is damaged, the table of contents still has the title that links show.
fn titles_in(files: PageFiles) -> Map<Address, Text> {
  var titles = Map<Address, Text>()
  for address, file in files {
    if address.id is none {
      for id, title in pages.titles_listed_in(file) {
        _ = titles.get_or_insert(Address { ..address, id }, title)
      }
    } else if pages.title_in(file) is some(title) {
      titles[address] = title
    }
  }

  titles
}

// Whether readers have this very pair, with its numbers and its wording, in both languages.
pub fn Site.shows(self, id: Id, candidate: Pair) -> Bool {
  @listed.has(Listing.of(id, candidate))
    and @entries.has_all(candidate.references())
    and @has_page_of(id, candidate, :en)
    and @has_page_of(id, candidate, :fr)
}

fn Site.has_page_of(self, id: Id, candidate: Pair, language: Language) -> Bool {
  file = @files.get(Address { language, id }) else return false
  page = layout.entry_page(id, candidate, language, target => @title(language, target))
  page.title == @title(language, id) and file == pages.html_of(page).bytes
}

// Returns "" if it can't be read. No title is empty, so no page that needs it will match.
fn Site.title(self, language: Language, id: Id) -> Text {
  @titles.get(Address { language, id }) else ""
}
