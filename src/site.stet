// What readers have. An edition lists its pairs by their numbers, but a draft can be edited in
// place and approved again, so only the pages themselves tell which wording is live.
import ./contents { Listing }
import ./edition { Edition }
import ./entry { Id, Language }
import ./layout { Address, Page }
import ./pages
import ./pair { Pair }

// The file of each page that an edition has.
pub type PageFiles = Map<Address, List<u8>>

pub type Site {
  pub readonly listed: Set<Listing>,
  pub readonly files: PageFiles,
  pub readonly entries: Set<Id>,  // each one that's listed or has a page
  titles: Map<Address, Text>,
}

pub fn Site.new(take listed: Set<Listing>, take files: PageFiles) -> Site {
  claim identical(result.listed, old listed) and identical(result.files, old files)
  claim every id: Id {
    result.entries.has(id)
      == ((any listing in result.listed { listing.id == id })
        or any address, _ in result.files { address.id == id })
  }

  var entries = Set.of(listed.map(listing => listing.id))
  entries.extend(files.filter_map((address, _) => address.id))
  Site { titles: titles_in(files), entries, listed, files }
}

// If an entry's own page is damaged, the table of contents still has the title that links show.
fn titles_in(files: PageFiles) -> Map<Address, Text> {
  var titles = Map<Address, Text>()
  for address, file in files {
    if address.id is none {
      for id, title in pages.titles_listed_in(file) {
        _ = titles.get_or_insert(Address { ..address, id }, title)
      }
    } else if pages.title_in(file) is some(title) {
      titles[address] = title
    }
  }

  titles
}

pub fn Site.lists_every_entry(self) -> Bool {
  claim result == every id in @entries {
    any listing in @listed { listing.id == id }
  }

  Set.of(@listed.map(listing => listing.id)).has_all(@entries)
}

// Whether readers have this very pair, with its numbers and its wording, in both languages.
pub fn Site.shows(self, id: Id, candidate: Pair) -> Bool {
  claim if result {
    @listed.has(Listing { id, english: candidate.english.number, french: candidate.french.number })
      and every language: Language {
        @files.has(Address { language, id })
          and @files[Address { language, id }]
            == pages.html_of(@page_for(id, candidate, language)).bytes
      }
  }

  @listed.has(Listing.of(id, candidate))
    and @entries.has_all(candidate.references())
    and @has_page_of(id, candidate, :en)
    and @has_page_of(id, candidate, :fr)
}

fn Site.has_page_of(self, id: Id, candidate: Pair, language: Language) -> Bool {
  file = @files.get(Address { language, id }) else return false
  page = @page_for(id, candidate, language)
  page.title == @title(language, id) and file == pages.html_of(page).bytes
}

// The page that this pair would have beside the entries that readers have.
pub fn Site.page_for(self, id: Id, candidate: Pair, language: Language) -> Page {
  layout.entry_page(id, candidate, language, target => @title(language, target))
}

// Returns "" if it can't be read. No title is empty, so no page that needs it will match.
fn Site.title(self, language: Language, id: Id) -> Text {
  @titles.get(Address { language, id }) else ""
}

// If readers have an edition's pairs for all entries but one, then each of their pages for the
// others is that edition's too, apart from the words of its links to that one.
pub proof fn keeps_pages(shown: Site, chosen: Edition, named: Id, id: Id, language: Language) {
  require chosen.pairs.has(id) and id != named
  require every other, kept in chosen.pairs { other == named or shown.shows(other, kept) }
  claim if shown.page_for(id, chosen.pairs[id], language) returns was {
    if layout.page(chosen, Address { language, id }) returns now {
      layout.differ_only_in_links_to(named, was, now)
    }
  }
}
