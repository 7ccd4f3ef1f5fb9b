// What one edition's folder holds, whether it's live or waits to be. Its manifest lists its pairs
// by their numbers, but a draft can be edited in place and approved again, so only the pages
// themselves tell which wording it has.
import ./edition { Approved, Edition }
import ./entry { Id, Language }
import ./layout { Address }
import ./manifest { Listing }
import ./pages { PageFiles }
import ./pair { Pair }
import ./titles { Titles }

pub type Site {
  pub readonly listed: Set<Listing>,
  pub readonly files: PageFiles,
  pub readonly entries: Set<Id>,  // each one that's listed or has a page
  titles: Titles,
}

// This needs no approvals, since it takes each title to be the one that's printed.
pub fn Site.from_pages(take listed: Set<Listing>, take files: PageFiles) -> Site {
  printed = Titles.from_pages(files)
  Site(listed, files, printed)
}

// This is for a site in which the named entry is to be replaced, so its pages and the contents may
// be damaged. `recorded` only helps to tell the titles, and should have the withdrawn pairs too.
pub fn Site.for_replacing(
  named: Id,
  take listed: Set<Listing>,
  take files: PageFiles,
  recorded: Approved,
) -> Site {
  fitted = Titles.fitted_to(named, listed, files, recorded)
  Site(listed, files, fitted)
}

fn Site.new(take listed: Set<Listing>, take files: PageFiles, take titles: Titles) -> Site {
  claim identical(result.listed, old listed) and identical(result.files, old files)
  claim every id: Id {
    result.entries.has(id)
      == ((any listing in result.listed { listing.id == id })
        or any address, _ in result.files { address.id == id })
  }

  var entries = Set.of(listed.map(listing => listing.id))
  entries.extend(files.filter_map((address, _) => address.id))
  Site { listed, files, entries, titles }
}

pub fn Site.lists_every_entry(self) -> Bool {
  claim result == every id in @entries {
    any listing in @listed { listing.id == id }
  }

  Set.of(@listed.map(listing => listing.id)).has_all(@entries)
}

// Whether it has this very pair, with its numbers and its wording, in both languages.
pub fn Site.shows(self, id: Id, candidate: Pair) -> Bool {
  claim if result {
    @listed.has(Listing { id, english: candidate.english.number, french: candidate.french.number })
      and every language: Language {
        @files.has(Address { language, id })
          and @files[Address { language, id }]
            == pages.html_of(@titles.page_for(id, candidate, language)).bytes
      }
  }

  @listed.has(Listing.of(id, candidate))
    and @entries.has_all(candidate.references())
    and @has_page_of(id, candidate, :en)
    and @has_page_of(id, candidate, :fr)
}

fn Site.has_page_of(self, id: Id, candidate: Pair, language: Language) -> Bool {
  file = @files.get(Address { language, id }) else return false
  page = @titles.page_for(id, candidate, language)
  @titles.get(language, id) == page.title and file == pages.html_of(page).bytes
}

// Whether it has this edition's table of contents, in both languages.
pub fn Site.has_tables_of_contents_of(self, chosen: Edition) -> Bool {
  Language.all.all(language => {
    address = Address { language, id: none }
    @files.get(address) is some(file) and file == pages.html_of(layout.page(chosen, address)).bytes
  })
}

// If a site has an edition's pairs for all entries but one, then each of its pages for the
// others is that edition's too, apart from the words of its links to that one.
pub proof fn keeps_pages(shown: Site, chosen: Edition, named: Id, id: Id, language: Language) {
  require chosen.pairs.has(id) and id != named
  require every other, kept in chosen.pairs { other == named or shown.shows(other, kept) }
  claim if shown.titles.page_for(id, chosen.pairs[id], language) returns was {
    if layout.page(chosen, Address { language, id }) returns now {
      layout.differ_only_in_links_to(named, was, now)
    }
  }
}
