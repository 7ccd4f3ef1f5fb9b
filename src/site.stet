// What readers have. An edition lists its pairs by their numbers, but a draft can be edited in
// place and approved again, so only the pages themselves tell which wording is live.
import ./edition { Approved, Edition }
import ./entry { Id, Language }
import ./layout { Address, Page }
import ./manifest { Listing }
import ./pages
import ./pair { Pair }
import ./titles { Clues }

// The file of each page that an edition has.
pub type PageFiles = Map<Address, List<u8>>

pub type Site {
  pub readonly listed: Set<Listing>,
  pub readonly files: PageFiles,
  pub readonly entries: Set<Id>,  // each one that's listed or has a page
  clues: Map<Address, Clues>,
  titles: Map<Address, Text>,
}

// `recorded` only helps to tell the titles. It should have the withdrawn pairs too.
pub fn Site.new(take listed: Set<Listing>, take files: PageFiles, recorded: Approved) -> Site {
  claim identical(result.listed, old listed) and identical(result.files, old files)
  claim every id: Id {
    result.entries.has(id)
      == ((any listing in result.listed { listing.id == id })
        or any address, _ in result.files { address.id == id })
  }

  var entries = Set.of(listed.map(listing => listing.id))
  entries.extend(files.filter_map((address, _) => address.id))
  clues = titles.gather(listed, files, recorded)
  likeliest = Map.of_pairs(clues.map((address, known) => (address, known.likeliest())))
  Site { titles: likeliest, clues, entries, listed, files }
}

// Takes the entry to have whichever of its possible titles best fits the other entries' pages.
pub fn Site.settle_title(edit self, id: Id, recorded: Approved) {
  for language in Language.all {
    @titles[Address { language, id }] = @fitting_title(id, language, recorded)
  }
}

fn Site.fitting_title(self, id: Id, language: Language, recorded: Approved) -> Text {
  address = Address { language, id }
  clues = @clues.get(address) else Clues()
  var candidates = clues.candidates()
  if clues.are_lacking()
      and @misfits(id, language, clues.likeliest(), recorded).first() is some(other)
      and @files.get(Address { language, id: other }) is some(file) {
    candidates.append(pages.labels_in(file, address))
  }

  if candidates is [only] { return only }
  candidates.min_by(title => @misfits(id, language, title, recorded).size) else ""
}

// Returns the entries that link to this one, and whose pages would be wrong if it had this title.
fn Site.misfits(self, id: Id, language: Language, title: Str, recorded: Approved) -> List<Id> {
  recorded.filter_map((other, pairs) => {
    if other == id or not pairs.any(candidate => candidate.references().has(id)) { return none }
    file = @files.get(Address { language, id: other }) else return none
    fits = pairs.any(candidate => {
      if not @listed.has(Listing.of(other, candidate)) { return false }
      page = layout.entry_page(other, candidate, language, target => {
        if target == id { Text(title) } else { @title(language, target) }
      })

      file == pages.html_of(page).bytes
    })

    if fits { none } else { other }
  })
}

pub fn Site.lists_every_entry(self) -> Bool {
  claim result == every id in @entries {
    any listing in @listed { listing.id == id }
  }

  Set.of(@listed.map(listing => listing.id)).has_all(@entries)
}

// Whether readers have this very pair, with its numbers and its wording, in both languages.
pub fn Site.shows(self, id: Id, candidate: Pair) -> Bool {
  claim if result {
    @listed.has(Listing { id, english: candidate.english.number, french: candidate.french.number })
      and every language: Language {
        @files.has(Address { language, id })
          and @files[Address { language, id }]
            == pages.html_of(@page_for(id, candidate, language)).bytes
      }
  }

  @listed.has(Listing.of(id, candidate))
    and @entries.has_all(candidate.references())
    and @has_page_of(id, candidate, :en)
    and @has_page_of(id, candidate, :fr)
}

fn Site.has_page_of(self, id: Id, candidate: Pair, language: Language) -> Bool {
  file = @files.get(Address { language, id }) else return false
  page = @page_for(id, candidate, language)
  page.title == @title(language, id) and file == pages.html_of(page).bytes
}

// Whether readers have this edition's table of contents, in both languages.
pub fn Site.has_tables_of_contents_of(self, chosen: Edition) -> Bool {
  Language.all.all(language => {
    address = Address { language, id: none }
    @files.get(address) is some(file) and file == pages.html_of(layout.page(chosen, address)).bytes
  })
}

// The page that this pair would have beside the entries that readers have.
pub fn Site.page_for(self, id: Id, candidate: Pair, language: Language) -> Page {
  layout.entry_page(id, candidate, language, target => @title(language, target))
}

// Returns "" if it can't be read. No title is empty, so no page that needs it will match.
fn Site.title(self, language: Language, id: Id) -> Text {
  @titles.get(Address { language, id }) else ""
}

// If readers have an edition's pairs for all entries but one, then each of their pages for the
// others is that edition's too, apart from the words of its links to that one.
pub proof fn keeps_pages(shown: Site, chosen: Edition, named: Id, id: Id, language: Language) {
  require chosen.pairs.has(id) and id != named
  require every other, kept in chosen.pairs { other == named or shown.shows(other, kept) }
  claim if shown.page_for(id, chosen.pairs[id], language) returns was {
    if layout.page(chosen, Address { language, id }) returns now {
      layout.differ_only_in_links_to(named, was, now)
    }
  }
}
