// Decides which pages an edition has, what each one says, and where its links lead. Writing a page
// as HTML is left to pages.stet.
import unicode
import ./edition { Edition }
import ./entry { Id, Language }
import ./pair { Pair }
import ./wording { Block, Span, Wording }

// Names a page. With no id, it's the language's table of contents.
pub data Address { language: Language, id: Id? }

pub data Link { to: Address, label: Text }
pub type Run = plain(Text) | link(Link)
pub type Style = paragraph | item | heading
pub data Line { style: Style, runs: List<Run> }

pub data Page {
  language: Language,
  title: Text,
  home: Link,
  counterpart: Link,  // the same page in the other language
  lines: List<Line>,
  other_term: Text?,  // A definition ends with the other language's term, as in Canadian statutes.
}

data Labels { own_name: Str, contents: Str, sections: Str, terms: Str, empty: Str }

fn labels(language: Language) -> Labels {
  match language {
    :en => Labels {
      own_name: "English",
      contents: "Contents",
      sections: "Sections",
      terms: "Defined terms",
      empty: "Nothing has been published yet.",
    }
    :fr => Labels {
      own_name: "Français",
      contents: "Table des matières",
      sections: "Sections",
      terms: "Termes définis",
      empty: "Rien n’a encore été publié.",
    }
  }
}

// Each language has a table of contents, and a page for each entry.
pub spec fn has_page(chosen: Edition, address: Address) -> Bool {
  if address.id is some(id) { chosen.pairs.has(id) } else { true }
}

// Whether each link leads to a page, and stays in the language.
spec fn links_resolve(chosen: Edition, language: Language, lines: [Line]) -> Bool {
  every line in lines {
    every run in line.runs {
      if run is :link(link) { has_page(chosen, link.to) and link.to.language == language }
    }
  }
}

// This names the sides itself, so that a slip in `Pair.side` can't be in the claims too.
spec fn wording_in(approved: Pair, language: Language) -> Wording {
  if language is :en { approved.english.wording } else { approved.french.wording }
}

// Whether the run is the span's own text, or a link to its target's page in the same language.
spec fn shows_span(chosen: Edition, language: Language, run: Run, span: Span) -> Bool {
  match span {
    :plain(text) => run is :plain(shown) and shown == text
    :reference(target, label) => run is :link(link)
      and link.to.language == language
      and link.to.id == target
      and chosen.pairs.has(target)
      and link.label == (label else wording_in(chosen.pairs[target], language).title)
  }
}

spec fn shows_block(chosen: Edition, language: Language, line: Line, block: Block) -> Bool {
  line.style == (if block.is_item { Style.item } else { Style.paragraph })
    and line.runs.size == block.spans.size
    and every at, span in block.spans { shows_span(chosen, language, line.runs[at], span) }
}

// Whether the page has all of this wording, in order, and nothing else.
spec fn shows(chosen: Edition, page: Page, text: Wording) -> Bool {
  page.title == text.title
    and page.lines.size == text.blocks.size
    and every at, block in text.blocks { shows_block(chosen, page.language, page.lines[at], block) }
}

// Whether the line is just a link to the entry, under its title in this language.
spec fn is_just_link_to(chosen: Edition, language: Language, line: Line, id: Id) -> Bool {
  line.runs.size == 1 and shows_span(chosen, language, line.runs[0], :reference(id, none))
}

spec fn lists(chosen: Edition, language: Language, lines: [Line], id: Id) -> Bool {
  any line in lines { is_just_link_to(chosen, language, line, id) }
}

pub fn page(chosen: Edition, address: Address) -> Page {
  proved require has_page(chosen, address)
  claim result.language == address.language
  claim links_resolve(chosen, address.language, result.lines)

  // A reader can always get to the contents, and to the same page in the other language.
  claim result.home.to.language == address.language and result.home.to.id is none
  claim result.counterpart.to.language != address.language
    and result.counterpart.to.id == address.id

  // An entry's page shows its own language's side of the pair, and the contents list every entry.
  claim if address.id is some(id) {
    shows(chosen, result, wording_in(chosen.pairs[id], address.language))
  } else {
    every id, _ in chosen.pairs { lists(chosen, address.language, result.lines, id) }
  }

  // All that it has of the other side is a term's title.
  claim if address.id is some(id) and id.kind is :term {
    result.other_term == wording_in(chosen.pairs[id], result.counterpart.to.language).title
  } else {
    result.other_term is none
  }

  language = address.language
  if address.id is some(id) {
    return entry_page(id, chosen.pairs[id], language, target => title_of(chosen, language, target))
  }

  frame(address, labels(language).contents, table_of_contents(chosen, language))
}

// All that a page needs from the rest of its edition is the titles of the entries that it links to.
pub fn entry_page(id: Id, approved: Pair, language: Language, titles: pure fn(Id) -> Text) -> Page {
  text = approved.side(language).wording
  lines = text.blocks.map(block => line_of(language, block, titles))
  var page = frame(Address { language, id }, text.title, lines)
  if id.kind is :term {
    page.other_term = approved.side(language.other()).wording.title
  }

  page
}

fn frame(address: Address, title: Str, take lines: List<Line>) -> Page {
  language = address.language
  other = language.other()
  Page {
    language,
    title,
    home: Link { to: Address { language, id: none }, label: labels(language).contents },
    counterpart: Link { to: Address { ..address, language: other }, label: labels(other).own_name },
    lines,
    other_term: none,
  }
}

spec fn links_to(page: Page, target: Id) -> Bool {
  any line in page.lines {
    any run in line.runs { run is :link(link) and link.to.id == target }
  }
}

// A reader of an entry is never sent somewhere that a reader of its counterpart isn't.
pub proof fn both_pages_link_alike(chosen: Edition, id: Id, target: Id) {
  require chosen.pairs.has(id)
  claim if page(chosen, Address { language: :en, id }) returns english {
    if page(chosen, Address { language: :fr, id }) returns french {
      links_to(english, target) == links_to(french, target)
    }
  }

  every_page_links_as_its_wording(chosen, chosen.pairs[id].english.wording, target)
  every_page_links_as_its_wording(chosen, chosen.pairs[id].french.wording, target)
}

proof fn every_page_links_as_its_wording(chosen: Edition, text: Wording, target: Id) {
  claim every shown: Page {
    if shows(chosen, shown, text) { links_to(shown, target) == text.references.has(target) }
  }
}

// Whether the two pages are the same, apart from the words of their links to one entry.
pub spec fn differ_only_in_links_to(named: Id, first: Page, second: Page) -> Bool {
  first == Page { ..second, lines: first.lines }
    and first.lines.size == second.lines.size
    and every at, line in first.lines {
      lines_differ_only_in_links_to(named, line, second.lines[at])
    }
}

spec fn lines_differ_only_in_links_to(named: Id, first: Line, second: Line) -> Bool {
  first.style == second.style
    and first.runs.size == second.runs.size
    and every at, run in first.runs {
      run == second.runs[at]
        or (run is :link(was)
          and second.runs[at] is :link(now)
          and was.to == now.to
          and was.to.id == named)
    }
}

fn title_of(chosen: Edition, language: Language, id: Id) -> Str {
  chosen.pairs[id].side(language).wording.title
}

fn link_to(language: Language, id: Id, label: Str) -> Run {
  :link(Link { to: Address { language, id }, label })
}

fn line_of(language: Language, block: Block, titles: pure fn(Id) -> Text) -> Line {
  runs = block.spans.map(span => match span {
    :plain(text) => Run.plain(text)
    :reference(target, label) => link_to(language, target, label else titles(target))
  })

  Line { style: if block.is_item { :item } else { :paragraph }, runs }
}

// Sections are in the same order in both languages. Terms are in each language's own.
fn table_of_contents(chosen: Edition, language: Language) -> List<Line> {
  claim links_resolve(chosen, language, result)
  claim every id, _ in chosen.pairs { lists(chosen, language, result, id) }

  words = labels(language)
  ids = chosen.pairs.keys().sorted_by(id => id.sort_key())
  if ids.is_empty() {
    return [Line { style: :paragraph, runs: [:plain(words.empty)] }]
  }

  sections = ids.filter(id => id.kind is :section)
  terms = ids
    .filter(id => id.kind is :term)
    .sorted_by(id => dictionary_key(title_of(chosen, language, id)))
  section_lines = list(chosen, language, words.sections, sections)
  term_lines = list(chosen, language, words.terms, terms)
  prove every id, _ in chosen.pairs { ids.has(id) }
  prove every id in ids { sections.has(id) or terms.has(id) }
  prove every id in sections { lists(chosen, language, section_lines + term_lines, id) }
  prove every id in terms { lists(chosen, language, section_lines + term_lines, id) }
  section_lines + term_lines
}

fn list(chosen: Edition, language: Language, heading: Str, ids: [Id]) -> List<Line> {
  proved require every id in ids { chosen.pairs.has(id) }
  claim links_resolve(chosen, language, result)
  claim every id in ids { lists(chosen, language, result, id) }

  if ids.is_empty() { return [] }
  var lines: List<Line> = [Line { style: :heading, runs: [:plain(heading)] }]
  for at, id in ids {
    invariant lines.size == at + 1
    invariant every done in 0..at {
      is_just_link_to(chosen, language, lines[done + 1], ids[done])
    }

    lines.push(Line { style: :item, runs: [link_to(language, id, title_of(chosen, language, id))] })
  }

  lines
}

// Ignores case and accents, so that "école" comes between "droit" and "enfant".
fn dictionary_key(title: Str) -> List<Char> {
  spelled_out = unicode.lower(title).replace("œ", "oe").replace("æ", "ae")
  unicode.nfd(spelled_out).char_list().filter(char => char is not '\u{300}'..='\u{36f}')
}
