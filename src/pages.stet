// Turns an edition into two static sites, en/ and fr/, whose pages have the same names.
import markup
import unicode
import ./edition { Edition }
import ./entry { Id, Kind, Language }
import ./wording { Block, Span }

// The text of each file, by its path inside the edition's folder.
pub type Files = Map<Text, Text>

const style: Html = embed "style.html"

data Labels { own_name: Str, contents: Str, sections: Str, terms: Str, empty: Str }

fn labels(language: Language) -> Labels {
  match language {
    :en => Labels {
      own_name: "English",
      contents: "Contents",
      sections: "Sections",
      terms: "Defined terms",
      empty: "Nothing has been published yet.",
    }
    :fr => Labels {
      own_name: "Français",
      contents: "Table des matières",
      sections: "Sections",
      terms: "Termes définis",
      empty: "Rien n’a encore été publié.",
    }
  }
}

pub fn render(chosen: Edition) -> Files {
  ids = chosen.pairs.keys().sorted_by(id => id.sort_key())
  var files = Files()
  files["contents.txt"] = ids.map(id => "{id} {chosen.pairs[id]}\n").join("")
  for language in Language.all {
    site = Site { chosen, language }
    files["{language.name}/index.html"] = site.index_page(ids)
    for id in ids {
      files["{language.name}/{id.slug()}.html"] = site.entry_page(id)
    }
  }

  files
}

// One language's view of an edition.
type Site { chosen: read Edition, language: Language }

fn Site.title(self, id: Id) -> Str { @chosen.pairs[id].side(@language).wording.title }

fn Site.page(self, name: Str, title: Str, content: Html) -> Text {
  other = @language.other()
  html: Html = """
    <!doctype html>
    <html lang="{@language.name}">
    <meta charset="utf-8">
    <meta name="viewport" content="width=device-width, initial-scale=1">
    <title>{title}</title>
    {style}<nav>
    <a href="./index.html">{labels(@language).contents}</a>
    <a href="../{other.name}/{name}.html" lang="{other.name}">{labels(other).own_name}</a>
    </nav>
    <main>
    <h1>{title}</h1>
    {content}</main>
    </html>

    """
  html.into_text()
}

fn Site.entry_page(self, id: Id) -> Text {
  approved = @chosen.pairs[id]
  var content = List<Html>()
  for run in approved.side(@language).wording.blocks.chunks_by(block => block.is_item) {
    blocks = run.map(block => @block(block))
    content.push(if run[0].is_item { "<ul>\n{blocks}</ul>\n" } else { "{blocks}" })
  }

  // A definition ends with the other language's term, as it does in Canadian statutes.
  if id.kind is :term {
    other = @language.other()
    content.push("<p>(<i lang=\"{other.name}\">{approved.side(other).wording.title}</i>)</p>\n")
  }

  @page(id.slug(), @title(id), "{content}")
}

fn Site.block(self, block: Block) -> Html {
  spans = block.spans.map(span => @span(span))
  if block.is_item { "<li>{spans}</li>\n" } else { "<p>{spans}</p>\n" }
}

fn Site.span(self, span: Span) -> Html {
  match span {
    :plain(text) => "{text}"
    :reference(target, label) => link(target, label else @title(target))
  }
}

fn link(target: Id, label: Str) -> Html { "<a href=\"./{target.slug()}.html\">{label}</a>" }

// Sections are in the same order in both languages. Terms are in each language's own.
fn Site.index_page(self, ids: [Id]) -> Text {
  words = labels(@language)
  if ids.is_empty() {
    return @page("index", words.contents, "<p>{words.empty}</p>\n")
  }

  sections = ids.filter(id => id.kind is :section)
  terms = ids.filter(id => id.kind is :term).sorted_by(id => dictionary_key(@title(id)))
  @page("index", words.contents, "{@list(words.sections, sections)}{@list(words.terms, terms)}")
}

fn Site.list(self, heading: Str, ids: [Id]) -> Html {
  if ids.is_empty() { return "" }
  var items = List<Html>()
  for id in ids { items.push("<li>{link(id, @title(id))}</li>\n") }
  "<h2>{heading}</h2>\n<ul>\n{items}</ul>\n"
}

// Ignores case and accents, so that "école" comes between "droit" and "enfant".
fn dictionary_key(title: Str) -> List<Char> {
  spelled_out = unicode.lower(title).replace("œ", "oe").replace("æ", "ae")
  unicode.nfd(spelled_out).char_list().filter(char => char is not '\u{300}'..='\u{36f}')
}
