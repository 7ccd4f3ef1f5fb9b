// Turns an edition into two static sites, en/ and fr/, whose pages have the same names.
import markup
import ./edition { Edition }
import ./entry { Language }
import ./layout { Address, Line, Link, Page, Run }

// The text of each file, by its path inside the edition's folder.
pub type Files = Map<Text, Text>

const style: Html = embed "style.html"

pub fn render(chosen: Edition) -> Files {
  ids = chosen.pairs.keys().sorted_by(id => id.sort_key())
  var files = Files()
  files["contents.txt"] = ids.map(id => "{id} {chosen.pairs[id]}\n").join("")
  for language in Language.all {
    add_page(edit files, chosen, Address { language, id: none })
    for id in ids { add_page(edit files, chosen, Address { language, id }) }
  }

  files
}

fn add_page(edit files: Files, chosen: Edition, address: Address) {
  proved require layout.has_page(chosen, address)

  files[path_of(address)] = html_of(layout.page(chosen, address))
}

fn file_name(address: Address) -> Text {
  if address.id is some(id) { "{id.slug()}.html" } else { "index.html" }
}

fn path_of(address: Address) -> Text { "{address.language.name}/{file_name(address)}" }

// This is given no edition, so it can only show what the page holds.
fn html_of(page: Page) -> Text {
  var content = List<Html>()
  for run in page.lines.chunks_by(line => line.style is :item) {
    lines = run.map(line => line_html(page.language, line))
    content.push(if run[0].style is :item { "<ul>\n{lines}</ul>\n" } else { "{lines}" })
  }

  if page.other_term is some(term) {
    content.push("<p>(<i lang=\"{page.language.other().name}\">{term}</i>)</p>\n")
  }

  html: Html = """
    <!doctype html>
    <html lang="{page.language.name}">
    <meta charset="utf-8">
    <meta name="viewport" content="width=device-width, initial-scale=1">
    <title>{page.title}</title>
    {style}<nav>
    {link_html(page.language, page.home)}
    {link_html(page.language, page.counterpart)}
    </nav>
    <main>
    <h1>{page.title}</h1>
    {content}</main>
    </html>

    """
  html.into_text()
}

fn line_html(language: Language, line: Line) -> Html {
  runs = line.runs.map(run => run_html(language, run))
  match line.style {
    :paragraph => "<p>{runs}</p>\n"
    :item => "<li>{runs}</li>\n"
    :heading => "<h2>{runs}</h2>\n"
  }
}

fn run_html(language: Language, run: Run) -> Html {
  match run {
    :plain(text) => "{text}"
    :link(link) => link_html(language, link)
  }
}

// Writes a link for a page in the folder of `from`.
fn link_html(from: Language, link: Link) -> Html {
  name = file_name(link.to)
  if link.to.language == from { return "<a href=\"./{name}\">{link.label}</a>" }
  folder = link.to.language.name
  "<a href=\"../{folder}/{name}\" lang=\"{folder}\">{link.label}</a>"
}
