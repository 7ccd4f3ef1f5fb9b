// Turns an edition into two static sites, en/ and fr/, whose pages have the same names.
import html
import markup
import ./edition { Edition }
import ./entry { Id, Language }
import ./layout { Address, Line, Link, Page, Run }
import ./manifest

// The text of each file, by its path inside the edition's folder.
pub type Files = Map<Text, Text>

// The file of each page that was read back from an edition's folder.
pub type PageFiles = Map<Address, List<u8>>

const style: Html = embed "style.html"

// Whether the file at this address is the HTML of the page that's laid out for it.
spec fn is_written(files: Files, chosen: Edition, address: Address) -> Bool {
  layout.has_page(chosen, address)
    and html_of(layout.page(chosen, address)) returns _
    and files.get(path_of(address)) == html_of(layout.page(chosen, address))
}

pub fn render(chosen: Edition) -> Files {
  // Every entry has its page in both languages, so every link has a file to lead to.
  claim every address: Address {
    if layout.has_page(chosen, address) { is_written(result, chosen, address) }
  }

  // There's no page for an entry that isn't in the edition.
  claim every address: Address {
    if result.has(path_of(address)) { layout.has_page(chosen, address) }
  }

  ids = chosen.pairs.keys().sorted_by(id => id.sort_key())
  var files = Files()
  files[manifest.file_name] = manifest.encode(chosen, ids)
  addresses = addresses_of(ids)
  prove every id: Id { ids.has(id) == chosen.pairs.has(id) }
  for at, address in addresses {
    invariant every done in addresses[..at] { is_written(files, chosen, done) }

    add_page(edit files, chosen, address)
  }

  files
}

fn addresses_of(ids: [Id]) -> List<Address> {
  claim every address: Address {
    result.has(address) == if address.id is some(id) { ids.has(id) } else { true }
  }

  addresses_in(:en, ids) + addresses_in(:fr, ids)
}

fn addresses_in(language: Language, ids: [Id]) -> List<Address> {
  claim every address: Address {
    result.has(address)
      == (address.language == language and if address.id is some(id) { ids.has(id) } else { true })
  }

  var addresses: List<Address> = [Address { language, id: none }]
  for id in ids { addresses.push(Address { language, id }) }
  addresses
}

fn add_page(edit files: Files, chosen: Edition, address: Address) {
  proved require layout.has_page(chosen, address)
  claim is_written(files, chosen, address)
  claim every other: Address {
    other == address or files.get(path_of(other)) == (old files).get(path_of(other))
  }

  prove every other: Address { other == address or path_of(other) != path_of(address) } by {
    paths_differ(other, address)
  }

  files[path_of(address)] = html_of(layout.page(chosen, address))
}

fn file_name(address: Address) -> Text {
  if address.id is some(id) { "{id.slug()}.html" } else { "index.html" }
}

fn path_of(address: Address) -> Text { "{address.language.name}/{file_name(address)}" }

// Returns none for any file but a page, such as an editor's backup.
pub fn address_of(path: Str) -> Address? {
  (folder, rest) = path.cut('/')
  language = try Language.from_name(folder)
  name = try (try rest).strip_suffix(".html")
  if name == "index" { return Address { language, id: none } }
  Address { language, id: try Id.from_slug(name) }
}

// No page can take another's place, whatever an entry is named.
proof fn paths_differ(first: Address, second: Address) {
  claim first == second or path_of(first) != path_of(second)
}

// This is given no edition, so it can only show what the page holds.
pub fn html_of(page: Page) -> Text {
  var content = List<Html>()
  for run in page.lines.chunks_by(line => line.style is :item) {
    lines = run.map(line => line_html(page.language, line))
    content.push(if run[0].style is :item { "<ul>\n{lines}</ul>\n" } else { "{lines}" })
  }

  if page.other_term is some(term) {
    content.push("<p>(<i lang=\"{page.language.other().name}\">{term}</i>)</p>\n")
  }

  document: Html = """
    <!doctype html>
    <html lang="{page.language.name}">
    <meta charset="utf-8">
    <meta name="viewport" content="width=device-width, initial-scale=1">
    <title>{page.title}</title>
    {style}<nav>
    {link_html(page.language, page.home)}
    {link_html(page.language, page.counterpart)}
    </nav>
    <main>
    <h1>{page.title}</h1>
    {content}</main>
    </html>

    """
  document.into_text()
}

fn line_html(language: Language, line: Line) -> Html {
  runs = line.runs.map(run => run_html(language, run))
  match line.style {
    :paragraph => "<p>{runs}</p>\n"
    :item => "<li>{runs}</li>\n"
    :heading => "<h2>{runs}</h2>\n"
  }
}

fn run_html(language: Language, run: Run) -> Html {
  match run {
    :plain(text) => "{text}"
    :link(link) => link_html(language, link)
  }
}

// Writes a link for a page in the folder of `from`.
fn link_html(from: Language, link: Link) -> Html {
  // It names the file that its target is written to.
  claim if link.to.language == from {
    result.text().starts_with("<a href=\"./" + file_name(link.to).bytes.url_coded() + "\"")
  }

  claim if link.to.language != from {
    result.text().starts_with(
      "<a href=\"../"
        + link.to.language.name.bytes.url_coded()
        + "/"
        + file_name(link.to).bytes.url_coded()
        + "\""
    )
  }

  name = file_name(link.to)
  if link.to.language == from { return "<a href=\"./{name}\">{link.label}</a>" }
  folder = link.to.language.name
  "<a href=\"../{folder}/{name}\" lang=\"{folder}\">{link.label}</a>"
}

// Reads a page's title back from its file.
pub fn title_in(file: [u8]) -> Text? {
  (title, _) = (try file.cut_bytes("<title>").1).cut_bytes("</title>")
  html.unescape(try title.utf8())
}

// Reads back the title that a table of contents gives to each entry.
pub fn titles_listed_in(file: [u8]) -> Map<Id, Text> {
  Map.of_pairs(file.utf8_lossy().lines().filter_map(line => {
    (slug, rest) = (try line.strip_prefix("<li><a href=\"./")).cut_text(".html\">")
    (try Id.from_slug(slug), html.unescape(try (try rest).strip_suffix("</a></li>")))
  }))
}

// Reads back the words of each link that a page has to another in its language.
pub fn labels_in(file: [u8], target: Address) -> List<Text> {
  text = file.utf8_lossy()
  parts = text.split_text("<a href=\"./{file_name(target)}\">")
  parts[1..].map(part => html.unescape(part.cut_text("</a>").0))
}
