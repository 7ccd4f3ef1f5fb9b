import ./edition
import ./helpers { id, revision }
import ./pair { Pair }

// Each entry is its id, its English text and its French text.
fn files_of(entries: [(Str, Str, Str)]) -> Files {
  render(edition.assemble(Map.of(entries, ((name, english, french)) => {
    pairs: List<Pair> = [Pair(revision(1, english), revision(2, french))]
    (id(name), pairs)
  })))
}

fn between(text: Str, start: Str, end: Str) -> List<Text> {
  text.split_text(start).list()[1..].map(part => Text(part.cut_text(end).0))
}

test "each language shows its own wording, and links to the same entry" {
  files = files_of([
    ("fees", "Fees\nPer [[term:child]]:\n- one\n- two", "Droits\nPour les [[term:child|enfants]]."),
    ("term:child", "child\nA minor.", "enfant\nUn mineur."),
  ])
  expect between(files["en/section-fees.html"], "<main>\n", "\n</main>") == [
    """
      <h1>Fees</h1>
      <p>Per <a href="./term-child.html">child</a>:</p>
      <ul>
      <li>one</li>
      <li>two</li>
      </ul>
      """,
  ]
  expect between(files["fr/section-fees.html"], "<p>", "</p>")
    == [`Pour les <a href="./term-child.html">enfants</a>.`]
  expect between(files["fr/term-child.html"], "<p>", "</p>")
    == ["Un mineur.", `(<i lang="en">child</i>)`]
  expect files["fr/section-fees.html"].contains(`<html lang="fr">`)
  expect files["fr/section-fees.html"].contains(`<a href="../en/section-fees.html" lang="en">`)
  expect files["contents.txt"] == "fees en 1 = fr 2\nterm:child en 1 = fr 2\n"
}

test "an editor's text can't add markup, such as a link that nobody checked" {
  text = "<b>\n<b> [[a|<b>]] [[a]]"
  expect files_of([("a", text, text)]).all((_, page) => not page.contains("<b>"))
}

test "sections are listed by id, and terms as each language's dictionary has them" {
  files = files_of([
    ("10", "Ten", "Dix"),
    ("9", "Nine", "Neuf"),
    ("term:a", "school", "École"),
    ("term:b", "child", "enfant"),
    ("term:c", "right", "droit"),
  ])
  expect between(files["en/index.html"], `.html">`, "<").join(", ")
    == "Contents, Nine, Ten, child, right, school"
  expect between(files["fr/index.html"], `.html">`, "<").join(", ")
    == "Table des matières, Neuf, Dix, droit, École, enfant"
}

table Sample  | text: Str {
  index       | "index"
  numbered    | "2.1"
  term        | "term:index"
  like_a_term | "term-index"
}

test "every link has a page, and a page has the same links in both languages" (
  entries: List<(Sample, List<Sample>)>,
) {
  texts = entries.map(((name, targets)) => {
    links = targets.map(target => "[[{target.text}]]")
    (name.text, "Title\n{links.join(" ")}", "Titre\n{links.reversed().join(" ")}")
  })

  files = files_of(texts.map(text => (text.0, text.1[..], text.2[..])))
  for path, page in files {
    (folder, some(name)) = path.cut('/') else continue
    other = if folder == "en" { "fr" } else { "en" }
    links = between(page, `href="./`, `"`)
    expect links.all(link => files.has("{folder}/{link}"))
    expect between(page, `href="../`, `"`) == ["{other}/{name}"]
    expect between(files["{other}/{name}"], `href="./`, `"`).sorted() == links.sorted()
  }
}

type Phrase = word | symbols | titled_link | labeled_link

// Returns the phrase as it's typed, and as HTML.
table spellings(phrase: Phrase, language: Language) -> (Str, Str) {
  :word         | :en => ("fee", "fee")
  :word         | :fr => ("coût", "coût")
  :symbols      | _   => ("a<b&c", "a&lt;b&amp;c")
  :titled_link  | :en => ("[[term:a]]", `<a href="./term-a.html">child</a>`)
  :titled_link  | :fr => ("[[term:a]]", `<a href="./term-a.html">enfant</a>`)
  :labeled_link | :en => ("[[2.1|Q&A]]", `<a href="./section-2.1.html">Q&amp;A</a>`)
  :labeled_link | :fr => ("[[2.1|en retard]]", `<a href="./section-2.1.html">en retard</a>`)
}

data Passage { is_item: Bool, is_wrapped: Bool, first: Phrase, rest: List<Phrase> }

fn source_of(passages: [Passage], language: Language) -> Text {
  passages
    .map(passage => {
      typed = ([passage.first] + passage.rest).map(it => spellings(it, language).0)
      "\n\n{if passage.is_item { "- " } else { "" }}{typed.join(if passage.is_wrapped { "\n" } else { " " })}"
    })
    .join("")
}

fn expected_html(passages: [Passage], language: Language) -> Text {
  passages
    .map(passage => {
      shown = ([passage.first] + passage.rest).map(it => spellings(it, language).1).join(" ")
      if passage.is_item { "<ul>\n<li>{shown}</li>\n</ul>\n" } else { "<p>{shown}</p>\n" }
    })
    .join("")
    .replace("</ul>\n<ul>\n", "")
}

// The proofs start at a parsed wording and stop short of the HTML. This goes from end to end.
test "a page has all that its language's editor typed, in order, and nothing else" (
  passages: List<Passage>,
) {
  english = "Fees" + source_of(passages, :en)
  french = "Droits" + source_of(passages, :fr)
  files =
    files_of([("fees", english, french), ("term:a", "child", "enfant"), ("2.1", "Late", "Retard")])
  expect between(files["en/section-fees.html"], "<main>\n", "</main>")
    == ["<h1>Fees</h1>\n" + expected_html(passages, :en)]
  expect between(files["fr/section-fees.html"], "<main>\n", "</main>")
    == ["<h1>Droits</h1>\n" + expected_html(passages, :fr)]
}

test "each page's file is known by its path, and no other file is" (
  entry: Id?,
  language: Language,
) {
  address = Address { language, id: entry }
  expect address_of(path_of(address)) == address
  for path in ["contents.txt", "de/index.html", "en/fees.html", "en/section-fees.html~", "en"] {
    expect address_of(path) is none
  }
}

fn check_title_reads_back(title: Str) {
  files = files_of([("a.html", title, "Titre"), ("term:b", "b", "b")])
  expect title_in(files["en/section-a.html.html"]) == title
  expect labels_in(files["en/index.html"], Address { language: :en, id: id("a.html") }) == [title]
  expect titles_listed_in(files["en/index.html"])
    == Map.of_pairs([(id("a.html"), Text(title)), (id("term:b"), Text("b"))])
}

test "a title reads back from its page and from the contents" (middle: Text) {
  check_title_reads_back("({middle.replace("\n", "").replace("[", "").replace("]", "")})")
}

test "a title reads back even if it looks like markup, or has control characters" {
  check_title_reads_back(`</title></a></li> &amp; &#39; &lt "x" 'y' .html">`)
  check_title_reads_back("a\u{0}\r\t\u{7f}\u{80}\u{85}\u{9f}\u{a0}\u{2028}\u{feff}\u{ffff}z")
  expect title_in("Free") is none
}
