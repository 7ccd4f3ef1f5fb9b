import ./edition
import ./helpers { id, revision }
import ./pair { Pair }

// Each entry is its id, its English text and its French text.
fn files_of(entries: [(Str, Str, Str)]) -> Files {
  render(edition.assemble(Map.of(entries, ((name, english, french)) => {
    pairs: List<Pair> = [Pair(revision(1, english), revision(2, french))]
    (id(name), pairs)
  })))
}

fn between(text: Str, start: Str, end: Str) -> List<Text> {
  text.split_text(start).list()[1..].map(part => Text(part.cut_text(end).0))
}

test "each language shows its own wording, and links to the same entry" {
  files = files_of([
    ("fees", "Fees\nPer [[term:child]]:\n- one\n- two", "Droits\nPour les [[term:child|enfants]]."),
    ("term:child", "child\nA minor.", "enfant\nUn mineur."),
  ])
  expect between(files["en/section-fees.html"], "<main>\n", "\n</main>") == [
    """
      <h1>Fees</h1>
      <p>Per <a href="./term-child.html">child</a>:</p>
      <ul>
      <li>one</li>
      <li>two</li>
      </ul>
      """,
  ]
  expect between(files["fr/section-fees.html"], "<p>", "</p>")
    == [`Pour les <a href="./term-child.html">enfants</a>.`]
  expect between(files["fr/term-child.html"], "<p>", "</p>")
    == ["Un mineur.", `(<i lang="en">child</i>)`]
  expect files["fr/section-fees.html"].contains(`<html lang="fr">`)
  expect files["fr/section-fees.html"].contains(`<a href="../en/section-fees.html" lang="en">`)
  expect files["contents.txt"] == "fees en 1 = fr 2\nterm:child en 1 = fr 2\n"
}

test "an editor's text can't add markup, such as a link that nobody checked" {
  text = "<b>\n<b> [[a|<b>]] [[a]]"
  expect files_of([("a", text, text)]).all((_, page) => not page.contains("<b>"))
}

test "sections are listed by id, and terms as each language's dictionary has them" {
  files = files_of([
    ("10", "Ten", "Dix"),
    ("9", "Nine", "Neuf"),
    ("term:a", "school", "École"),
    ("term:b", "child", "enfant"),
    ("term:c", "right", "droit"),
  ])
  expect between(files["en/index.html"], `.html">`, "<").join(", ")
    == "Contents, Nine, Ten, child, right, school"
  expect between(files["fr/index.html"], `.html">`, "<").join(", ")
    == "Table des matières, Neuf, Dix, droit, École, enfant"
}

table Sample  | text: Str {
  index       | "index"
  numbered    | "2.1"
  term        | "term:index"
  like_a_term | "term-index"
}

test "every link has a page, and a page has the same links in both languages" (
  entries: List<(Sample, List<Sample>)>,
) {
  texts = entries.map(((name, targets)) => {
    links = targets.map(target => "[[{target.text}]]")
    (name.text, "Title\n{links.join(" ")}", "Titre\n{links.reversed().join(" ")}")
  })

  files = files_of(texts.map(text => (text.0, text.1[..], text.2[..])))
  for path, page in files {
    (folder, some(name)) = path.cut('/') else continue
    other = if folder == "en" { "fr" } else { "en" }
    links = between(page, `href="./`, `"`)
    expect links.all(link => files.has("{folder}/{link}"))
    expect between(page, `href="../`, `"`) == ["{other}/{name}"]
    expect between(files["{other}/{name}"], `href="./`, `"`).sorted() == links.sorted()
  }
}
