import ./helpers { id, pair_of, revision, site_of }
import ./manifest

fn files_of(fees: Pair) -> pages.Files {
  var approved = edition.Approved()
  approved[id("fees")] = [fees]
  approved[id("term:child")] = [Pair(revision(1, "child & ward"), revision(1, "l'enfant"))]
  pages.render(edition.assemble(approved))
}

const texts: List<Text> = [
  "Fees\n$5",
  "Fees\n$9",
  "Charges\n$5",
  "Fees\n- $5",
  "Fees\n[[fees]] [[term:child]]",
  "Charges\n[[fees]] [[term:child]]",
  "Fees\n[[fees]] [[term:child|minors]]",
]

// Both sides have to refer to the same entries, so the side that doesn't vary has fixed links.
fn pair_with(text: Str, language: Language) -> Pair {
  fixed = revision(1, if text.contains("[[") { "Title\n[[fees]] [[term:child]]" } else { "Title" })
  if language is :en { Pair(revision(1, text), fixed) } else { Pair(fixed, revision(1, text)) }
}

test "only the live wording is recognized, among all that have its numbers" {
  (live_text, text, language) = (each(texts), each(texts), each(Language.all))
  site = site_of(files_of(pair_with(live_text, language)))
  expect site.shows(id("fees"), pair_with(text, language)) == (text == live_text)
}

test "the same wording under other numbers or another id isn't live" {
  site = site_of(files_of(pair_of(1, 1)))
  expect site.shows(id("fees"), pair_of(1, 1))
  expect not site.shows(id("fees"), pair_of(1, 2)) and not site.shows(id("late"), pair_of(1, 1))
}

test "a damaged page isn't recognized, but a page that links to it is" {
  fees = pair_of(1, 1, "[[term:child]]")
  var files = files_of(fees)
  path = "{each("en", "fr")}/{each("section-fees", "term-child", "index")}.html"
  if each(false, true) { files[path] = "Free" } else { _ = files.swap_remove(path) }
  expect site_of(files).shows(id("fees"), fees) == not path.contains("fees")
}

test "an entry is live if it's listed, or has a page in either language" {
  var files = files_of(pair_of(1, 1))
  files[manifest.file_name] = "late en 1 = fr 1\n"
  _ = files.swap_remove("en/section-fees.html")
  expect site_of(files).entries == Set.of([id("late"), id("fees"), id("term:child")])
}
