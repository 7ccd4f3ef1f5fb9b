test "an id reads back from its text and from its slug" () {
  text = each("fees", "2.10-late-fees", "term", "term:dependant", "term:term-x", "a".repeat(242))
  id = try Id.parse(text)
  expect "{id}" == text
  expect Id.from_slug(id.slug()) == id
}

test "a section and a term may have the same name" {
  expect (try Id.parse("fees")).slug() == "section-fees"
  expect (try Id.parse("term:fees")).slug() == "term-fees"
}

test "an id that couldn't be a plain file name is refused" {
  text = each("", "term:", "..", "-a", "a/b", "Fees", "a b", "été", "section:a", "a".repeat(243))
  expect Id.parse(text) is none
}

test "ids sort by the value of their numbers, with terms last" {
  names = ["2", "2.9", "2.10", "10-fees", "appeals", "term:1"]
  ids = names.reversed().filter_map(name => Id.parse(name))
  expect ids.sorted_by(id => id.sort_key()).map(id => "{id}").join(" ") == names.join(" ")
}
