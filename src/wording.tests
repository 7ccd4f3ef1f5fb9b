import ./helpers { id }

test "a wording has a title, paragraphs, items and references" {
  wording = parse("Fees\n\nSee [[appeals]],\nif:\n- a [[term:child|young\n  child]]\n- late\n\nEnd")
  expect wording.title == "Fees"
  expect wording.blocks == [
    Block {
      is_item: false,
      spans: [:plain("See "), :reference(id("appeals"), none), :plain(", if:")],
    },
    Block { is_item: true, spans: [:plain("a "), :reference(id("term:child"), "young child")] },
    Block { is_item: true, spans: [:plain("late")] },
    Block { is_item: false, spans: [:plain("End")] },
  ]
  expect wording.references == Set.of([id("appeals"), id("term:child")])
}

test "an item's text may start on the line below its dash" {
  expect parse("Fees\n- one\n- \n  two").blocks == parse("Fees\n- one\n- two").blocks
}

test "a file from Windows reads the same" {
  wording = parse("\u{feff}Droits\r\n\r\nVoir\r\n[[appeals]].\r\n")
  expect wording.title == "Droits"
  expect wording.blocks == parse("Droits\n\nVoir [[appeals]].").blocks
}

test "a title is needed, and has no references" {
  expect parse(each("", " \nText")) fails Malformed { line_number: 1, problem: :no_title }
  expect parse("See [[fees]]") fails Malformed { line_number: 1, problem: :reference_in_title }
}

test "a mistyped reference is refused, and not shown as text" {
  (text, problem) = each(
    ("[[fees", Problem.unmatched_brackets),
    ("[fees]]", Problem.unmatched_brackets),
    ("[[fees\n\n]]", Problem.unmatched_brackets),
    ("[[fees|see [[appeals]]", Problem.unmatched_brackets),
    ("[[]]", Problem.bad_id),
    ("[[Late Fees]]", Problem.bad_id),
    ("[[fees| ]]", Problem.blank_label),
  )
  expect (parse("Title\n\n{text}").title catch e { "{e}" }) == "line 3: {problem.message}"
}

test "French punctuation isn't counted as words" {
  expect parse("Droits\n\n- «\u{a0}à payer\u{a0}» : 25 $").word_count() == 4
}

table Gap  | text: Str {
  space    | " "
  trailing | " \t\n"
  wrap     | " \n"
  indent   | " \n  "
  windows  | " \r\n\t"
}

test "it makes no difference which of its spaces a text is wrapped at" (gaps: [Gap; 9]) {
  plain = "Fees\n- one\n- see [[a|late fees]] now\n\nPay by [[b]]\n- the end"
  var wrapped = ""
  for at, part in plain.split(' ').list() {
    wrapped.add(if at == 0 { part } else { gaps[at - 1].text + part })
  }

  expect parse(wrapped).blocks == parse(plain).blocks
}

table Piece | text: Str {
  open      | "[["
  close     | "]]"
  bracket   | "["
  bar       | "|"
  name      | "fees"
  reference | "[[term:a]]"
  accent    | "é"
  item      | "- "
  line_end  | "\n"
}

test "each [[ of an accepted text becomes a reference" (pieces: List<Piece>) {
  source = "Title\n" + pieces.map(piece => piece.text).join("")
  wording = parse(source) catch _ { return }
  links = wording.blocks.sum(block => block.spans.count(span => span is :reference(_, _)))
  expect links == source.count("[[")
}
