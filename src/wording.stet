// Parses the text of one revision. Its first line is its title. After that, a blank line ends a
// paragraph, "- " starts an item of a list, and [[id]] or [[id|label]] is a cross-reference.
import unicode
import ./entry { Id }

// A reference with no label shows its target's title.
pub type Span = plain(Text) | reference(target: Id, label: Text?)
pub data Block { is_item: Bool, spans: List<Span> }

pub type Wording {
  pub readonly source: Text,
  pub readonly title: Text,
  pub readonly blocks: List<Block>,
  pub readonly references: Set<Id>,
}
  // Entries are held back by `references`, so it has to cover every link that a page can show.
  claim every block in @blocks {
    every span in block.spans {
      if span is :reference(target, _) { @references.has(target) }
    }
  }

  // And it has nothing else, so no entry waits for one that it doesn't link to.
  claim every target in @references { refers_to(@blocks, target) }

pub spec fn refers_to(blocks: [Block], target: Id) -> Bool {
  any block in blocks {
    any span in block.spans { span is :reference(found, _) and found == target }
  }
}

// Whether the text has no NUL, and a line feed follows each of its carriage returns.
pub spec fn is_legible(source: Str) -> Bool {
  every at, byte in source.bytes {
    byte != 0 and if byte == '\r' { at + 1 < source.size and source[at + 1] == '\n' }
  }
}

pub table Garbling | message: Str {
  nul              | "it has a NUL, as a file in UTF-16 does"
  lone_return      | "it has a carriage return that no line feed follows"
}

// This is no part of `parse`, since pairs that are already approved may have such text.
pub fn find_garbling(source: Str) -> Garbling? {
  claim (result is none) == is_legible(source)

  if source.bytes.has(0) { return :nul }
  for at, byte in source.bytes {
    if byte == '\r' and source.get(at + 1) != '\n' { return :lone_return }
  }

  none
}

pub table Problem    | message: Str {
  no_title           | "the first line has to be a title"
  reference_in_title | "a title can't hold a reference"
  unmatched_brackets | "a [[ or ]] has no partner"
  bad_id             | "a reference has to be like [[fees]], [[term:dependant]] or [[fees|label]]"
  blank_label        | "a reference's label is blank"
}

// `line_number` is where the faulty paragraph starts.
pub data Malformed { line_number: Int, problem: Problem }

pub Malformed is Shown {
  fn text(self) -> Text { "line {@line_number}: {@problem.message}" }
}

pub fn parse(source: Str) -> Wording {
  claim if succeeds { result.source == source }

  lines = source.trim_prefix("\u{feff}").lines()
  title = unicode.trim(lines.first() else "")
  if title.is_empty() { fail Malformed { line_number: 1, problem: :no_title } }
  if has_brackets(title) {
    fail Malformed { line_number: 1, problem: :reference_in_title }
  }

  blocks = paragraphs_of(lines).map(paragraph => paragraph.parse())
  Wording { source, title, references: references_in(blocks), blocks }
}

// Counts the words as they were typed. Punctuation that stands alone, as French has, isn't one.
pub fn Wording.word_count(self) -> Int {
  unicode.words(@source).count(word => {
    word.char_list().any(char => unicode.is_letter(char) or unicode.is_digit(char))
  })
}

type Paragraph { line_number: Int, is_item: Bool, text: Text }

// Joins the wrapped lines below the title, so that a label may run over the end of a line.
fn paragraphs_of(lines: [Str]) -> List<Paragraph> {
  var paragraphs = List<Paragraph>(), is_open = false
  for index in 1..lines.size {
    line = unicode.trim(lines[index])

    // If the item's text starts on the next line, trimming took the space after its dash.
    if line.starts_with("- ") or (line == "-" and lines[index].contains("- ")) {
      text = line.trim_prefix("-").trim()
      paragraphs.push(Paragraph { line_number: index + 1, is_item: true, text })
    } else if not line.is_empty() {
      if is_open {
        edit text = paragraphs[paragraphs.size - 1].text
        text.add(if text.is_empty() { line } else { " {line}" })
      } else {
        paragraphs.push(Paragraph { line_number: index + 1, is_item: false, text: line })
      }
    }

    is_open = not line.is_empty()
  }

  paragraphs
}

fn Paragraph.parse(self) -> Block {
  spans = parse_spans(@text) catch problem { fail Malformed { line_number: @line_number, problem } }
  Block { is_item: @is_item, spans }
}

fn parse_spans(text: Str) -> List<Span> {
  var spans = List<Span>(), rest = text
  loop {
    (plain, opened) = rest.cut_text("[[")
    if has_brackets(plain) { fail Problem.unmatched_brackets }
    if not plain.is_empty() { spans.push(:plain(plain)) }
    (inside, closed) = (opened else return spans).cut_text("]]")
    rest = closed else fail Problem.unmatched_brackets
    spans.push(parse_reference(inside))
  }
}

fn parse_reference(inside: Str) -> Span {
  if has_brackets(inside) { fail Problem.unmatched_brackets }
  (name, rest) = inside.cut('|')
  target = Id.parse(unicode.trim(name)) else fail Problem.bad_id
  label = unicode.trim(rest else return :reference(target, none))
  if label.is_empty() { fail Problem.blank_label }
  :reference(target, label)
}

fn has_brackets(text: Str) -> Bool { text.contains("[[") or text.contains("]]") }

fn references_in(blocks: [Block]) -> Set<Id> {
  claim every block in blocks {
    every span in block.spans {
      if span is :reference(target, _) { result.has(target) }
    }
  }

  claim every target in result { refers_to(blocks, target) }

  var references = Set<Id>()
  for block in blocks {
    for span in block.spans {
      if span is :reference(target, _) { references.add(target) }
    }
  }

  references
}
