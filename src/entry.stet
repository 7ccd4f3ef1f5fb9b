// An entry is a section or a defined term. Its id is the same in both languages, and is all that a
// cross-reference holds.
import json { Json }

pub table Language | title: Str {
  en               | "English"
  fr               | "French"
}

pub fn Language.other(self) -> Language {
  if self is :en { :fr } else { :en }
}

pub table Kind | prefix: Str {
  section      | ""
  term         | "term:"
}

// Linux allows 255 bytes in a file's name, and "section-" and ".html" take 13 of them.
const max_name_bytes = 242

const name_bytes = ascii_set_where(byte => byte is 'a'..='z' | '0'..='9' | '-' | '.')

fn is_name(text: Str) -> Bool {
  text.size <= max_name_bytes
    and text.get(0) is some('a'..='z' | '0'..='9')
    and text.bytes.all(byte => name_bytes.has(byte))
}

pub type Name = Text where is_name(it)
pub data Id { kind: Kind, name: Name }
pub Id is Json

// Reads an id as editors write it: "fees" for a section, or "term:dependant" for a term.
pub fn Id.parse(text: Str) -> Id? {
  if text.strip_prefix(Kind.term.prefix) is some(name) {
    return Id { kind: :term, name: try Name.of(name) }
  }

  Id { kind: :section, name: try Name.of(text) }
}

pub Id is Shown {
  fn text(self) -> Text { "{@kind.prefix}{@name}" }
}

// The id as it's spelled in the names of files, such as "section-fees".
pub fn Id.slug(self) -> Text { "{@kind.name}-{@name}" }

pub fn Id.from_slug(slug: Str) -> Id? {
  // So no two entries share a file.
  claim every id: Id { (result == id) == (slug == id.slug()) }

  (kind, name) = slug.cut('-')
  Id { kind: try Kind.from_name(kind), name: try Name.of(try name) }
}

// Sorts sections before terms, and numbers by their value, so that 2.9 comes before 2.10.
pub fn Id.sort_key(self) -> (Int, List<Text>, Text) {
  var parts = List<Text>()
  for run in @name.bytes.chunks_by(byte => byte.is_digit()) {
    text = run.utf8_lossy()
    parts.push(if run[0].is_digit() { text.pad_start(max_name_bytes, '0') } else { text })
  }

  (Int(@kind), parts, @name)
}
