// Every way that titles and names are compared. The differences between them are rules, so choose
// by what you're comparing. Two texts match if they have the same key.
//
//   Key           Capitals  Autocorrect's marks  Width of gaps, and invisible characters
//   title_key     ignored   ignored              ignored
//   person_key    ignored   ignored              ignored
//   spelling_key  ignored   count                count
//   credit_key    count     ignored              count
//
// A search looks for part of a text, and so has no key. It goes through `search_text`.
import unicode
import ./composition { Credit }

pub fn looks_blank(name: Str) -> Bool { as_read(name).is_empty() }

// Titles that read the same are one composition, or its time would be divided between two totals.
pub fn title_key(title: Str) -> Text { as_read(spelling_key(title)) }

// Names that read the same are one person, who can't be given a late credit in a role twice.
pub fn person_key(name: Str) -> Text { as_read(spelling_key(name)) }

// An episode may have been saved with two titles that only look alike. This tells them apart, and
// is all that Episode's claim asks of its titles, so that such an episode still opens.
pub fn spelling_key(title: Str) -> Text { unicode.name_key(title) }

// Identical credits are refused in a form, and count once in an import. They have the very same
// name, role, society and share, so one person can still have two credits.
pub fn credit_key(credit: Credit) -> Credit {
  Credit {
    ..credit,
    name: with_plain_marks(credit.name),
    society: with_plain_marks(credit.society),
  }
}

// Stet's searches ignore capitals and accents, but tell … from three points. So what's typed and
// what's searched both go through this first.
pub fn search_text(text: Str) -> Text { with_plain_marks(text) }

// Leaves out what doesn't show, and writes every gap and mark in one way.
fn as_read(text: Str) -> Text {
  var visible = ""
  for char in text.chars {
    if not unicode.is_default_ignorable(char) { visible.push_char(char) }
  }

  unicode.words(with_plain_marks(visible)).join(" ")
}

// Undoes what autocorrect does to punctuation.
fn with_plain_marks(text: Str) -> Text {
  var plain = ""
  for char in text.chars {
    match char {
      '‘' | '’' | '‚' => plain.add("'")
      '“' | '”' | '„' => plain.add("\"")
      '–' | '—' => plain.add("-")
      '…' => plain.add("...")
      else => plain.push_char(char)
    }
  }

  plain
}
