// Compares titles and names as someone reading the sheet would.
import unicode

pub fn looks_blank(name: Str) -> Bool { as_read(name).is_empty() }

// Two titles that have the same key would be taken for one piece.
pub fn title_key(title: Str) -> Text { as_read(unicode.name_key(title)) }

// Leaves out what doesn't show, and writes every gap and mark in one way.
fn as_read(text: Str) -> Text {
  var visible = ""
  for char in text.chars {
    if not unicode.is_default_ignorable(char) { visible.push_char(char) }
  }

  unicode.words(with_plain_marks(visible)).join(" ")
}

// Undoes what autocorrect does to punctuation.
pub fn with_plain_marks(text: Str) -> Text {
  var plain = ""
  for char in text.chars {
    match char {
      '‘' | '’' | '‚' => plain.add("'")
      '“' | '”' | '„' => plain.add("\"")
      '–' | '—' => plain.add("-")
      '…' => plain.add("...")
      else => plain.push_char(char)
    }
  }

  plain
}
