// Compares titles and names as someone reading the sheet would.
import unicode

pub fn looks_blank(name: Str) -> Bool { as_read(name).is_empty() }

// Two titles that have the same key would be taken for one piece.
pub fn title_key(title: Str) -> Text { as_read(unicode.name_key(title)) }

// Leaves out what doesn't show, and writes every gap and quotation mark in one way.
fn as_read(text: Str) -> Text {
  var visible = ""
  for char in text.chars {
    if unicode.is_default_ignorable(char) { continue }
    visible.push_char(match char {
      '‘' | '’' => '\''
      '“' | '”' => '"'
      else => char
    })
  }

  unicode.words(visible).join(" ")
}
