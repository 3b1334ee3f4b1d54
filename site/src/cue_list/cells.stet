// Divides a spreadsheet's text into rows and cells.
import csv
import unicode

pub data Grid { separator: csv.Separator = ',', rows: List<Row> = [] }

// `number` is the one that a spreadsheet would show beside the row.
pub data Row { number: Int, content: Content }

pub type Content = cells(List<Cell>) | refused(reason: Text)

// `written` is the cell as the list has it, and `text` is that tidied.
pub data Cell { written: Text, text: Text }

// Leaves out blank rows.
pub fn divide(text: Str) -> Grid {
  lines = text.replace("\r\n", "\n").replace("\r", "\n").lines().map(line => Text(line))
  var at = lines.find_where(line => not unicode.trim(line).is_empty()) else return Grid {}
  separator = separator_in(lines[at..])
  var rows = List<Row>(), number = at + 1
  while at < lines.size {
    (found, line_count) = first_row(lines[at..], separator)
    content = content_of(found)
    is_blank = content is :cells(cells) and cells.all(cell => cell.text.is_empty())
    if not is_blank { rows.push(Row { number, content }) }
    number += 1
    at += line_count
  }

  Grid { separator, rows }
}

fn content_of(found: List<Text>?) -> Content {
  cells = found
    else return :refused("The quoting is broken. A cell that begins with \" has to end with one.")
  :cells(cells.map(written => Cell { written, text: tidy(written) }))
}

// If the first heading has a line break, the row's first tab is on a later line.
fn separator_in(lines: [Text]) -> csv.Separator {
  if lines[0].has('\t') { return '\t' }
  if first_row(lines, '\t').0 is some(cells) and cells.size > 1 { '\t' } else { ',' }
}

// A spreadsheet takes a quotation mark in the middle of a cell as it stands, and copies it so too.
const leniency = csv.Leniency { quotes: :allow_bare, trim_around_quotes: true }

// Also returns how many lines the row takes. A broken row has no cells and takes one, so that a
// quote that's left open can't hide the mistakes below it.
fn first_row(lines: [Text], separator: csv.Separator) -> (List<Text>?, Int) {
  var reader = csv.line_reader_with(csv.Options { separator, leniency, max_row_bytes: 1 << 56 })
  for index, line in lines {
    match reader.add_line(line) {
      :row => return (some(copy reader.row), index + 1)
      :need_input => if not reader.is_mid_row() { return (some([]), 1) }
      :invalid(_) => break
    }
  }

  (none, 1)
}

// Drops the spaces around a cell. A line break becomes a space, as no form's field could hold it.
pub fn tidy(written: Str) -> Text { unicode.trim(written).replace("\n", " ") }
