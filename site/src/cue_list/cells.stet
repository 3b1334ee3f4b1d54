// Divides a spreadsheet's text into rows and cells.
import csv
import unicode

// `number` is the one that a spreadsheet would show beside the row.
pub data Row { number: Int, content: Content }

pub type Content = cells(List<Text>) | broken_quoting

// Leaves out blank rows, and the spaces around each cell. A line break in a cell becomes a space,
// since no form's field could hold it.
pub fn split_rows(text: Str) -> List<Row> {
  lines = text.replace("\r\n", "\n").replace("\r", "\n").lines().map(line => Text(line))
  var at = lines.find_where(line => not unicode.trim(line).is_empty()) else return []
  separator = separator_in(lines[at..])
  var rows = List<Row>(), number = at + 1
  while at < lines.size {
    (content, line_count) = first_row(lines[at..], separator)
    is_blank = content is :cells(cells) and cells.all(cell => cell.is_empty())
    if not is_blank { rows.push(Row { number, content }) }
    at += line_count
    number += 1
  }

  rows
}

// If the first heading has a line break, the row's first tab is on a later line.
fn separator_in(lines: [Text]) -> csv.Separator {
  if lines[0].has('\t') { return '\t' }
  if first_row(lines, '\t').0 is :cells(cells) and cells.size > 1 { '\t' } else { ',' }
}

// A spreadsheet takes a quotation mark in the middle of a cell as it stands, and copies it so too.
const leniency = csv.Leniency { quotes: :allow_bare, trim_around_quotes: true }

// Also returns how many lines the row takes. A broken row takes one, so that a quote that's left
// open can't hide the mistakes below it.
fn first_row(lines: [Text], separator: csv.Separator) -> (Content, Int) {
  var reader = csv.line_reader_with(csv.Options { separator, leniency, max_row_bytes: 1 << 56 })
  for index, line in lines {
    match reader.add_line(line) {
      :row => return (:cells(reader.row.map(cell => tidy(cell))), index + 1)
      :need_input => if not reader.is_mid_row() { return (:cells([]), 1) }
      :invalid(_) => break
    }
  }

  (:broken_quoting, 1)
}

fn tidy(cell: Str) -> Text { unicode.trim(cell).replace("\n", " ") }
