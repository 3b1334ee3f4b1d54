// Divides a spreadsheet's text into rows and cells.
import csv
import unicode
import ../rules/timecode { looks_like_time }

// `number` is the one that a spreadsheet would show beside the row. `line_breaks` has the position
// of each cell that runs over several lines.
pub data Row { number: Int, content: Content, line_breaks: List<Int> = [] }

// Two stray quotation marks, such as dittos, make one cell of all the rows between them. A time
// that stands alone in that cell gives it away.
pub type Content = cells(List<Text>) | broken_quoting | hidden_time(position: Int, time: Text)

// Leaves out blank rows, and the spaces around each cell. A line break in a cell becomes a space,
// since no form's field could hold it.
pub fn split_rows(text: Str) -> List<Row> {
  lines = text.replace("\r\n", "\n").replace("\r", "\n").lines().map(line => Text(line))
  var at = lines.find_where(line => not unicode.trim(line).is_empty()) else return []
  separator = separator_in(lines[at..])
  var rows = List<Row>(), number = at + 1
  while at < lines.size {
    (cells, line_count) = first_row(lines[at..], separator)
    row = row_of(number, cells, separator)
    is_blank = row.content is :cells(texts) and texts.all(cell => cell.is_empty())
    number += if row.content is :hidden_time(_, _) { line_count } else { 1 }
    at += line_count
    if not is_blank { rows.push(row) }
  }

  rows
}

fn row_of(number: Int, found: List<Text>?, separator: csv.Separator) -> Row {
  cells = found else return Row { number, content: :broken_quoting }
  var line_breaks = List<Int>()
  for position, cell in cells {
    if not cell.has('\n') { continue }
    line_breaks.push(position)

    // A cell that has nothing else can't hold a row.
    if looks_like_time(tidy(cell)) { continue }
    if times_in(cell, separator).first() is some(time) {
      return Row { number, content: :hidden_time(position, time) }
    }
  }

  Row { number, content: :cells(cells.map(cell => tidy(cell))), line_breaks }
}

// Returns the times that stand alone between separators or line breaks.
fn times_in(cell: Str, separator: csv.Separator) -> List<Text> {
  cell.lines()
    .flat_map(line => line.split(separator).list().map(part => tidy(part)))
    .filter(part => looks_like_time(part))
}

// If the first heading has a line break, the row's first tab is on a later line.
fn separator_in(lines: [Text]) -> csv.Separator {
  if lines[0].has('\t') { return '\t' }
  if first_row(lines, '\t').0 is some(cells) and cells.size > 1 { '\t' } else { ',' }
}

// A spreadsheet takes a quotation mark in the middle of a cell as it stands, and copies it so too.
const leniency = csv.Leniency { quotes: :allow_bare, trim_around_quotes: true }

// Also returns how many lines the row takes. A broken row has no cells and takes one, so that a
// quote that's left open can't hide the mistakes below it.
fn first_row(lines: [Text], separator: csv.Separator) -> (List<Text>?, Int) {
  var reader = csv.line_reader_with(csv.Options { separator, leniency, max_row_bytes: 1 << 56 })
  for index, line in lines {
    match reader.add_line(line) {
      :row => return (some(copy reader.row), index + 1)
      :need_input => if not reader.is_mid_row() { return (some([]), 1) }
      :invalid(_) => break
    }
  }

  (none, 1)
}

fn tidy(cell: Str) -> Text { unicode.trim(cell).replace("\n", " ") }
