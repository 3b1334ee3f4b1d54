// Finds the cues that a list would lose without a word. Their times give them away, in two places:
// - Two stray quotation marks, such as dittos, make one cell of all the rows between them. That's
//   an error, so only a time that stands alone counts. A real note seldom has one.
// - A cue's times may be outside the columns where times are read. A sound list can look the same,
//   so that's only a warning, and any two times will do.
import csv
import ../rules/timecode { looks_like_time }
import ./cells { Cell, Grid, Row, tidy }

// Returns the grid's rows, with each that may hide a cue refused. Every line of such a row was
// meant as a row of its own, so the later rows are numbered on from its last.
pub fn refuse_hidden_cues(take grid: Grid) -> List<Row> {
  var hidden_rows = 0
  for edit row in grid.rows {
    row.number += hidden_rows
    :cells(cells) = row.content else continue
    error = hidden_cue_error(cells, grid.separator) else continue
    hidden_rows += cells.sum(cell => cell.written.bytes.count(byte => byte == '\n'))
    row.content = :refused(error)
  }

  take grid.rows
}

fn hidden_cue_error(cells: [Cell], separator: csv.Separator) -> Text? {
  for position, cell in cells {
    time = hidden_time(cell, separator) else continue
    return "The quotation mark (\") in column {position + 1} begins a cell that runs over several lines, and may hide a cue at {time}. Delete that mark and the one that closes it. If it's a real note, put a word beside the time."
  }

  none
}

// Returns the first time that stands alone between separators or line breaks.
fn hidden_time(cell: Cell, separator: csv.Separator) -> Text? {
  // A cell of one line can't hold a row, and nor can one that has nothing but a time.
  if not has_line_break(cell) or looks_like_time(cell.text) { return none }
  cell.written.lines()
    .flat_map(line => line.split(separator).list().map(part => tidy(part)))
    .first_where(part => looks_like_time(part))
}

fn has_line_break(cell: Cell) -> Bool { cell.written.has('\n') }

// Warns of each row that has a line with two times, and nothing under Start or End. That's how a
// cue looks if its cells have slipped, or a quotation mark has joined it to the row above.
pub fn stray_time_warnings(rows: [Row], time_positions: [Int]) -> List<Text> {
  rows.filter_map(row => {
    :cells(cells) = row.content else return none
    if not lines_of(cells, time_positions).any(line => line.has_stray_times()) { return none }
    "Row {row.number} has times outside Start and End, which won't be imported. If they're a cue's, look for a stray quotation mark (\") or cells that have slipped."
  })
}

// One line of a row. `texts` are the cells that lie wholly on it, and `is_read` says that one of
// those has something under Start or End. `carried_over` is the longer cell that ends on it.
data Line { carried_over: Text = "", texts: List<Text> = [], is_read: Bool = false }

fn lines_of(cells: [Cell], time_positions: [Int]) -> List<Line> {
  var lines = List<Line>(), line = Line {}
  for position, cell in cells {
    if has_line_break(cell) {
      lines.push(replace(edit line, Line { carried_over: cell.text }))
    } else {
      line.texts.push(cell.text)
      if time_positions.has(position) and not cell.text.is_empty() { line.is_read = true }
    }
  }

  lines.push(line)
  lines
}

fn Line.has_stray_times(self) -> Bool {
  if @is_read { return false }
  times = @texts.sum(text => count_times(text))

  // One of the two may be in the cell that's carried over, but a note may well have both.
  times >= 2 or (times == 1 and count_times(@carried_over) > 0)
}

// A damaged row may be all in one cell, so this counts a time whatever is beside it.
fn count_times(text: Str) -> Size {
  var spaced = ""
  for char in text.chars {
    spaced.push_char(if char is '0'..='9' | ':' | ';' | '.' { char } else { ' ' })
  }

  spaced.words().list().count(word => looks_like_time(word))
}
