// Which of a cue list's columns are read, as its headings say.
import csv
import ../rules/names { looks_blank }
import ../spreadsheet { total_heading }
import ./cells { Cell, Row }

pub table Column | heading: Str  | is_needed: Bool {
  composition    | "Composition" | true
  start          | "Start"       | true
  end            | "End"         | true
  usage          | "Use"         | false
  role           | "Role"        | false
  person         | "Name"        | false
  society        | "Society"     | false
  share          | "Share %"     | false
  frame_rate     | "Frame rate"  | false
  status         | "Status"      | false
}

// `positions` has only the columns that the list has.
pub type Header { headings: List<Text>, positions: Map<Column, Int>, is_own_csv: Bool }

pub fn Header.new(cells: [Cell]) -> Header {
  headings = cells.map(cell => cell.text)
  var positions = Map<Column, Int>()
  for column in Column.all {
    positions[column] =
      headings.find_where(heading => matches(heading, column.heading)) else continue
  }

  Header {
    is_own_csv: headings.any(heading => matches(heading, total_heading)),
    headings,
    positions,
  }
}

// Headings, uses and roles may be in any capitals.
pub fn matches(typed: Str, name: Str) -> Bool { typed.equals_no_case_ascii(name) }

pub fn Header.mistakes(self) -> List<Text> {
  Column.all.filter_map(column => {
    match @headings.count(heading => matches(heading, column.heading)) {
      0 if column.is_needed => "There's no column called {column.heading}."
      0 | 1 => none
      else => "More than one column is called {column.heading}. Rename those to ignore."
    }
  })
}

pub fn Header.time_positions(self) -> List<Int>? {
  [try @positions.get(:start), try @positions.get(:end)]
}

// Returns what a row has in each column that's read.
pub fn Header.texts_in(self, cells: [Cell]) -> Map<Column, Text> {
  var texts = Map<Column, Text>()
  for column, position in @positions {
    text = cells.get(position)?.text else ""  // A row may leave off its last cells.

    // Anywhere else, the apostrophe of a title such as "'80s Montage" belongs to it.
    texts[column] = if @is_own_csv { csv.unescape_formula(text) } else { text }
  }

  texts
}

// Names the columns that aren't read, if there are any.
pub fn Header.ignored_warning(self, rows: [Row]) -> Text? {
  ignored = @unknown_headings() + @unheaded_columns(rows)
  if ignored.is_empty() { return none }
  subject = if ignored.size == 1 { "This column is" } else { "These columns are" }
  "{subject} ignored: {ignored.join(", ")}."
}

fn Header.unknown_headings(self) -> List<Text> {
  @headings
    .filter(
      heading => not looks_blank(heading) and not Column.all.any(it => matches(heading, it.heading))
    )
    .map(heading => "“{heading}”")
}

// A column with no heading goes by its number, and is only worth naming if it has some text.
fn Header.unheaded_columns(self, rows: [Row]) -> List<Text> {
  var filled = Set<Int>()
  for row in rows {
    :cells(cells) = row.content else continue
    for position, cell in cells {
      if not cell.text.is_empty() { filled.add(position) }
    }
  }

  filled.keys()
    .sorted()
    .filter(position => looks_blank(@headings.get(position) else ""))
    .map(position => "column {position + 1} (no heading)")
}
