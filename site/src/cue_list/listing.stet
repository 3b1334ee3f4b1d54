// Reads each row of a cue list as the forms would read its fields, and notes every mistake.
import csv
import ../credit_entry { read_name, read_share_of }
import ../entry { Problem, explain_flaw, read_span, read_time }
import ../rules/composition { Credit, Role, Share, Side }
import ../rules/cue { Usage }
import ../rules/names { looks_blank }
import ../rules/span { Span }
import ../rules/timecode { Rate, looks_like_time }
import ../spreadsheet { total_heading }
import ./cells { Row, split_rows }

table Column  | heading: Str  | is_needed: Bool {
  composition | "Composition" | true
  start       | "Start"       | true
  end         | "End"         | true
  usage       | "Use"         | false
  role        | "Role"        | false
  person      | "Name"        | false
  society     | "Society"     | false
  share       | "Share %"     | false
  frame_rate  | "Frame rate"  | false
  status      | "Status"      | false
}

pub data Fault { row: Int, reason: Text }

// An unreadable credit has no side if its role is unreadable too.
pub type RowCredit = blank | given(Credit) | unreadable(side: Side?)

// What could be read of one row. Each part that's none has a fault to explain it.
pub data Entry { row: Int, title: Text?, usage: Usage?, span: Span?, credit: RowCredit }

// `ignored` names each column that isn't read, as the preview does. `stray_rows` has the number of
// each row that may hold a cue in those columns.
pub data Listing {
  entries: List<Entry> = [],
  faults: List<Fault> = [],
  ignored: List<Text> = [],
  stray_rows: List<Int> = [],
}

// Has only the columns that the list has.
type Cells = Map<Column, Text>

pub fn read_listing(text: Str, rate: Rate) -> Listing {
  rows = split_rows(text)
  var listing = Listing {}
  header = rows.first() else return listing
  headings = listing.cells_of(header)
  positions = if headings is some(found) {
    listing.find_columns(header.number, found)
  } else {
    Map()
  }

  if headings is some(found) { listing.ignored = ignored_columns(found, rows[1..]) }
  if positions.get(:start) is some(start) and positions.get(:end) is some(end) {
    listing.stray_rows =
      rows.filter(row => has_stray_times(row, [start, end])).map(row => row.number)
  }

  // Anywhere else, the apostrophe of a title such as "'80s Montage" belongs to it.
  is_own_csv = headings is some(found) and found.any(heading => matches(heading, total_heading))
  for row in rows[1..] {
    texts = listing.cells_of(row) else continue
    var cells = Cells()
    for column, position in positions {
      cell = texts.get(position) else ""  // A row may leave off its last cells.
      cells[column] = if is_own_csv { csv.unescape_formula(cell) } else { cell }
    }

    if cells.any((_, cell) => not cell.is_empty()) { listing.read_row(row.number, cells, rate) }
  }

  listing
}

fn matches(typed: Str, name: Str) -> Bool { typed.equals_no_case_ascii(name) }

fn Listing.note(edit self, row: Int, reason: Str) { @faults.push(Fault { row, reason }) }

fn Listing.attempt<T: Owned>(edit self, row: Int, read: fn() -> T fails Problem) -> T? {
  value = read() catch problem {
    @note(row, problem.message)
    return none
  }

  value
}

fn Listing.cells_of(edit self, row: Row) -> List<Text>? {
  reason = match row.content {
    :cells(texts) => return texts
    :broken_quoting => "The quoting is broken. A cell that begins with \" has to end with one."
    :hidden_time(position, time) => "The quotation mark (\") in column {position + 1} begins a cell that runs over several lines, and may hide a cue at {time}. Delete that mark and the one that closes it. If it's a real note, put a word beside the time."
  }

  @note(row.number, reason)
  none
}

fn Listing.find_columns(edit self, row: Int, headings: [Text]) -> Map<Column, Int> {
  var positions = Map<Column, Int>()
  for column in Column.all {
    if headings.find_where(heading => matches(heading, column.heading)) is some(position) {
      positions[column] = position
      if headings[position + 1..].any(heading => matches(heading, column.heading)) {
        @note(row, "More than one column is called {column.heading}. Rename those to ignore.")
      }
    } else if column.is_needed {
      @note(row, "There's no column called {column.heading}.")
    }
  }

  positions
}

// A column with no heading goes by its number, and is only worth naming if it has some text.
fn ignored_columns(headings: [Text], rows: [Row]) -> List<Text> {
  var filled = Set<Int>()
  for row in rows {
    :cells(texts) = row.content else continue
    for position, text in texts {
      if not text.is_empty() { filled.add(position) }
    }
  }

  named = headings
    .filter(
      heading => not looks_blank(heading) and not Column.all.any(it => matches(heading, it.heading))
    )
    .map(heading => "“{heading}”")
  unnamed = filled.keys()
    .sorted()
    .filter(position => looks_blank(headings.get(position) else ""))
    .map(position => "column {position + 1} (no heading)")
  named + unnamed
}

// Whether one of the row's lines has two times, and nothing in the columns where times are read.
// That's how a cue looks if its cells have slipped, or a quotation mark has joined it to the row
// above.
fn has_stray_times(row: Row, time_columns: [Int]) -> Bool {
  :cells(texts) = row.content else return false
  var from = 0
  for to in row.line_breaks + [texts.size] {
    is_read = time_columns.any(at => from <= at < to and not texts[at].is_empty())
    times = if is_read { 0 } else { texts[from..to].sum(text => count_times(text)) }

    // One of the two may be in the cell that ends on this line, but a note may well have both.
    if times >= 2 or (times == 1 and from > 0 and count_times(texts[from - 1]) > 0) { return true }
    from = to + 1
  }

  false
}

// A damaged row may be all in one cell, so this counts a time whatever is beside it.
fn count_times(text: Str) -> Size {
  var spaced = ""
  for char in text.chars {
    spaced.push_char(if char is '0'..='9' | ':' | ';' | '.' { char } else { ' ' })
  }

  spaced.words().list().count(word => looks_like_time(word))
}

fn cell(cells: Cells, column: Column) -> Str { cells.get(column) else "" }

fn Listing.read_row(edit self, row: Int, cells: Cells, rate: Rate) {
  title = if cells.get(:composition) is some(typed) {
    @attempt(row, () => read_title(typed))
  } else {
    none
  }

  usage = @attempt(row, () => read_usage(cell(cells, :usage)))
  span = @read_times(row, cells, rate)
  credit = @read_credit(row, cells)
  @entries.push(Entry { row, title, usage, span, credit })

  listed_rate = cell(cells, :frame_rate)
  if not listed_rate.is_empty() and listed_rate != rate.label {
    @note(row, "The frame rate is “{listed_rate}”, and this episode's is “{rate.label}”.")
  }

  if cell(cells, :status).lower_ascii().starts_with("queried") {
    @note(row, "This cue is queried, so nobody has confirmed its times.")
  }
}

fn read_title(typed: Str) -> Text {
  if looks_blank(typed) { fail explain_flaw(:untitled) }
  typed
}

fn read_usage(typed: Str) -> Usage {
  if typed.is_empty() { return :background_instrumental }
  found = Usage.all.first_where(usage => matches(typed, usage.code) or matches(typed, usage.label))
  found else fail Problem {
    message: "“{typed}” isn't a use. Give the name or code of one: {Usage.all.map(usage => usage.code).join(", ")}.",
  }
}

fn Listing.read_times(edit self, row: Int, cells: Cells, rate: Rate) -> Span? {
  var readable = 0
  for column in [Column.start, :end] {
    typed = cells.get(column) else continue
    if @attempt(row, () => read_time(rate, column.heading, typed)) is not none { readable += 1 }
  }

  if readable < 2 { return none }
  @attempt(row, () => read_span(rate, cell(cells, :start), cell(cells, :end)))
}

// As in the form, a role alone isn't a credit.
fn Listing.read_credit(edit self, row: Int, cells: Cells) -> RowCredit {
  is_blank = [Column.person, :society, :share].all(column => cell(cells, column).is_empty())
  if is_blank and cell(cells, :role).is_empty() { return :blank }
  role = @attempt(row, () => read_role(cell(cells, :role)))
  if is_blank { return :blank }

  name = @attempt(row, () => read_name("the credit", cell(cells, :person)))
  share = @attempt(row, () => read_share_of(name else "the credit", cell(cells, :share)))
  credit_of(name, role, cell(cells, :society), share).map(credit => RowCredit.given(credit))
    else :unreadable(role?.side)
}

fn credit_of(name: Text?, role: Role?, society: Str, share: Share?) -> Credit? {
  Credit { name: try name, role: try role, society, share: try share }
}

fn read_role(typed: Str) -> Role {
  if Role.all.first_where(role => matches(typed, role.label)) is some(role) { return role }
  mistake = if typed.is_empty() { "The credit has no role." } else { "“{typed}” isn't a role." }
  fail Problem {
    message: "{mistake} Give one of these: {Role.all.map(role => role.label).join(", ")}.",
  }
}
