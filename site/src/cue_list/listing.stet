// Reads each row of a cue list as the forms would read its fields, and notes every mistake.
import ../credit_entry { read_name, read_share_of }
import ../entry { Problem, explain_flaw, read_span, read_time }
import ../rules/composition { Credit, Role, Share, Side }
import ../rules/cue { Usage }
import ../rules/names { looks_blank }
import ../rules/span { Span }
import ../rules/timecode { Rate }
import ./cells { Row, divide }
import ./columns { Column, Header, matches }
import ./lost_rows { refuse_hidden_cues, stray_time_warnings }

pub data Fault { row: Int, reason: Text }

// An unreadable credit has no side if its role is unreadable too.
pub type RowCredit = blank | given(Credit) | unreadable(side: Side?)

// What could be read of one row. Each part that's none has a fault to explain it.
pub data ListedRow { number: Int, title: Text?, usage: Usage?, span: Span?, credit: RowCredit }

// A fault stops the import, and a warning doesn't.
pub data Listing { rows: List<ListedRow> = [], faults: List<Fault> = [], warnings: List<Text> = [] }

pub fn read_listing(text: Str, rate: Rate) -> Listing {
  rows = refuse_hidden_cues(divide(text))
  var listing = Listing { faults: rows.filter_map(refusal_of) }

  // Without its headings, there's no telling what a row's cells mean.
  first = rows.first() else return listing
  :cells(headings) = first.content else return listing

  header = Header(headings)
  for mistake in header.mistakes() { listing.note(first.number, mistake) }
  listing.warnings = warnings_of(header, rows)
  for row in rows[1..] {
    :cells(cells) = row.content else continue
    listing.read_row(row.number, header.texts_in(cells), rate)
  }

  listing
}

fn refusal_of(row: Row) -> Fault? {
  if row.content is :refused(reason) { Fault { row: row.number, reason } } else { none }
}

// The headings' own row can have a cue joined to it too.
fn warnings_of(header: Header, rows: [Row]) -> List<Text> {
  var warnings = header.time_positions().map(it => stray_time_warnings(rows, it)) else []
  if header.ignored_warning(rows[1..]) is some(ignored) { warnings.push(ignored) }
  warnings
}

fn Listing.note(edit self, row: Int, reason: Str) { @faults.push(Fault { row, reason }) }

fn Listing.attempt<T: Owned>(edit self, row: Int, read: fn() -> T fails Problem) -> T? {
  value = read() catch problem {
    @note(row, problem.message)
    return none
  }

  value
}

// Has only the columns that the list has.
type Cells = Map<Column, Text>

fn cell(cells: Cells, column: Column) -> Str { cells.get(column) else "" }

fn Listing.read_row(edit self, row: Int, cells: Cells, rate: Rate) {
  if cells.all((_, text) => text.is_empty()) { return }
  title = if cells.get(:composition) is some(typed) {
    @attempt(row, () => read_title(typed))
  } else {
    none
  }

  usage = @attempt(row, () => read_usage(cell(cells, :usage)))
  span = @read_times(row, cells, rate)
  credit = @read_credit(row, cells)
  @rows.push(ListedRow { number: row, title, usage, span, credit })

  listed_rate = cell(cells, :frame_rate)
  if not listed_rate.is_empty() and listed_rate != rate.label {
    @note(row, "The frame rate is “{listed_rate}”, and this episode's is “{rate.label}”.")
  }

  if cell(cells, :status).lower_ascii().starts_with("queried") {
    @note(row, "This cue is queried, so nobody has confirmed its times.")
  }
}

fn read_title(typed: Str) -> Text {
  if looks_blank(typed) { fail explain_flaw(:untitled) }
  typed
}

fn read_usage(typed: Str) -> Usage {
  if typed.is_empty() { return :background_instrumental }
  found = Usage.all.first_where(usage => matches(typed, usage.code) or matches(typed, usage.label))
  found else fail Problem {
    message: "“{typed}” isn't a use. Give the name or code of one: {Usage.all.map(usage => usage.code).join(", ")}.",
  }
}

fn Listing.read_times(edit self, row: Int, cells: Cells, rate: Rate) -> Span? {
  var readable = 0
  for column in [Column.start, :end] {
    typed = cells.get(column) else continue
    if @attempt(row, () => read_time(rate, column.heading, typed)) is not none { readable += 1 }
  }

  if readable < 2 { return none }
  @attempt(row, () => read_span(rate, cell(cells, :start), cell(cells, :end)))
}

// As in the form, a role alone isn't a credit.
fn Listing.read_credit(edit self, row: Int, cells: Cells) -> RowCredit {
  is_blank = [Column.person, :society, :share].all(column => cell(cells, column).is_empty())
  if is_blank and cell(cells, :role).is_empty() { return :blank }
  role = @attempt(row, () => read_role(cell(cells, :role)))
  if is_blank { return :blank }

  name = @attempt(row, () => read_name("the credit", cell(cells, :person)))
  share = @attempt(row, () => read_share_of(name else "the credit", cell(cells, :share)))
  credit_of(name, role, cell(cells, :society), share).map(credit => RowCredit.given(credit))
    else :unreadable(role?.side)
}

fn credit_of(name: Text?, role: Role?, society: Str, share: Share?) -> Credit? {
  Credit { name: try name, role: try role, society, share: try share }
}

fn read_role(typed: Str) -> Role {
  if Role.all.first_where(role => matches(typed, role.label)) is some(role) { return role }
  mistake = if typed.is_empty() { "The credit has no role." } else { "“{typed}” isn't a role." }
  fail Problem {
    message: "{mistake} Give one of these: {Role.all.map(role => role.label).join(", ")}.",
  }
}
