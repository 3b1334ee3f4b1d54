import test_tabs { BrowserTab, open_tab }
import ../readings { import_errors, import_warnings, problem, total_frames }
import ../rules/examples { episode_with }
import ../steps { draft_import }
import ./cells { divide }
import ./listing { read_listing }
import ./lists { credits_to, outline }
import ./preview { Choices, preview_of }

fn read(text: Str) -> List<Text> { outline(refuse_hidden_cues(divide(text))) }

fn hides(row: Int, time: Str) -> Text {
  "{row} is refused. The quotation mark (\") in column 2 begins a cell that runs over several lines, and may hide a cue at {time}. Delete that mark and the one that closes it. If it's a real note, put a word beside the time."
}

test "a time that stands alone in a cell of several lines is pointed out, in any notation" {
  time = each("01:00:35:00", "1.0.35.0", "01003500", "01:00:35;00", "01:00:35.5", "01:00:35:99")
  cell = each("\nTuba, {time} ,", "soft\n{time}\nloud", "soft\n{time}", "{time},\n")
  expect read("a,b\nc,\"{cell}\"")[1] == hides(2, time)
}

test "each line of such a cell counts as a row" {
  expect read("a,b\n01003100,\"\n01003200,\"\n01003300,\"\n01003400,\"\nc")
    == ["1: a|b", hides(2, "01003200"), hides(4, "01003400"), "6: c"]
}

test "any other cell with a line break or a time is read" {
  cell = each(
    "soft\nhit at 01:00:31:12",
    "hits\n01:00:31:12, 01:00:32:12",
    "catalog\n98765432",
    "01:00:31:12\t01:00:32:12",
    "01:00:31:12\n",
  )
  expect read("a\tb\nc\t\"{cell}\"\nd")[1..] == ["2: c|{cell.trim().replace("\n", " ")}", "3: d"]
}

fn stray_times_in(row: Int) -> Text {
  "Row {row} has times outside Start and End, which won't be imported. If they're a cue's, look for a stray quotation mark (\") or cells that have slipped."
}

test "a line with two times is pointed out if neither is read, and stops nothing" {
  (row, is_stray) = each(
    ("A,00000100,00000200,\"\n\",00000300,00000400", true),
    (",,,B,00000300,00000400", true),
    (",,,Total,00000300", false),
    ("A,00000100,00000200,soft,00000300,00000400", false),
    ("A,00000100,00000200,\"soft\nloud\",00000300", false),
    ("A,00000100,00000200,\"hits\nat 00000110 and 00000120\"", false),
    (",,,\"Look out\nB,00000300 or so\",00000400", true),
    ("\"A\nB\",00000100,00000200", false),
  )
  listing = read_listing("Composition,Start,End,Notes\n{row}", :fps_24)
  expect listing.faults == []
  expect listing.warnings.filter(warning => warning.starts_with("Row "))
    == if is_stray { [stray_times_in(2)] } else { [] }
}

// The rows of a list with three cues, whose times are all different. Row 3 only names a reel.
fn grid_of(headings: [Str]) -> List<List<Text>> {
  List.filled_by(5, row => headings.map(heading => match (row, heading) {
    (0, _) => Text(heading)
    (2, "Reel") => "Reel 2"
    (2, _) => ""
    (_, "Composition") => "Waltz"
    (_, "Start") => "00:01:0{row}:00"
    (_, "End") => "00010{row}12"
    else => "soft"
  }))
}

// Whether the preview shows each of the grid's cues, or else says that something's wrong in a row.
fn accounts_for_every_cue(lines: [Text]) -> Bool {
  choices = Choices { shared_credits: credits_to("Shared") }
  shown = preview_of(read_listing(lines.join("\n"), :fps_24), episode_with([]), choices)
  (shown.errors + shown.warnings).any(words => words.starts_with("Row "))
    or shown.cues.map(cue => cue.span.start).sorted() == [1464, 1512, 1536]
}

const layouts: [[Str]] = [
  ["Reel", "Composition", "Start", "End", "Notes"],
  ["Composition", "Start", "End", "Notes", "Reel"],
  ["Start", "Reel", "End", "Composition", "Notes"],
  ["Notes", "Reel", "Composition", "End", "Start"],
]

test "no row with a cue's times vanishes without a word, wherever two quotation marks stray" {
  set_time_limit(120s)
  (grid, divider) = (grid_of(each(layouts)), each(",", "\t"))
  (opening, closing) = each((`"`, `"`), (`"Look out`, `the 12"`))
  for last in 0..25 {
    for first in 0..last {
      var marked = copy grid
      for (at, mark) in [(first, opening), (last, closing)] {
        is_time = grid[0][at % 5] is "Start" | "End"
        was = if is_time { grid[at / 5][at % 5] } else { "" }
        marked[at / 5][at % 5] = if at == first { "{mark}{was}" } else { "{was}{mark}" }
      }

      lines = marked.map(cells => cells.join(divider))
      expect accounts_for_every_cue(lines)
    }
  }
}

test "nor does a row whose cells have slipped, or are divided in the other way" {
  (grid, (divider, other)) = (grid_of(each(layouts)), each((",", "\t"), ("\t", ",")))
  var lines = grid.map(cells => cells.join(divider))
  lines[3] = divider.repeat(each(0..=5)) + grid[3].join(each(divider, other))
  expect accounts_for_every_cue(lines)
}

// Pastes a list of three cues that have these notes.
fn draft_noted(tab: BrowserTab, notes: [Str], divider: Str = ",") {
  list = [
    "Composition,Start,End,Notes",
    "Jam Today!,01:00:31:00,01:00:32:00,{notes[0]}",
    "Jam Today!,01:00:33:00,01:00:34:00,{notes[1]}",
    "Lament for Tuba,01:00:35:00,01:00:40:00,{notes[2]}",
  ]
  tab.click("Import a cue list")
  tab.paste("Cue list", list.join("\n").replace(",", divider))
}

test "quotation marks that would hide a cue stop the import, at the row of the first"
    with test_tabs {
  set_time_limit(120s)
  (notes, row) = each((["reprise", `"`, `"`], 3), ([`"Look out`, "", `the 12"`], 2))
  tab = open_tab("/")
  draft_noted(tab, notes, divider: each(",", "\t"))
  expect import_errors(tab).size == 1
  expect import_errors(tab)[0].starts_with("Row {row}: The quotation mark (\") in column 4 ")
  tab.click("Import")
  expect problem(tab).starts_with("Nothing was imported.")
  expect tab.stored(:unsent, "episode") is none
}

test "without its ditto marks, the list adds every cue" with test_tabs {
  set_time_limit(120s)
  tab = open_tab("/")
  draft_noted(tab, ["reprise", "", ""])
  tab.click("Import")
  expect tab.is_visible("Imported 3 cues.")
  expect total_frames(tab, "Lament for Tuba") == "420"
    and total_frames(tab, "Jam Today!") == "1,734"
}

test "a real note of two lines is imported, even if it mentions a time" with test_tabs {
  set_time_limit(120s)
  tab = open_tab("/")
  draft_import(
    tab,
    [
      "Jam Today!,01:00:31:00,01:00:32:00,\"Soft, then loud\nhit at 01:00:31:12\"",
      "Lament for Tuba,01:00:35:00,01:00:40:00,",
    ],
    "Composition,Start,End,Notes",
  )
  expect import_errors(tab) == []
  expect import_warnings(tab) == ["This column is ignored: “Notes”."]
  tab.click("Import")
  expect tab.is_visible("Imported 2 cues.")
}

test "times outside Start and End get the first warning, and don't stop the import" with test_tabs {
  set_time_limit(120s)
  tab = open_tab("/")
  draft_import(
    tab,
    [
      "Jam Today!,01:00:31:00,01:00:32:00,Composer,Kenji Sato,100,reprise",
      ",,,,,,Lament for Tuba 01:00:35:00 01:00:40:00",
    ],
    "Composition,Start,End,Role,Name,Share %,Notes",
  )
  expect import_errors(tab) == []
  expect import_warnings(tab) == [
    stray_times_in(3),
    "This column is ignored: “Notes”.",
    "The list gives “Jam Today!” other credits. It will keep those that it has.",
  ]
  tab.click("Import")
  expect tab.is_visible("Imported 1 cue.")
  expect total_frames(tab, "Jam Today!") == "1,710"
  expect total_frames(tab, "Lament for Tuba") == "300"
}
