// How the page tests read what a tab shows.
import test_tabs { BrowserTab, css }
import ./steps { show }

// Returns the texts down the column that has this heading.
pub fn cells(tab: BrowserTab, table_id: Str, heading: Str) -> List<Text> {
  rows = "#{table_id} tbody tr[aria-rowindex]"
  texts = tab.texts(css("{rows} > [data-label='{heading}']"))
  if texts.is_empty() and tab.count(css(rows)) > 0 { panic("the table has no such column") }
  texts
}

pub fn headings(tab: BrowserTab, table_id: Str) -> List<Text> {
  tab.texts(css("#{table_id} thead th"))
}

// Writes each row as it reads across the page, as in "2 | Waltz | BI".
pub fn table_rows(tab: BrowserTab, table_id: Str) -> List<Text> {
  columns = headings(tab, table_id).map(heading => cells(tab, table_id, heading))
  List.filled_by(columns[0].size, row => columns.map(column => column[row]).join(" | "))
}

pub fn cue_count(tab: BrowserTab) -> Size { cells(tab, "cues", "Cue").size }

// The picture's length, the music's length and the frame rate.
pub fn figures(tab: BrowserTab) -> List<Text> { tab.texts(css(".figures dd")) }

pub fn problem(tab: BrowserTab) -> Text { tab.texts(css("form [role=alert]")).join("") }

pub fn import_errors(tab: BrowserTab) -> List<Text> { tab.texts(css("#import-errors li")) }

pub fn import_warnings(tab: BrowserTab) -> List<Text> { tab.texts(css("#import-warnings li")) }

pub fn previewed_stamp(tab: BrowserTab) -> Text { tab.texts(css("#import-stamp")).join("") }

// Reads the sheet's stamp, and goes back to the list of cues.
pub fn read_stamp(tab: BrowserTab) -> Text {
  show(tab, "Cue sheet")
  words = tab.texts(css(".stamp")).join("")
  show(tab, "Cues")
  words
}

// Reads a composition's total from the sheet, and goes back to the list of cues.
pub fn total_frames(tab: BrowserTab, title: Str) -> Text {
  show(tab, "Cue sheet")
  row = tab.texts(css("#sheet-totals .piece")).find(title) else panic("there's no such total")
  frames = cells(tab, "sheet-totals", "Frames")[row]
  show(tab, "Cues")
  frames
}

// Counts the cues and the compositions, and goes back to the list of cues.
pub fn sizes(tab: BrowserTab) -> (Int, Int) {
  show(tab, "Compositions")
  compositions = cells(tab, "compositions", "Composition").size
  show(tab, "Cues")
  (cue_count(tab), compositions)
}

pub fn download_csv(tab: BrowserTab) -> Text {
  show(tab, "Cue sheet")
  tab.click("Download CSV")
  show(tab, "Cues")
  tab.downloads().last()?.text() else panic("nothing was downloaded")
}
