// What the page tests have in common.
import test_tabs { BrowserTab, css, role }

// Returns the texts down one column of a table, counting from 1.
pub fn cells(tab: BrowserTab, table_id: Str, number: Int) -> List<Text> {
  tab.texts(css("#{table_id} tbody tr[aria-rowindex] > :nth-child({number})"))
}

// The picture's length, the music's length and the frame rate.
pub fn figures(tab: BrowserTab) -> List<Text> { tab.texts(css(".figures dd")) }

pub fn problem(tab: BrowserTab) -> Text { tab.texts(css("form [role=alert]")).join("") }

pub fn add_cue(tab: BrowserTab, title: Str, start: Str, end: Str) {
  tab.click("Add cue")
  tab.type("Composition", title)
  tab.type("Start", start)
  tab.type("End", end)
  tab.click("Save cue")
}

pub fn show(tab: BrowserTab, section: Str) { tab.click(role(:tab, section)) }

// These two fill in the form, and leave it open.
pub fn draft_trim(tab: BrowserTab, start: Str, end: Str) {
  tab.click("Record a recut")
  tab.type("Start", start)
  tab.type("End", end)
}

pub fn draft_insert(tab: BrowserTab, start: Str, length: Str) {
  tab.click("Record a recut")
  tab.click("Inserted scene")
  tab.type("Start", start)
  tab.type("Length", length)
}

pub fn choose(tab: BrowserTab, menu_item: Str) {
  tab.click("Episode")
  tab.click(menu_item)
}

pub fn begin_episode(tab: BrowserTab, title: Str) {
  choose(tab, "New episode…")
  tab.type("Episode title", title)
  tab.type("End of picture", "01:11:00:00")
  tab.click("Begin episode")
}
