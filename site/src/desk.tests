import test_tabs { css, open_tab }
import ./readings { figures }
import ./steps { add_cue, choose, draft_trim, show }

with test_tabs

test "work on the rest of the episode leaves the queries as they were" {
  tab = open_tab("/")
  queries = tab.texts(css(".query dd"))
  expect queries.size == 4

  add_cue(tab, "Jam Today!", "01:04:00:00", "01:04:30:00")
  tab.click("Edit cue 2")
  tab.type("Use", "Logo")
  tab.click("Save cue")
  tab.click("Remove cue 1")
  draft_trim(tab, "01:06:13:00", "01:06:14:00")
  tab.click("Record recut")
  choose(tab, "Edit details…")
  tab.type("End of picture", "01:08:00:00")
  tab.click("Save details")
  show(tab, "Compositions")
  tab.click("Edit Runaway Teacart")
  tab.type("Title", "Teacart")
  tab.click("Save composition")
  show(tab, "Cue sheet")
  tab.click("Download CSV")
  choose(tab, "Save a copy")
  tab.reload()

  expect figures(tab)[..2] == ["00:08:00:00", "00:05:45:00"]
  expect tab.texts(css(".query .title")) == ["Teacart", "Lament for Tuba"]
  expect tab.texts(css(".query dd")) == queries
}
