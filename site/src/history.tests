import test_tabs { becomes_true, open_tab }
import ./readings { cells, cue_count, figures }
import ./steps { draft_trim }

with test_tabs

test "Undo takes back a recut with its shifts and queries, and Redo makes it again" {
  tab = open_tab("/")
  expect tab.is_disabled("Undo") and tab.is_disabled("Redo")
  (ends, statuses) = (cells(tab, "cues", "End"), cells(tab, "cues", "Status"))
  draft_trim(tab, "01:00:10:00", "01:02:00:00")
  tab.click("Record recut")
  tab.click("Undo")
  expect cells(tab, "cues", "End") == ends and cells(tab, "cues", "Status") == statuses
  tab.click("Redo")
  tab.reload()
  expect figures(tab)[0] == "00:04:58:00"
}

test "the keys undo and redo, but not behind an open form" {
  tab = open_tab("/")
  tab.click("Remove cue 1")
  tab.click("Edit cue 1")
  tab.press_in("Cancel", "ctrl+z")
  tab.click("Cancel")
  expect cue_count(tab) == 7
  tab.press("ctrl+z")
  expect cue_count(tab) == 8
  tab.press("ctrl+shift+z")
  expect cue_count(tab) == 7
}

test "saving a form unchanged leaves nothing to undo" {
  tab = open_tab("/")
  tab.click("Edit cue 1")
  tab.click("Save cue")
  expect tab.is_disabled("Undo")
}

test "Undo can't erase another tab's work" {
  first = open_tab("/")
  second = open_tab("/")
  first.click("Remove cue 8")
  second.click("Remove cue 1")
  expect becomes_true(2s, () => cue_count(first) == 6)
  expect first.is_disabled("Undo")
  second.click("Undo")
  expect cue_count(second) == 7
}
