import test_tabs { css, open_tab }
import ../readings { cells, cue_count, figures }
import ../steps { draft_insert, draft_trim }

with test_tabs

test "the sheet is ready once every query has been answered" {
  tab = open_tab("/")
  expect tab.texts(css(".query .cause"))[0]
    == "Trim of 288 frames: “Network note: lose the teacart crash”"
  expect tab.texts(css(".query dd")) == [
    "01:03:20:00 to 01:04:32:00 1,728 frames",
    "01:03:20:00 to 01:04:24:00 192 frames shorter",
    "01:04:30:00 to 01:04:48:12 444 frames",
    "01:04:24:00 to 01:04:36:12 144 frames shorter",
  ]

  tab.double_click("Confirm new times, cue 4")
  expect tab.is_visible("Hold it! 1 cue to confirm.")
  tab.click("Keep old length, cue 5")
  expect tab.is_visible("Ready to deliver!") and tab.count(css(".query")) == 0
  expect cells(tab, "cues", "End")[3..5] == ["01:04:24:00", "01:04:42:12"]
}

test "a cue that's split around a new scene is paid for the same time as before" {
  tab = open_tab("/")
  draft_insert(tab, "01:00:10:00", "00:00:05:00")
  tab.click("Record recut")
  expect figures(tab)[1] == "00:05:50:00"
  tab.click("Split around scene, cue 1")
  expect cells(tab, "cues", "Start")[..2] == ["01:00:00:00", "01:00:15:00"]
  expect cells(tab, "cues", "End")[..2] == ["01:00:10:00", "01:00:35:00"]
  expect figures(tab)[1] == "00:05:45:00"
}

test "a cue that was trimmed away can't be confirmed as it is" {
  tab = open_tab("/")
  draft_trim(tab, "01:00:40:00", "01:01:40:00")
  tab.click("Record recut")
  expect tab.texts(css(".query:first-child button")) == ["Enter other times", "Take off the sheet"]
  tab.click("Enter other times, cue 2")
  tab.click("Save and confirm")
  expect tab.is_visible("The end has to come after the start.")
  tab.click("Cancel")
  tab.click("Take off the sheet, cue 2")
  expect cue_count(tab) == 7
}

test "a confirmed cue is queried again by the next recut, even after a reload" {
  tab = open_tab("/")
  tab.click("Confirm new times, cue 4")
  draft_insert(tab, "01:04:00:00", "1f")
  tab.click("Record recut")
  tab.reload()
  expect tab.texts(css(".query dd"))[..2]
    == ["01:03:20:00 to 01:04:24:00 1,536 frames", "01:03:20:00 to 01:04:24:01 1 frame longer"]
}
