import test_tabs { open_tab }
import ../readings { cells, figures }
import ../steps { add_cue }

with test_tabs

test "a search finds cues by title or by writer, and they keep their numbers" {
  tab = open_tab("/")
  tab.type("Search cues", "tiptoe")
  expect cells(tab, "cues", "Cue") == ["2", "6"]
  tab.type("Search cues", "okafor")
  expect cells(tab, "cues", "Cue") == ["1", "3", "8"]
}

test "sorting by status keeps doubled cues apart from confirmed ones" {
  tab = open_tab("/")
  add_cue(tab, "Runaway Teacart", "01:04:00:00", "01:04:10:00")
  tab.click("Status")
  expect cells(tab, "cues", "Cue") == ["1", "2", "3", "7", "8", "9", "5", "6", "4"]
}

test "removing a cue renumbers the rest" {
  tab = open_tab("/")
  tab.click("Remove cue 1")
  expect cells(tab, "cues", "Cue") == ["1", "2", "3", "4", "5", "6", "7"]
  expect figures(tab)[1] == "00:05:15:00"
}
