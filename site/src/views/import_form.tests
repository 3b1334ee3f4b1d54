import json
import test_tabs { css, open_tab }
import ../readings { import_errors, problem }
import ../rules/examples { episode_with }
import ../steps { choose_list, draft_import, draft_insert, open_settled_sample, tuba_clips }

with test_tabs

test "every error is listed at once, and a sound row isn't imported without the rest" {
  set_time_limit(120s)
  tab = open_settled_sample()
  saved = tab.stored(:unsent, "episode")
  draft_import(tab, [
    "Jam Today!,BV,01:00:31:00,01:00:32:00",
    "Jam Today!,BV,01:00:33:24,01:00:35:00",
    "",
    "Jam Today!,XX,01:00:36:00,01:00:37:00",
    ",BV,01:00:38:00,01:00:39:00",
    "Jam Today!,BV,01:00:40:00,01:00:40:00",
    "Jam Today!,BV,01:06:47:00,01:06:48:01",
  ])
  expect import_errors(tab) == [
    "Row 3: Start: at 24 fps, frames go from 00 to 23.",
    "Row 5: “XX” isn't a use. Give the name or code of one: BI, BV, VI, VV, MT, ET, LG.",
    "Row 6: Give the composition a title.",
    "Row 7: The end has to come after the start.",
    "Row 8: That's outside the picture, which runs from 01:00:00:00 to 01:06:48:00.",
  ]
  tab.click("Import")
  expect problem(tab) == "Nothing was imported. There are 5 errors, listed above."
  expect tab.stored(:unsent, "episode") == saved
}

test "a file that isn't UTF-8 is refused, with advice to paste" {
  set_time_limit(120s)
  tab = open_tab("/")
  draft_import(tab, tuba_clips)
  pasted = tab.value("Cue list")
  latin_1: List<u8> = ['Z', 'o', 0xeb, ',']
  utf_16: List<u8> = ['E', 0, 'n', 0, 'd', 0]
  choose_list(tab, each(latin_1, utf_16, concat([[0xff, 0xfe], utf_16])))
  expect problem(tab).contains("UTF-8") and problem(tab).contains("paste")
  expect tab.value("Cue list") == pasted
  tab.type("Cue list", "Composition,Start,End")
  expect problem(tab) == ""
}

test "the form closes if another tab takes back the recut that the list is timed to" {
  set_time_limit(120s)
  tab = open_tab("/")
  draft_insert(tab, "01:00:35:00", "48f")
  tab.click("Record recut")
  draft_import(tab, tuba_clips)
  tab.type("Timed to", "The cut before recut 2 (Inserted scene, 01:00:35:00 to 01:00:37:00)")
  tab.store(:unsent, "episode", json.encode(episode_with([])))
  expect tab.count(css("dialog")) == 0
}

test "Undo's keys can't take back a recut while a list is timed to it" {
  set_time_limit(120s)
  tab = open_tab("/")
  draft_insert(tab, "01:00:35:00", "48f")
  tab.click("Record recut")
  draft_import(tab, tuba_clips)
  tab.press_in(each("Cue list", "Join clips", "Cancel"), "control+z")
  expect tab.count(css(".splice")) == 2
  tab.click("Cancel")
  tab.press_in("Add cue", "control+z")
  expect tab.count(css(".splice")) == 1
}
