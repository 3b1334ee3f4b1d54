import json
import test_tabs { css, open_tab }
import ./readings { cells, figures, headings, table_rows }
import ./rules/examples { cue_at, episode_with }
import ./steps { confirm_cue, draft_import, draft_insert, draft_trim, show }

with test_tabs

test "the first visit shows the sample, as its trim of 12 seconds left it" {
  tab = open_tab("/")
  expect figures(tab) == ["00:06:48:00", "00:05:45:00", "24 fps"]
  expect tab.is_visible("Hold it! 2 cues to confirm.")
  expect cells(tab, "cues", "Start") == [
    "01:00:00:00", "01:00:42:12", "01:01:55:00", "01:03:20:00", "01:04:24:00", "01:04:53:00",
    "01:05:26:00", "01:06:18:00",
  ]
  expect cells(tab, "cues", "End") == [
    "01:00:30:00", "01:01:38:00", "01:03:05:06", "01:04:24:00", "01:04:36:12", "01:05:29:18",
    "01:06:12:00", "01:06:48:00",
  ]
  expect cells(tab, "cues", "Length")[1..3]
    == ["00:00:55:12 1,332 frames", "00:01:10:06 1,686 frames"]
  expect cells(tab, "cues", "Status")[2..6]
    == ["Confirmed", "Queried", "Queried", "Confirmed Overlaps cue 7"]
}

test "the example in README.md runs as shown" {
  set_time_limit(120s)
  tab = open_tab("/")
  tab.click("Begin your own")
  tab.type("Episode title", "Pilot")
  tab.type("End of picture", "01:02:00:00")
  tab.click("Begin episode")
  expect figures(tab) == ["00:02:00:00", "00:00:00:00", "24 fps"]

  draft_import(tab, [
    "Sunrise,MT,01:00:00:00,01:00:20:00",
    "Chase,BI,01:00:30:00,01:01:00:00",
    "Sunrise,ET,01:01:40:00,01:02:00:00",
  ])
  tab.click("Give shared credits")
  tab.type("Name of writer 1", "Ada Quill")
  tab.type("Name of publisher 1", "Acme Music")
  tab.click("Save credits")
  tab.click("Import")

  draft_trim(tab, "01:00:40:00", "01:00:45:00")
  tab.click("Record recut")
  expect cells(tab, "cues", "Start")[2] == "01:01:35:00"
  expect tab.texts(css(".query dd b")) == ["120 frames shorter"]

  confirm_cue(tab, 2)
  show(tab, "Cue sheet")
  expect tab.texts(css(".stamp")) == ["All cues confirmed"]
  expect table_rows(tab, "sheet-totals")
    == ["Chase | 2 | 00:00:25:00 | 600", "Sunrise | 1, 3 | 00:00:40:00 | 960"]
}

test "each list has its columns in order" {
  set_time_limit(120s)
  tab = open_tab("/")
  expect headings(tab, "cues")
    == ["Cue", "Composition", "Use", "Start", "End", "Length", "Status", "Actions"]
  draft_import(tab, ["Bonk,BI,01050000,01050100"])
  expect headings(tab, "import-compositions") == ["Composition", "Writers", "Publishers", "Credits"]
  tab.click("Cancel")

  show(tab, "Cue sheet")
  expect headings(tab, "sheet-totals") == ["Composition", "Heard in cues", "Total time", "Frames"]
  show(tab, "Compositions")
  expect headings(tab, "compositions")
    == ["Composition", "Writers", "Publishers", "Cues", "Total time", "Actions"]
  tab.click("Add a credit")
  expect headings(tab, "credited")[1..] == ["Composition", "Writers now", "With the new credit"]
}

test "the page fits a phone, and its lists fit a tablet" {
  tab = open_tab("/")
  tab.resize(each(360, 800), 800)
  expect not tab.overflows_horizontally(css("#cues"))
  for section in ["Cues", "Compositions", "Recuts", "Cue sheet"] {
    show(tab, section)
    expect not tab.overflows_horizontally(css("html"))
  }
}

test "an episode of 200 cues is recut and printed in full" {
  set_time_limit(120s)
  cues = List.filled_by(200, index => cue_at(1000 + 5 * index, 1004 + 5 * index))
  tab = open_tab("/")
  tab.store(:unsent, "episode", json.encode(episode_with(cues)))
  tab.reload()

  // This is frame 1,502, which is in the middle of cue 101.
  draft_insert(tab, "00:01:02:14", "7f")
  tab.click("Record recut")
  expect tab.is_visible("Recut recorded: 99 shifted, 1 queried.")
  tab.set_printing(true)
  expect cells(tab, "sheet-cues", "Cue").size == 200
  expect cells(tab, "sheet-totals", "Frames") == ["807"]
}

test "clicking and typing at random never breaks the page" {
  set_time_limit(120s)
  open_tab("/").run_random_steps(150)
}
