import test_tabs { BrowserTab, open_tab }
import ./readings { cells, figures, import_errors, problem }
import ./steps {
  add_cue, begin_episode, choose, draft_episode, draft_import, draft_insert, draft_trim,
}

with test_tabs

const mixed = "don't mix points with colons or semicolons, since a point may mean part of a second. Give frames, as in 01:02:03:04."

fn semicolon(rate_label: Str) -> Text {
  "a semicolon marks drop-frame timecode, and this episode is at {rate_label}."
}

test "a time in another notation is refused in a cue, a recut and a list, with the reason" {
  set_time_limit(120s)
  (time, reason) = each(
    ("01:00:31.5", Text(mixed)),
    ("01:00:31;05", semicolon("24 fps")),
    ("01;00;31;05", semicolon("24 fps")),
  )
  tab = open_tab("/")
  add_cue(tab, "Jam Today!", time, "01:00:33:00")
  expect problem(tab) == "Start: {reason}" and tab.value("Start") == time
  tab.click("Cancel")

  draft_trim(tab, time, "01:00:33:00")
  tab.click("Record recut")
  expect problem(tab) == "Start: {reason}"
  tab.click("Cancel")

  draft_import(tab, ["Jam Today!,BI,{time},01:00:33:00"])
  tab.click("Import")
  expect import_errors(tab) == ["Row 2: Start: {reason}"]
  expect tab.stored(:unsent, "episode") is none
}

test "a scene's length can't have part of a second" {
  tab = open_tab("/")
  draft_insert(tab, "01:00:31:00", "00:00:02.5")
  tab.click("Record recut")
  expect problem(tab) == "Length: {mixed}"
}

test "points alone, digits alone and colons alone all count frames" {
  tab = open_tab("/")
  add_cue(tab, "Jam Today!", each("1.0.31.5", "01003105", "01:00:31:5"), "01:00:33:00")
  expect cells(tab, "cues", "Start")[1] == "01:00:31:05"
}

fn open_ten_minutes(rate: Rate) -> BrowserTab {
  tab = open_tab("/")
  begin_episode(tab, "Pilot", rate, end: "01:10:00:00", keeps_compositions: true)
  tab
}

test "a drop-frame list is an error in a non-drop episode" {
  set_time_limit(120s)
  tab = open_ten_minutes(:fps_29_97)
  draft_import(tab, ["Jam Today!,BI,01:00:50;00,01:01:10;00"])
  reason = semicolon("29.97 fps non-drop")
  expect import_errors(tab) == ["Row 2: Start: {reason}", "Row 2: End: {reason}"]
}

test "a drop-frame episode reads a list with semicolons or colons" {
  set_time_limit(120s)
  tab = open_ten_minutes(:fps_29_97_df)
  draft_import(tab, ["Jam Today!,BI,{each("01:00:50;00,01:01:10;00", "01:00:50:00,01:01:10:00")}"])
  tab.click("Import")
  expect cells(tab, "cues", "Length") == ["00:00:19;28 598 frames"]
}

test "an empty drop-frame episode is given another rate without retyping its times" {
  tab = open_ten_minutes(:fps_29_97_df)
  choose(tab, "Edit details…")
  tab.type("Frame rate", "24 fps")
  tab.click("Save details")
  expect figures(tab) == ["00:10:00:00", "00:00:00:00", "24 fps"]
}

test "nor does the episode that follows a drop-frame one need its times retyped" {
  tab = open_ten_minutes(:fps_29_97_df)
  draft_episode(tab, "Finale", end: "01050500")

  // Leaving the field writes the end in drop-frame, before the rate is changed.
  tab.focus("Episode title")
  expect tab.value("End of picture") == "01:05:05;00"
  tab.type("Frame rate", "25 fps")
  tab.click("Begin episode")
  expect figures(tab) == ["00:05:05:00", "00:00:00:00", "25 fps"]
}
