import test_tabs { open_tab }
import ../readings { cells, cue_count, figures, problem }

with test_tabs

test "a new cue takes its place in order, adds to the music, and outlasts a reload" {
  tab = open_tab("/")
  tab.click("Add cue")
  tab.type("Composition", "Lament for Tuba")
  tab.type("Use", "Logo")
  tab.type("Start", "01003123")
  tab.type("End", "1.0.34.1")
  expect tab.value("Start") == "01:00:31:23"
  expect tab.is_visible("That's 00:00:02:02, or 50 frames.")
  tab.click("Save cue")
  tab.reload()
  expect cells(tab, "cues", "Use")[..3] == ["Main title theme", "Logo", "Background instrumental"]
  expect cells(tab, "cues", "Length")[1] == "00:00:02:02 50 frames"
  expect figures(tab)[1] == "00:05:47:02"
}

test "a mistaken cue is explained, and nothing is saved" {
  tab = open_tab("/")
  tab.click("Add cue")
  tab.click("Save cue")
  expect problem(tab) == "Choose the composition that's heard."

  tab.type("Composition", "Jam Today!")
  tab.type("Start", "01:06:00:00")
  for (end, message) in [
    ("6:30", "End: give hours, minutes, seconds and frames, as in 01:02:03:04."),
    ("01:06:10:24", "End: at 24 fps, frames go from 00 to 23."),
    ("01:06:00:00", "The end has to come after the start."),
    ("01:06:48:01", "That's outside the picture, which runs from 01:00:00:00 to 01:06:48:00."),
  ] {
    tab.type("End", end)
    tab.click("Save cue")
    expect problem(tab) == message
  }

  tab.press("escape")
  tab.click("Discard")
  expect cue_count(tab) == 8
  tab.click("Add cue")
  expect tab.value("Start") == ""
}

test "saving a queried cue confirms it, and canceling doesn't" {
  tab = open_tab("/")
  tab.click("Edit cue 4")
  tab.click("Cancel")
  expect cells(tab, "cues", "Status")[3] == "Queried"

  tab.click("Edit cue 4")
  tab.type("End", "01:04:20:00")
  tab.click("Save and confirm")
  expect cells(tab, "cues", "Length")[3] == "00:01:00:00 1,440 frames"
  expect cells(tab, "cues", "Status")[3..5] == ["Confirmed", "Queried"]
}
