import test_tabs { css, open_blank_tab, open_tab, wait }
import ../readings { cells, table_rows }
import ../steps { add_cue, confirm_cue, show }

with test_tabs

test "the sheet has every cue with its credits, and a total for each composition" {
  tab = open_tab("/")
  show(tab, "Cue sheet")
  expect tab.texts(css(".particulars dd")) == [
    "Otter & Pickle",
    "The Great Jam Robbery",
    "107",
    "Riverbank Animation",
    "00:06:48:00",
    "01:00:00:00 to 01:06:48:00",
    "24 fps",
    "Nora Quill",
  ]
  expect cells(tab, "sheet-cues", "Use") == ["MT", "BI", "VV", "BI", "VI", "BI", "BI", "ET"]
  expect table_rows(tab, "sheet-cues")[4].split_text(" | ").list() == [
    "5",
    "Lament for Tuba Queried",
    "VI",
    "01:04:24:00",
    "01:04:36:12",
    "00:00:12:12 300 frames",
    "Kenji Sato Composer, ASCAP 100%",
    "Riverbank Tunes Publisher, ASCAP 100%",
  ]
  expect cells(tab, "sheet-totals", "Heard in cues") == ["3", "5", "1, 8", "4, 7", "2, 6"]
  expect cells(tab, "sheet-totals", "Total time")
    == ["00:01:10:06", "00:00:12:12", "00:01:00:00", "00:01:50:00", "00:01:32:06"]
  expect cells(tab, "sheet-totals", "Frames") == ["1,686", "300", "1,440", "2,640", "2,214"]
  expect tab.texts(css(".grand-total")) == ["All music: 00:05:45:00 (8,280 frames) in 8 cues"]
}

test "the sheet's key names only the uses that are heard" {
  tab = open_tab("/")
  show(tab, "Cue sheet")
  expect tab.texts(css(".sheet .cues .hint")) == [
    "BI: Background instrumental · VI: Visual instrumental · VV: Visual vocal · MT: Main title theme · ET: End title theme",
  ]
}

test "the sheet is a draft until its queries are settled, and leaves out unused music" {
  tab = open_tab("/")
  tab.click("Remove cue 5")
  show(tab, "Cue sheet")
  expect tab.texts(css(".stamp")) == ["Draft: 1 cue queried"]
  expect cells(tab, "sheet-totals", "Composition")
    == ["Jam Today!", "Otter & Pickle Theme", "Runaway Teacart Queried", "Tiptoe to the Pantry"]
  tab.click("Confirm new times, cue 4")
  expect tab.texts(css(".stamp")) == ["All cues confirmed"]
}

test "a doubled cue and its total are marked wherever they show, and still count in full" {
  tab = open_tab("/")
  add_cue(tab, "Runaway Teacart", "01:04:00:00", "01:04:10:00")
  expect tab.texts(css(".bubble")) == ["Hold it! 2 cues to confirm, 2 doubled."]
  expect tab.texts(css(".clip.doubled b")) == ["4", "5"]
  expect cells(tab, "cues", "Status")[3..7] == [
    "Queried Doubled Overlaps cue 5",
    "Doubled Overlaps cue 4",
    "Queried",
    "Confirmed Overlaps cue 8",
  ]
  show(tab, "Compositions")
  expect cells(tab, "compositions", "Cues") == ["1", "Queried 1", "2", "Queried Doubled 3", "2"]

  show(tab, "Cue sheet")
  expect tab.texts(css(".stamp")) == ["Draft: 2 cues queried, 2 doubled"]
  expect cells(tab, "sheet-cues", "Composition")[3..8] == [
    "Runaway Teacart Queried Doubled",
    "Runaway Teacart Doubled",
    "Lament for Tuba Queried",
    "Tiptoe to the Pantry",
    "Runaway Teacart",
  ]

  confirm_cue(tab, 4)
  confirm_cue(tab, 6)
  expect tab.texts(css(".stamp")) == ["Draft: 2 cues doubled"]
  expect cells(tab, "sheet-totals", "Composition")[2..]
    == ["Otter & Pickle Theme", "Runaway Teacart Doubled", "Tiptoe to the Pantry"]
  expect cells(tab, "sheet-totals", "Frames")[3] == "2,880"
}

test "a printout has the whole sheet and nothing else, whatever is on the screen" {
  tab = open_tab("/")
  tab.type("Search cues", "tuba")
  expect tab.is_visible(css(".film")) and not tab.is_visible(css(".sheet"))
  tab.set_printing(true)
  expect tab.is_visible(css(".sheet")) and cells(tab, "sheet-cues", "Cue").size == 8
  for selector in [".film", ".query", ".masthead", "#cues", "button"] {
    expect not tab.is_visible(css(selector))
  }
}

test "on paper a cue's end is below its start, and a long name doesn't push anything off" {
  set_time_limit(120s)
  tab = open_tab("/")
  show(tab, "Compositions")
  tab.click("Edit Jam Today!")
  for field in ["Title", "Name of writer 1", "Name of publisher 1"] {
    tab.type(field, "W".repeat(90))
  }

  tab.click("Save composition")

  // This is the width between the margins of a sheet of Letter, which is narrower than A4.
  tab.resize(965, 725)
  tab.set_printing(true)
  expect cells(tab, "sheet-cues", "Start")[4] == "01:04:24:00 01:04:36:12"
  expect not tab.overflows_horizontally(css("html"))
    and not tab.overflows_horizontally(css("#sheet-cues"))
}

test "only a printout has a running head and a date, which is the local day of printing" {
  tab = open_blank_tab()
  tab.set_time_zone("Asia/Tokyo")
  tab.visit("/")
  show(tab, "Cue sheet")
  expect not tab.is_visible(css(".running-head, .printing-date"))

  // It's still March 1 in UTC.
  wait(7h)
  tab.set_printing(true)
  expect tab.texts(css(".printing-date")) == ["Printed March 2, 2027"]
  expect tab.texts(css(".running-head"))
    == ["The Great Jam Robbery · Otter & Pickle · Episode 107 Draft: 2 cues queried"]
}
