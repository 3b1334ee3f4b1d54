import test_tabs { becomes_true, css, open_tab }
import ../readings {
  cells, cue_count, import_errors, import_warnings, previewed_stamp, problem, read_stamp,
  table_rows, total_frames,
}
import ../steps {
  choose, draft_import, draft_insert, first_cut, give_credits, open_file, open_settled_sample,
  tuba_clips,
}

with test_tabs

test "clips of one composition and use are joined where they overlap or meet" {
  set_time_limit(120s)
  tab = open_settled_sample()
  draft_import(tab, tuba_clips)
  expect table_rows(tab, "import-cues") == [
    "2–4 | Lament for Tuba | BI | 01:01:40:00 | 01:01:48:00 | Confirmed",
    "5 | Lament for Tuba | BI | 01:01:48:01 | 01:01:50:00 | Confirmed",
    "6 | Lament for Tuba | VI | 01:01:50:00 | 01:01:51:00 | Confirmed",
  ]
  expect previewed_stamp(tab) == "All cues confirmed"
  tab.click("Import")
  expect tab.is_visible("Imported 3 cues.") and cue_count(tab) == 11
  expect read_stamp(tab) == "All cues confirmed" and total_frames(tab, "Lament for Tuba") == "563"
}

test "clips that aren't joined are added even if they're doubled" {
  set_time_limit(120s)
  tab = open_settled_sample()
  draft_import(tab, tuba_clips)
  tab.click("Join clips")
  expect cells(tab, "import-cues", "Rows") == ["2", "4", "3", "5", "6"]
  expect cells(tab, "import-cues", "Status")
    == ["Doubled", "Doubled", "Confirmed", "Confirmed", "Confirmed"]
  expect previewed_stamp(tab) == "Draft: 2 cues doubled"
  tab.click("Import")
  expect cue_count(tab) == 13
  expect read_stamp(tab) == "Draft: 2 cues doubled"
    and total_frames(tab, "Lament for Tuba") == "587"
}

const before_the_trim: [Str] = [
  "Runaway Teacart,BI,01:03:20:00,01:04:32:00",
  "Jam Today!,BV,01:04:20:00,01:04:40:00",
  "Tiptoe to the Pantry,BI,01:04:26:00,01:04:30:00",
  "Lament for Tuba,BI,01:06:50:00,01:07:00:00",
]

test "a list timed to an earlier cut is shifted and queried, and a second import adds nothing" {
  set_time_limit(120s)
  tab = open_tab("/")
  draft_import(tab, before_the_trim)
  tab.click("Import")
  outside = "Row 5: That's outside the picture, which runs from 01:00:00:00 to 01:06:48:00."
  expect import_errors(tab) == [outside] and problem(tab) == "Nothing was imported. {outside}"
  expect tab.stored(:unsent, "episode") is none

  tab.type("Timed to", first_cut)
  expect table_rows(tab, "import-cues") == [
    "2 | Runaway Teacart | BI | 01:03:20:00 | 01:04:24:00 | Skipped",
    "3 | Jam Today! | BV | 01:04:20:00 | 01:04:28:00 | Queried",
    "4 | Tiptoe to the Pantry | BI | 01:04:24:00 | 01:04:24:00 | Queried Trimmed away",
    "5 | Lament for Tuba | BI | 01:06:38:00 | 01:06:48:00 | Confirmed",
  ]
  expect problem(tab) == "" and previewed_stamp(tab) == "Draft: 4 cues queried"
  tab.click("Import")
  expect read_stamp(tab) == "Draft: 4 cues queried" and tab.count(css(".splice")) == 1
  expect tab.is_visible("Cut out of the picture altogether")

  saved = tab.stored(:unsent, "episode")
  draft_import(tab, before_the_trim)
  tab.type("Timed to", first_cut)
  expect cells(tab, "import-cues", "Status") == List.filled(4, "Skipped")
  tab.click("Import")
  expect tab.stored(:unsent, "episode") == saved

  choose(tab, "Save a copy")
  other = open_tab("/", browser: "other")
  open_file(other, tab.downloads()[0].text())
  other.click("Keep old length, cue 5")
  expect (cells(other, "cues", "Start")[4], cells(other, "cues", "End")[4])
    == ("01:04:20:00", "01:04:40:00")
}

test "a list passes through every recut since its cut" {
  set_time_limit(120s)
  tab = open_tab("/")
  draft_insert(tab, "01:00:35:00", "48f")
  tab.click("Record recut")
  draft_import(tab, before_the_trim)
  tab.type("Timed to", first_cut)
  expect table_rows(tab, "import-cues") == [
    "2 | Runaway Teacart | BI | 01:03:22:00 | 01:04:26:00 | Skipped",
    "3 | Jam Today! | BV | 01:04:22:00 | 01:04:30:00 | Queried",
    "4 | Tiptoe to the Pantry | BI | 01:04:26:00 | 01:04:26:00 | Queried Trimmed away",
    "5 | Lament for Tuba | BI | 01:06:40:00 | 01:06:50:00 | Confirmed",
  ]

  tab.type("Timed to", "The cut before recut 2 (Inserted scene, 01:00:35:00 to 01:00:37:00)")
  expect import_errors(tab) == ["Row 5: That's outside the picture as it was before recut 2."]
  expect cells(tab, "import-cues", "End") == ["01:04:34:00", "01:04:42:00", "01:04:32:00"]
  tab.type("Timed to", "The current cut")
  expect cells(tab, "import-cues", "End") == ["01:04:32:00", "01:04:40:00", "01:04:30:00"]

  tab.type("Timed to", first_cut)
  tab.click("Import")
  tab.click("Keep old length, cue 5")
  expect cells(tab, "cues", "End")[4] == "01:04:42:00"
}

test "a row with a queried cue's times is skipped, and doesn't confirm it" {
  set_time_limit(120s)
  tab = open_tab("/")
  draft_import(tab, ["Runaway Teacart,BI,01:03:20:00,01:04:24:00"])
  expect cells(tab, "import-cues", "Status") == ["Skipped"]
  tab.click("Import")
  expect tab.is_visible("Nothing was added. The episode has all of those cues.")
  expect cells(tab, "cues", "Status")[3] == "Queried" and tab.is_disabled("Undo")

  draft_import(tab, ["Runaway Teacart,BI,01:03:20:00,01:04:23:00"])
  expect previewed_stamp(tab) == "Draft: 2 cues queried, 2 doubled"
  tab.click("Import")
  expect read_stamp(tab) == "Draft: 2 cues queried, 2 doubled"
}

test "the preview names the columns that it ignores, and the list can still be imported" {
  set_time_limit(120s)
  (heading, warning, usage) = each(
    ("Usage", "These columns are ignored: “Usage”, “Notes”.", "Background instrumental"),
    ("Use", "This column is ignored: “Notes”.", "Visual vocal"),
  )
  tab = open_tab("/")
  draft_import(
    tab,
    ["Jam Today!,VV,01:00:31:00,01:00:32:00,reprise"],
    "Composition,{heading},Start,End,Notes",
  )
  expect import_warnings(tab) == [warning]
  tab.click("Import")
  expect tab.is_visible("Imported 1 cue.") and cells(tab, "cues", "Use")[1] == usage
}

test "the preview follows a cue that another tab adds" {
  set_time_limit(120s)
  first = open_tab("/")
  second = open_tab("/")
  draft_import(first, tuba_clips)
  draft_import(second, tuba_clips[3..4])
  second.click("Import")
  expect becomes_true(
    2s,
    () => cells(first, "import-cues", "Status") == ["Confirmed", "Skipped", "Confirmed"],
  )
  first.click("Import")
  expect becomes_true(2s, () => cue_count(second) == 11)
  expect read_stamp(second) == "Draft: 2 cues queried"
}

test "sorting the preview imports nothing" {
  set_time_limit(120s)
  tab = open_tab("/")
  draft_import(tab, tuba_clips)
  tab.click(css("#import-cues th button", text: "Start"))
  expect cells(tab, "import-cues", "Rows") == ["6", "5", "2–4"] and tab.is_disabled("Undo")
}

test "the preview fits a phone" {
  set_time_limit(120s)
  tab = open_tab("/")
  tab.resize(360, 800)
  draft_import(tab, ["Boing,BI,01050000,01050100", "Jam Today!,BV,01020000,01020100"])
  give_credits(tab, "Give shared credits", "Jam Today!")
  for part in ["dialog", "#import-cues", "#import-compositions"] {
    expect not tab.overflows_horizontally(css(part))
  }
}
