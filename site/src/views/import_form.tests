import csv
import json
import test_tabs { BrowserTab, becomes_true, css, open_tab }
import ../rules/examples { episode_with }
import ../rules/episode { Episode }
import ../rules/span { Span }
import ../rules/timecode { Rate }
import ../sample { sample_details, sample_episode }
import ../steps {
  cells, choose, copy_credits, cue_count, double_sato, draft_import, draft_insert, import_errors,
  import_warnings, open_file, open_settled_sample, problem, read_stamp, rename, show, table_rows,
}

with test_tabs

fn previewed_stamp(tab: BrowserTab) -> Text { tab.texts(css("#import-stamp")).join("") }

// Reads a composition's total from the sheet, and goes back to the list of cues.
fn total_frames(tab: BrowserTab, title: Str) -> Text {
  show(tab, "Cue sheet")
  row = tab.texts(css("#sheet-totals .piece")).find(title) else panic("there's no such total")
  frames = cells(tab, "sheet-totals", "Frames")[row]
  show(tab, "Cues")
  frames
}

// How many cues and compositions the episode has.
fn sizes(tab: BrowserTab) -> (Int, Int) {
  show(tab, "Compositions")
  compositions = cells(tab, "compositions", "Composition").size
  show(tab, "Cues")
  (cue_count(tab), compositions)
}

const tuba_clips: [Str] = [
  "Lament for Tuba,BI,01:01:40:00,01:01:44:00",
  "Lament for Tuba,BI,01:01:46:00,01:01:48:00",
  "Lament for Tuba,BI,01:01:43:00,01:01:46:00",
  "Lament for Tuba,BI,01:01:48:01,01:01:50:00",
  "Lament for Tuba,VI,01:01:50:00,01:01:51:00",
]

test "clips of one composition and use are joined where they overlap or meet" {
  set_time_limit(120s)
  tab = open_settled_sample()
  draft_import(tab, tuba_clips)
  expect table_rows(tab, "import-cues") == [
    "2–4 | Lament for Tuba | BI | 01:01:40:00 | 01:01:48:00 | Confirmed",
    "5 | Lament for Tuba | BI | 01:01:48:01 | 01:01:50:00 | Confirmed",
    "6 | Lament for Tuba | VI | 01:01:50:00 | 01:01:51:00 | Confirmed",
  ]
  expect previewed_stamp(tab) == "All cues confirmed"
  tab.click("Import")
  expect tab.is_visible("Imported 3 cues.") and cue_count(tab) == 11
  expect read_stamp(tab) == "All cues confirmed" and total_frames(tab, "Lament for Tuba") == "563"
}

test "clips that aren't joined are added even if they're doubled" {
  set_time_limit(120s)
  tab = open_settled_sample()
  draft_import(tab, tuba_clips)
  tab.click("Join clips")
  expect cells(tab, "import-cues", "Rows") == ["2", "4", "3", "5", "6"]
  expect cells(tab, "import-cues", "Status")
    == ["Doubled", "Doubled", "Confirmed", "Confirmed", "Confirmed"]
  expect previewed_stamp(tab) == "Draft: 2 cues doubled"
  tab.click("Import")
  expect cue_count(tab) == 13
  expect read_stamp(tab) == "Draft: 2 cues doubled"
    and total_frames(tab, "Lament for Tuba") == "587"
}

const before_the_trim: [Str] = [
  "Runaway Teacart,BI,01:03:20:00,01:04:32:00",
  "Jam Today!,BV,01:04:20:00,01:04:40:00",
  "Tiptoe to the Pantry,BI,01:04:26:00,01:04:30:00",
  "Lament for Tuba,BI,01:06:50:00,01:07:00:00",
]

const first_cut = "The cut before recut 1 (Trim, 01:04:24:00 to 01:04:36:00)"

test "a list timed to an earlier cut is shifted and queried, and a second import adds nothing" {
  set_time_limit(120s)
  tab = open_tab("/")
  draft_import(tab, before_the_trim)
  tab.click("Import")
  outside = "Row 5: That's outside the picture, which runs from 01:00:00:00 to 01:06:48:00."
  expect import_errors(tab) == [outside] and problem(tab) == "Nothing was imported. {outside}"
  expect tab.stored(:unsent, "episode") is none

  tab.type("Timed to", first_cut)
  expect table_rows(tab, "import-cues") == [
    "2 | Runaway Teacart | BI | 01:03:20:00 | 01:04:24:00 | Skipped",
    "3 | Jam Today! | BV | 01:04:20:00 | 01:04:28:00 | Queried",
    "4 | Tiptoe to the Pantry | BI | 01:04:24:00 | 01:04:24:00 | Queried Trimmed away",
    "5 | Lament for Tuba | BI | 01:06:38:00 | 01:06:48:00 | Confirmed",
  ]
  expect problem(tab) == "" and previewed_stamp(tab) == "Draft: 4 cues queried"
  tab.click("Import")
  expect read_stamp(tab) == "Draft: 4 cues queried" and tab.count(css(".splice")) == 1
  expect tab.is_visible("Cut out of the picture altogether")

  saved = tab.stored(:unsent, "episode")
  draft_import(tab, before_the_trim)
  tab.type("Timed to", first_cut)
  expect cells(tab, "import-cues", "Status") == List.filled(4, "Skipped")
  tab.click("Import")
  expect tab.stored(:unsent, "episode") == saved

  choose(tab, "Save a copy")
  other = open_tab("/", browser: "other")
  open_file(other, tab.downloads()[0].text())
  other.click("Keep old length, cue 5")
  expect (cells(other, "cues", "Start")[4], cells(other, "cues", "End")[4])
    == ("01:04:20:00", "01:04:40:00")
}

test "a list passes through every recut since its cut" {
  set_time_limit(120s)
  tab = open_tab("/")
  draft_insert(tab, "01:00:35:00", "48f")
  tab.click("Record recut")
  draft_import(tab, before_the_trim)
  tab.type("Timed to", first_cut)
  expect table_rows(tab, "import-cues") == [
    "2 | Runaway Teacart | BI | 01:03:22:00 | 01:04:26:00 | Skipped",
    "3 | Jam Today! | BV | 01:04:22:00 | 01:04:30:00 | Queried",
    "4 | Tiptoe to the Pantry | BI | 01:04:26:00 | 01:04:26:00 | Queried Trimmed away",
    "5 | Lament for Tuba | BI | 01:06:40:00 | 01:06:50:00 | Confirmed",
  ]

  tab.type("Timed to", "The cut before recut 2 (Inserted scene, 01:00:35:00 to 01:00:37:00)")
  expect import_errors(tab) == ["Row 5: That's outside the picture as it was before recut 2."]
  expect cells(tab, "import-cues", "End") == ["01:04:34:00", "01:04:42:00", "01:04:32:00"]
  tab.type("Timed to", "The current cut")
  expect cells(tab, "import-cues", "End") == ["01:04:32:00", "01:04:40:00", "01:04:30:00"]

  tab.type("Timed to", first_cut)
  tab.click("Import")
  tab.click("Keep old length, cue 5")
  expect cells(tab, "cues", "End")[4] == "01:04:42:00"
}

test "a row with a queried cue's times is skipped, and doesn't confirm it" {
  set_time_limit(120s)
  tab = open_tab("/")
  draft_import(tab, ["Runaway Teacart,BI,01:03:20:00,01:04:24:00"])
  expect cells(tab, "import-cues", "Status") == ["Skipped"]
  tab.click("Import")
  expect tab.is_visible("Nothing was added. The episode has all of those cues.")
  expect cells(tab, "cues", "Status")[3] == "Queried" and tab.is_disabled("Undo")

  draft_import(tab, ["Runaway Teacart,BI,01:03:20:00,01:04:23:00"])
  expect previewed_stamp(tab) == "Draft: 2 cues queried, 2 doubled"
  tab.click("Import")
  expect read_stamp(tab) == "Draft: 2 cues queried, 2 doubled"
}

test "every error is listed at once, and a sound row isn't imported without the rest" {
  set_time_limit(120s)
  tab = open_settled_sample()
  saved = tab.stored(:unsent, "episode")
  draft_import(tab, [
    "Jam Today!,BV,01:00:31:00,01:00:32:00",
    "Jam Today!,BV,01:00:33:24,01:00:35:00",
    "",
    "Jam Today!,XX,01:00:36:00,01:00:37:00",
    ",BV,01:00:38:00,01:00:39:00",
    "Jam Today!,BV,01:00:40:00,01:00:40:00",
    "Jam Today!,BV,01:06:47:00,01:06:48:01",
  ])
  expect import_errors(tab) == [
    "Row 3: Start: at 24 fps, frames go from 00 to 23.",
    "Row 5: “XX” isn't a use. Give the name or code of one: BI, BV, VI, VV, MT, ET, LG.",
    "Row 6: Give the composition a title.",
    "Row 7: The end has to come after the start.",
    "Row 8: That's outside the picture, which runs from 01:00:00:00 to 01:06:48:00.",
  ]
  tab.click("Import")
  expect problem(tab) == "Nothing was imported. There are 5 errors, listed above."
  expect tab.stored(:unsent, "episode") == saved
}

test "the preview names the columns that it ignores, and the list can still be imported" {
  set_time_limit(120s)
  (heading, warning, usage) = each(
    ("Usage", "These columns are ignored: “Usage”, “Notes”.", "Background instrumental"),
    ("Use", "This column is ignored: “Notes”.", "Visual vocal"),
  )
  tab = open_tab("/")
  draft_import(
    tab,
    ["Jam Today!,VV,01:00:31:00,01:00:32:00,reprise"],
    "Composition,{heading},Start,End,Notes",
  )
  expect import_warnings(tab) == [warning]
  tab.click("Import")
  expect tab.is_visible("Imported 1 cue.") and cells(tab, "cues", "Use")[1] == usage
}

// Pastes a list of three cues that have these notes.
fn draft_noted(tab: BrowserTab, notes: [Str], divider: Str = ",") {
  list = [
    "Composition,Start,End,Notes",
    "Jam Today!,01:00:31:00,01:00:32:00,{notes[0]}",
    "Jam Today!,01:00:33:00,01:00:34:00,{notes[1]}",
    "Lament for Tuba,01:00:35:00,01:00:40:00,{notes[2]}",
  ]
  tab.click("Import a cue list")
  tab.paste("Cue list", list.join("\n").replace(",", divider))
}

test "quotation marks that would hide a cue stop the import, at the row of the first" {
  set_time_limit(120s)
  (notes, row) = each((["reprise", `"`, `"`], 3), ([`"Look out`, "", `the 12"`], 2))
  tab = open_tab("/")
  draft_noted(tab, notes, divider: each(",", "\t"))
  expect import_errors(tab).size == 1
  expect import_errors(tab)[0].starts_with("Row {row}: The quotation mark (\") in column 4 ")
  tab.click("Import")
  expect problem(tab).starts_with("Nothing was imported.")
  expect tab.stored(:unsent, "episode") is none
}

test "without its ditto marks, the list adds every cue" {
  set_time_limit(120s)
  tab = open_tab("/")
  draft_noted(tab, ["reprise", "", ""])
  tab.click("Import")
  expect tab.is_visible("Imported 3 cues.")
  expect total_frames(tab, "Lament for Tuba") == "420"
    and total_frames(tab, "Jam Today!") == "1,734"
}

test "a real note of two lines is imported, even if it mentions a time" {
  set_time_limit(120s)
  tab = open_tab("/")
  draft_import(
    tab,
    [
      "Jam Today!,01:00:31:00,01:00:32:00,\"Soft, then loud\nhit at 01:00:31:12\"",
      "Lament for Tuba,01:00:35:00,01:00:40:00,",
    ],
    "Composition,Start,End,Notes",
  )
  expect import_errors(tab) == []
  expect import_warnings(tab) == ["This column is ignored: “Notes”."]
  tab.click("Import")
  expect tab.is_visible("Imported 2 cues.")
}

fn give_credits(tab: BrowserTab, button: Str, source: Str) {
  tab.click(button)
  copy_credits(tab, source)
  tab.click("Save credits")
}

const teacart_writers = "Marisol Vega Composer, ASCAP 75% Kenji Sato Composer, ASCAP 25%"

test "a new composition needs credits, and one Undo takes back the whole import" {
  set_time_limit(120s)
  rows: [[Str]] = [
    ["start", "END", "Track", "Composition", "Use"],
    ["01:00:31:00", "01:00:35:00", "MX1", "Boing, Boing", ""],
    ["01013800", "01014012", "MX1", "jam today!", "bv"],
    ["01:03:06:00", "01:03:08:12", "MX2", "BOING, BOING", "Visual instrumental"],
  ]
  var writer = csv.Writer.for_programs(each(',', '\t'), line_ending: :lf)
  for row in rows { writer.write_row(row.map(cell => Text(cell))) }

  tab = open_settled_sample()
  tab.click("Import a cue list")
  tab.paste("Cue list", writer.take_text())
  tab.click("Import")
  expect problem(tab) == "Nothing was imported. No credits yet for “Boing, Boing”."
  give_credits(tab, "Give shared credits", "Runaway Teacart")
  expect cells(tab, "import-compositions", "Writers") == [teacart_writers]
  expect cells(tab, "import-compositions", "Publishers")
    == ["Riverbank Tunes Publisher, ASCAP 100%"]
  tab.click("Import")
  expect tab.is_visible("Imported 3 cues and 1 composition.")
  expect sizes(tab) == (11, 6) and read_stamp(tab) == "All cues confirmed"
  expect cells(tab, "cues", "Use")[1] == "Background instrumental"
  expect total_frames(tab, "Boing, Boing") == "156" and total_frames(tab, "Jam Today!") == "1,746"

  tab.click("Undo")
  expect sizes(tab) == (8, 5)
  tab.click("Redo")
  show(tab, "Compositions")
  tab.click("Edit Boing, Boing")
  tab.type("Share of writer 1", "50")
  tab.type("Share of writer 2", "50")
  tab.click("Save composition")
  writers = cells(tab, "compositions", "Writers")
  expect writers[0] == "Marisol Vega Composer, ASCAP 50% Kenji Sato Composer, ASCAP 50%"
  expect writers[4] == teacart_writers
}

test "a title that autocorrect has changed is the same piece" {
  set_time_limit(120s)
  (title, corrected) = each(
    ("Wait...", "Wait…"),
    ("Jam - Reprise", "Jam – Reprise"),
    ("Jam - Reprise", "Jam — Reprise"),
    (`"Jam"`, "„Jam“"),
  )
  tab = open_tab("/")
  rename(tab, "Jam Today!", title)
  draft_import(tab, ["{corrected},VV,01:01:55:00,01:03:05:06"])
  expect table_rows(tab, "import-cues")
    == ["2 | {title} | VV | 01:01:55:00 | 01:03:05:06 | Skipped"]
  tab.click("Import")
  expect sizes(tab) == (8, 5)

  show(tab, "Compositions")
  tab.click("Add composition")
  tab.type("Title", corrected)
  tab.click("Save composition")
  expect problem(tab).starts_with("“{title}” is already listed.")
}

test "a copy with both spellings opens unchanged, and each row goes to the one that it spells" {
  set_time_limit(120s)
  saved = json.encode(sample_episode())
    .replace("Jam Today!", "Wait...")
    .replace("Lament for Tuba", "Wait…")
  tab = open_tab("/")
  open_file(tab, saved)
  tab.reload()
  expect tab.stored(:unsent, "episode") == saved
  draft_import(tab, ["Wait…,VV,01:00:31:00,01:00:32:00", "Wait...,VV,01:00:33:00,01:00:35:00"])
  tab.click("Import")
  expect total_frames(tab, "Wait…") == "324" and total_frames(tab, "Wait...") == "1,734"
}

test "a list's credits go to a new composition, and only get a warning for an existing one" {
  set_time_limit(120s)
  header = "Composition,Start,End,Role,Name,Society,Share %"
  rows: [Str] = [
    "Sting,01:00:31:00,01:00:32:00,Composer,Kenji Sato,ASCAP,66.67",
    "Sting,01:00:31:00,01:00:32:00,Arranger,Theo Okafor,BMI,33.33",
    "Sting,01:00:31:00,01:00:32:00,Publisher,Brine Songs,BMI,100",
    "Sting,01:00:40:00,01:00:41:00,Publisher,Brine Songs,BMI,100.00",
    "Jam Today!,01:00:33:00,01:00:34:00,Composer,Kenji Sato,ASCAP,100",
  ]
  tab = open_settled_sample()
  draft_import(tab, rows, header)
  sound = tab.value("Cue list")
  tab.type("Cue list", sound.replace("66.67", "66.66"))
  tab.click("Import")
  expect import_errors(tab) == ["“Sting”: Writers' shares total 99.99%, which is 0.01% short."]
  expect cue_count(tab) == 8

  tab.type("Cue list", sound)
  expect import_warnings(tab)
    == ["The list gives “Jam Today!” other credits. It will keep those that it has."]
  expect cells(tab, "import-compositions", "Credits") == ["From the list"]
  tab.click("Import")
  expect sizes(tab) == (11, 6)
  expect total_frames(tab, "Sting") == "48" and total_frames(tab, "Jam Today!") == "1,710"
  show(tab, "Compositions")
  expect cells(tab, "compositions", "Writers")[4]
    == "Kenji Sato Composer, ASCAP 66.67% Theo Okafor Arranger, BMI 33.33%"
  expect cells(tab, "compositions", "Publishers")[4] == "Brine Songs Publisher, BMI 100%"
  expect tab.texts(css("#compositions li b"))[..5]
    == ["33.34%", "33.33%", "33.33%", "66.67%", "33.33%"]
}

test "any new composition can have its own credits, and every choice outlasts a correction" {
  set_time_limit(120s)
  tab = open_tab("/")
  draft_import(tab, ["Bonk,BI,01050000,01050100", "Zip,XX,01050100,01050200"])
  tab.type("Timed to", first_cut)
  tab.click("Join clips")
  tab.click("Give own credits, Zip")
  expect tab.value("Name of writer 1") == ""
  tab.type("Name of writer 1", "Zed")
  tab.click("Save credits")
  expect tab.is_visible("Give publisher 1 a name.")
  tab.type("Name of publisher 1", "Spring Music")
  tab.click("Save credits")
  expect import_errors(tab)[1] == "No credits yet for “Bonk”."
  give_credits(tab, "Give shared credits", "Runaway Teacart")
  give_credits(tab, "Give own credits, Bonk", "Lament for Tuba")
  expect cells(tab, "import-compositions", "Writers")
    == ["Kenji Sato Composer, ASCAP 100%", "Zed Composer 100%"]
  tab.click("Use shared credits, Bonk")

  corrected = [
    "Composition,Start,End", "ZIP,01050100,01050200", "Zip,01050200,01050300",
    "Bonk,01050000,01050100",
  ]
  tab.type("Cue list", corrected.join("\n"))
  tab.click("Import")
  expect cells(tab, "cues", "Composition")[5..8]
    == ["Bonk Marisol Vega, Kenji Sato", "ZIP Zed", "ZIP Zed"]
  expect cells(tab, "cues", "Start")[5] == "01:04:48:00"
}

test "two identical credits are refused in an import's shared credits, or a composition's own" {
  set_time_limit(120s)
  tab = open_tab("/")
  draft_import(tab, ["Bonk,BI,01050000,01050100"])
  tab.click(each("Give shared credits", "Give own credits, Bonk"))
  copy_credits(tab, "Lament for Tuba")
  double_sato(tab)
  tab.click("Save credits")
  expect problem(tab) == "Kenji Sato has 2 identical credits. Give one row with their sum, 100%."
  expect import_errors(tab) == ["No credits yet for “Bonk”."]
}

fn choose_list(tab: BrowserTab, bytes: [u8]) {
  tab.add_file("list.csv", "text/csv", bytes)
  tab.click("Choose a file")
  tab.type(css("dialog input[type=file]"), "list.csv")
}

fn download_csv(tab: BrowserTab) -> Text {
  show(tab, "Cue sheet")
  tab.click("Download CSV")
  show(tab, "Cues")
  tab.downloads().last()?.text() else panic("nothing was downloaded")
}

// Opens an episode that has no compositions, in a browser of its own.
fn open_empty_episode(rate: Rate, end: Str) -> BrowserTab {
  picture = Span { start: rate.read("01:00:00:00"), end: rate.read(end) }
  tab = open_tab("/", browser: rate.name)
  tab.store(:unsent, "episode", json.encode(Episode(sample_details, rate, picture)))
  tab
}

test "the page's own CSV gives the same cues, titles, credits and totals, at its own rate" {
  set_time_limit(120s)
  tab = open_settled_sample()
  show(tab, "Compositions")
  for (title, renamed) in [("Lament for Tuba", "007"), ("Jam Today!", `'Twas Zoë's "Jam"`)] {
    tab.click("Edit {title}")
    tab.type("Title", renamed)
    tab.click("Save composition")
  }

  exported = download_csv(tab)
  same_rate = open_empty_episode(:fps_24, "01:06:48:00")
  same_rate.click("Import a cue list")
  choose_list(same_rate, exported.bytes)
  same_rate.click("Import")
  expect sizes(same_rate) == (8, 5) and download_csv(same_rate) == exported
  expect cells(same_rate, "cues", "Composition") == cells(tab, "cues", "Composition")

  other_rate = open_empty_episode(:fps_25, "01:06:48:00")
  other_rate.click("Import a cue list")
  choose_list(other_rate, exported.bytes)
  expect import_errors(other_rate) == List.filled_by(25, index => {
    "Row {index + 2}: The frame rate is “24 fps”, and this episode's is “25 fps”."
  })
}

test "a CSV with queried cues is refused" {
  set_time_limit(120s)
  tab = open_empty_episode(:fps_24, "01:06:48:00")
  tab.click("Import a cue list")
  choose_list(tab, download_csv(open_tab("/")).bytes)
  tab.click("Import")
  expect import_errors(tab) == [13, 14, 15, 16, 17].map(row => {
    "Row {row}: This cue is queried, so nobody has confirmed its times."
  })

  expect tab.is_disabled("Undo")
}

test "a file that isn't UTF-8 is refused, with advice to paste" {
  set_time_limit(120s)
  tab = open_tab("/")
  draft_import(tab, tuba_clips)
  pasted = tab.value("Cue list")
  latin_1: List<u8> = ['Z', 'o', 0xeb, ',']
  utf_16: List<u8> = ['E', 0, 'n', 0, 'd', 0]
  choose_list(tab, each(latin_1, utf_16, concat([[0xff, 0xfe], utf_16])))
  expect problem(tab).contains("UTF-8") and problem(tab).contains("paste")
  expect tab.value("Cue list") == pasted
  tab.type("Cue list", "Composition,Start,End")
  expect problem(tab) == ""
}

test "Escape asks before it loses credits that were given to a file's compositions" {
  set_time_limit(120s)
  tab = open_tab("/")
  tab.click("Import a cue list")
  choose_list(tab, "Composition,Start,End\r\nBonk,01050000,01050100\r\n".bytes)
  give_credits(tab, "Give shared credits", "Runaway Teacart")
  tab.press("escape")
  tab.click("Keep editing")
  expect cells(tab, "import-compositions", "Writers") == [teacart_writers]
}

test "the form closes if another tab takes back the recut that the list is timed to" {
  set_time_limit(120s)
  tab = open_tab("/")
  draft_insert(tab, "01:00:35:00", "48f")
  tab.click("Record recut")
  draft_import(tab, tuba_clips)
  tab.type("Timed to", "The cut before recut 2 (Inserted scene, 01:00:35:00 to 01:00:37:00)")
  tab.store(:unsent, "episode", json.encode(episode_with([])))
  expect tab.count(css("dialog")) == 0
}

test "the preview follows a cue that another tab adds" {
  set_time_limit(120s)
  first = open_tab("/")
  second = open_tab("/")
  draft_import(first, tuba_clips)
  draft_import(second, tuba_clips[3..4])
  second.click("Import")
  expect becomes_true(
    2s,
    () => cells(first, "import-cues", "Status") == ["Confirmed", "Skipped", "Confirmed"],
  )
  first.click("Import")
  expect becomes_true(2s, () => cue_count(second) == 11)
  expect read_stamp(second) == "Draft: 2 cues queried"
}

test "Undo's keys can't take back a recut while a list is timed to it" {
  set_time_limit(120s)
  tab = open_tab("/")
  draft_insert(tab, "01:00:35:00", "48f")
  tab.click("Record recut")
  draft_import(tab, tuba_clips)
  tab.press_in(each("Cue list", "Join clips", "Cancel"), "control+z")
  expect tab.count(css(".splice")) == 2
  tab.click("Cancel")
  tab.press_in("Add cue", "control+z")
  expect tab.count(css(".splice")) == 1
}

test "sorting the preview imports nothing" {
  set_time_limit(120s)
  tab = open_tab("/")
  draft_import(tab, tuba_clips)
  tab.click(css("#import-cues th button", text: "Start"))
  expect cells(tab, "import-cues", "Rows") == ["6", "5", "2–4"] and tab.is_disabled("Undo")
}

test "the preview fits a phone" {
  set_time_limit(120s)
  tab = open_tab("/")
  tab.resize(360, 800)
  draft_import(tab, ["Boing,BI,01050000,01050100", "Jam Today!,BV,01020000,01020100"])
  give_credits(tab, "Give shared credits", "Jam Today!")
  for part in ["dialog", "#import-cues", "#import-compositions"] {
    expect not tab.overflows_horizontally(css(part))
  }
}
