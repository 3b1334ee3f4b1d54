import csv
import test_tabs { BrowserTab, css, open_tab }
import ../readings {
  cells, cue_count, import_errors, import_warnings, problem, read_stamp, sizes, total_frames,
}
import ../steps {
  choose_list, copy_credits, double_sato, draft_import, first_cut, give_credits,
  open_settled_sample, show,
}

with test_tabs

const teacart_writers = "Marisol Vega Composer, ASCAP 75% Kenji Sato Composer, ASCAP 25%"

test "a new composition needs credits, and one Undo takes back the whole import" {
  set_time_limit(120s)
  rows: [[Str]] = [
    ["start", "END", "Track", "Composition", "Use"],
    ["01:00:31:00", "01:00:35:00", "MX1", "Boing, Boing", ""],
    ["01013800", "01014012", "MX1", "jam today!", "bv"],
    ["01:03:06:00", "01:03:08:12", "MX2", "BOING, BOING", "Visual instrumental"],
  ]
  var writer = csv.Writer.for_programs(each(',', '\t'), line_ending: :lf)
  for row in rows { writer.write_row(row.map(cell => Text(cell))) }

  tab = open_settled_sample()
  tab.click("Import a cue list")
  tab.paste("Cue list", writer.take_text())
  tab.click("Import")
  expect problem(tab) == "Nothing was imported. No credits yet for “Boing, Boing”."
  give_credits(tab, "Give shared credits", "Runaway Teacart")
  expect cells(tab, "import-compositions", "Writers") == [teacart_writers]
  expect cells(tab, "import-compositions", "Publishers")
    == ["Riverbank Tunes Publisher, ASCAP 100%"]
  tab.click("Import")
  expect tab.is_visible("Imported 3 cues and 1 composition.")
  expect sizes(tab) == (11, 6) and read_stamp(tab) == "All cues confirmed"
  expect cells(tab, "cues", "Use")[1] == "Background instrumental"
  expect total_frames(tab, "Boing, Boing") == "156" and total_frames(tab, "Jam Today!") == "1,746"

  tab.click("Undo")
  expect sizes(tab) == (8, 5)
  tab.click("Redo")
  show(tab, "Compositions")
  tab.click("Edit Boing, Boing")
  tab.type("Share of writer 1", "50")
  tab.type("Share of writer 2", "50")
  tab.click("Save composition")
  writers = cells(tab, "compositions", "Writers")
  expect writers[0] == "Marisol Vega Composer, ASCAP 50% Kenji Sato Composer, ASCAP 50%"
  expect writers[4] == teacart_writers
}

test "a list's credits go to a new composition, and only get a warning for an existing one" {
  set_time_limit(120s)
  header = "Composition,Start,End,Role,Name,Society,Share %"
  rows: [Str] = [
    "Sting,01:00:31:00,01:00:32:00,Composer,Kenji Sato,ASCAP,66.67",
    "Sting,01:00:31:00,01:00:32:00,Arranger,Theo Okafor,BMI,33.33",
    "Sting,01:00:31:00,01:00:32:00,Publisher,Brine Songs,BMI,100",
    "Sting,01:00:40:00,01:00:41:00,Publisher,Brine Songs,BMI,100.00",
    "Jam Today!,01:00:33:00,01:00:34:00,Composer,Kenji Sato,ASCAP,100",
  ]
  tab = open_settled_sample()
  draft_import(tab, rows, header)
  sound = tab.value("Cue list")
  tab.type("Cue list", sound.replace("66.67", "66.66"))
  tab.click("Import")
  expect import_errors(tab) == ["“Sting”: Writers' shares total 99.99%, which is 0.01% short."]
  expect cue_count(tab) == 8

  tab.type("Cue list", sound)
  expect import_warnings(tab)
    == ["The list gives “Jam Today!” other credits. It will keep those that it has."]
  expect cells(tab, "import-compositions", "Credits") == ["From the list"]
  tab.click("Import")
  expect sizes(tab) == (11, 6)
  expect total_frames(tab, "Sting") == "48" and total_frames(tab, "Jam Today!") == "1,710"
  show(tab, "Compositions")
  expect cells(tab, "compositions", "Writers")[4]
    == "Kenji Sato Composer, ASCAP 66.67% Theo Okafor Arranger, BMI 33.33%"
  expect cells(tab, "compositions", "Publishers")[4] == "Brine Songs Publisher, BMI 100%"
  expect tab.texts(css("#compositions li b"))[..5]
    == ["33.34%", "33.33%", "33.33%", "66.67%", "33.33%"]
}

test "any new composition can have its own credits, and every choice outlasts a correction" {
  set_time_limit(120s)
  tab = open_tab("/")
  draft_import(tab, ["Bonk,BI,01050000,01050100", "Zip,XX,01050100,01050200"])
  tab.type("Timed to", first_cut)
  tab.click("Join clips")
  tab.click("Give own credits, Zip")
  expect tab.value("Name of writer 1") == ""
  tab.type("Name of writer 1", "Zed")
  tab.click("Save credits")
  expect tab.is_visible("Give publisher 1 a name.")
  tab.type("Name of publisher 1", "Spring Music")
  tab.click("Save credits")
  expect import_errors(tab)[1] == "No credits yet for “Bonk”."
  give_credits(tab, "Give shared credits", "Runaway Teacart")
  give_credits(tab, "Give own credits, Bonk", "Lament for Tuba")
  expect cells(tab, "import-compositions", "Writers")
    == ["Kenji Sato Composer, ASCAP 100%", "Zed Composer 100%"]
  tab.click("Use shared credits, Bonk")

  corrected = [
    "Composition,Start,End", "ZIP,01050100,01050200", "Zip,01050200,01050300",
    "Bonk,01050000,01050100",
  ]
  tab.type("Cue list", corrected.join("\n"))
  tab.click("Import")
  expect cells(tab, "cues", "Composition")[5..8]
    == ["Bonk Marisol Vega, Kenji Sato", "ZIP Zed", "ZIP Zed"]
  expect cells(tab, "cues", "Start")[5] == "01:04:48:00"
}

// Writes each row of an open form's credits as its name and its share.
fn typed_credits(tab: BrowserTab) -> List<Text> {
  var rows = List<Text>()
  for noun in ["writer", "publisher"] {
    var number = 1
    while tab.is_visible("Remove {noun} {number}") {
      rows.push("{tab.value("Name of {noun} {number}")}|{tab.value("Share of {noun} {number}")}")
      number += 1
    }
  }

  rows
}

test "a composition's own credits start as the shared ones, and outlast autocorrect" {
  set_time_limit(120s)
  tab = open_tab("/")
  draft_import(
    tab,
    ["Bonk,01:00:31:00,01:00:32:00", "Zip...,01:00:33:00,01:00:34:00"],
    "Composition,Start,End",
  )
  tab.click("Give shared credits")
  expect typed_credits(tab) == ["|100", "|100"]
  copy_credits(tab, "Runaway Teacart")
  tab.click("Save credits")

  tab.click("Give own credits, Zip...")
  expect typed_credits(tab) == ["Marisol Vega|75", "Kenji Sato|25", "Riverbank Tunes|100"]
  tab.click("Split writers evenly")
  tab.click("Save credits")
  tab.type("Cue list", tab.value("Cue list").replace("Zip...", "Zip…"))
  tab.click("Import")

  show(tab, "Compositions")
  (titles, writers) =
    (cells(tab, "compositions", "Composition"), cells(tab, "compositions", "Writers"))
  expect titles[0] == "Bonk" and writers[0] == teacart_writers
  expect titles[6] == "Zip…"
  expect writers[6] == "Marisol Vega Composer, ASCAP 50% Kenji Sato Composer, ASCAP 50%"
}

test "two identical credits are refused in an import's shared credits, or a composition's own" {
  set_time_limit(120s)
  tab = open_tab("/")
  draft_import(tab, ["Bonk,BI,01050000,01050100"])
  tab.click(each("Give shared credits", "Give own credits, Bonk"))
  copy_credits(tab, "Lament for Tuba")
  double_sato(tab)
  tab.click("Save credits")
  expect problem(tab) == "Kenji Sato has 2 identical credits. Give one row with their sum, 100%."
  expect import_errors(tab) == ["No credits yet for “Bonk”."]
}

test "Escape asks before it loses credits that were given to a file's compositions" {
  set_time_limit(120s)
  tab = open_tab("/")
  tab.click("Import a cue list")
  choose_list(tab, "Composition,Start,End\r\nBonk,01050000,01050100\r\n".bytes)
  give_credits(tab, "Give shared credits", "Runaway Teacart")
  tab.press("escape")
  tab.click("Keep editing")
  expect cells(tab, "import-compositions", "Writers") == [teacart_writers]
}
