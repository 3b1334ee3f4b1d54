import test_tabs { BrowserTab, open_tab }
import ../readings { import_errors, import_warnings, problem, total_frames }
import ../steps { draft_import }

// Pastes a list of three cues that have these notes.
fn draft_noted(tab: BrowserTab, notes: [Str], divider: Str = ",") {
  list = [
    "Composition,Start,End,Notes",
    "Jam Today!,01:00:31:00,01:00:32:00,{notes[0]}",
    "Jam Today!,01:00:33:00,01:00:34:00,{notes[1]}",
    "Lament for Tuba,01:00:35:00,01:00:40:00,{notes[2]}",
  ]
  tab.click("Import a cue list")
  tab.paste("Cue list", list.join("\n").replace(",", divider))
}

test "quotation marks that would hide a cue stop the import, at the row of the first"
    with test_tabs {
  set_time_limit(120s)
  (notes, row) = each((["reprise", `"`, `"`], 3), ([`"Look out`, "", `the 12"`], 2))
  tab = open_tab("/")
  draft_noted(tab, notes, divider: each(",", "\t"))
  expect import_errors(tab).size == 1
  expect import_errors(tab)[0].starts_with("Row {row}: The quotation mark (\") in column 4 ")
  tab.click("Import")
  expect problem(tab).starts_with("Nothing was imported.")
  expect tab.stored(:unsent, "episode") is none
}

test "without its ditto marks, the list adds every cue" with test_tabs {
  set_time_limit(120s)
  tab = open_tab("/")
  draft_noted(tab, ["reprise", "", ""])
  tab.click("Import")
  expect tab.is_visible("Imported 3 cues.")
  expect total_frames(tab, "Lament for Tuba") == "420"
    and total_frames(tab, "Jam Today!") == "1,734"
}

test "a real note of two lines is imported, even if it mentions a time" with test_tabs {
  set_time_limit(120s)
  tab = open_tab("/")
  draft_import(
    tab,
    [
      "Jam Today!,01:00:31:00,01:00:32:00,\"Soft, then loud\nhit at 01:00:31:12\"",
      "Lament for Tuba,01:00:35:00,01:00:40:00,",
    ],
    "Composition,Start,End,Notes",
  )
  expect import_errors(tab) == []
  expect import_warnings(tab) == ["This column is ignored: “Notes”."]
  tab.click("Import")
  expect tab.is_visible("Imported 2 cues.")
}

test "times outside Start and End get the first warning, and don't stop the import" with test_tabs {
  set_time_limit(120s)
  tab = open_tab("/")
  draft_import(
    tab,
    [
      "Jam Today!,01:00:31:00,01:00:32:00,Composer,Kenji Sato,100,reprise",
      ",,,,,,Lament for Tuba 01:00:35:00 01:00:40:00",
    ],
    "Composition,Start,End,Role,Name,Share %,Notes",
  )
  expect import_errors(tab) == []
  expect import_warnings(tab) == [
    "Row 3 has times outside Start and End, which won't be imported. If they're a cue's, look for a stray quotation mark (\") or cells that have slipped.",
    "This column is ignored: “Notes”.",
    "The list gives “Jam Today!” other credits. It will keep those that it has.",
  ]
  tab.click("Import")
  expect tab.is_visible("Imported 1 cue.")
  expect total_frames(tab, "Jam Today!") == "1,710"
  expect total_frames(tab, "Lament for Tuba") == "300"
}
