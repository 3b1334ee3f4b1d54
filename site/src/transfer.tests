import json
import test_tabs { becomes_true, css, open_tab }
import ./readings { cue_count }
import ./sample { sample_episode }
import ./steps { add_cue, begin_episode, choose, open_file }

with test_tabs

test "a copy is named after its episode" {
  tab = open_tab("/")
  choose(tab, "Save a copy")
  expect tab.downloads().map(file => file.name) == ["The Great Jam Robbery cue sheet.json"]
}

test "a saved copy opens with its queries, after asking to replace one's own work" {
  tab = open_tab("/")
  choose(tab, "Save a copy")
  saved = tab.downloads()[0].text()
  begin_episode(tab, "Pilot")

  open_file(tab, saved)
  tab.click("Cancel")
  expect tab.texts(css("h1")) == ["Pilot"]
  open_file(tab, saved)
  tab.click("Open")
  expect tab.is_visible("Hold it! 2 cues to confirm.") and cue_count(tab) == 8
  tab.click("Undo")
  expect tab.texts(css("h1")) == ["Pilot"]
}

test "a copy whose shares have been tampered with isn't opened" {
  tab = open_tab("/")
  choose(tab, "Save a copy")
  open_file(tab, tab.downloads()[0].text().replace("33.34", "43.34"))
  expect tab.is_visible("That file is damaged, or wasn't saved by this page.")
  expect tab.is_disabled("Undo")
}

test "a copy that the composition's form would have refused isn't opened" {
  (sound, broken) = each(
    ("Lament for Tuba", "jam today!"),
    ("Kenji Sato", ""),
    (`"role":"lyricist"`, `"role":"publisher"`),
  )
  tab = open_tab("/")
  choose(tab, "Save a copy")
  open_file(tab, tab.downloads()[0].text().replace(sound, broken))
  expect tab.is_visible("That file is damaged, or wasn't saved by this page.")
  expect tab.is_disabled("Undo")
}

test "a copy that the page couldn't have written isn't opened" {
  (sound, broken) = each(
    (`"next_id":14`, `"next_id":9223372036854775807`),
    (`"query"`, `"qery"`),
    (`"confirmed":{"start":91200`, `"confirmed":{"start":90200`),
    ("The Great Jam Robbery", " "),
  )
  tab = open_tab("/")
  open_file(tab, json.encode(sample_episode()).replace(sound, broken))
  expect tab.is_visible("That file is damaged, or wasn't saved by this page.")
  expect tab.is_disabled("Undo")
}

test "a copy doesn't replace cues that were added to the sample without asking" {
  tab = open_tab("/")
  add_cue(tab, "Jam Today!", "01:00:31:00", "01:00:32:00")
  open_file(tab, json.encode(sample_episode()))
  expect cue_count(tab) == 9
  tab.click("Open")
  expect cue_count(tab) == 8
}

test "agreeing to replace one episode doesn't replace the next, which another tab has begun" {
  first = open_tab("/")
  begin_episode(first, "Pilot")
  second = open_tab("/")
  open_file(first, json.encode(sample_episode()))
  begin_episode(second, "Finale")
  expect becomes_true(2s, () => first.texts(css("h1")) == ["Finale"])
  expect first.is_visible("It replaces “Pilot” in this browser.")
  first.click("Open")
  expect first.texts(css("h1")) == ["Finale"]
  expect first.is_visible("The episode just changed in another tab.")
}
