import test_tabs { css, open_tab, role }
import ../readings { cells, figures, problem, sizes }
import ../steps { FormKind, add_cue, begin_episode, choose, draft_insert, fill_in, show }

with test_tabs

test "an episode of one's own starts with nothing of the sample's" {
  tab = open_tab("/")
  tab.click("Begin your own")
  tab.click("Begin episode")
  expect problem(tab) == "Give the episode a title."
  tab.type("Episode title", "Pilot")
  tab.type("End of picture", "01:11:00:00")
  tab.click("Begin episode")
  expect tab.is_visible("Not a note yet.") and not tab.is_visible("Begin your own")
  expect tab.is_visible("No cues yet. Add the first piece of music that's heard.")
  show(tab, "Compositions")
  expect tab.is_visible("No compositions yet. Enter each piece once, however often it's heard.")
  show(tab, "Recuts")
  expect tab.is_visible("The picture hasn't been recut.")
  show(tab, "Cue sheet")
  expect tab.texts(css(".stamp")) == ["Draft: no cues"]
  expect tab.texts(css(".particulars dd"))
    == ["Pilot", "00:11:00:00", "01:00:00:00 to 01:11:00:00", "24 fps"]
}

test "the episode after one's own starts with its series, makers, start and compositions" {
  set_time_limit(120s)
  tab = open_tab("/")
  choose(tab, "Edit details…")
  tab.type("Episode number", "108")
  tab.click("Save details")
  choose(tab, "New episode…")
  for (label, text) in [
    ("Series", "Otter & Pickle"),
    ("Production company", "Riverbank Animation"),
    ("Prepared by", "Nora Quill"),
    ("Start of picture", "01:00:00:00"),
    ("Episode title", ""),
    ("Episode number", ""),
    ("End of picture", ""),
  ] {
    expect tab.value(role(:field, label)) == text
  }

  tab.type("Episode title", "Finale")
  tab.type("End of picture", "01:11:00:00")
  tab.click("Begin episode")
  expect sizes(tab) == (0, 5)
  show(tab, "Recuts")
  expect tab.is_visible("The picture hasn't been recut.")
}

test "in drop-frame, a cue that's shifted over a minute keeps its frames" {
  tab = open_tab("/")
  begin_episode(tab, "Pilot", rate: :fps_29_97_df, end: "01:11:00:00", keeps_compositions: true)
  expect problem(tab) == "End: drop-frame timecode skips frames 00 and 01 of that minute."
  tab.type("End of picture", "01:10:00:00")
  tab.click("Begin episode")

  add_cue(tab, "Jam Today!", "01:00:50:00", "01:00:59:00")
  draft_insert(tab, "01:00:00:00", "00:00:05:00")
  tab.click("Record recut")
  expect cells(tab, "cues", "Start") == ["01:00:55;00"]
    and cells(tab, "cues", "End") == ["01:01:04;02"]
  expect cells(tab, "cues", "Length") == ["00:00:09;00 270 frames"]
}

test "details can be corrected, but not so as to strand a cue" {
  tab = open_tab("/")
  choose(tab, "Edit details…")
  expect tab.is_disabled(role(:field, "Frame rate"))
  tab.type("Episode title", "Jam Tomorrow")
  tab.type("End of picture", "01:06:47:23")
  tab.click("Save details")
  expect problem(tab).starts_with("That would leave a cue outside the picture.")
  tab.type("End of picture", "01:06:50:00")
  tab.click("Save details")
  expect tab.texts(css("h1")) == ["Jam Tomorrow"]
    and figures(tab)[..2] == ["00:06:50:00", "00:05:45:00"]
  tab.click("Undo")
  expect tab.texts(css("h1")) == ["The Great Jam Robbery"]
}

test "a new episode can keep every composition, and Undo brings back the old one's queries" {
  tab = open_tab("/")
  show(tab, "Compositions")
  credits = tab.texts(css("#compositions li"))
  begin_episode(tab, "Pilot", keeps_compositions: true)
  expect tab.texts(css("#compositions li")) == credits
  expect cells(tab, "compositions", "Cues") == ["0", "0", "0", "0", "0"]
  tab.click("Undo")
  expect tab.is_visible("Hold it! 2 cues to confirm.")
}

test "a new episode warns of what it replaces once the sample has had any kind of edit" {
  tab = open_tab("/")
  choose(tab, "New episode…")
  expect tab.count(css("form .warning")) == 0
  tab.click("Cancel")

  fill_in(tab, each(FormKind.new_cue, :cue, :new_composition, :composition, :recut, :details))
  tab.press("enter")
  choose(tab, "New episode…")
  expect tab.count(css("form .warning"), showing: "This replaces “The Great Jam Robbery”.") == 1
}
