import json
import test_tabs { css, open_tab, role }
import ../readings { cells, problem }
import ../rules/composition { Credit, Split }
import ../sample { sample_episode }
import ../steps { FormKind, copy_credits, double_sato, fill_in, open_file, show }

with test_tabs

test "a composition isn't saved until both sides total exactly 100%" {
  tab = open_tab("/")
  show(tab, "Compositions")
  tab.click("Edit Jam Today!")
  tab.type("Share of writer 1", "33.33")
  tab.type("Share of publisher 2", "40")
  expect tab.texts(css("output"))
    == ["Total 99.99%, which is 0.01% short", "Total 106.67%, which is 6.67% over"]
  tab.click("Save composition")
  expect problem(tab) == "Writers' shares total 99.99%, which is 0.01% short."

  tab.click("Split writers evenly")
  tab.click("Save composition")
  expect problem(tab) == "Publishers' shares total 106.67%, which is 6.67% over."

  tab.type("Share of publisher 1", "60")
  tab.click("Save composition")
  expect tab.texts(css("#compositions li b"))[..5] == ["33.34%", "33.33%", "33.33%", "60%", "40%"]
}

const sato_twice = "Kenji Sato has 2 identical credits. Give one row with their sum, 100%."

test "two identical credits are refused, but one person can have two roles" {
  tab = open_tab("/")
  show(tab, "Compositions")
  tab.click("Edit Lament for Tuba")
  double_sato(tab)
  tab.click("Save composition")
  expect problem(tab) == sato_twice and tab.stored(:unsent, "episode") is none

  tab.type("Role of writer 2", "Arranger")
  tab.click("Save composition")
  expect cells(tab, "compositions", "Writers")[1]
    == "Kenji Sato Composer, ASCAP 50% Kenji Sato Arranger, ASCAP 50%"
}

test "an episode that has two identical credits still opens, from a copy or the browser" {
  var episode = sample_episode()
  tuba = copy episode.compositions[5]
  half = Credit { ..tuba.writers.credits[0], share: 50 }
  episode.replace_composition(5, Composition(tuba.title, Split([half, half]), tuba.publishers))
  tab = open_tab("/")
  open_file(tab, json.encode(episode))
  tab.reload()
  show(tab, "Compositions")
  expect cells(tab, "compositions", "Writers")[1]
    == "Kenji Sato Composer, ASCAP 50% Kenji Sato Composer, ASCAP 50%"
  tab.click("Edit Lament for Tuba")
  tab.click("Save composition")
  expect problem(tab) == sato_twice
}

test "a writer who replaces another is offered the share that's left" {
  tab = open_tab("/")
  show(tab, "Compositions")
  tab.click("Edit Runaway Teacart")
  tab.double_click("Remove writer 1")
  expect tab.value("Name of writer 1") == "Kenji Sato"
  tab.click("Add writer")
  expect tab.value("Share of writer 2") == "75" and tab.is_focused("Name of writer 2")
  tab.press("enter")
  expect problem(tab) == "Give writer 2 a name."
}

test "a title can't be blank, or be used twice" {
  tab = open_tab("/")
  show(tab, "Compositions")
  tab.click("Add composition")
  tab.click("Save composition")
  expect problem(tab) == "Give the composition a title."
  tab.type("Title", " jam TODAY! ")
  tab.click("Save composition")
  expect problem(tab).starts_with("“Jam Today!” is already listed.")
}

test "a composition can be entered in the middle of a cue, which keeps what was typed" {
  tab = open_tab("/")
  tab.click("Add cue")
  tab.type("Start", "01:00:31:00")
  tab.click("New composition")
  tab.press("escape")
  tab.click("New composition")
  tab.type("Title", "Boing")
  tab.type("Name of writer 1", "oka")
  tab.click(role(:option, "Theo Okafor BMI"))
  expect tab.value("Society of writer 1") == "BMI"
  tab.type("Name of publisher 1", "Spring Music")
  tab.click("Save composition")
  expect problem(tab) == ""

  tab.type("End", "01:00:32:00")
  tab.click("Save cue")
  expect cells(tab, "cues", "Composition")[1] == "Boing Theo Okafor"
  expect cells(tab, "cues", "Length")[1] == "00:00:01:00 24 frames"
}

test "a change of credit shows on the sheet for every cue of that composition" {
  tab = open_tab("/")
  show(tab, "Compositions")
  tab.click("Edit Tiptoe to the Pantry")
  tab.type("Role of writer 1", "Arranger")
  tab.type("Society of writer 1", "PRS")
  tab.type("Society of publisher 1", "")
  tab.click("Add writer")  // A row that's left blank is dropped.
  tab.click("Save composition")
  show(tab, "Cue sheet")
  for row in [1, 5] {
    expect cells(tab, "sheet-cues", "Writers")[row] == "Marisol Vega Arranger, PRS 100%"
    expect cells(tab, "sheet-cues", "Publishers")[row] == "Riverbank Tunes Publisher 100%"
  }
}

test "Escape in a name keeps the form, whether or not there were suggestions to put away" {
  tab = open_tab("/")
  show(tab, "Compositions")
  tab.click("Add composition")
  tab.type("Title", "Boing")
  tab.type("Name of writer 1", each("Theo", "Theodora"))
  tab.press("escape")
  expect tab.count(css(".form-dialog")) == 1
}

test "a piece can't be listed again with a second space in its title" {
  tab = open_tab("/")
  fill_in(tab, :new_composition)
  tab.type("Title", "Jam  Today!")
  tab.click("Save composition")
  expect problem(tab).starts_with("“Jam Today!” is already listed.")
}

test "a title or a name that shows nothing isn't accepted" {
  (form, field, message) = each(
    (FormKind.new_composition, "Title", "Give the composition a title."),
    (FormKind.new_composition, "Name of writer 1", "Give writer 1 a name."),
    (FormKind.new_episode, "Episode title", "Give the episode a title."),
  )
  tab = open_tab("/")
  fill_in(tab, form)
  tab.type(field, "\u{200b} \u{2060}")
  tab.press("enter")
  expect problem(tab) == message
}

test "copied credits replace those typed, and changing them leaves their source alone" {
  tab = open_tab("/")
  fill_in(tab, :new_composition)
  copy_credits(tab, "Jam Today!")
  copy_credits(tab, "Runaway Teacart")
  expect tab.value("Title") == "Boing" and tab.value("Name of writer 1") == "Marisol Vega"
  tab.click("Split writers evenly")
  tab.click("Save composition")

  writers = cells(tab, "compositions", "Writers")
  expect writers[0] == "Marisol Vega Composer, ASCAP 50% Kenji Sato Composer, ASCAP 50%"
  expect writers[4] == "Marisol Vega Composer, ASCAP 75% Kenji Sato Composer, ASCAP 25%"
  expect cells(tab, "compositions", "Publishers")[0] == "Riverbank Tunes Publisher, ASCAP 100%"
}

test "Escape closes the list of credits to copy, and keeps the form" {
  tab = open_tab("/")
  fill_in(tab, :new_composition)
  tab.click("Copy credits from…")
  expect tab.count(role(:menuitem)) == 5
  tab.press("escape")
  expect tab.count(role(:menuitem)) == 0 and tab.count(css("dialog")) == 1
}
