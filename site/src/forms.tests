// What becomes of each open form when another tab changes the episode.
import json
import test_tabs { BrowserTab, becomes_true, css, open_tab, wait }
import ./readings { cells, cue_count, figures }
import ./rules/answer { settle }
import ./rules/episode { Details, Episode }
import ./rules/examples { cue_at, frames, trim, tune }
import ./sample { sample_episode }
import ./steps {
  FormKind, add_cue, begin_episode, choose, copy_credits, draft_credit, draft_import, fill_in,
  rename, show,
}

with test_tabs

// The filled-in forms are about cue 2 and "Jam Today!", which have these ids. Cue 2 is of "Tiptoe
// to the Pantry".
const cue_id = 7
const composition_id = 3

type Change =
  | other_entries
  | its_cue
  | its_composition
  | other_title
  | recut
  | picture
  | episode_title
  | makers

fn sample_after(change: Change) -> Episode {
  var theirs = sample_episode()
  match change {
    :other_entries => {
      settle(edit theirs, 9, :accept)
      theirs.remove_cue(6)
      added = theirs.add_composition(tune("Waltz"))
      theirs.add_cue(cue_at(86_400, 86_500, composition_id: added))
    }
    :its_cue => theirs.replace_cue(cue_id, cue_at(86_400, 86_500))
    :its_composition => theirs.replace_composition(composition_id, tune("Waltz"))
    :other_title => theirs.replace_composition(5, tune("Waltz"))
    :recut => theirs.record(trim(86_424, 86_448))
    :picture => theirs.set_picture(theirs.rate, frames(0, 100_000))
    :episode_title => theirs.details.title = "Finale"
    :makers => theirs.details = Details { ..theirs.details, company: "Weir", prepared_by: "Bo" }
  }

  theirs
}

// Whether saving the form could now undo the change, or mean something other than what was typed.
table outdates(form: FormKind, change: Change) -> Bool {
  :new_episode     | _                                => true
  :new_composition | _                                => false
  _                | :episode_title                   => true
  :composition     | :its_composition                 => true
  :composition     | _                                => false
  :late_credit     | :its_composition or :other_title => true
  :late_credit     | _                                => false
  _                | :recut or :picture               => true
  :details         | :makers                          => true
  :new_cue         | :its_composition                 => true
  :cue             | :its_cue                         => true
  _                | _                                => false
}

test "a form only closes if it's outdated, and otherwise saves as if it had been opened afterward" {
  set_time_limit(240s)
  (form, change) = (each(FormKind.all), each(Change.all))
  theirs = json.encode(sample_after(change))
  tab = open_tab("/")
  fill_in(tab, form)
  tab.store(:unsent, "episode", theirs)
  expect (tab.count(css("dialog")) == 0) == outdates(form, change)
  if outdates(form, change) { return }

  tab.press("enter")
  saved = tab.stored(:unsent, "episode")
  expect saved != theirs
  tab.store(:unsent, "episode", theirs)
  fill_in(tab, form)
  tab.press("enter")
  expect tab.stored(:unsent, "episode") == saved
}

test "a form is outdated when another tab takes back this tab's own recut" {
  tab = open_tab("/")
  fill_in(tab, :recut)
  tab.press("enter")
  fill_in(tab, :cue)
  tab.store(:unsent, "episode", json.encode(sample_episode()))
  expect tab.count(css("dialog")) == 0
}

fn is_closed_with_reason(tab: BrowserTab) -> Bool {
  wait(1s)
  tab.count(css("dialog")) == 0
    and tab.is_visible("The episode changed in another tab, so the form was closed.")
}

test "an import keeps its list and credits when another tab corrects Prepared by" {
  set_time_limit(120s)
  (first, second) = (open_tab("/"), open_tab("/"))
  draft_import(first, ["New One,01:00:31:00,01:00:32:00"], "Composition,Start,End")
  first.click("Give shared credits")
  copy_credits(first, "Lament for Tuba")
  first.click("Save credits")

  choose(second, "Edit details…")
  second.type("Prepared by", "Nora A. Quill")
  second.click("Save details")
  expect not is_closed_with_reason(first)
  expect cells(first, "import-compositions", "Writers") == ["Kenji Sato Composer, ASCAP 100%"]
  first.click("Import")
  wait(1s)
  for tab in [first, second] {
    expect cue_count(tab) == 9
    show(tab, "Cue sheet")
    expect tab.texts(css(".particulars dd")).has("Nora A. Quill")
  }
}

test "a new cue outlasts another composition's renaming, but not its own or a recut" {
  set_time_limit(120s)
  (first, second) = (open_tab("/"), open_tab("/"))
  fill_in(first, :new_cue)
  rename(second, "Lament for Tuba", "Dirge")
  expect not is_closed_with_reason(first) and first.value("Start") == "01:00:31:00"
  if each(true, false) {
    rename(second, "Jam Today!", "Jam Tomorrow")
  } else {
    fill_in(second, :recut)
    second.click("Record recut")
  }

  expect is_closed_with_reason(first)
}

test "credits that were meant for one episode don't go to the next, which another tab begins" {
  set_time_limit(120s)
  (first, second) = (open_tab("/"), open_tab("/"))
  if each(true, false) {
    draft_credit(first, "Ada Quill", "Arranger", "", "10", ["Lament for Tuba"])
  } else {
    show(first, "Compositions")
    first.click("Edit Lament for Tuba")
  }

  begin_episode(second, "Pilot", keeps_compositions: true)
  expect is_closed_with_reason(first)
  expect cells(first, "compositions", "Writers")[1] == "Kenji Sato Composer, ASCAP 100%"
}

test "an edit of a cue closes if the composition that it had, or the one now chosen, is renamed" {
  set_time_limit(120s)
  (title, closes) =
    each(("Tiptoe to the Pantry", true), ("Jam Today!", true), ("Lament for Tuba", false))
  tab = open_tab("/")
  fill_in(tab, :cue)
  tab.type("Composition", "Jam Today!")
  tab.store(:unsent, "episode", json.encode(sample_episode()).replace(title, "Waltz"))
  expect is_closed_with_reason(tab) == closes
}

test "a form with times from before another tab's recut can't confirm its cue" {
  tab = open_tab("/")
  tab.click("Edit cue 1")
  var theirs = sample_episode()
  theirs.record(trim(86_424, 86_448))
  tab.store(:unsent, "episode", json.encode(theirs), is_heard: false)
  tab.click("Save cue")
  expect tab.is_visible("The episode changed in another tab, so the form was closed.")
  expect tab.count(css("dialog")) == 0 and cells(tab, "cues", "Status")[0] == "Queried"
}

test "a half-typed composition outlasts confirming a cue in another tab" {
  first = open_tab("/")
  second = open_tab("/")
  fill_in(first, :new_composition)
  second.click("Confirm new times, cue 4")
  expect becomes_true(2s, () => first.texts(css(".bubble")) == ["Hold it! 1 cue to confirm."])
  expect first.value("Title") == "Boing"
}

test "a form closes when another tab changes the episode under it" {
  first = open_tab("/")
  second = open_tab("/")
  first.click("Edit cue 2")
  second.click("Remove cue 2")
  expect becomes_true(2s, () => first.count(css("dialog")) == 0)

  add_cue(first, "Jam Today!", "01:00:31:00", "01:00:32:00")
  expect becomes_true(2s, () => figures(second)[1] == "00:04:50:12")
}
