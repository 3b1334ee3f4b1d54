import json
import random
import test_tabs { BrowserTab, css, open_tab, wait }
import ./readings { cells, cue_count }
import ./rules/episode { Episode }
import ./rules/examples { trim }
import ./sample { sample_details, sample_episode }
import ./steps { choose, draft_trim, open_file }

with test_tabs

const unsaved = "Your changes aren't saved. This browser's storage may be full."

const overtaken =
  "Your changes aren't saved, and another tab has saved meanwhile. Save a copy, then reload."

fn warning(tab: BrowserTab) -> Text { tab.texts(css(".unsaved p")).join("") }

// Saves a copy from the warning, and opens it in another browser.
fn open_copy_of(tab: BrowserTab) -> BrowserTab {
  tab.click("Save a copy")
  other = open_tab("/", browser: "other")
  open_file(other, tab.downloads()[0].text())
  other
}

test "a warning that can't be dismissed offers a copy, until the changes are saved" {
  set_time_limit(120s)
  tab = open_tab("/")
  tab.set_storage_full(true)
  expect warning(tab) == ""
  for number in [8, 7] {
    tab.click("Remove cue {number}")
    expect warning(tab) == unsaved
  }

  tab.press("escape")
  wait(1m)
  expect warning(tab) == unsaved and tab.texts(css(".unsaved button")) == ["Save a copy"]
  expect cue_count(open_copy_of(tab)) == 6

  tab.set_storage_full(false)
  tab.click("Remove cue 6")
  expect warning(tab) == ""
  tab.reload()
  expect cue_count(tab) == 5
}

test "the warning says that another tab has saved, and neither tab's work is written over" {
  set_time_limit(120s)
  (first, second) = (open_tab("/"), open_tab("/"))
  first.set_storage_full(true)
  first.click("Remove cue 8")
  first.set_storage_full(false)
  second.click("Remove cue 1")
  wait(1s)
  expect warning(first) == overtaken
  first.click("Remove cue 7")
  expect cue_count(first) == 6 and warning(first) == overtaken
  expect cells(open_copy_of(first), "cues", "Start") == cells(first, "cues", "Start")

  for tab in [second, open_tab("/")] {
    expect warning(tab) == "" and cue_count(tab) == 7
    expect cells(tab, "cues", "Composition")[0].starts_with("Tiptoe to the Pantry")
  }
}

test "a tab with unsaved changes keeps its form through another's recut, and saves nothing over it" {
  set_time_limit(120s)
  (first, second) = (open_tab("/"), open_tab("/"))
  first.set_storage_full(true)
  first.click("Remove cue 8")
  first.set_storage_full(false)
  first.click("Edit cue 2")
  first.type("End", "01:01:40:00")
  draft_trim(second, "01:00:31:00", "01:00:32:00")
  second.click("Record recut")
  wait(1s)
  expect first.value("End") == "01:01:40:00" and warning(first) == overtaken

  first.click("Save cue")
  wait(1s)
  expect cue_count(first) == 7 and cells(first, "cues", "Length")[1] == "00:00:57:12 1,380 frames"
  expect warning(first) == overtaken
  expect cue_count(second) == 8 and cells(second, "cues", "Length")[1] == "00:00:55:12 1,332 frames"

  first.reload()
  expect cue_count(first) == 8 and cells(first, "cues", "Start")[1] == "01:00:41:12"
  expect warning(first) == ""
}

test "the warning is in view wherever the page is scrolled to, and is never printed" {
  set_time_limit(120s)
  (width, height) = each((1280, 720), (360, 640))
  tab = open_tab("/")
  tab.resize(width, height)
  tab.set_storage_full(true)
  tab.click("Remove cue 8")
  for distance in [-9000.0, 400.0, 9000.0] {
    tab.scroll_by(css("html"), 0.0, distance)
    box = tab.bounding_box(css(".unsaved"))
    expect box.x >= 0.0 and box.x + box.width <= F64(width)
    expect box.y > 0.0 and (box.y + box.height - F64(height)).abs() < 1.0
  }

  expect not tab.bounding_box(css(".unsaved")).overlaps(tab.bounding_box(css(".workspace")))
  draft_trim(tab, "01:00:31:00", "01:00:32:00")
  tab.click("Record recut")
  wait(1s)
  expect not tab.bounding_box(css(".unsaved")).overlaps(tab.bounding_box(css(".toast")))
  tab.set_printing(true)
  expect warning(tab) == ""
}

test "an open form has the warning too, and keeps its typing while a copy is saved" {
  set_time_limit(120s)
  tab = open_tab("/")
  tab.resize(360, 640)
  tab.set_storage_full(true)
  tab.click("Remove cue 8")
  draft_trim(tab, "01:00:31:00", "01:00:32:00")
  box = tab.bounding_box(css("dialog .unsaved"))
  expect warning(tab) == unsaved and box.y + box.height <= 640.0
  expect cue_count(open_copy_of(tab)) == 7 and tab.value("End") == "01:00:32:00"
  tab.set_printing(true)
  expect warning(tab) == ""
}

test "discarding an unreadable text isn't taken for another tab's save" {
  tab = open_tab("/")
  tab.store(:unsent, "episode", "one")
  tab.set_storage_full(true)
  tab.click("Remove cue 8")
  tab.click("Discard unreadable episode 1")
  tab.click("Discard for good")
  tab.click("Remove cue 1")
  expect warning(tab) == unsaved
}

test "a tab can't save either if the stored episode is damaged or cleared meanwhile" {
  tab = open_tab("/")
  tab.click("Remove cue 8")
  tab.set_storage_full(true)
  tab.click("Remove cue 7")
  tab.set_storage_full(false)
  tab.store(:unsent, "episode", each(some("one"), none))
  tab.click("Remove cue 1")
  expect warning(tab) == overtaken and cue_count(tab) == 5
}

test "the browser asks before leaving changes that couldn't be saved, and not once they are" {
  tab = open_tab("/")
  tab.set_storage_full(true)
  tab.click("Remove cue 8")
  tab.set_storage_full(false)
  tab.click("Remove cue 1")
  tab.reload()
  expect tab.browser_messages().is_empty()

  tab.set_storage_full(true)
  tab.click("Remove cue 3")
  tab.reload()
  expect tab.browser_messages() == ["Leave site?"]
}

test "a tab that hasn't yet heard of another's recut can't save over its query" {
  tab = open_tab("/")
  tab.click("Remove cue 8")
  tab.click("Remove cue 7")
  tab.click("Undo")

  // This takes a second out of cue 1.
  var theirs = sample_episode()
  theirs.record(trim(86_424, 86_448))
  tab.store(:unsent, "episode", json.encode(theirs), is_heard: false)
  tab.click(each("Remove cue 2", "Confirm new times, cue 4", "Undo", "Redo"))
  expect tab.is_visible("The episode just changed in another tab.")
  expect tab.stored(:unsent, "episode") == json.encode(theirs)
  expect tab.is_visible("Hold it! 3 cues to confirm.")
  expect tab.is_disabled("Undo") and tab.is_disabled("Redo")
}

type Happening = rename | undo | redo | reload | damage | discard | clear

fn shown_title(tab: BrowserTab) -> Text { tab.texts(css("h1")).join("") }

// The title that a tab would have if it were opened now.
fn saved_title(tab: BrowserTab) -> Text {
  saved = json.try_decode<Episode>(tab.stored(:unsent, "episode") else "")
  saved?.details.title else sample_details.title
}

test "whatever happens, a tab warns exactly if it isn't saved or can't be, and rightly says why" {
  set_time_limit(240s)
  var rng = random.new(each(1, 2, 3))
  tabs = [open_tab("/"), open_tab("/")]
  var happenings = List.filled(12, Happening.rename) + List.filled(4, Happening.undo)
  for _ in 0..2 { happenings.extend(Happening.all) }
  rng.shuffle(edit happenings)

  for step, happening in happenings {
    (tab, is_full) = (tabs[rng.below(2)], rng.below(3) == 0)
    tab.set_storage_full(is_full and happening != :damage)
    (was_overtaken, was_saved) = (warning(tab) == overtaken, saved_title(tab))
    match happening {
      :rename => {
        choose(tab, "Edit details…")
        tab.type("Episode title", "{step}")
        tab.click("Save details")
        expect shown_title(tab) == "{step}"
        expect saved_title(tab) == if is_full or was_overtaken { was_saved } else { "{step}" }
      }
      :undo => if tab.is_enabled("Undo") { tab.click("Undo") }
      :redo => if tab.is_enabled("Redo") { tab.click("Redo") }
      :reload => tab.reload()
      :discard => if tab.is_visible("Discard unreadable episode 1") {
        tab.click("Discard unreadable episode 1")
        tab.click("Discard for good")
      }
      :damage | :clear => for either in tabs {
        either.store(:unsent, "episode", if happening == :damage { "\{" } else { none })
      }
    }

    wait(1s)
    for either in tabs {
      is_saved = shown_title(either) == saved_title(either)
      expect warning(either) == overtaken or warning(either) == if is_saved { "" } else { unsaved }
    }
  }
}
