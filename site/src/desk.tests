import json
import random
import test_tabs { becomes_true, css, open_tab, wait }
import ./rules/examples { trim }
import ./steps {
  add_cue, cells, choose, cue_count, download_unread, draft_trim, figures, fill_in, open_file, show,
}

with test_tabs

test "Undo takes back a recut with its shifts and queries, and Redo makes it again" {
  tab = open_tab("/")
  expect tab.is_disabled("Undo") and tab.is_disabled("Redo")
  (ends, statuses) = (cells(tab, "cues", "End"), cells(tab, "cues", "Status"))
  draft_trim(tab, "01:00:10:00", "01:02:00:00")
  tab.click("Record recut")
  tab.click("Undo")
  expect cells(tab, "cues", "End") == ends and cells(tab, "cues", "Status") == statuses
  tab.click("Redo")
  tab.reload()
  expect figures(tab)[0] == "00:04:58:00"
}

test "the keys undo and redo, but not behind an open form" {
  tab = open_tab("/")
  tab.click("Remove cue 1")
  tab.click("Edit cue 1")
  tab.press_in("Cancel", "ctrl+z")
  tab.click("Cancel")
  expect cue_count(tab) == 7
  tab.press("ctrl+z")
  expect cue_count(tab) == 8
  tab.press("ctrl+shift+z")
  expect cue_count(tab) == 7
}

test "saving a form unchanged leaves nothing to undo" {
  tab = open_tab("/")
  tab.click("Edit cue 1")
  tab.click("Save cue")
  expect tab.is_disabled("Undo")
}

test "Undo can't erase another tab's work" {
  first = open_tab("/")
  second = open_tab("/")
  first.click("Remove cue 8")
  second.click("Remove cue 1")
  expect becomes_true(2s, () => cue_count(first) == 6)
  expect first.is_disabled("Undo")
  second.click("Undo")
  expect cue_count(second) == 7
}

test "a tab that hasn't yet heard of another's recut can't save over its query" {
  tab = open_tab("/")
  tab.click("Remove cue 8")
  tab.click("Remove cue 7")
  tab.click("Undo")

  // This takes a second out of cue 1.
  var theirs = sample_episode()
  theirs.record(trim(86_424, 86_448))
  tab.store(:unsent, "episode", json.encode(theirs), is_heard: false)
  tab.click(each("Remove cue 2", "Confirm new times, cue 4", "Undo", "Redo"))
  expect tab.is_visible("The episode just changed in another tab.")
  expect tab.stored(:unsent, "episode") == json.encode(theirs)
  expect tab.is_visible("Hold it! 3 cues to confirm.")
  expect tab.is_disabled("Undo") and tab.is_disabled("Redo")
}

test "a form with times from before another tab's recut can't confirm its cue" {
  tab = open_tab("/")
  tab.click("Edit cue 1")
  var theirs = sample_episode()
  theirs.record(trim(86_424, 86_448))
  tab.store(:unsent, "episode", json.encode(theirs), is_heard: false)
  tab.click("Save cue")
  expect tab.is_visible("The episode changed in another tab, so the form was closed.")
  expect tab.count(css("dialog")) == 0 and cells(tab, "cues", "Status")[0] == "Queried"
}

test "work goes on while the browser's storage is full, and is saved once there's room" {
  tab = open_tab("/")
  tab.set_storage_full(true)
  tab.click("Remove cue 8")
  tab.click("Remove cue 7")
  tab.set_storage_full(false)
  tab.click("Remove cue 6")
  tab.reload()
  expect cue_count(tab) == 5
}

test "work on the rest of the episode leaves the queries as they were" {
  tab = open_tab("/")
  queries = tab.texts(css(".query dd"))
  expect queries.size == 4

  add_cue(tab, "Jam Today!", "01:04:00:00", "01:04:30:00")
  tab.click("Edit cue 2")
  tab.type("Use", "Logo")
  tab.click("Save cue")
  tab.click("Remove cue 1")
  draft_trim(tab, "01:06:13:00", "01:06:14:00")
  tab.click("Record recut")
  choose(tab, "Edit details…")
  tab.type("End of picture", "01:08:00:00")
  tab.click("Save details")
  show(tab, "Compositions")
  tab.click("Edit Runaway Teacart")
  tab.type("Title", "Teacart")
  tab.click("Save composition")
  show(tab, "Cue sheet")
  tab.click("Download CSV")
  choose(tab, "Save a copy")
  tab.reload()

  expect figures(tab)[..2] == ["00:08:00:00", "00:05:45:00"]
  expect tab.texts(css(".query .title")) == ["Teacart", "Lament for Tuba"]
  expect tab.texts(css(".query dd")) == queries
}

test "the browser asks before leaving changes that couldn't be saved, and not once they are" {
  tab = open_tab("/")
  tab.set_storage_full(true)
  tab.click("Remove cue 8")
  tab.set_storage_full(false)
  tab.click("Remove cue 1")
  tab.reload()
  expect tab.browser_messages().is_empty()

  tab.set_storage_full(true)
  tab.click("Remove cue 3")
  tab.reload()
  expect tab.browser_messages() == ["Leave site?"]
}

test "a half-typed composition outlasts confirming a cue in another tab" {
  first = open_tab("/")
  second = open_tab("/")
  fill_in(first, :new_composition)
  second.click("Confirm new times, cue 4")
  expect becomes_true(2s, () => first.texts(css(".bubble")) == ["Hold it! 1 cue to confirm."])
  expect first.value("Title") == "Boing"
}

type Happening = damage | rename | undo | new_episode | open_copy | reload | keep | discard

test "whatever happens, both tabs offer just the unreadable texts that nobody agreed to discard" {
  set_time_limit(240s)
  var rng = random.new(each(1, 2, 3))
  sound = json.encode(sample_episode())
  damaged = ["", "null", "\u{feff} Zoë\r\n\u{0}🎺 ", sound.first_bytes(900), sound + "}"]
  tabs = [open_tab("/"), open_tab("/")]
  var happenings = List.filled(3, Happening.damage)
  for _ in 0..3 { happenings.extend(Happening.all) }
  rng.shuffle(edit happenings)

  var owed = Set<Text>()
  for step, happening in happenings {
    tab = tabs[rng.below(2)]
    tab.set_storage_full(happening != :damage and rng.below(4) == 0)
    wait(1s)
    match happening {
      :damage => {
        // Whatever does the damage would itself wipe out a text that's still under this key.
        if tab.stored(:unsent, "episode") is some(held) and owed.has(held) {
          tab.reload()
          steps.begin_episode(tab, "{step}")
        }

        text = damaged[rng.below(damaged.size)]
        tab.store(:unsent, "episode", text)
        owed.add(text)
      }
      :rename => {
        choose(tab, "Edit details…")
        tab.type("Episode title", "{step}")
        tab.click("Save details")
      }
      :undo => if tab.is_enabled("Undo") { tab.click("Undo") }
      :new_episode => steps.begin_episode(tab, "{step}")
      :open_copy => {
        open_file(tab, sound)
        if tab.is_visible("Open") { tab.click("Open") }
      }
      :reload => tab.reload()
      :keep | :discard => {
        if owed.size == 0 { continue }
        number = 1 + rng.below(owed.size)
        tab.click("Download unreadable episode {number}")
        chosen = tab.downloads().last()?.text() else panic("nothing was downloaded")
        tab.click("Discard unreadable episode {number}")
        tab.click(if happening == :keep { "Keep it" } else { "Discard for good" })
        if happening == :discard { _ = owed.swap_remove(chosen) }
      }
    }

    for either in tabs { expect download_unread(either) == owed.keys().sorted() }
  }
}
