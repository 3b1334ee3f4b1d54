import json
import random
import test_tabs { BrowserTab, css, open_tab, wait }
import ./readings { cue_count }
import ./sample { sample_episode }
import ./steps { begin_episode, choose, open_file }

with test_tabs

fn open_with(stored: [(Text, Text)]) -> BrowserTab {
  tab = open_tab("/")
  for (key, text) in stored { tab.store(:unsent, key, text) }
  tab.reload()
  tab
}

// Presses every button that offers an unreadable episode, and returns what they gave, sorted.
fn download_unread(tab: BrowserTab) -> List<Text> {
  earlier = tab.downloads().size
  var number = 1
  while tab.is_visible("Download unreadable episode {number}") {
    // A browser only takes so many downloads in a second.
    wait(1s)
    tab.click("Download unreadable episode {number}")
    number += 1
  }

  tab.downloads()[earlier..].map(file => file.text()).sorted()
}

test "the page says so if the browser's saved episode is damaged" {
  tab = open_with([("episode", "\{")])
  expect tab.is_visible(
    "The episode saved in this browser couldn't be read. If you have a saved copy, open that."
  )
}

test "an episode in the browser that breaks a rule is set aside, and not erased" {
  broken = json.encode(sample_episode()).replace("Kenji Sato", "")
  tab = open_with([("episode", broken)])
  expect tab.has_text(css("main .alert"), "The episode saved in this browser couldn't be read.")
  tab.click("Remove cue 1")
  expect tab.stored(:unsent, "episode.unread") == broken
}

test "an unreadable episode can be downloaded until one agrees to discard it" {
  broken = json.encode(sample_episode()).replace("33.34", "33.35")
  tab = open_with([("episode", broken)])
  expect tab.has_text(css("main .alert"), "The episode saved in this browser couldn't be read.")
  tab.click("Download unreadable episode 1")

  tab.click("Remove cue 8")
  tab.reload()
  tab.click("Discard unreadable episode 1")
  tab.click("Keep it")
  tab.click("Download unreadable episode 1")
  expect tab.downloads().map(file => file.text()) == [broken, broken]

  tab.click("Discard unreadable episode 1")
  tab.click("Discard for good")
  expect not tab.is_visible("Download unreadable episode 1")
  tab.reload()
  expect not tab.is_visible("Download unreadable episode 1") and cue_count(tab) == 7
}

test "each text that's already set aside is offered once, and discarded under all of its keys" {
  tab = open_with([
    ("episode.unread.2", "one"), ("episode.unread.3", "two"), ("episode.unread.7", "one"),
    ("episode", "one"),
  ])
  expect download_unread(tab) == ["one", "two"]
  tab.click("Discard unreadable episode 1")
  tab.click("Discard for good")
  tab.reload()
  expect download_unread(tab) == ["two"]
}

test "discarding a text before any change ends the warning too, even if storage is full" {
  tab = open_with([("episode", "one")])
  tab.set_storage_full(each(false, true))
  expect tab.count(css("main .alert")) == 2
  tab.click("Discard unreadable episode 1")
  tab.click("Discard for good")
  expect tab.count(css("main .alert")) == 0
  tab.reload()
  expect tab.count(css("main .alert")) == 0 and cue_count(tab) == 8
}

test "discarding a text that was written over the open episode keeps that episode" {
  tab = open_tab("/")
  tab.click("Remove cue 8")
  tab.store(:unsent, "episode", "one")
  tab.click("Discard unreadable episode 1")
  tab.click("Discard for good")
  expect cue_count(tab) == 7
  tab.reload()
  expect cue_count(tab) == 7 and download_unread(tab) == []
}

test "a yes discards only the text that was asked about, wherever another tab has moved it" {
  tab = open_with([("episode", "one")])
  tab.click("Discard unreadable episode 1")
  is_heard = each(true, false)
  sound = json.encode(sample_episode()).replace("The Great Jam Robbery", "Finale")
  theirs = each("two", sound)
  tab.store(:unsent, "episode.unread", "one", is_heard: is_heard)
  tab.store(:unsent, "episode", theirs, is_heard: is_heard)
  tab.click("Discard for good")
  expect tab.stored(:unsent, "episode") == theirs
  expect download_unread(tab).join("|") == if theirs == sound { "" } else { "two" }
}

test "a text that this tab never heard of is offered once its save has set it aside" {
  tab = open_tab("/")
  tab.store(:unsent, "episode", "one", is_heard: false)
  tab.click("Remove cue 8")
  expect download_unread(tab) == ["one"]
}

test "a tab with changes that it couldn't save offers the text too, and keeps those changes" {
  tab = open_tab("/")
  tab.set_storage_full(true)
  tab.click("Remove cue 8")
  tab.set_storage_full(false)
  tab.store(:unsent, "episode", "one")
  expect download_unread(tab) == ["one"]
  tab.click("Remove cue 1")
  expect download_unread(tab) == ["one"]
  tab.click("Discard unreadable episode 1")
  tab.click("Discard for good")
  tab.reload()
  expect download_unread(tab) == [] and cue_count(tab) == 6
}

test "discarding a text that left no room to save doesn't bring it back, and saves the waiting changes" {
  tab = open_with([("episode", "one")])
  tab.set_storage_full(true)
  tab.click("Remove cue 8")
  tab.set_storage_full(false)
  tab.click("Discard unreadable episode 1")
  tab.click("Discard for good")
  expect download_unread(tab) == []
  tab.reload()
  expect download_unread(tab) == [] and cue_count(tab) == 7
}

test "a text that's discarded while storage stays full doesn't come back with a later save" {
  tab = open_with([("episode", "one")])
  tab.set_storage_full(true)
  tab.click("Remove cue 8")
  tab.click("Discard unreadable episode 1")
  tab.click("Discard for good")
  tab.set_storage_full(false)
  tab.click("Remove cue 1")
  tab.reload()
  expect download_unread(tab) == [] and cue_count(tab) == 6
}

type Happening = damage | rename | undo | new_episode | open_copy | reload | keep | discard

test "whatever happens, both tabs offer just the unreadable texts that nobody agreed to discard" {
  set_time_limit(240s)
  var rng = random.new(each(1, 2, 3))
  sound = json.encode(sample_episode())
  damaged = ["", "null", "\u{feff} Zoë\r\n\u{0}🎺 ", sound.first_bytes(900), sound + "}"]
  tabs = [open_tab("/"), open_tab("/")]
  var happenings = List.filled(3, Happening.damage)
  for _ in 0..3 { happenings.extend(Happening.all) }
  rng.shuffle(edit happenings)

  var owed = Set<Text>()
  for step, happening in happenings {
    tab = tabs[rng.below(2)]
    tab.set_storage_full(happening != :damage and rng.below(4) == 0)
    wait(1s)
    match happening {
      :damage => {
        // Whatever does the damage would itself wipe out a text that's still under this key.
        if tab.stored(:unsent, "episode") is some(held) and owed.has(held) {
          tab.reload()
          begin_episode(tab, "{step}")
        }

        text = damaged[rng.below(damaged.size)]
        tab.store(:unsent, "episode", text)
        owed.add(text)
      }
      :rename => {
        choose(tab, "Edit details…")
        tab.type("Episode title", "{step}")
        tab.click("Save details")
      }
      :undo => if tab.is_enabled("Undo") { tab.click("Undo") }
      :new_episode => begin_episode(tab, "{step}")
      :open_copy => {
        open_file(tab, sound)
        if tab.is_visible("Open") { tab.click("Open") }
      }
      :reload => tab.reload()
      :keep | :discard => {
        if owed.size == 0 { continue }
        number = 1 + rng.below(owed.size)
        tab.click("Download unreadable episode {number}")
        chosen = tab.downloads().last()?.text() else panic("nothing was downloaded")
        tab.click("Discard unreadable episode {number}")
        tab.click(if happening == :keep { "Keep it" } else { "Discard for good" })
        if happening == :discard { _ = owed.swap_remove(chosen) }
      }
    }

    for either in tabs { expect download_unread(either) == owed.keys().sorted() }
  }
}
