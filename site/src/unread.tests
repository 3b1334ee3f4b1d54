import json
import test_tabs { BrowserTab, css, open_tab }
import ./sample { sample_episode }
import ./steps { cue_count, download_unread }

with test_tabs

fn open_with(stored: [(Text, Text)]) -> BrowserTab {
  tab = open_tab("/")
  for (key, text) in stored { tab.store(:unsent, key, text) }
  tab.reload()
  tab
}

test "each text that's already set aside is offered once, and discarded under all of its keys" {
  tab = open_with([
    ("episode.unread.2", "one"), ("episode.unread.3", "two"), ("episode.unread.7", "one"),
    ("episode", "one"),
  ])
  expect download_unread(tab) == ["one", "two"]
  tab.click("Discard unreadable episode 1")
  tab.click("Discard for good")
  tab.reload()
  expect download_unread(tab) == ["two"]
}

test "discarding a text before any change ends the warning too, even if storage is full" {
  tab = open_with([("episode", "one")])
  tab.set_storage_full(each(false, true))
  expect tab.count(css("main .alert")) == 2
  tab.click("Discard unreadable episode 1")
  tab.click("Discard for good")
  expect tab.count(css("main .alert")) == 0
  tab.reload()
  expect tab.count(css("main .alert")) == 0 and cue_count(tab) == 8
}

test "discarding a text that was written over the open episode keeps that episode" {
  tab = open_tab("/")
  tab.click("Remove cue 8")
  tab.store(:unsent, "episode", "one")
  tab.click("Discard unreadable episode 1")
  tab.click("Discard for good")
  expect cue_count(tab) == 7
  tab.reload()
  expect cue_count(tab) == 7 and download_unread(tab) == []
}

test "a yes discards only the text that was asked about, wherever another tab has moved it" {
  tab = open_with([("episode", "one")])
  tab.click("Discard unreadable episode 1")
  is_heard = each(true, false)
  sound = json.encode(sample_episode()).replace("The Great Jam Robbery", "Finale")
  theirs = each("two", sound)
  tab.store(:unsent, "episode.unread", "one", is_heard: is_heard)
  tab.store(:unsent, "episode", theirs, is_heard: is_heard)
  tab.click("Discard for good")
  expect tab.stored(:unsent, "episode") == theirs
  expect download_unread(tab).join("|") == if theirs == sound { "" } else { "two" }
}

test "a text that this tab never heard of is offered once its save has set it aside" {
  tab = open_tab("/")
  tab.store(:unsent, "episode", "one", is_heard: false)
  tab.click("Remove cue 8")
  expect download_unread(tab) == ["one"]
}

test "a tab with changes that it couldn't save offers the text too, and keeps those changes" {
  tab = open_tab("/")
  tab.set_storage_full(true)
  tab.click("Remove cue 8")
  tab.set_storage_full(false)
  tab.store(:unsent, "episode", "one")
  expect download_unread(tab) == ["one"]
  tab.click("Remove cue 1")
  expect download_unread(tab) == ["one"]
  tab.click("Discard unreadable episode 1")
  tab.click("Discard for good")
  tab.reload()
  expect download_unread(tab) == [] and cue_count(tab) == 6
}

test "discarding a text that left no room to save doesn't bring it back, and saves the waiting changes" {
  tab = open_with([("episode", "one")])
  tab.set_storage_full(true)
  tab.click("Remove cue 8")
  tab.set_storage_full(false)
  tab.click("Discard unreadable episode 1")
  tab.click("Discard for good")
  expect download_unread(tab) == []
  tab.reload()
  expect download_unread(tab) == [] and cue_count(tab) == 7
}

test "a text that's discarded while storage stays full doesn't come back with a later save" {
  tab = open_with([("episode", "one")])
  tab.set_storage_full(true)
  tab.click("Remove cue 8")
  tab.click("Discard unreadable episode 1")
  tab.click("Discard for good")
  tab.set_storage_full(false)
  tab.click("Remove cue 1")
  tab.reload()
  expect download_unread(tab) == [] and cue_count(tab) == 6
}
