import json
import test_tabs { BrowserTab, becomes_true, css, open_tab, role }
import ../readings { cells, problem }
import ../rules/episode { Details }
import ../sample { sample_episode }
import ../steps { draft_credit, fill_in, show }

with test_tabs

// The lists have "Jam Today!" first, "Otter & Pickle Theme" third, and these in the other places.
const tuba = "Lament for Tuba"
const teacart = "Runaway Teacart"
const tiptoe = "Tiptoe to the Pantry"

fn writers(tab: BrowserTab) -> List<Text> { cells(tab, "compositions", "Writers") }

fn publishers(tab: BrowserTab) -> List<Text> { cells(tab, "compositions", "Publishers") }

fn new_shares(tab: BrowserTab) -> List<Text> { cells(tab, "credited", "With the new credit") }

fn open_compositions() -> BrowserTab {
  tab = open_tab("/")
  show(tab, "Compositions")
  tab
}

fn draft_ada(tab: BrowserTab) {
  draft_credit(tab, "Ada Quill", "Arranger", "PRS", "10", [tiptoe, teacart])
}

const with_ada: List<Text> = [
  "Marisol Vega Composer, ASCAP 67.50% Kenji Sato Composer, ASCAP 22.50% Ada Quill Arranger, PRS 10%",
  "Marisol Vega Composer, ASCAP 90% Ada Quill Arranger, PRS 10%",
]

test "the ticked compositions get the shares that were shown, and one Undo takes them all back" {
  set_time_limit(120s)
  tab = open_compositions()
  (old_writers, old_publishers) = (writers(tab), publishers(tab))
  queries = tab.texts(css(".query"))
  draft_ada(tab)
  expect cells(tab, "credited", "Writers now") == old_writers
  expect new_shares(tab) == List<Text>.filled(3, "No change") + with_ada
  tab.click("Save credit")
  expect tab.is_visible("Credited Ada Quill in 2 compositions.")
  expect writers(tab) == old_writers[..3] + with_ada and publishers(tab) == old_publishers
  expect queries.size == 2 and tab.texts(css(".query")) == queries

  show(tab, "Cue sheet")
  expect cells(tab, "sheet-cues", "Writers").map(credits => credits.contains("Ada Quill"))
    == [false, true, false, true, false, true, true, false]
  tab.click("Download CSV")
  expect tab.downloads()[0].text().lines().size == 1 + 29

  show(tab, "Compositions")
  tab.click("Undo")
  expect writers(tab) == old_writers and tab.is_disabled("Undo")
  tab.click("Redo")
  tab.reload()
  show(tab, "Compositions")
  expect writers(tab) == old_writers[..3] + with_ada
}

test "a second late credit shrinks the first one too, and the form starts with nothing ticked" {
  set_time_limit(120s)
  tab = open_tab("/")
  draft_ada(tab)
  tab.click("Save credit")
  draft_credit(tab, "Bo Marsh", "Lyricist", "BMI", "20", [teacart])
  tab.click("Save credit")
  expect writers(tab)[3..] == [
    "Marisol Vega Composer, ASCAP 54% Kenji Sato Composer, ASCAP 18% Ada Quill Arranger, PRS 8% Bo Marsh Lyricist, BMI 20%",
    with_ada[1],
  ]
}

test "one control ticks them all, and a publisher changes no writer" {
  set_time_limit(120s)
  tab = open_compositions()
  (old_writers, old_publishers) = (writers(tab), publishers(tab))
  draft_credit(tab, "Heron Music", "Sub-publisher", "", "25%", [])
  tab.click("Select all rows shown")
  tab.click("Select Jam Today!")
  expect cells(tab, "credited", "Publishers now") == old_publishers
  shown = new_shares(tab)
  tab.click("Save credit")

  heron = "Heron Music Sub-publisher 25%"
  shared = "Riverbank Tunes Publisher, ASCAP 75% {heron}"
  theme = "Riverbank Tunes Publisher, ASCAP 37.50% Brine Songs Publisher, BMI 37.50% {heron}"
  expect publishers(tab) == [old_publishers[0], shared, theme, shared, shared]
  expect shown[1..] == publishers(tab)[1..] and writers(tab) == old_writers
}

test "a name that has the role already stops it all, and the ticks stay for another try" {
  set_time_limit(120s)
  tab = open_tab("/")
  draft_credit(tab, "KENJI SATO", "Composer", "", "10", [tiptoe, teacart, tuba])
  tab.click("Save credit")
  expect problem(tab) == "That name already has that role in “Lament for Tuba”, “Runaway Teacart”."
  expect new_shares(tab)[1] == "That name already has that role."
  expect tab.stored(:unsent, "episode") is none

  tab.type("Name of new credit", "Kenji Sato")
  tab.type("Role of new credit", "Arranger")
  expect problem(tab) == ""
  tab.click("Save credit")
  expect writers(tab)[1] == "Kenji Sato Composer, ASCAP 90% Kenji Sato Arranger 10%"
  expect writers(tab).map(it => it.contains("Arranger")) == [false, true, false, true, true]
}

test "a credit that's refused says why, and leaves nothing to undo" {
  set_time_limit(120s)
  bad_share = "Give Ada a share from 0.01 to 100, with at most two decimals."
  (name, share, ticks, reason) = each(
    ("Ada", "0", 1, bad_share),
    ("Ada", "10.005", 1, bad_share),
    ("Ada", "100", 1, "A share of 100 would leave nothing for the other writers."),
    (" \u{200b}", "10", 1, "Give the new credit a name."),
    ("Ada", "10", 0, "Tick at least one composition."),
    ("Ada", "99.99", 2, "That would leave a share under 0.01% in “Runaway Teacart”."),
  )
  tab = open_tab("/")
  draft_credit(tab, name, "Arranger", "PRS", share, [tiptoe, teacart][..ticks])
  tab.click("Save credit")
  expect problem(tab) == reason
  tab.click("Cancel")
  expect tab.is_disabled("Undo") and tab.stored(:unsent, "episode") is none
}

test "Cancel changes nothing" {
  tab = open_tab("/")
  draft_ada(tab)
  tab.click("Cancel")
  expect tab.is_disabled("Undo") and tab.stored(:unsent, "episode") is none
}

test "a name is offered from either side, with its society" {
  tab = open_compositions()
  tab.click("Add a credit")
  tab.type("Name of new credit", "bri")
  tab.click(role(:option, "Brine Songs BMI"))
  expect tab.value("Society of new credit") == "BMI"
}

test "the new shares follow a credit that another tab adds" {
  set_time_limit(120s)
  (first, second) = (open_tab("/"), open_tab("/"))
  draft_ada(first)
  draft_credit(second, "Bo", "Lyricist", "", "50", [tiptoe])
  second.click("Save credit")
  both = "Marisol Vega Composer, ASCAP 45% Bo Lyricist 45% Ada Quill Arranger, PRS 10%"
  expect becomes_true(2s, () => new_shares(first)[4] == both)
  first.click("Save credit")
  expect becomes_true(2s, () => writers(second)[3..] == [with_ada[0], both])
}

test "shares that were shown before another tab's change was heard of aren't saved" {
  set_time_limit(120s)
  tab = open_tab("/")
  draft_ada(tab)
  var theirs = sample_episode()
  theirs.add_credit([2], Credit { name: "Bo", role: :lyricist, society: "", share: 50 })
  tab.store(:unsent, "episode", json.encode(theirs), is_heard: false)
  tab.click("Save credit")
  expect problem(tab) == "The episode just changed in another tab."
  expect tab.stored(:unsent, "episode") == json.encode(theirs)
  expect new_shares(tab)[4].contains("Bo Lyricist 45%")
}

test "ticking them all doesn't tick a composition that another tab adds afterward" {
  set_time_limit(120s)
  (first, second) = (open_tab("/"), open_tab("/"))
  draft_credit(first, "Ada", "Arranger", "", "10", [])
  first.click("Select all rows shown")
  fill_in(second, :new_composition)
  second.click("Save composition")
  expect becomes_true(2s, () => new_shares(first)[0] == "No change")
  first.click("Save credit")
  expect writers(first).map(it => it.contains("Ada")) == [false, true, true, true, true, true]
}

test "the form says so if there are no compositions" {
  tab = open_compositions()
  sample = sample_episode()
  empty = sample.next(Details { title: "Pilot" }, sample.rate, sample.picture, false)
  tab.store(:unsent, "episode", json.encode(empty))
  tab.click("Add a credit")
  expect tab.is_visible("There are no compositions yet.")
}

test "the form fits a phone" {
  set_time_limit(120s)
  tab = open_tab("/")
  tab.resize(360, 800)
  draft_ada(tab)
  for part in ["html", "dialog", "#credited"] { expect not tab.overflows_horizontally(css(part)) }
}
