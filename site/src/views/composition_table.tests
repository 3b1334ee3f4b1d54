import test_tabs { css, open_tab }
import ../readings { cells }
import ../steps { rename, show }

with test_tabs

test "each composition shows its shares and its total time" {
  tab = open_tab("/")
  show(tab, "Compositions")
  expect cells(tab, "compositions", "Composition") == [
    "Jam Today!",
    "Lament for Tuba",
    "Otter & Pickle Theme",
    "Runaway Teacart",
    "Tiptoe to the Pantry",
  ]
  expect tab.texts(css("#compositions li"))[..5] == [
    "Marisol Vega Composer, ASCAP 33.34%",
    "Kenji Sato Composer, ASCAP 33.33%",
    "Theo Okafor Lyricist, BMI 33.33%",
    "Riverbank Tunes Publisher, ASCAP 66.67%",
    "Brine Songs Publisher, BMI 33.33%",
  ]
  expect cells(tab, "compositions", "Cues") == ["1", "Queried 1", "2", "Queried 2", "2"]
  expect cells(tab, "compositions", "Total time")[2..]
    == ["00:01:00:00 1,440 frames", "00:01:50:00 2,640 frames", "00:01:32:06 2,214 frames"]
}

test "a composition can only be removed once no cue uses it" {
  tab = open_tab("/")
  tab.click("Remove cue 5")
  show(tab, "Compositions")
  tab.click("Remove Lament for Tuba")
  tab.click("Remove Jam Today!")
  expect tab.is_visible("A cue still uses that composition.")
  expect cells(tab, "compositions", "Composition")[..2] == ["Jam Today!", "Otter & Pickle Theme"]
}

test "a search keeps the order that the compositions were sorted in" {
  tab = open_tab("/")
  rename(tab, "Lament for Tuba", "Tuba – Lament…")
  show(tab, "Compositions")
  tab.click("Total time")
  expect cells(tab, "compositions", "Composition") == [
    "Tuba – Lament…",
    "Otter & Pickle Theme",
    "Jam Today!",
    "Tiptoe to the Pantry",
    "Runaway Teacart",
  ]
  tab.type("Search compositions", "brine")
  expect cells(tab, "compositions", "Composition") == ["Otter & Pickle Theme", "Jam Today!"]
}
