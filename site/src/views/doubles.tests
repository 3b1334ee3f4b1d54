import test_tabs { BrowserTab, css, open_tab }
import ../readings { cells, read_stamp }
import ../steps { add_cue, choose, draft_trim, open_file, open_settled_sample, show }

with test_tabs

fn shared(tab: BrowserTab) -> List<Text> { tab.texts(css(".doubles li b")) }

fn expect_ready(tab: BrowserTab, jam_today_frames: Str) {
  expect tab.is_visible("Ready to deliver!") and tab.count(css(".doubles, .doubled")) == 0
  show(tab, "Cue sheet")
  expect tab.texts(css(".stamp")) == ["All cues confirmed"]
  expect cells(tab, "sheet-totals", "Frames")[0] == jam_today_frames
  show(tab, "Cues")
}

test "a cue that was entered twice is doubled until one is removed, even in a copy" {
  tab = open_settled_sample()
  add_cue(tab, "Jam Today!", "01:01:55:00", "01:03:05:06")
  expect tab.texts(css(".bubble")) == ["Hold it! 2 cues doubled."]
  expect read_stamp(tab) == "Draft: 2 cues doubled"
  expect tab.texts(css(".doubles h2")) == ["Doubled Jam Today!"]
  expect shared(tab)
    == ["Cue 3 shares 1,686 frames with cue 4.", "Cue 4 shares 1,686 frames with cue 3."]
  tab.reload()
  expect read_stamp(tab) == "Draft: 2 cues doubled"

  choose(tab, "Save a copy")
  elsewhere = open_tab("/", browser: "phone")
  open_file(elsewhere, tab.downloads()[0].text())
  expect read_stamp(elsewhere) == "Draft: 2 cues doubled"

  tab.click("Remove doubled cue 4")
  expect cells(tab, "cues", "Use")[2] == "Visual vocal"
  expect_ready(tab, "1,686")
  tab.click("Undo")
  expect read_stamp(tab) == "Draft: 2 cues doubled"
}

test "cues that meet aren't doubled, but one shared frame is, and saving doesn't confirm it" {
  tab = open_settled_sample()
  expect_ready(tab, "1,686")
  add_cue(tab, "Jam Today!", "01:03:05:06", "01:03:15:00")
  expect_ready(tab, "1,920")
  tab.click("Edit cue 4")
  tab.type("Start", "01:03:05:05")
  tab.click("Save cue")
  expect shared(tab) == ["Cue 3 shares 1 frame with cue 4.", "Cue 4 shares 1 frame with cue 3."]

  tab.click("Edit doubled cue 4")
  expect tab.value("Start") == "01:03:05:05"
  tab.click("Save cue")
  expect read_stamp(tab) == "Draft: 2 cues doubled"
}

test "after a trim, the old length doubles the next cue, and the new times don't" {
  tab = open_settled_sample()
  add_cue(tab, "Jam Today!", "01:03:05:06", "01:03:15:00")
  draft_trim(tab, "01:02:00:00", "01:02:02:00")
  tab.click("Record recut")
  tab.click("Keep old length, cue 3")
  expect cells(tab, "cues", "End")[2] == "01:03:05:06"
  expect cells(tab, "cues", "Start")[3] == "01:03:03:06"
  expect read_stamp(tab) == "Draft: 2 cues doubled"
  expect shared(tab) == ["Cue 3 shares 48 frames with cue 4.", "Cue 4 shares 48 frames with cue 3."]
  tab.click("Undo")
  tab.click("Confirm new times, cue 3")
  expect_ready(tab, "1,872")
}

test "a cue with two others inside it stops being doubled once it has another composition" {
  tab = open_settled_sample()
  add_cue(tab, "Jam Today!", "01:02:00:00", "01:02:01:00")
  add_cue(tab, "Jam Today!", "01:03:00:00", "01:03:01:00")
  expect shared(tab) == [
    "Cue 3 shares 24 frames with cue 4, and 24 frames with cue 5.",
    "Cue 4 shares 24 frames with cue 3.",
    "Cue 5 shares 24 frames with cue 3.",
  ]
  expect read_stamp(tab) == "Draft: 3 cues doubled"
  tab.click("Edit doubled cue 3")
  tab.type("Composition", "Lament for Tuba")
  tab.click("Save cue")
  expect_ready(tab, "48")
}

test "each composition's card has only its own doubled cues, and the queries still show" {
  tab = open_tab("/")
  add_cue(tab, "Runaway Teacart", "01:04:00:00", "01:04:10:00")
  add_cue(tab, "Otter & Pickle Theme", "01:06:47:00", "01:06:48:00")
  expect tab.texts(css(".doubles .title")) == ["Otter & Pickle Theme", "Runaway Teacart"]
  expect shared(tab) == [
    "Cue 9 shares 24 frames with cue 10.",
    "Cue 10 shares 24 frames with cue 9.",
    "Cue 4 shares 240 frames with cue 5.",
    "Cue 5 shares 240 frames with cue 4.",
  ]
  expect tab.texts(css(".query .tag")) == ["Confirm cue 4", "Confirm cue 6"]
  tab.resize(each(360, 800), 800)
  expect not tab.overflows_horizontally(css("html"))
    and not tab.overflows_horizontally(css("#cues"))
}
