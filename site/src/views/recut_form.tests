import test_tabs { css, open_tab }
import ../readings { cells, figures, problem }
import ../steps { draft_insert, draft_trim, show }

with test_tabs

test "a trim is previewed, and then shifts later cues and queries those that it crosses" {
  tab = open_tab("/")
  lengths = cells(tab, "cues", "Length")
  draft_trim(tab, "01:00:40:00", "01:01:56:01")
  expect tab.is_visible("The picture will be 1,825 frames shorter, and end at 01:05:31:23.")
  expect tab.texts(css(".tallies li"))
    == ["1 left in place", "2 to confirm again", "5 shifted, same length"]
  expect tab.texts(css(".crossed")) == [
    "Cue 2 Tiptoe to the Pantry will be cut out altogether.",
    "Cue 3 Jam Today! will be 25 frames shorter.",
  ]

  tab.click("Record recut")
  expect tab.is_visible("Recut recorded: 5 shifted, 2 queried.")
  expect tab.is_visible("Hold it! 4 cues to confirm.")
  expect cells(tab, "cues", "Start")[..4]
    == ["01:00:00:00", "01:00:40:00", "01:00:40:00", "01:02:03:23"]
  expect cells(tab, "cues", "Length")[3..] == lengths[3..]
}

test "an inserted scene moves later cues by its length, and is logged" {
  tab = open_tab("/")
  draft_insert(tab, "01:00:30:00", each("37f", "00:00:01:13"))
  tab.click("Record recut")
  expect cells(tab, "cues", "End")[..2] == ["01:00:30:00", "01:01:39:13"]
  expect cells(tab, "cues", "Status")[..2] == ["Confirmed", "Confirmed"]
  show(tab, "Recuts")
  expect tab.texts(css("#recuts li")) == [
    "1 Trim, 01:04:24:00 to 01:04:36:00 Network note: lose the teacart crash 288 frames shorter",
    "2 Inserted scene, 01:00:30:00 to 01:00:31:13 37 frames longer",
  ]
}

test "a recut that's canceled does nothing, and one that's double-clicked is made once" {
  tab = open_tab("/")
  draft_trim(tab, "01:00:31:00", "01:00:32:00")
  tab.click("Cancel")
  expect figures(tab)[0] == "00:06:48:00"
  draft_trim(tab, "01:00:31:00", "01:00:32:00")
  tab.double_click("Record recut")
  expect figures(tab)[0] == "00:06:47:00"
}

test "a recut that can't be made is explained" {
  tab = open_tab("/")
  draft_trim(tab, "01:00:00:00", "01:06:48:00")
  tab.click("Record recut")
  expect problem(tab) == "That would leave no picture."
  tab.type("End", "01:06:48:01")
  expect problem(tab).starts_with("That's outside the picture")

  tab.click("Inserted scene")
  tab.type("Length", "0f")
  expect problem(tab) == "Length: give at least one frame."
  tab.type("Length", "23:00:00:00")
  expect problem(tab) == "The picture has to end before 24:00:00:00."
  tab.type("Start", "23:00:00:00")
  expect problem(tab) == "The picture has to end before 24:00:00:00."
}

test "the diagram draws both cuts to the scale of the longer one" {
  tab = open_tab("/")

  // This makes the picture 500 seconds long, so five seconds are one unit of the drawing.
  draft_insert(tab, "01:04:00:00", "00:01:32:00")
  for (selector, x, width) in [
    (".edit", "48", "18.4"),
    (".across .was", "40", "12.8"),
    (".across .will-be", "40", "31.2"),
    (".move:last-child .was", "75.6", "6"),
    (".move:last-child .will-be", "94", "6"),
  ] {
    expect tab.attribute(css(selector), "x") == x and tab.attribute(css(selector), "width") == width
  }

  expect tab.attribute(css(".across polygon"), "points") == "40,26 52.8,26 71.2,74 40,74"
}

test "a trim is drawn on the old cut, and its note reaches the queries" {
  tab = open_tab("/")

  // This is the second quarter of the picture.
  draft_trim(tab, "01:01:42:00", "01:03:24:00")
  expect ["x", "y", "width"].map(name => tab.attribute(css(".edit"), name) else "")
    == ["25", "0", "25"]
  tab.type("Note", " Lose the song ")
  tab.click("Record recut")
  expect tab.texts(css(".query .cause"))[0] == "Trim of 2,448 frames: “Lose the song”"
}
