import test_tabs { BrowserTab, css, open_tab }

with test_tabs

// Measures something against the film, in seconds of the sample's 408.
fn seconds_covered(tab: BrowserTab, target: Str) -> (F64, F64) {
  film = tab.bounding_box(css(".film"))
  box = tab.bounding_box(target)
  scale = 408.0 / film.width
  (((box.x - film.x) * scale).round(), (box.width * scale).round())
}

test "cues, splices and the ruler are drawn to one scale, at any zoom" {
  tab = open_tab("/")
  tab.resize(1280, 900)
  tab.type("Zoom", each("1", "3"))
  expect seconds_covered(tab, "Cue 4, Runaway Teacart") == (200.0, 64.0)
  expect seconds_covered(tab, "Cue 8, Otter & Pickle Theme") == (378.0, 30.0)
  expect seconds_covered(tab, css(".ruler span", text: "01:03:00")).0 == 180.0
  expect tab.attribute(css(".splice"), "aria-label") == "Recut 1 at 01:04:24:00"
  expect (tab.bounding_box(css(".splice")).x - tab.bounding_box("Cue 5, Lament for Tuba").x).abs()
    < 2.0
  expect tab.bounding_box("Cue 7, Runaway Teacart").y
    > tab.bounding_box("Cue 6, Tiptoe to the Pantry").y
}

test "queried cues are striped, and a click opens a cue" {
  tab = open_tab("/")
  expect tab.texts(css(".clip.queried b")) == ["4", "5"]
  tab.click("Cue 6, Tiptoe to the Pantry")
  expect tab.value("Start") == "01:04:53:00"
}
