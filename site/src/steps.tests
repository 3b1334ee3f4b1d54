// The steps that several page tests take.
import test_tabs { BrowserTab, css, open_tab, role, wait }
import ./rules/timecode { Rate }

pub fn add_cue(tab: BrowserTab, title: Str, start: Str, end: Str) {
  tab.click("Add cue")
  tab.type("Composition", title)
  tab.type("Start", start)
  tab.type("End", end)
  tab.click("Save cue")
}

// The next card takes this one's place, so a press that came at once would count as a double press.
pub fn confirm_cue(tab: BrowserTab, number: Int) {
  tab.click("Confirm new times, cue {number}")
  wait(1s)
}

pub fn open_settled_sample() -> BrowserTab {
  tab = open_tab("/")
  confirm_cue(tab, 4)
  confirm_cue(tab, 5)
  tab
}

pub fn show(tab: BrowserTab, section: Str) { tab.click(role(:tab, section)) }

// Renames a composition, and goes back to the list of cues.
pub fn rename(tab: BrowserTab, title: Str, new_title: Str) {
  show(tab, "Compositions")
  tab.click("Edit {title}")
  tab.type("Title", new_title)
  tab.click("Save composition")
  show(tab, "Cues")
}

pub fn copy_credits(tab: BrowserTab, title: Str) {
  tab.click("Copy credits from…")
  tab.click(role(:menuitem, title))
}

// Takes a form whose only writer is Kenji Sato, and gives it two of him at 50.
pub fn double_sato(tab: BrowserTab) {
  tab.type("Share of writer 1", "50")
  tab.click("Add writer")
  tab.type("Name of writer 2", "Kenji Sato")
  tab.type("Society of writer 2", "ASCAP")
}

// These two fill in the form, and leave it open.
pub fn draft_trim(tab: BrowserTab, start: Str, end: Str) {
  tab.click("Record a recut")
  tab.type("Start", start)
  tab.type("End", end)
}

pub fn draft_insert(tab: BrowserTab, start: Str, length: Str) {
  tab.click("Record a recut")
  tab.click("Inserted scene")
  tab.type("Start", start)
  tab.type("Length", length)
}

// Opens the form, and pastes the list into it.
pub fn draft_import(tab: BrowserTab, rows: [Str], header: Str = "Composition,Use,Start,End") {
  tab.click("Import a cue list")
  tab.paste("Cue list", "{header}\n{rows.join("\n")}")
}

pub fn choose_list(tab: BrowserTab, bytes: [u8]) {
  tab.add_file("list.csv", "text/csv", bytes)
  tab.click("Choose a file")
  tab.type(css("dialog input[type=file]"), "list.csv")
}

// Copies a composition's credits in the form that this button of an import opens.
pub fn give_credits(tab: BrowserTab, button: Str, source: Str) {
  tab.click(button)
  copy_credits(tab, source)
  tab.click("Save credits")
}

// The choice of Timed to that comes before the sample's trim.
pub const first_cut = "The cut before recut 1 (Trim, 01:04:24:00 to 01:04:36:00)"

// The first three join up. All five are in a gap between the sample's cues.
pub const tuba_clips: [Str] = [
  "Lament for Tuba,BI,01:01:40:00,01:01:44:00",
  "Lament for Tuba,BI,01:01:46:00,01:01:48:00",
  "Lament for Tuba,BI,01:01:43:00,01:01:46:00",
  "Lament for Tuba,BI,01:01:48:01,01:01:50:00",
  "Lament for Tuba,VI,01:01:50:00,01:01:51:00",
]

// Opens the form, types the credit, and ticks those compositions.
pub fn draft_credit(tab: BrowserTab, name: Str, job: Str, society: Str, share: Str, titles: [Str]) {
  show(tab, "Compositions")
  tab.click("Add a credit")
  tab.type("Name of new credit", name)
  tab.type("Role of new credit", job)
  tab.type("Society of new credit", society)
  tab.type("Share of new credit", share)
  for title in titles { tab.click("Select {title}") }
}

pub fn choose(tab: BrowserTab, menu_item: Str) {
  tab.click("Episode")
  tab.click(menu_item)
}

pub fn open_file(tab: BrowserTab, text: Str) {
  tab.add_file("copy.json", "application/json", text.bytes)
  tab.click("Open a saved copy")
  tab.type(css("input[type=file]"), "copy.json")
}

// Fills in the form, and leaves it open. With no rate, the form keeps the open episode's.
pub fn draft_episode(tab: BrowserTab, title: Str, rate: Rate? = none, end: Str = "01:11:00:00") {
  choose(tab, "New episode…")
  tab.type("Episode title", title)
  if rate is some(chosen) { tab.type("Frame rate", chosen.label) }
  tab.type("End of picture", end)
}

// Without `keeps_compositions`, the form's box is left as it starts.
pub fn begin_episode(
  tab: BrowserTab,
  title: Str,
  rate: Rate? = none,
  end: Str = "01:11:00:00",
  keeps_compositions: Bool = false,
) {
  draft_episode(tab, title, rate, end)
  keep = "Keep the compositions, to use again"
  if keeps_compositions and not tab.is_checked(keep) { tab.click(keep) }
  tab.click("Begin episode")
}

pub type FormKind =
  | new_cue
  | cue
  | cue_list
  | new_composition
  | composition
  | late_credit
  | recut
  | details
  | new_episode

// Opens a form over the sample, types a sound entry, and leaves the focus in a field.
pub fn fill_in(tab: BrowserTab, form: FormKind) {
  match form {
    :new_cue => {
      tab.click("Add cue")
      tab.type("Composition", "Jam Today!")
      tab.type("Start", "01:00:31:00")
      tab.type("End", "01:00:32:00")
    }
    :cue => {
      tab.click("Edit cue 2")
      tab.type("End", "01:01:40:00")
    }
    :cue_list => {
      draft_import(tab, ["Tiptoe to the Pantry,BV,01:00:31:00,01:00:32:00"])
      tab.focus("Join clips")
    }
    :new_composition => {
      show(tab, "Compositions")
      tab.click("Add composition")
      tab.type("Title", "Boing")
      tab.type("Name of writer 1", "Zed")
      tab.type("Name of publisher 1", "Spring Music")
    }
    :composition => {
      show(tab, "Compositions")
      tab.click("Edit Jam Today!")
      tab.type("Society of writer 1", "PRS")
    }
    :late_credit => {
      draft_credit(tab, "Zed", "Arranger", "PRS", "10", ["Jam Today!"])
      tab.focus("Share of new credit")
    }
    :recut => draft_trim(tab, "01:00:31:00", "01:00:32:00")
    :details => {
      choose(tab, "Edit details…")
      tab.type("End of picture", "01:08:00:00")
    }
    :new_episode => draft_episode(tab, "Pilot")
  }
}
