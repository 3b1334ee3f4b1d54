import test_tabs { css, open_tab, role }
import ../steps { FormKind, fill_in }

with test_tabs

test "in any form, Escape only discards what was typed after a yes" {
  tab = open_tab("/")
  fill_in(tab, each(FormKind.all))
  tab.press("escape")
  tab.click("Keep editing")
  expect tab.count(css("dialog")) == 1
  tab.press("escape")
  tab.click("Discard")
  expect tab.count(css("dialog")) == 0 and tab.is_disabled("Undo")
}

test "in any form, the browser asks before leaving exactly if typing would be lost" {
  set_time_limit(120s)
  tab = open_tab("/")
  fill_in(tab, each(FormKind.all))
  closing_button: Text? = each(none, "Cancel", css("dialog .primary"))
  if closing_button is some(button) { tab.click(button) }
  tab.reload()
  expect tab.browser_messages().has("Leave site?") == (closing_button is none)
}

test "a form with nothing typed in it is left without a question" {
  tab = open_tab("/")
  tab.click("Edit cue 1")
  tab.press("escape")
  expect tab.count(css("dialog")) == 0
  tab.click("Edit cue 1")
  tab.reload()
  expect tab.browser_messages().is_empty()
}

test "pressing Escape again and again never answers yes" {
  tab = open_tab("/")
  fill_in(tab, :new_composition)
  for _ in 0..7 { tab.press("escape") }
  tab.click("Keep editing")
  tab.click("Save composition")
  expect tab.is_visible("Edit Boing")
}

test "Escape puts away a name's suggestions without a question" {
  tab = open_tab("/")
  fill_in(tab, :new_composition)
  tab.type("Name of writer 1", "Theo")
  expect tab.is_visible(role(:option, "Theo Okafor BMI"))
  tab.press("escape")
  expect not tab.is_visible(role(:option, "Theo Okafor BMI")) and tab.count(css("dialog")) == 1
}
