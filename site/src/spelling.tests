// Each place where titles or names are matched, with the spellings that autocorrect gives them.
import json
import test_tabs { open_tab, role }
import ./credit_entry { read_split, rows_of }
import ./cue_list/lists { pieces_in }
import ./readings { cells, problem, sizes, table_rows, total_frames }
import ./rules/composition { Composition, Credit }
import ./rules/examples { all_to, episode_with, tune }
import ./rules/late_credit { with_credit }
import ./rules/saved_copy { read_copy }
import ./sample { sample_episode }
import ./steps { double_sato, draft_credit, draft_import, open_file, rename, show }

table Mark    | typed: Str | meant: Str {
  dots        | "..."      | "..."
  ellipsis    | "…"        | "..."
  hyphen      | "-"        | "-"
  en_dash     | "–"        | "-"
  em_dash     | "—"        | "-"
  double      | "\""       | "\""
  low_double  | "„"        | "\""
  left_double | "“"        | "\""
  single      | "'"        | "'"
  low_single  | "‚"        | "'"
  left_single | "‘"        | "'"
  comma       | ","        | ","
  point       | "."        | "."
}

// One of the marks is a comma.
const divider = "\t"

fn spell(mark: Mark) -> Text { "Jo{mark.typed}Ann{mark.typed}" }

fn half_to(name: Str) -> Credit { Credit { name, role: :composer, society: "", share: 50 } }

test "two titles are one piece exactly if their marks mean the same" {
  (first, second) = (each(Mark.all), each(Mark.all))
  is_same = first.meant == second.meant
  var episode = episode_with([])
  expect (pieces_in(episode, [spell(first), spell(second)], divider).size == 1) == is_same

  id = episode.add_composition(tune(spell(first)))
  expect (pieces_in(episode, [spell(second)], divider)[0].id == id) == is_same
  expect (episode.check_title(spell(second), none) succeeds) != is_same
}

test "two names are one person exactly if their marks mean the same" {
  (first, second) = (each(Mark.all), each(Mark.all))
  is_same = first.meant == second.meant
  waltz = Composition("Waltz", all_to(spell(first), :composer), all_to("Acme", :publisher))
  halves = [half_to(spell(first)), half_to(spell(second))]
  expect (with_credit(waltz, halves[1]) succeeds) != is_same
  expect (read_split(:writers, rows_of(halves)) succeeds) != is_same

  half_rows = halves.map(half => "Reel\tComposer\t{half.name}\t\t50")
  listed = pieces_in(episode_with([]), half_rows, divider)
  expect listed[0].credits(:writers) == if is_same { halves[..1] } else { halves }

  rows = ["Waltz\tComposer\t{spell(second)}\t\t100", "Waltz\tPublisher\tAcme\t\t100"]
  expect pieces_in(episode_with([]), rows, divider)[0].contradicts(waltz) != is_same
}

test "an episode with both spellings opens unchanged, and a row goes to the one that it spells" {
  (first, second) = (each(Mark.all), each(Mark.all))
  if first == second { return }
  saved = json.encode(sample_episode())
    .replace(`"Jam Today!"`, json.encode(spell(first)))
    .replace(`"Lament for Tuba"`, json.encode(spell(second)))
  episode = read_copy(saved) else panic("the copy didn't open")
  expect json.encode(episode) == saved
  expect pieces_in(episode, [spell(second), spell(first)], divider).map(piece => piece.id) == [5, 3]
}

test "a search or a suggestion finds either spelling, and shows the one that was entered"
    with test_tabs {
  set_time_limit(120s)
  (entered, typed) = each(("‚Wait…‘–„Go“", `'Wait...'-"Go"`), (`'Wait...'-"Go"`, "‚Wait…‘—„Go“"))
  (title, name) = ("Song{entered}", "Name{entered}")
  saved = json.encode(sample_episode())
    .replace(`"Lament for Tuba"`, json.encode(title))
    .replace(`"Kenji Sato"`, json.encode(name))
  tab = open_tab("/")
  tab.store(:unsent, "episode", saved)
  tab.type("Search cues", "Song{typed} Name{typed}")
  expect cells(tab, "cues", "Composition") == ["{title} {name}"]

  show(tab, "Compositions")
  tab.type("Search compositions", "Song{typed} Name{typed}")
  expect cells(tab, "compositions", "Composition") == [title]
  expect cells(tab, "compositions", "Writers") == ["{name} Composer, ASCAP 100%"]
  expect tab.is_visible("Edit {title}")

  tab.click("Add composition")
  tab.type("Name of writer 1", typed)
  expect tab.is_visible(role(:option, "{name} ASCAP"))
}

test "a title that autocorrect has changed is the same piece" with test_tabs {
  set_time_limit(120s)
  (title, corrected) = each(
    ("Wait...", "Wait…"),
    ("Jam - Reprise", "Jam – Reprise"),
    ("Jam - Reprise", "Jam — Reprise"),
    (`"Jam"`, "„Jam“"),
  )
  tab = open_tab("/")
  rename(tab, "Jam Today!", title)
  draft_import(tab, ["{corrected},VV,01:01:55:00,01:03:05:06"])
  expect table_rows(tab, "import-cues")
    == ["2 | {title} | VV | 01:01:55:00 | 01:03:05:06 | Skipped"]
  tab.click("Import")
  expect sizes(tab) == (8, 5)

  show(tab, "Compositions")
  tab.click("Add composition")
  tab.type("Title", corrected)
  tab.click("Save composition")
  expect problem(tab).starts_with("“{title}” is already listed.")
}

test "a copy with both spellings opens unchanged, and each row goes to the one that it spells"
    with test_tabs {
  set_time_limit(120s)
  saved = json.encode(sample_episode())
    .replace("Jam Today!", "Wait...")
    .replace("Lament for Tuba", "Wait…")
  tab = open_tab("/")
  open_file(tab, saved)
  tab.reload()
  expect tab.stored(:unsent, "episode") == saved
  draft_import(tab, ["Wait…,VV,01:00:31:00,01:00:32:00", "Wait...,VV,01:00:33:00,01:00:35:00"])
  tab.click("Import")
  expect total_frames(tab, "Wait…") == "324" and total_frames(tab, "Wait...") == "1,734"
}

test "capitals make no other person for a late credit, but do make another credit in a form"
    with test_tabs {
  set_time_limit(120s)
  tab = open_tab("/")
  draft_credit(tab, "KENJI SATO", "Composer", "ASCAP", "50", ["Lament for Tuba"])
  tab.click("Save credit")
  expect problem(tab) == "That name already has that role in “Lament for Tuba”."
  tab.click("Cancel")

  tab.click("Edit Lament for Tuba")
  double_sato(tab)
  tab.type("Name of writer 2", "KENJI SATO")
  tab.click("Save composition")
  expect cells(tab, "compositions", "Writers")[1]
    == "Kenji Sato Composer, ASCAP 50% KENJI SATO Composer, ASCAP 50%"
}

test "a dash matches one hyphen, but not two, nor a dash between spaces" with test_tabs {
  set_time_limit(120s)
  tab = open_tab("/")
  rename(tab, "Jam Today!", "Jam—Reprise")
  draft_import(
    tab,
    [
      "jam-reprise,01:00:31:00,01:00:32:00",
      "Jam--Reprise,01:00:33:00,01:00:34:00",
      "Jam — Reprise,01:00:35:00,01:00:36:00",
    ],
    "Composition,Start,End",
  )
  expect cells(tab, "import-cues", "Composition")
    == ["Jam—Reprise", "Jam--Reprise", "Jam — Reprise"]
  expect cells(tab, "import-compositions", "Composition") == ["Jam--Reprise", "Jam — Reprise"]
}
