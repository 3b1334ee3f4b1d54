// What becomes of each open form when another tab changes the episode.
import json
import test_tabs { css, open_tab }
import ./rules/answer { settle }
import ./rules/episode { Episode }
import ./rules/examples { cue_at, frames, trim, tune }
import ./sample { sample_episode }
import ./steps { Entry, fill_in }

with test_tabs

// The filled-in forms are about cue 2 and "Jam Today!", which have these ids.
const cue_id = 7
const composition_id = 3

type Change = other_entries | its_cue | its_composition | recut | picture | episode_title

fn sample_after(change: Change) -> Episode {
  var theirs = sample_episode()
  match change {
    :other_entries => {
      settle(edit theirs, 9, :accept)
      theirs.remove_cue(6)
      added = theirs.add_composition(tune("Waltz"))
      theirs.add_cue(cue_at(86_400, 86_500, composition_id: added))
    }
    :its_cue => theirs.replace_cue(cue_id, cue_at(86_400, 86_500))
    :its_composition => theirs.replace_composition(composition_id, tune("Waltz"))
    :recut => theirs.record(trim(86_424, 86_448))
    :picture => theirs.set_picture(theirs.rate, frames(0, 100_000))
    :episode_title => theirs.details.title = "Finale"
  }

  theirs
}

// Whether saving the form could now undo the change, or mean something other than what was typed.
table outdates(entry: Entry, change: Change) -> Bool {
  :new_episode     | _                                    => true
  :new_composition | _                                    => false
  :composition     | :its_composition                     => true
  :composition     | _                                    => false
  :late_credit     | :its_composition                     => true
  :late_credit     | _                                    => false
  _                | :recut or :picture or :episode_title => true
  :cue or :new_cue | :its_composition                     => true
  :cue             | :its_cue                             => true
  _                | _                                    => false
}

test "a form only closes if it's outdated, and otherwise saves as if it had been opened afterward" {
  set_time_limit(240s)
  (entry, change) = (each(Entry.all), each(Change.all))
  theirs = json.encode(sample_after(change))
  tab = open_tab("/")
  fill_in(tab, entry)
  tab.store(:unsent, "episode", theirs)
  expect (tab.count(css("dialog")) == 0) == outdates(entry, change)
  if outdates(entry, change) { return }

  tab.press("enter")
  saved = tab.stored(:unsent, "episode")
  expect saved != theirs
  tab.store(:unsent, "episode", theirs)
  fill_in(tab, entry)
  tab.press("enter")
  expect tab.stored(:unsent, "episode") == saved
}

test "a form is outdated when another tab takes back this tab's own recut" {
  tab = open_tab("/")
  fill_in(tab, :recut)
  tab.press("enter")
  fill_in(tab, :cue)
  tab.store(:unsent, "episode", json.encode(sample_episode()))
  expect tab.count(css("dialog")) == 0
}
