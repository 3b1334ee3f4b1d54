// Whether this tab has the only copy of what it shows.
import json
import router
import storage
import ./desk
import ./rules/episode { Episode }
import ./sample { sample_episode }

// A tab is overtaken if another saves while it has unsaved changes. The slot then saves nothing
// more, since that would write over the other's work.
pub type Trouble = not_saved | overtaken

pub var trouble: Trouble? = none

live other_tabs = storage.watch(desk.storage_key, on.outside_change: look_again())

task follow_saves {
  restart on desk.episode, desk.has_failed, desk.is_damaged, desk.text_to_replace

  look_again()
}

task guard_changes {
  run while @trouble is not none

  await router.ask_before_leaving("Leave, and lose the changes that couldn't be saved?")
}

fn look_again() {
  @trouble = if desk.has_failed or desk.is_damaged { find_trouble() } else { none }
}

fn find_trouble() -> Trouble? {
  text = Storage.get(:unsent, desk.storage_key)
  if desk.has_failed and text != desk.text_to_replace { return :overtaken }

  // A failed save loses nothing if a reload would show this episode anyway, as it may after Undo.
  saved = json.try_decode<Episode>(text else "") else sample_episode()
  if saved == desk.episode { none } else { :not_saved }
}
