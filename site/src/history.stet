// Undo and Redo.
import extra/undo
import ./notices { report }
import ./rules/episode { Episode }
import ./saving

var steps = undo.History<Episode>.new(max_steps: 200)

pub live can_undo = @steps.can_undo()
pub live can_redo = @steps.can_redo()

// Saves a change so that Undo can take it back.
pub fn save_undoable(before: Episode, changed: Episode) {
  saving.save(before, changed)
  if changed != before { @steps.record(before) }
}

pub fn step_back() {
  var restored = copy saving.episode
  if @steps.undo(edit restored) { restore(restored) }
}

pub fn step_forward() {
  var restored = copy saving.episode
  if @steps.redo(edit restored) { restore(restored) }
}

fn restore(restored: Episode) {
  saving.save(copy saving.episode, restored) catch found { report(found) }
}

pub fn forget() { @steps.clear() }
