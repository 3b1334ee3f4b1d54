// The episode that's open, which is saved in the browser at every change.
import locale
import extra/undo
import widgets/toasts
import ./entry { Problem, explain }
import ./forms
import ./rules/answer { Answer, settle }
import ./rules/composition { Composition, Credit }
import ./rules/cue { Cue }
import ./rules/episode { Details, Episode, Refusal }
import ./rules/recut { Recut }
import ./rules/sheet { Total }
import ./rules/span { Span }
import ./rules/timecode { Rate }
import ./sample { sample_details, sample_episode }
import ./saving

var history = undo.History<Episode>.new(max_steps: 200)

pub live can_undo = @history.can_undo()
pub live can_redo = @history.can_redo()

pub live episode = saving.episode
pub live is_sample = @episode.details == sample_details
pub live rate = @episode.rate
pub live lines = sheet.cue_lines(@episode)
pub live totals = sheet.totals(@episode)
pub live totals_by_title = by_title(@totals)
pub live music_frames = sheet.music_frames(@episode)
pub live standing = sheet.standing(@episode)

fn by_title(take totals: List<Total>) -> List<Total> {
  locale.sort_by(edit totals, total => total.title)
  totals
}

// Undo would now erase the other tab's work, and an open form may hold times from before its recut.
pub fn follow_other_tab(was: Episode, now: Episode) {
  @history.clear()
  form = forms.current else return
  if form.outlasts(was, now) { return }
  forms.close()
  toasts.show("The episode changed in another tab, so the form was closed.", kind: :warning)
}

// Every edit of the open episode goes through here. It fails with a Problem, and then nothing has
// changed.
fn change<R: Owned>(make_change: fn(edit Episode) -> R fails Refusal) -> R {
  before = copy @episode
  var changed = copy before
  outcome = make_change(edit changed) catch refusal { fail explain(refusal, @episode) }
  save_edit(before, changed)
  outcome
}

// The claims in app.stet say how these two episodes may differ.
fn save_edit(before: Episode, changed: Episode) { save_undoable(before, changed) }

fn save_undoable(before: Episode, changed: Episode) {
  saving.save(before, changed)
  if changed != before { @history.record(before) }
}

pub fn step_back() {
  var restored = copy @episode
  if @history.undo(edit restored) {
    saving.save(copy @episode, restored) catch found { report(found) }
  }
}

pub fn step_forward() {
  var restored = copy @episode
  if @history.redo(edit restored) {
    saving.save(copy @episode, restored) catch found { report(found) }
  }
}

pub fn begin_episode(details: Details, new_rate: Rate, picture: Span, keeps_compositions: Bool) {
  fresh = @episode.next(details, new_rate, picture, keeps_compositions) catch refusal {
    fail explain(refusal, @episode)
  }

  save_undoable(copy @episode, fresh)
}

// This fails if `replaced` is no longer the saved episode.
pub fn replace_episode(replaced: Episode, opened: Episode) {
  forms.close()
  save_undoable(replaced, opened)
}

pub fn correct_episode(details: Details, new_rate: Rate, picture: Span) {
  change(it => {
    it.set_picture(new_rate, picture)
    it.details = details
  })
}

pub fn save_cue(id: Int?, cue: Cue) {
  change(it => {
    claim before Episode.replace_cue(_, replaced) { id == replaced }

    if id is some(cue_id) { it.replace_cue(cue_id, cue) } else { _ = it.add_cue(cue) }
  })
}

pub fn remove_cue(id: Int) {
  change(it => {
    claim before Episode.remove_cue(_, removed) { id == removed }

    it.remove_cue(id)
  }) catch found {
    report(found)
  }
}

// Returns the composition's id.
pub fn save_composition(id: Int?, composition: Composition) -> Int {
  saved_id = id else return change(it => it.add_composition(composition))
  change(it => it.replace_composition(saved_id, composition))
  saved_id
}

pub fn remove_composition(id: Int) {
  change(it => it.remove_composition(id)) catch found { report(found) }
}

pub fn add_credit(ids: [Int], credit: Credit) {
  change(it => {
    claim if succeeds { it.only_credits(old it, ids, credit) }

    it.add_credit(ids, credit)
  })
}

pub fn import_list(compositions: [Composition], cues: [Cue]) {
  change(it => {
    claim it.only_adds_to(old it)

    it.add_all(compositions, cues)
  })
}

pub fn record(recut: Recut) { change(it => it.record(recut)) }

pub fn answer_query(id: Int, answer: Answer) {
  change(it => {
    claim before Episode.replace_cue(_, replaced) { id == replaced }

    settle(edit it, id, answer)
  }) catch found {
    report(found)
  }
}

// Shows a problem that no form is open to show.
pub fn report(problem: Problem) { toasts.show(problem.message, kind: :error) }
