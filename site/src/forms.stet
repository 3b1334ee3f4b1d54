// Which form is open over the page.
import widgets/toasts
import ./rules/episode { Episode }

// A form with no id makes a new entry. A cue's `composition_id` is the one that's chosen in its
// form.
pub type Form =
  | cue(id: Int?, composition_id: Int?)
  | composition(id: Int?)
  | late_credit
  | cue_list
  | recut
  | details
  | new_episode

pub var current: Form? = none

pub fn open(form: Form) { @current = form }

// A cue's form keeps its chosen composition here, so that `outlasts` can tell if another tab has
// renamed or removed it.
pub fn choose_composition(chosen: Int?) {
  if @current is some(:cue(id, _)) { @current = :cue(id, chosen) }
}

pub fn close() { @current = none }

// `was` and `now` are the episode before and after another tab's change.
pub fn close_if_outdated(was: Episode, now: Episode) {
  form = @current else return
  if form.outlasts(was, now) { return }
  close()
  toasts.show("The episode changed in another tab, so the form was closed.", kind: :warning)
}

// Whether a form that was filled in for `was` still means the same in `now`, so that saving it
// can't undo the change between them.
pub fn Form.outlasts(self, was: Episode, now: Episode) -> Bool {
  // Nothing that was typed for one episode goes into what may be another, but a new composition.
  spec may_be_another = was.details.title != now.details.title
    or was.details.series != now.details.series
    or was.details.number != now.details.number
  claim if may_be_another { result == (self is :composition(none)) }

  // Saving the details can't put back what the other tab changed in them.
  claim if self is :details | :new_episode and was.details != now.details { not result }

  // No other form loses its typing over who made the episode, or who prepared the sheet.
  spec has_same_music = was.rate == now.rate
    and was.picture == now.picture
    and was.recuts == now.recuts
    and was.cues == now.cues
    and was.compositions == now.compositions
  claim if has_same_music and not may_be_another { result or self is :details | :new_episode }

  // A cue isn't saved to a composition that has been renamed or removed since it was chosen.
  claim if result and self is :cue(_, some(chosen)) {
    was.compositions.get(chosen)?.title == now.compositions.get(chosen)?.title
  }

  is_same_episode = was.details.title == now.details.title
    and was.details.series == now.details.series
    and was.details.number == now.details.number

  // A time that was typed still names the same frame of the same picture.
  has_same_times = is_same_episode
    and was.rate == now.rate
    and was.picture == now.picture
    and was.recuts == now.recuts

  match self {
    :composition(none) => true
    :composition(some(id)) =>
      is_same_episode and was.compositions.get(id) == now.compositions.get(id)
    :late_credit => is_same_episode and was.compositions.all((id, _) => keeps_title(id, was, now))
    :cue(none, chosen) => has_same_times and keeps_title(chosen, was, now)
    :cue(some(id), chosen) => has_same_times
      and keeps_title(chosen, was, now)
      and keeps_title(was.cues.get(id)?.composition_id, was, now)
      and was.cues.get(id) == now.cues.get(id)
    :cue_list | :recut => has_same_times
    :details => has_same_times and was.details == now.details
    :new_episode => false
  }
}

fn keeps_title(composition_id: Int?, was: Episode, now: Episode) -> Bool {
  id = composition_id else return true
  was.compositions.get(id)?.title == now.compositions.get(id)?.title
}
