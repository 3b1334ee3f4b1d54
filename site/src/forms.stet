// Which form is open over the page.
import ./rules/episode { Episode }

// A form with no id makes a new entry.
pub type Form =
  | cue(id: Int?)
  | composition(id: Int?)
  | late_credit
  | cue_list
  | recut
  | details
  | new_episode

pub var current: Form? = none

pub fn open(form: Form) { @current = form }

pub fn close() { @current = none }

// Whether a form that was filled in for `was` still means the same in `now`, so that saving it
// can't undo the change between them.
pub fn Form.outlasts(self, was: Episode, now: Episode) -> Bool {
  // What was typed for one episode never goes into what may be another, unless it's a new piece.
  spec may_be_another = was.details.title != now.details.title
    or was.details.series != now.details.series
    or was.details.number != now.details.number
  claim if may_be_another { result == (self is :composition(none)) }

  // Saving the details can't put back what the other tab changed in them.
  claim if self is :details | :new_episode and was.details != now.details { not result }

  // No other form loses its typing over who made the episode, or who prepared the sheet.
  spec has_same_music = was.rate == now.rate
    and was.picture == now.picture
    and was.recuts == now.recuts
    and was.cues == now.cues
    and was.compositions == now.compositions
  claim if has_same_music and not may_be_another { result or self is :details | :new_episode }

  is_same_film = was.details == now.details
    and was.rate == now.rate
    and was.picture == now.picture
    and was.recuts == now.recuts
  keeps_titles = was.compositions.all((id, piece) => now.compositions.get(id)?.title == piece.title)

  match self {
    :composition(none) => true
    :composition(some(id)) => was.compositions.get(id) == now.compositions.get(id)
    :late_credit => keeps_titles
    :cue(none) => is_same_film and keeps_titles
    :cue(some(id)) => is_same_film and keeps_titles and was.cues.get(id) == now.cues.get(id)
    :cue_list | :recut | :details => is_same_film
    :new_episode => false
  }
}
