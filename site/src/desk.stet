// The episode that's open, and every way to edit or replace it.
import ./entry { explain }
import ./forms
import ./history
import ./notices { report }
import ./rules/answer { Answer, settle }
import ./rules/composition { Composition, Credit }
import ./rules/cue { Cue }
import ./rules/episode { Details, Episode, Refusal }
import ./rules/recut { Recut }
import ./rules/span { Span }
import ./rules/timecode { Rate }
import ./sample { sample_details }
import ./saving

pub live episode = saving.episode
pub live is_sample = @episode.details == sample_details
pub live rate = @episode.rate

// Every edit of the open episode goes through here. It fails with a Problem, and then nothing has
// changed.
fn change<R: Owned>(make_change: fn(edit Episode) -> R fails Refusal) -> R {
  before = copy @episode
  var changed = copy before
  outcome = make_change(edit changed) catch refusal { fail explain(refusal, @episode) }
  save_edit(before, changed)
  outcome
}

// The claims in app.stet say how these two episodes may differ.
fn save_edit(before: Episode, changed: Episode) { history.save_undoable(before, changed) }

pub fn begin_episode(details: Details, new_rate: Rate, picture: Span, keeps_compositions: Bool) {
  fresh = @episode.next(details, new_rate, picture, keeps_compositions) catch refusal {
    fail explain(refusal, @episode)
  }

  history.save_undoable(copy @episode, fresh)
}

// This fails if `replaced` is no longer the saved episode.
pub fn replace_episode(replaced: Episode, opened: Episode) {
  forms.close()
  history.save_undoable(replaced, opened)
}

pub fn correct_episode(details: Details, new_rate: Rate, picture: Span) {
  change(it => {
    it.set_picture(new_rate, picture)
    it.details = details
  })
}

pub fn save_cue(id: Int?, cue: Cue) {
  change(it => {
    claim before Episode.replace_cue(_, replaced) { id == replaced }

    if id is some(cue_id) { it.replace_cue(cue_id, cue) } else { _ = it.add_cue(cue) }
  })
}

pub fn remove_cue(id: Int) {
  change(it => {
    claim before Episode.remove_cue(_, removed) { id == removed }

    it.remove_cue(id)
  }) catch found {
    report(found)
  }
}

// Returns the composition's id.
pub fn save_composition(id: Int?, composition: Composition) -> Int {
  saved_id = id else return change(it => it.add_composition(composition))
  change(it => it.replace_composition(saved_id, composition))
  saved_id
}

pub fn remove_composition(id: Int) {
  change(it => it.remove_composition(id)) catch found { report(found) }
}

pub fn add_credit(ids: [Int], credit: Credit) {
  change(it => {
    claim if succeeds { it.only_credits(old it, ids, credit) }

    it.add_credit(ids, credit)
  })
}

pub fn import_list(compositions: [Composition], cues: [Cue]) {
  change(it => {
    claim it.only_adds_to(old it)

    it.add_all(compositions, cues)
  })
}

pub fn record(recut: Recut) { change(it => it.record(recut)) }

pub fn answer_query(id: Int, answer: Answer) {
  change(it => {
    claim before Episode.replace_cue(_, replaced) { id == replaced }

    settle(edit it, id, answer)
  }) catch found {
    report(found)
  }
}
