// A music cue sheet for an episode of a cartoon, which follows the picture through its recuts.
import widgets/dialog
import widgets/shortcuts
import widgets/toasts
import widgets/tooltips
import ./desk
import ./forms
import ./history
import ./printing
import ./rules/cue { keeps_music, keeps_query }
import ./rules/episode { Episode }
import ./sample
import ./saving
import ./transfer
import ./unread
import ./views/composition_form { CompositionForm }
import ./views/composition_table { CompositionTable }
import ./views/cue_form { CueForm }
import ./views/cue_table { CueTable }
import ./views/doubles { Doubles }
import ./views/episode_form { EpisodeForm }
import ./views/import_form { ImportForm }
import ./views/late_credit_form { LateCreditForm }
import ./views/masthead { Masthead }
import ./views/queries { Queries }
import ./views/recut_form { RecutForm }
import ./views/timeline { Timeline }
import ./views/top_bar { TopBar }
import ./views/unsaved_warning { UnsavedWarning }
import ./views/workspace { Workspace }

// These claims cover every handler on the page, including any that's added later.

// An edit keeps each query, with its confirmed times, unless it replaced or removed that very cue.
claim before desk.save_edit(was, now) {
  every id, cue in was.cues {
    keeps_query(cue, now.cues.get(id))
      or Episode.replace_cue(_, id) returned _
      or Episode.remove_cue(_, id) returned _
  }
}

// Nor does it lose any other cue, change what's heard in it, or change its length without a query.
claim before desk.save_edit(was, now) {
  every id, cue in was.cues {
    keeps_music(cue, now.cues.get(id))
      or Episode.replace_cue(_, id) returned _
      or Episode.remove_cue(_, id) returned _
  }
}

// Only a cue's form and a query's card replace a cue, and only the cards and the list remove one.
claim never uses Episode.replace_cue except [desk.save_cue, desk.answer_query]
claim never uses Episode.remove_cue except [desk.remove_cue]
claim never uses desk.save_cue except [CueForm]
claim never uses desk.answer_query except [queries.QueryCard]
claim never uses desk.remove_cue except [queries.QueryCard, doubles.DoubledCue, CueTable]

// An edit keeps each composition and its credits, unless its form saved it, the list removed it, or
// it was ticked for a late credit.
claim before desk.save_edit(was, now) {
  every id, composition in was.compositions {
    now.compositions.get(id) == composition
      or Episode.replace_composition(_, id) returned _
      or Episode.remove_composition(_, id) returned _
      or any Episode.add_credit(_, ticked) returned _ { ticked.has(id) }
  }
}

claim never uses Episode.replace_composition except [desk.save_composition]
claim never uses Episode.remove_composition except [desk.remove_composition]
claim never uses Episode.add_credit except [desk.add_credit]
claim never uses desk.save_composition except [CompositionForm]
claim never uses desk.remove_composition except [CompositionTable]
claim never uses desk.add_credit except [LateCreditForm]

// No edit changes the rate once there's a cue or a recut.
claim before desk.save_edit(was, now) {
  if was.cues.size > 0 or was.recuts.size > 0 { now.rate == was.rate }
}

// All that's saved is an edit, apart from Undo, Redo, a new episode, a copy that's opened, and the
// open episode in place of a discarded text.
claim never uses Storage.set except [saving.save, saving.keep_open, saving.erase]

claim never uses saving.save except [
  desk.save_edit,
  history.step_back,
  history.step_forward,
  desk.begin_episode,
  desk.replace_episode,
]

claim never uses desk.begin_episode except [EpisodeForm]
claim never uses desk.replace_episode except [transfer.open_copy]
claim never uses saving.keep_open except [unread.discard]
claim never uses history.step_back except [TopBar, run_shortcut]
claim never uses history.step_forward except [TopBar, run_shortcut]

// A copy only replaces the sample as it came, or the very episode that one agreed to lose.
claim before desk.replace_episode(replaced, _) {
  sample.is_untouched_sample(replaced) returned true
    or transfer.may_replace(replaced, _) returned true
}

// An unreadable text is only erased after a yes to a question about that very text.
claim before saving.erase(_, text) { unread.may_discard(text, _) returned true }

// No button prints without setting the printout's date.
claim never uses Window.print except [printing.print]

type Shortcut = undo | redo

const commands = [
  shortcuts.Command { id: Shortcut.undo, label: "Undo", keys: "mod+z" },
  shortcuts.Command { id: Shortcut.redo, label: "Redo", keys: "mod+shift+z" },
]

fn run_shortcut(shortcut: Shortcut) {
  match shortcut {
    :undo => history.step_back()
    :redo => history.step_forward()
  }
}

view Page() {
  var listener = shortcuts.Listener()

  fn press(key: KeyEvent) {
    if @listener.press(key, commands) is some(shortcut) { run_shortcut(shortcut) }
  }

  <div class="app light" on.keydown={press(event)}>
    <TopBar/>
    <main>
      <Masthead/>
      <Timeline/>
      <Doubles/>
      <Queries/>
      <Workspace/>
    </main>

    // An open form would cover this, and so draws its own.
    if forms.current is none { <UnsavedWarning/> }
    <OpenForm/>
    <dialog.ConfirmDialog/>
    <toasts.ToastList class.above-warning={saving.trouble is not none}/>
    <tooltips.Tooltips/>
  </div>
}

view OpenForm() {
  form = forms.current else return

  match form {
    :composition(id) => <CompositionForm id={id} on.close={forms.close()}/>
    :late_credit => <LateCreditForm on.close={forms.close()}/>
    :details => <EpisodeForm is_new={false} on.close={forms.close()}/>
    :new_episode => <EpisodeForm is_new={true} on.close={forms.close()}/>
    :cue_list => <ImportForm on.close={forms.close()}/>
    :recut => <RecutForm on.close={forms.close()}/>
    :cue(id, composition_id) => <CueForm
      id={id}
      composition_id={composition_id}
      on.choose={forms.choose_composition(value)}
      on.close={forms.close()}
    />
  }
}
