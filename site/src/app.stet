// A music cue sheet for an episode of a cartoon, which follows the picture through its recuts.
import widgets/dialog
import widgets/shortcuts
import widgets/toasts
import widgets/tooltips
import ./desk
import ./forms
import ./views/composition_form { CompositionForm }
import ./views/cue_form { CueForm }
import ./views/episode_form { EpisodeForm }
import ./views/masthead { Masthead }
import ./views/queries { Queries }
import ./views/recut_form { RecutForm }
import ./views/timeline { Timeline }
import ./views/top_bar { TopBar }
import ./views/workspace { Workspace }

type Shortcut = undo | redo

const commands = [
  shortcuts.Command { id: Shortcut.undo, label: "Undo", keys: "mod+z" },
  shortcuts.Command { id: Shortcut.redo, label: "Redo", keys: "mod+shift+z" },
]

view Page() {
  var listener = shortcuts.Listener()

  fn press(key: KeyEvent) {
    shortcut = @listener.press(key, commands) else return
    match shortcut {
      :undo => desk.step_back()
      :redo => desk.step_forward()
    }
  }

  <div class="app light" on.keydown={press(event)}>
    <TopBar/>
    <main>
      <Masthead/>
      <Timeline/>
      <Queries/>
      <Workspace/>
    </main>
    <OpenForm/>
    <dialog.ConfirmDialog/>
    <toasts.ToastList/>
    <tooltips.Tooltips/>
  </div>
}

view OpenForm() {
  form = forms.current else return

  match form {
    :composition(id) => <CompositionForm id={id} on.close={forms.close()}/>
    :details => <EpisodeForm is_new={false} on.close={forms.close()}/>
    :new_episode => <EpisodeForm is_new={true} on.close={forms.close()}/>
    :recut => <RecutForm on.close={forms.close()}/>
    :cue(id) => <CueForm id={id} on.close={forms.close()}/>
  }
}
