// A music cue sheet for an episode of a cartoon, which follows the picture through its recuts.
import icons { Icon }
import widgets/toasts
import widgets/tooltips
import ./forms
import ./views/cue_form { CueForm }
import ./views/composition_form { CompositionForm }
import ./views/queries { Queries }
import ./views/recut_form { RecutForm }
import ./views/timeline { Timeline }
import ./views/workspace { Workspace }
import ./views/masthead { Masthead }

view Page() {
  <div class="app light">
    <header class="top-bar">
      <b class="wordmark"><Icon name={icons.music}/>"Cartoon Cue Sheet"</b>
      <button class="primary" on.click={forms.open(:recut)}>
        <Icon name={icons.scissors}/>"Record a recut"
      </button>
    </header>
    <main>
      <Masthead/>
      <Timeline/>
      <Queries/>
      <Workspace/>
    </main>
    <OpenForm/>
    <toasts.ToastList/>
    <tooltips.Tooltips/>
  </div>
}

view OpenForm() {
  form = forms.current else return

  match form {
    :composition(id) => <CompositionForm id={id} on.close={forms.close()}/>
    :recut => <RecutForm on.close={forms.close()}/>
    :cue(id) => <CueForm id={id} on.close={forms.close()}/>
  }
}
