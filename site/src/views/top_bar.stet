import icons { Icon }
import ../desk
import ../forms

pub view TopBar() {
  <header class="top-bar">
    <b class="wordmark">
      <Icon name={icons.music}/><span class="wide-only">"Cartoon Cue Sheet"</span>
    </b>
    <button
      class="ghost icon"
      aria-label="Undo"
      data-tip="Undo"
      disabled={not desk.can_undo}
      on.click={desk.step_back()}
    >
      <Icon name={icons.undo_2}/>
    </button>
    <button
      class="ghost icon"
      aria-label="Redo"
      data-tip="Redo"
      disabled={not desk.can_redo}
      on.click={desk.step_forward()}
    >
      <Icon name={icons.redo_2}/>
    </button>
    <button class="primary" on.click={forms.open(:recut)}>
      <Icon name={icons.scissors}/>"Record a recut"
    </button>
  </header>
}
