import icons { Icon }
import uploads { FileButton }
import widgets/menus { Menu, MenuItem }
import ../forms
import ../history
import ../printing
import ../transfer

pub view TopBar() {
  <header class="top-bar">
    <b class="wordmark">
      <Icon name={icons.music}/><span class="wide-only">"Cartoon Cue Sheet"</span>
    </b>
    <button
      class="ghost icon"
      aria-label="Undo"
      data-tip="Undo"
      disabled={not history.can_undo}
      on.click={history.step_back()}
    >
      <Icon name={icons.undo_2}/>
    </button>
    <button
      class="ghost icon"
      aria-label="Redo"
      data-tip="Redo"
      disabled={not history.can_redo}
      on.click={history.step_forward()}
    >
      <Icon name={icons.redo_2}/>
    </button>
    <FileButton
      class="ghost icon"
      aria-label="Open a saved copy"
      data-tip="Open a saved copy"
      accept=".json"
      multiple={false}
      on.files={for file in value { transfer.open_copy(file) }}
    >
      <Icon name={icons.folder_open}/>
    </FileButton>
    <EpisodeMenu/>
    <button class="primary" on.click={forms.open(:recut)}>
      <Icon name={icons.scissors}/>"Record a recut"
    </button>
  </header>
}

view EpisodeMenu() {
  <Menu class="ghost">
    view label() { "Episode" <Icon name={icons.chevron_down}/> }
    <MenuItem on.click={forms.open(:details)}>"Edit details…"</MenuItem>
    <MenuItem on.click={forms.open(:new_episode)}>"New episode…"</MenuItem>
    <MenuItem on.click={transfer.save_copy()}>"Save a copy"</MenuItem>
    <MenuItem on.click={printing.print()}>"Print the cue sheet…"</MenuItem>
  </Menu>
}
