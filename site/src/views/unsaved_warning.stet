import ../saving { Trouble }
import ../transfer

pub view UnsavedWarning() {
  trouble = saving.trouble else return

  <div class="unsaved" role="alert">
    <p>{explain(trouble)}</p>
    <button type="button" on.click={transfer.save_copy()}>"Save a copy"</button>
  </div>
}

table explain(trouble: Trouble) -> Str {
  :not_saved => "Your changes aren't saved. This browser's storage may be full."
  :overtaken => "Your changes aren't saved, and another tab has saved meanwhile. Save a copy, then reload."
}
