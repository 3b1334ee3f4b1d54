// What the forms have in common.
import router
import widgets/dialog
import ../rules/timecode { Rate }
import ./unsaved_warning { UnsavedWarning }

// A stray click outside, Escape or reload can't lose what has been typed.
pub view FormDialog(
  title: Str,
  submit_label: Str,
  problem: Text?,
  on.submit,
  on.close,
  children: view(),
  is_wide: Bool = false,
) {
  var has_typing = false

  task guard_typing {
    run while @has_typing

    await router.ask_before_leaving("Leave without saving this form?")
  }

  action escape() {
    skip if running

    if not @has_typing or await may_discard() { await on.close() }
  }

  <dialog.AlertDialog
    aria-label={title}
    class="form-dialog"
    class.roomy={is_wide}
    on.close={escape()}
  >
    <form on.input={@has_typing = true} on.submit={on.submit()}>
      <h2>{title}</h2>
      children()
      if problem is some(message) { <p class="alert danger" role="alert">{message}</p> }
      <footer>
        <button type="button" on.click={on.close()}>"Cancel"</button>
        <button class="primary">{submit_label}</button>
      </footer>
    </form>
    <UnsavedWarning/>
  </dialog.AlertDialog>
}

fn may_discard() -> Bool {
  await dialog.confirm(
    "Discard what you've typed?",
    accept: "Discard",
    decline: "Keep editing",
    is_destructive: true,
  )
}

// On leaving the field, a timecode is written out in full, to show how it was read.
pub view TimeField(label: Str, edit text: Text, rate: Rate, ...input) {
  fn tidy() {
    @text = rate.write(rate.read(@text) catch _ { return })
  }

  <label>
    {label}
    <input
      class="timecode"
      placeholder="hh:mm:ss:ff"
      inputmode="decimal"
      autocomplete="off"
      value={edit @text}
      on.change={tidy()}
      ...
    />
  </label>
}
