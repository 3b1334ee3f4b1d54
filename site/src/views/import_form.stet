import widgets/toasts
import ../cue_list/listing { read_listing }
import ../cue_list/preview { Additions, Choices, preview_of }
import ../desk
import ../entry { write_span }
import ./form_parts { FormDialog }
import ./import_preview { ImportPreview }

pub view ImportForm(on.close) {
  var text = ""
  var choices = Choices {}
  var has_tried = false
  live listing = read_listing(@text, desk.rate)
  live preview = preview_of(@listing, desk.episode, @choices)

  fn import_list() {
    @has_tried = true
    additions = copy @preview.additions else return
    desk.import_list(additions.compositions, additions.cues) catch found {
      return desk.report(found)
    }

    toasts.show(summary(additions))
    on.close()
  }

  <FormDialog
    title="Import a cue list"
    submit_label="Import"
    is_wide={true}
    problem={if @has_tried { refusal(@preview.errors) } else { none }}
    on.submit={import_list()}
    on.close={on.close()}
  >
    <label>
      "Cue list"
      <textarea wrap="off" spellcheck="false" autofocus value={edit @text}></textarea>
    </label>
    <p class="hint">
      "Paste it from a spreadsheet. Row 1 names the columns: Composition, Start and End, and any of Use, Role, Name, Society, Share %, Frame rate and Status."
    </p>
    <div class="picker">
      <label>
        "Timed to"
        <select value={edit @choices.before_recut}>
          <option value="">"The current cut"</option>
          for index, recut in desk.episode.recuts key index {
            <option value="{index + 1}">
              "The cut before recut {index + 1} ({recut.kind.label}, {write_span(desk.rate, recut.span)})"
            </option>
          }
        </select>
      </label>
      <label
        class="joins"
        data-tip="Rows of one composition and use that overlap or meet become one cue."
      >
        <input type="checkbox" checked={edit @choices.joins_clips}/>"Join clips"
      </label>
    </div>
    if not @text.is_blank() { <ImportPreview preview={@preview}/> }
  </FormDialog>
}

// The preview has the errors too, but may have scrolled out of sight.
fn refusal(errors: [Text]) -> Text? {
  first = try errors.first()
  if errors.size == 1 {
    "Nothing was imported. {first}"
  } else {
    "Nothing was imported. There are {errors.size.with_commas()} errors, listed above."
  }
}

fn summary(additions: Additions) -> Text {
  if additions.cues.is_empty() {
    return "Nothing was added. The episode has all of those cues."
  }

  cues = additions.cues.size.with_noun("cue", "cues")
  if additions.compositions.is_empty() { return "Imported {cues}." }
  "Imported {cues} and {additions.compositions.size.with_noun("composition", "compositions")}."
}
