import widgets/toasts
import ../desk
import ../notices { report }
import ../recut_entry { PreviewedRecut, RecutDraft }
import ../rules/recut { Kind }
import ./form_parts { FormDialog, TimeField }
import ./recut_preview { RecutPreview }

pub view RecutForm(on.close) {
  var draft = RecutDraft {}
  var has_tried = false
  live reading = read_draft(@draft)

  fn record() {
    @has_tried = true
    :ready(preview) = copy @reading else return
    desk.record(preview.recut) catch found { return report(found) }
    toasts.show(
      "Recut recorded: {preview.count(:after)} shifted, {preview.count(:across)} queried."
    )
    on.close()
  }

  <FormDialog
    title="New recut"
    submit_label="Record recut"
    is_wide={true}
    problem={if @has_tried and @reading is :unready(message) { message } else { none }}
    on.submit={record()}
    on.close={on.close()}
  >
    <div class="segmented" role="group" aria-label="Kind of recut">
      for kind in Kind.all {
        <button type="button" aria-pressed={@draft.kind == kind} on.click={@draft.kind = kind}>
          {kind.label}
        </button>
      }
    </div>
    <div class="fields">
      <TimeField label="Start" text={edit @draft.start} rate={desk.rate} autofocus/>
      match @draft.kind {
        :trim => <TimeField label="End" text={edit @draft.end} rate={desk.rate}/>
        :insert => <TimeField label="Length" text={edit @draft.length} rate={desk.rate}/>
      }
      <label class="double">
        "Note" <input placeholder="What changed, and why" value={edit @draft.note}/>
      </label>
    </div>
    <p class="hint">{hint(@draft.kind)}</p>
    match @reading {
      :ready(preview) => <RecutPreview preview={preview}/>
      :unready(_) => <p class="empty">
        "Enter times within the picture to see which cues this disturbs."
      </p>
    }
  </FormDialog>
}

type Reading = ready(PreviewedRecut) | unready(message: Text)

fn read_draft(draft: RecutDraft) -> Reading {
  :ready(draft.preview(desk.episode) catch found { return :unready(found.message) })
}

table hint(kind: Kind) -> Str {
  :trim   => "Use the timecodes from before this trim. The end is the first frame that stays."
  :insert => "The scene goes in just before the start frame. Give its length as a timecode, or in frames, as in 48f."
}
