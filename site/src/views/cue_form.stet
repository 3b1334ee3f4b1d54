import ../desk
import ../entry { Problem, read_span }
import ../open_sheet
import ../rules/cue { Cue, Usage }
import ../rules/episode { Episode }
import ../wording { frame_count, write_span }
import ./composition_form { CompositionForm }
import ./form_parts { FormDialog, TimeField }

pub view CueForm(id: Int?, composition_id: Int?, on.choose: Int?, on.close) {
  live saved = if id is some(cue_id) { desk.episode.cues.get(cue_id) } else { none }
  var usage = @saved?.usage else Usage.background_instrumental
  var start = @saved.map(cue => desk.rate.write(cue.span.start)) else ""
  var end = @saved.map(cue => desk.rate.write(cue.span.end)) else ""
  var is_composing = false
  var problem: Text? = none

  fn save() {
    cue = Cue {
      composition_id: composition_id
        else fail Problem { message: "Choose the composition that's heard." },
      usage: @usage,
      span: read_span(desk.rate, @start, @end),
    }

    desk.save_cue(id, cue)
    on.close()
  }

  <FormDialog
    title={if id is none { "New cue" } else { "Edit cue" }}
    submit_label={if @saved?.query is none { "Save cue" } else { "Save and confirm" }}
    problem={@problem}
    on.submit={save() catch found { @problem = found.message }}
    on.close={on.close()}
  >
    <div class="picker">
      <label>
        "Composition"
        <select value={composition_id} on.change={on.choose(value)}>
          <option value="">"Choose…"</option>
          for choice in open_sheet.totals_by_title {
            <option value="{choice.composition_id}">{choice.title}</option>
          }
        </select>
      </label>
      <button type="button" on.click={@is_composing = true}>"New composition"</button>
    </div>
    <label>
      "Use"
      <select value={edit @usage}>
        for choice in Usage.all { <option value={choice.name}>{choice.label}</option> }
      </select>
    </label>
    <div class="fields">
      <TimeField label="Start" text={edit @start} rate={desk.rate}/>
      <TimeField label="End" text={edit @end} rate={desk.rate}/>
    </div>
    <p class="hint">{length_hint(desk.episode, @start, @end)}</p>
  </FormDialog>
  if @is_composing {
    <CompositionForm id={none} on.save={on.choose(value)} on.close={@is_composing = false}/>
  }
}

fn length_hint(episode: Episode, start: Str, end: Str) -> Text {
  span = read_span(episode.rate, start, end) catch _ {
    return "The picture runs from {write_span(episode.rate, episode.picture)}. The end is the first frame without the music. You can leave out the colons."
  }

  "That's {episode.rate.write(span.length())}, or {frame_count(span.length())}."
}
