// The episode's names and its picture, to correct them or to begin another episode.
import unicode
import ../desk
import ../entry { Problem, read_span }
import ../rules/episode { Details }
import ../rules/names { looks_blank }
import ../rules/timecode { Rate }
import ../sample { is_untouched_sample }
import ./form_parts { FormDialog, TimeField }

pub view EpisodeForm(is_new: Bool, on.close) {
  var details = if is_new { next_details() } else { desk.episode.details }
  var rate = desk.rate
  var start = desk.rate.write(desk.episode.picture.start)
  var end = if is_new { "" } else { desk.rate.write(desk.episode.picture.end) }
  var keeps_compositions = not desk.is_sample
  var problem: Text? = none
  live is_rate_fixed = not is_new and desk.episode.is_rate_fixed()

  // The form writes drop-frame times with a semicolon, which any other rate would refuse.
  fn change_rate(chosen: Rate) {
    if @rate.drops_frames and not chosen.drops_frames {
      (@start, @end) = (@start.replace(";", ":"), @end.replace(";", ":"))
    }

    @rate = chosen
  }

  fn save() {
    names = read_details(@details)
    picture = read_span(@rate, @start, @end)
    if is_new {
      desk.begin_episode(names, @rate, picture, @keeps_compositions)
    } else {
      desk.correct_episode(names, @rate, picture)
    }

    on.close()
  }

  <FormDialog
    title={if is_new { "New episode" } else { "Episode details" }}
    submit_label={if is_new { "Begin episode" } else { "Save details" }}
    problem={@problem}
    on.submit={save() catch found { @problem = found.message }}
    on.close={on.close()}
  >
    if is_new and not is_untouched_sample(desk.episode) {
      <p class="alert warning">
        "This replaces “{desk.episode.details.title}”. To keep that, first choose Save a copy from the Episode menu."
      </p>
    }
    <NameFields details={edit @details}/>
    <label>
      "Frame rate"
      <select disabled={@is_rate_fixed} value={@rate} on.change={change_rate(value)}>
        for choice in Rate.all { <option value={choice.name}>{choice.label}</option> }
      </select>
    </label>
    <div class="fields">
      <TimeField label="Start of picture" text={edit @start} rate={@rate}/>
      <TimeField label="End of picture" text={edit @end} rate={@rate}/>
    </div>
    <p class="hint">
      "The rate is fixed once there's a cue or a recut. "
      if not is_new {
        "Changing these times moves no cue, so if the picture was edited, record a recut instead."
      }
    </p>
    if is_new {
      <label>
        <input type="checkbox" checked={edit @keeps_compositions}/>
        "Keep the compositions, to use again"
      </label>
    }
  </FormDialog>
}

view NameFields(edit details: Details) {
  <label>"Episode title" <input autocomplete="off" value={edit @details.title}/></label>
  <div class="fields">
    <label>"Series" <input value={edit @details.series}/></label>
    <label>"Episode number" <input value={edit @details.number}/></label>
  </div>
  <div class="fields">
    <label>"Production company" <input value={edit @details.company}/></label>
    <label>"Prepared by" <input value={edit @details.prepared_by}/></label>
  </div>
}

// The next episode is usually of the same series, but nobody wants the sample's names.
fn next_details() -> Details {
  if desk.is_sample {
    Details {}
  } else {
    Details { ..desk.episode.details, title: "", number: "" }
  }
}

fn read_details(typed: Details) -> Details {
  title = unicode.trim(typed.title)
  if looks_blank(title) { fail Problem { message: "Give the episode a title." } }
  Details {
    title,
    series: unicode.trim(typed.series),
    number: unicode.trim(typed.number),
    company: unicode.trim(typed.company),
    prepared_by: unicode.trim(typed.prepared_by),
  }
}
