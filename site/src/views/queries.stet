// A card for each cue that a recut has crossed, with the ways to settle it.
import ../desk
import ../forms
import ../open_sheet
import ../rules/answer { Answer, outcome }
import ../rules/cue { Cue, Query }
import ../rules/recut { Recut }
import ../rules/sheet { CueLine }
import ../wording { frame_change, frame_count, write_span }
import ./parts { Title }

pub view Queries() {
  if not open_sheet.lines.any(line => line.status.is_queried) { return }
  <section class="fault-cards" aria-label="Cues to confirm">
    for line in open_sheet.lines if line.status.is_queried {
      cue = desk.episode.cues.get(line.id) else continue
      query = cue.query else continue
      <QueryCard line={line} cue={cue} query={query}/>
    }
  </section>
}

view QueryCard(line: CueLine, cue: Cue, query: Query) {
  <article class="panel query">
    <h2>
      <span class="tag queried">"Confirm cue {line.number}"</span>
      " "
      <Title composition_id={line.composition_id} title={line.title}/>
    </h2>
    for index, recut in query.recuts key index { <p class="cause">{cause(recut)}</p> }
    <Comparison cue={cue} query={query}/>
    <div class="row">
      for answer in Answer.all if outcome(cue, answer, desk.episode.picture) is not none {
        <button
          class="small"
          class.accept={answer == :accept}
          aria-label="{label(answer)}, cue {line.number}"
          data-tip={tip(answer)}
          on.click={desk.answer_query(line.id, answer)}
        >
          {label(answer)}
        </button>
      }
      <button
        class="small"
        aria-label="Enter other times, cue {line.number}"
        on.click={forms.open(:cue(line.id, line.composition_id))}
      >
        "Enter other times"
      </button>
      if line.length == 0 {
        <button
          class="small"
          aria-label="Take off the sheet, cue {line.number}"
          on.click={desk.remove_cue(line.id)}
        >
          "Take off the sheet"
        </button>
      }
    </div>
  </article>
}

view Comparison(cue: Cue, query: Query) {
  <dl>
    <dt>"Was"</dt>
    <dd>
      <span class="timecode">{write_span(desk.rate, query.confirmed)}</span>
      " "
      <span>{frame_count(query.confirmed.length())}</span>
    </dd>
    <dt>"Now"</dt>
    <dd>
      if cue.span.length() == 0 {
        <b>"Cut out of the picture altogether"</b>
      } else {
        <span class="timecode">{write_span(desk.rate, cue.span)}</span>
        " "
        <b>{frame_change(cue.span.length() - query.confirmed.length())}</b>
      }
    </dd>
  </dl>
}

fn cause(recut: Recut) -> Text {
  what = "{recut.kind.label} of {frame_count(recut.span.length())}"
  if recut.note.is_empty() { what } else { "{what}: “{recut.note}”" }
}

table label(answer: Answer) -> Str {
  :accept      => "Confirm new times"
  :keep_length => "Keep old length"
  :split       => "Split around scene"
}

table tip(answer: Answer) -> Literal {
  :accept      => "The music was edited along with the picture."
  :keep_length => "The music plays on unedited, from its new start."
  :split       => "The music stops for the new scene, and picks up after it."
}
