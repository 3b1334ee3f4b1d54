// The episode as a strip of film, with its cues laid along it and its splices marked.
import ../desk
import ../forms
import ../layout { lanes, percent_along, percent_of, splices, ticks }
import ../open_sheet
import ../rules/sheet { CueLine }
import ../wording { write_span }
import ./parts { tint_of }

const ticks_in_view = 8

live picture = desk.episode.picture

pub view Timeline() {
  var zoom = 1

  <section class="panel timeline" aria-label="Timeline">
    <div class="scroller">
      <div class="reel" style.width="{@zoom * 100}%" style.min-width="{@zoom * 40}rem">
        <div class="ruler" aria-hidden="true">
          for tick in ticks(desk.rate, @picture, ticks_in_view * @zoom) {
            <span class="timecode" style.left="{percent_along(@picture, tick.frame)}%">
              {tick.label}
            </span>
          }
        </div>
        <Film/>
        <Splices/>
      </div>
    </div>
    <div class="row">
      <p class="hint">
        "Striped cues are queried, dotted ones are doubled, and red lines are recuts. Click a cue to edit it."
      </p>
      <label class="zoom end">
        "Zoom" <input type="range" min="1" max="12" value={edit @zoom}/>
      </label>
    </div>
  </section>
}

view Film() {
  live cue_lanes = lanes(open_sheet.lines.map(line => line.span))

  <div class="film">
    if open_sheet.lines.is_empty() { <p class="silent">"A silent picture, so far"</p> }
    for index, line in open_sheet.lines { <Clip line={line} lane={@cue_lanes[index]}/> }
  </div>
}

view Clip(line: CueLine, lane: Int) {
  <button
    class="plain clip tint-{tint_of(line.composition_id)}"
    class.queried={line.status.is_queried}
    class.doubled={line.status.is_doubled}
    style.grid-row-start={lane + 1}
    style.margin-left="{percent_along(@picture, line.span.start)}%"
    style.width="{percent_of(@picture, line.length)}%"
    aria-label="Cue {line.number}, {line.title}"
    data-tip="Cue {line.number}: {line.title}, {write_span(desk.rate, line.span)}"
    on.click={forms.open(:cue(line.id, line.composition_id))}
  >
    <span><b>"{line.number}"</b> " {line.title}"</span>
  </button>
}

view Splices() {
  for index, frame in splices(desk.episode.recuts)
      if @picture.start <= frame <= @picture.end
      key index {
    <div
      class="splice"
      role="img"
      aria-label="Recut {index + 1} at {desk.rate.write(frame)}"
      style.left="{percent_along(@picture, frame)}%"
    >
      <span class="recut-number">"{index + 1}"</span>
    </div>
  }
}
