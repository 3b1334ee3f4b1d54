// A card for each composition that's paid twice for some frame. It has no way to confirm that.
import ../desk
import ../forms
import ../open_sheet
import ../rules/sheet { CueLine, Total, doubles_of }
import ../wording { frame_count, write_span }
import ./parts { Title }

pub view Doubles() {
  live totals = open_sheet.totals_by_title.filter(total => total.status.is_doubled)

  if @totals.is_empty() { return }
  <section class="fault-cards" aria-label="Doubled cues">
    for total in @totals { <DoubleCard total={total}/> }
  </section>
}

view DoubleCard(total: Total) {
  <article class="panel doubles">
    <h2>
      <span class="tag doubled">"Doubled"</span>
      " "
      <Title composition_id={total.composition_id} title={total.title}/>
    </h2>
    <p>"It would be paid twice for the frames that these cues share."</p>
    <ul>
      for line in open_sheet.lines
          if line.composition_id == total.composition_id and line.status.is_doubled {
        <DoubledCue line={line}/>
      }
    </ul>
  </article>
}

view DoubledCue(line: CueLine) {
  live shared = doubles_of(line, open_sheet.lines)
    .map(double => "{frame_count(double.shared_frames)} with cue {double.number}")
    .join(", and ")

  <li>
    <div>
      <b>"Cue {line.number} shares {@shared}."</b>
      <small class="aside">
        <span class="timecode">{write_span(desk.rate, line.span)}</span>
        " · {line.usage.label}"
      </small>
    </div>
    <button
      class="small"
      aria-label="Edit doubled cue {line.number}"
      on.click={forms.open(:cue(line.id, line.composition_id))}
    >
      "Edit"
    </button>
    <button
      class="small"
      aria-label="Remove doubled cue {line.number}"
      on.click={desk.remove_cue(line.id)}
    >
      "Remove"
    </button>
  </li>
}
