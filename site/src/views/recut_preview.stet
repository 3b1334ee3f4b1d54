// What a recut would do, shown before it's recorded.
import ../desk
import ../recut_entry { Move, PreviewedRecut }
import ../wording { frame_change }
import ./parts { Title }
import ./recut_diagram { RecutDiagram }

pub view RecutPreview(preview: PreviewedRecut) {
  <section class="preview" aria-label="What this recut would do">
    <RecutDiagram preview={preview}/>
    <p>
      "The picture will be {frame_change(preview.recut.shift())}, and end at {desk.rate.write(preview.new_picture.end)}."
    </p>
    <ul class="tallies">
      <li><b>"{preview.count(:before)}"</b> " left in place"</li>
      <li class.queried={preview.count(:across) > 0}>
        <b>"{preview.count(:across)}"</b> " to confirm again"
      </li>
      <li><b>"{preview.count(:after)}"</b> " shifted, same length"</li>
    </ul>
    for move in preview.moves if move.place == :across key move.line.id {
      <p class="crossed">
        "Cue {move.line.number} "
        <Title composition_id={move.line.composition_id} title={move.line.title}/>
        " will be {fate(move)}."
      </p>
    }
  </section>
}

fn fate(move: Move) -> Text {
  if move.span.length() == 0 { return "cut out altogether" }
  frame_change(move.span.length() - move.line.length)
}
