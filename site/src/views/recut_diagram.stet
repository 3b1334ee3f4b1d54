// The old cut above the new one, with a ribbon from each cue to where it would go.
import ../layout { percent_along, percent_of }
import ../recut_entry { Move, PreviewedRecut }
import ../rules/span { Span }
import ./parts { tint_of }

// The drawing is 100 units wide, so that a position is a percentage.
const strip_height = 26
const lower_top = 74

pub view RecutDiagram(preview: PreviewedRecut) {
  live is_trim = preview.recut.kind == :trim
  live longer = if @is_trim { preview.old_picture } else { preview.new_picture }

  <figure class="diagram">
    <small>"Before"</small>
    <svg
      viewBox="0 0 100 {lower_top + strip_height}"
      preserveAspectRatio="none"
      role="img"
      aria-label="The cues before and after this recut"
    >
      <Strip class="picture" scale={@longer} span={preview.old_picture} top={0}/>
      <Strip class="picture" scale={@longer} span={preview.new_picture} top={lower_top}/>
      <Strip
        class="edit"
        scale={@longer}
        span={preview.recut.span}
        top={if @is_trim { 0 } else { lower_top }}
      />
      for move in preview.moves key move.line.id {
        <g
          class="move tint-{tint_of(move.line.composition_id)}"
          class.across={move.place == :across}
        >
          <Ribbon scale={@longer} move={move}/>
          <Strip class="was" scale={@longer} span={move.line.span} top={0} inset={6}/>
          <Strip class="will-be" scale={@longer} span={move.span} top={lower_top} inset={6}/>
        </g>
      }
    </svg>
    <small>"After"</small>
  </figure>
}

view Strip(scale: Span, span: Span, top: Int, inset: Int = 0, ...rect) {
  <rect
    x={percent_along(scale, span.start)}
    y={top + inset}
    width={percent_of(scale, span.length())}
    height={strip_height - 2 * inset}
    ...
  />
}

view Ribbon(scale: Span, move: Move) {
  (old_start, old_end) = edges(scale, move.line.span)
  (new_start, new_end) = edges(scale, move.span)

  <polygon points="{old_start},{strip_height} {old_end},{strip_height} {new_end},{lower_top} {new_start},{lower_top}"/>
}

fn edges(scale: Span, span: Span) -> (F64, F64) {
  (percent_along(scale, span.start), percent_along(scale, span.end))
}
