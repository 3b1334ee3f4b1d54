import ../desk
import ../wording { frame_change, write_span }

pub view RecutLog() {
  if desk.episode.recuts.is_empty() {
    <p class="empty">"The picture hasn't been recut."</p>
    return
  }

  <p class="hint">
    "Each recut has the timecodes that it was recorded with, which later ones may have moved."
  </p>
  <ol class="list" id="recuts">
    for index, recut in desk.episode.recuts key index {
      <li>
        <span class="recut-number">"{index + 1}"</span>
        <div>
          <b>"{recut.kind.label}, {write_span(desk.rate, recut.span)}"</b>
          <small>{recut.note}</small>
        </div>
        <span>{frame_change(recut.shift())}</span>
      </li>
    }
  </ol>
}
