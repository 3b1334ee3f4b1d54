// How the rows of a cue list become cues: they're merged, brought up to the current cut, and
// skipped if the episode has them already.
import ./cue { Cue, Usage }
import ./episode { Episode }
import ./span { Span }

// A stretch of music, and the rows that list it.
pub data Clip { rows: List<Int>, composition_id: Int, usage: Usage, span: Span }
  where span.length() > 0

// Merges clips of one composition and use that have the same times, or with `joins`, that overlap
// or meet.
pub fn merge(clips: [Clip], joins: Bool) -> List<Clip> {
  var merged = List<Clip>()
  for clip in clips.sorted_by(
    it => (it.composition_id, Int(it.usage), it.span.start, it.span.end)
  ) {
    if merged.last() is some(last) and last.takes_in(clip, joins) {
      span = Span { start: last.span.start, end: max(last.span.end, clip.span.end) }
      merged[merged.size - 1] = Clip { ..clip, rows: last.rows + clip.rows, span }
    } else {
      merged.push(clip)
    }
  }

  merged
}

// `next` doesn't start before this clip, if it's of the same composition and use.
fn Clip.takes_in(self, next: Clip, joins: Bool) -> Bool {
  @composition_id == next.composition_id
    and @usage == next.usage
    and if joins { next.span.start <= @span.end } else { next.span == @span }
}

// Whether a span was within the picture when `cut` of the episode's recuts had been made. That's
// judged by where it lands, since the picture may have been corrected, and that isn't logged.
pub fn is_within_cut(span: Span, episode: Episode, cut: Size) -> Bool {
  require cut <= episode.recuts.size

  var moved = span
  for recut in episode.recuts[cut..] {
    if not recut.has_room_for(moved) { return false }
    moved = recut.conform(moved)
  }

  episode.picture.contains(moved)
}

fn Clip.as_entered(self) -> Cue {
  Cue { composition_id: @composition_id, usage: @usage, span: @span }
}

pub data Arrival { rows: List<Int>, cue: Cue, is_skipped: Bool }

// Each clip has to be within its cut's picture.
pub fn arrivals(episode: Episode, clips: [Clip], cut: Size) -> List<Arrival> {
  require cut <= episode.recuts.size

  clips.map(clip => {
    cue = clip.as_entered().after_all(episode.recuts[cut..]) else panic("it's outside the picture")
    Arrival { rows: clip.rows, cue, is_skipped: has_cue_like(episode, cue) }
  })
}

// A query makes no difference, so that an import can't add a confirmed twin of a queried cue.
fn has_cue_like(episode: Episode, cue: Cue) -> Bool {
  episode.cues.any((_, other) => {
    other.composition_id == cue.composition_id
      and other.usage == cue.usage
      and other.span == cue.span
  })
}

pub fn cues_to_add(arrivals: [Arrival]) -> List<Cue> {
  arrivals.filter(arrival => not arrival.is_skipped).map(arrival => arrival.cue)
}
