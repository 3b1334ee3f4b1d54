// The ways to settle a query. Each leaves the cue confirmed.
import ./cue { Cue, Query }
import ./episode { Episode, Refusal }
import ./span { Span }

pub type Answer =
  | accept       // The music was edited along with the picture.
  | keep_length  // The music plays on unedited, from the cue's new start.
  | split        // The music stops for the new scene, and picks up after it.

// Returns the spans that a cue would have after an answer, or none if that doesn't suit it.
pub fn outcome(cue: Cue, answer: Answer, picture: Span) -> List<Span>? {
  require picture.contains(cue.span)
  claim if result is some(spans) {
    spans.size > 0 and every span in spans { span.length() > 0 and picture.contains(span) }
  }

  // A queried cue that still has some length can always be confirmed as it stands.
  claim if answer == :accept and cue.is_queried() and cue.span.length() > 0 {
    result == some([cue.span])
  }

  // The other answers pay for exactly the time that was confirmed before.
  claim if answer != :accept and result is some(spans) and cue.query is some(query) {
    spans.sum(span => Int(span.length())) == query.confirmed.length()
  }

  query = try cue.query
  if cue.span.length() == 0 { return none }
  match answer {
    :accept => [cue.span]
    :keep_length => [try at_confirmed_length(cue.span, query, picture)]
    :split => around_new_scene(cue.span, query)
  }
}

fn at_confirmed_length(span: Span, query: Query, picture: Span) -> Span? {
  end = span.start + query.confirmed.length()
  if span.start < end <= picture.end and end != span.end {
    Span { start: span.start, end }
  } else {
    none
  }
}

// This measures from the cue's two ends, since a later recut may have moved it as a whole.
fn around_new_scene(span: Span, query: Query) -> List<Span>? {
  [scene] = query.recuts else return none
  head = scene.span.start - query.confirmed.start
  tail = query.confirmed.end - scene.span.start
  if scene.kind != :insert or head <= 0 or tail <= 0 or head + tail > span.length() { return none }
  [
    Span { start: span.start, end: span.start + head },
    Span { start: span.end - tail, end: span.end },
  ]
}

// A second span becomes a cue of its own.
pub fn settle(edit episode: Episode, id: Int, answer: Answer) {
  claim if fails { identical(episode, old episode) }
  claim if succeeds {
    episode.cues.get(id) is some(settled) and not settled.is_queried()
  }

  claim every other_id, other in old episode.cues {
    other_id == id or episode.cues.get(other_id) == other
  }

  cue = copy episode.cues.get(id) else fail Refusal.answer_not_offered
  spans = outcome(cue, answer, episode.picture) else fail Refusal.answer_not_offered
  episode.replace_cue(id, Cue { ..cue, span: spans[0], query: none })
  if spans.get(1) is some(span) { episode.add_cue(Cue { ..cue, span, query: none }) }
}
