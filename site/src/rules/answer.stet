// The ways to settle a query. Each leaves the cue confirmed.
import ./cue { Cue, Query }
import ./episode { Episode, Refusal }
import ./recut { Recut }
import ./span { Span }

pub type Answer =
  | accept       // The music was edited along with the picture.
  | keep_length  // The music plays on unedited, from the cue's new start.
  | split        // The music stops for the new scene, and picks up after it.

// Returns the spans that a cue would have after an answer, or none if that doesn't suit it.
pub fn outcome(cue: Cue, answer: Answer, picture: Span) -> List<Span>? {
  require picture.contains(cue.span)
  claim if result is some(spans) {
    spans.size > 0 and every span in spans { span.length() > 0 and picture.contains(span) }
  }

  // A queried cue that still has some length can always be confirmed as it stands.
  claim if answer == :accept and cue.is_queried() and cue.span.length() > 0 {
    result == some([cue.span])
  }

  // The other answers pay for exactly the time that was confirmed before.
  claim if answer != :accept and result is some(spans) and cue.query is some(query) {
    spans.sum(span => Int(span.length())) == query.confirmed.length()
  }

  claim if cue.query is none or cue.span.length() == 0 { result is none }

  // The old length is offered whenever it's another length and fits, and begins at the cue's start.
  claim if answer == :keep_length and cue.span.length() > 0 and cue.query is some(query) {
    length = query.confirmed.length()
    if length > 0 and length != cue.span.length() and cue.span.start + length <= picture.end {
      result is some([kept]) and kept.start == cue.span.start and kept.length() == length
    } else {
      result is none
    }
  }

  // A split keeps the cue's two ends. Its gap is as long as the scene, and as far into the music.
  claim if answer == :split and result is some(spans) and cue.query is some(query) {
    spans is [head, tail]
      and query.recuts is [scene]
      and scene.kind == :insert
      and head.start == cue.span.start
      and head.length() == scene.span.start - query.confirmed.start
      and tail.start - head.end == scene.span.length()
      and tail.end == cue.span.end
  }

  query = try cue.query
  if cue.span.length() == 0 { return none }
  match answer {
    :accept => [cue.span]
    :keep_length => [try at_confirmed_length(cue.span, query, picture)]
    :split => around_new_scene(cue.span, query)
  }
}

fn at_confirmed_length(span: Span, query: Query, picture: Span) -> Span? {
  end = span.start + query.confirmed.length()
  if span.start < end <= picture.end and end != span.end {
    Span { start: span.start, end }
  } else {
    none
  }
}

// This measures from the cue's two ends, since a later recut may have moved it as a whole.
fn around_new_scene(span: Span, query: Query) -> List<Span>? {
  [scene] = query.recuts else return none
  head = scene.span.start - query.confirmed.start
  tail = query.confirmed.end - scene.span.start
  if scene.kind != :insert or head <= 0 or tail <= 0 { return none }

  // In a copy that was edited by hand, the query may not add up to its cue.
  if head + scene.span.length() + tail != span.length() { return none }
  [
    Span { start: span.start, end: span.start + head },
    Span { start: span.end - tail, end: span.end },
  ]
}

// Only the prover uses this. It follows a new scene through any later recuts that don't cross its
// cue. A split is still offered then, and leaves out exactly the frames where the scene now is.
pub fn split_leaves_out_the_scene(cue: Cue, insert: Recut, later: [Recut], picture: Span) -> Bool {
  require cue.query is none and insert.kind == :insert
  require insert.has_room_for(cue.span) and insert.place_of(cue.span) == :across
  claim result

  var now = cue.after(insert), scene = insert.span
  for recut in later {
    // The query stays as it was, and the scene keeps its place within the cue.
    invariant now.query is some(query) and query.confirmed == cue.span and query.recuts == [insert]
    invariant scene.start - now.span.start == insert.span.start - cue.span.start
    invariant now.span.end - scene.end == cue.span.end - insert.span.start
    invariant scene.length() == insert.span.length()

    if not recut.has_room_for(now.span) or recut.place_of(now.span) == :across { continue }
    scene = recut.conform(scene)
    now = now.after(recut)
  }

  // An episode's picture always holds its cues.
  if not picture.contains(now.span) { return true }
  [head, tail] = (outcome(now, :split, picture) else []) else return false
  (head.start, head.end, tail.start, tail.end)
    == (now.span.start, scene.start, scene.end, now.span.end)
}

// A second span becomes a cue of its own.
pub fn settle(edit episode: Episode, id: Int, answer: Answer) {
  spec before = old episode
  claim succeeds
    == (before.cues.get(id) is some(cue) and outcome(cue, answer, before.picture) is not none)
  claim if fails { identical(episode, old episode) }
  claim if succeeds {
    episode.cues.get(id) is some(settled) and not settled.is_queried()
  }

  claim every other_id, other in old episode.cues {
    other_id == id or episode.cues.get(other_id) == other
  }

  // Each span that was offered gets a cue, and no other cue is added.
  claim if before.cues.get(id) is some(cue)
      and outcome(cue, answer, before.picture) is some(spans) {
    episode.cues.size == before.cues.size + spans.size - 1
      and is_settled_at(episode.cues[id], spans[0], cue)
      and every span in spans[1..] {
        any new_id, added in episode.cues {
          not before.cues.has(new_id) and is_settled_at(added, span, cue)
        }
      }
  }

  claim identical(episode.compositions, before.compositions) and episode.is_same_film_as(before)

  cue = copy episode.cues.get(id) else fail Refusal.answer_not_offered
  spans = outcome(cue, answer, episode.picture) else fail Refusal.answer_not_offered
  episode.replace_cue(id, Cue { ..cue, span: spans[0], query: none })
  if spans.get(1) is some(span) { episode.add_cue(Cue { ..cue, span, query: none }) }
}

spec fn is_settled_at(settled: Cue, span: Span, queried: Cue) -> Bool {
  settled.query is none
    and settled.span == span
    and settled.composition_id == queried.composition_id
    and settled.usage == queried.usage
}
