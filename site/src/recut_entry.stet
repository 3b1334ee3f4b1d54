// A recut as it's being typed, and what it would do if it were recorded.
import unicode
import ./entry { explain, read_length, read_span, read_time }
import ./rules/episode { Episode }
import ./rules/recut { Kind, Place, Recut }
import ./rules/sheet { CueLine, cue_lines }
import ./rules/span { Span }
import ./rules/timecode { Frames }

// A trim has an `end`, and an inserted scene has a `length`.
pub data RecutDraft {
  kind: Kind = :trim,
  start: Text = "",
  end: Text = "",
  length: Text = "",
  note: Text = "",
}

// `line` is a cue as it is now, and `span` is where it would be.
pub data Move { line: CueLine, place: Place, span: Span }

pub data PreviewedRecut { recut: Recut, old_picture: Span, new_picture: Span, moves: List<Move> }

// Records the recut on a copy, so that the preview can't differ from the real thing.
pub fn RecutDraft.preview(self, episode: Episode) -> PreviewedRecut {
  recut = Recut { kind: @kind, span: @span(episode), note: unicode.trim(@note) }
  var trial = copy episode
  trial.record(recut) catch refusal { fail explain(refusal, episode) }
  moves = cue_lines(episode)
    .map(line => Move { line, place: recut.place_of(line.span), span: trial.cues[line.id].span })
  PreviewedRecut { recut, old_picture: episode.picture, new_picture: trial.picture, moves }
}

fn RecutDraft.span(self, episode: Episode) -> Span {
  if @kind == :trim { return read_span(episode.rate, @start, @end) }
  start = read_time(episode.rate, "Start", @start)
  length = read_length(episode.rate, @length)
  Span { start, end: Frames.of(start + length) else fail explain(:past_midnight, episode) }
}

pub fn PreviewedRecut.count(self, place: Place) -> Size {
  @moves.count(move => move.place == place)
}
