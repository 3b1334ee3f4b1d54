// A late change to the picture, and where it leaves each frame.
import ./span { Span }
import ./timecode { Frames, max_frames }

pub table Kind | label: Str {
  trim         | "Trim"
  insert       | "Inserted scene"
}

// A trim's span is the frames that it takes out of the old cut. An insert's is the frames that its
// scene fills in the new cut.
pub data Recut { kind: Kind, span: Span, note: Text = "" } where span.length() > 0

// Where a span of the old cut lies in relation to a recut.
pub type Place = before | across | after

// The first frame of the old cut that the recut moves.
fn Recut.first_moved(self) -> Frames {
  match @kind {
    :trim => @span.end
    :insert => @span.start
  }
}

// How far the later frames move.
pub fn Recut.shift(self) -> Int {
  match @kind {
    :trim => -@span.length()
    :insert => @span.length()
  }
}

// A span that only meets the edge of a recut loses no frame and gains none, so it isn't across it.
pub fn Recut.place_of(self, span: Span) -> Place {
  if span.end <= @span.start { return :before }
  if span.start >= @first_moved() { :after } else { :across }
}

pub fn Recut.has_room_for(self, span: Span) -> Bool { span.end + @shift() <= max_frames }

// Returns where the same pictures are in the new cut. A span that's across a trim loses what was
// trimmed, which may be all of it, and one that's across an insert stretches over the new scene.
pub fn Recut.conform(self, span: Span) -> Span {
  require @has_room_for(span)

  match @place_of(span) {
    :before => span
    :after => Span { start: span.start + @shift(), end: span.end + @shift() }
    :across => Span {
      start: min(span.start, @span.start),
      end: max(span.end + @shift(), @span.start),
    }
  }
}

// Follows a single frame through a recut, as a splice in a reel of film would. It shares no code
// with `conform` or `place_of`, which it's here to check.
spec fn new_position(recut: Recut, frame: Int) -> Int? {
  length = recut.span.end - recut.span.start
  if frame < recut.span.start { return frame }
  if recut.kind == :insert { return frame + length }
  if frame < recut.span.end { none } else { frame - length }
}

// A frame that survives has the music after the recut exactly if it had it before.
pub proof fn music_stays_with_its_pictures(recut: Recut, span: Span, frame: Frames) {
  require recut.has_room_for(span)
  claim if new_position(recut, frame) is some(moved) {
    (recut.conform(span).start <= moved < recut.conform(span).end) == span.has(frame)
  }
}

// A span is across a recut exactly if it loses a frame, or has a scene put between two of them.
pub proof fn across_means_disturbed(recut: Recut, span: Span) {
  require span.length() > 0
  claim (recut.place_of(span) == :across) == match recut.kind {
    :trim => any frame in span.start..span.end { recut.span.has(frame) }
    :insert => span.has(recut.span.start - 1) and span.has(recut.span.start)
  }
}
