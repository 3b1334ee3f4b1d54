// Short ways for the rules' tests to write their values.
import ./cue { Cue }
import ./recut { Recut }
import ./span { Span }

pub fn frames(start: Int, end: Int) -> Span { Span { start, end } }

pub fn trim(start: Int, end: Int) -> Recut { Recut { kind: :trim, span: frames(start, end) } }

pub fn insert(start: Int, end: Int) -> Recut { Recut { kind: :insert, span: frames(start, end) } }

pub fn cue_at(start: Int, end: Int, composition_id: Int = 1) -> Cue {
  Cue { composition_id, usage: :background_instrumental, span: frames(start, end) }
}
