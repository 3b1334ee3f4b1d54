import ./timecode { Frames }

// A run of frames. As in an editor's change list, `end` is the first frame that's not in it.
pub data Span { start: Frames, end: Frames } where start <= end

pub fn Span.length(self) -> Frames { @end - @start }

pub fn Span.has(self, frame: Int) -> Bool { @start <= frame < @end }

pub fn Span.contains(self, other: Span) -> Bool {
  claim if other.length() > 0 { result == (@has(other.start) and @has(other.end - 1)) }

  @start <= other.start and other.end <= @end
}

pub fn Span.overlaps(self, other: Span) -> Bool {
  claim result == any frame: Int { @has(frame) and other.has(frame) }

  max(@start, other.start) < min(@end, other.end)
}

pub fn Span.shared_frames(self, other: Span) -> Frames {
  if @overlaps(other) { min(@end, other.end) - max(@start, other.start) } else { 0 }
}
