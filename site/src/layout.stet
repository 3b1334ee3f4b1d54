// Where things go on a drawing of the picture.
import ./rules/recut { Recut }
import ./rules/span { Span }
import ./rules/timecode { Rate }

// How far along the picture a frame is, from 0 to 100.
pub fn percent_along(picture: Span, frame: Int) -> F64 {
  percent_of(picture, frame - picture.start)
}

pub fn percent_of(picture: Span, frames: Int) -> F64 { 100.0 * F64(frames) / F64(picture.length()) }

// Gives each span the first lane that's free when it starts. They have to be in order of start.
pub fn lanes(spans: [Span]) -> List<Size> {
  var lane_ends = List<Int>(), chosen = List<Size>()
  for span in spans {
    lane = lane_ends.find_where(end => end <= span.start) else lane_ends.size
    if lane == lane_ends.size { lane_ends.push(span.end) } else { lane_ends[lane] = span.end }
    chosen.push(lane)
  }

  chosen
}

// Returns the frame of the present cut at which each recut was made.
pub fn splices(recuts: [Recut]) -> List<Int> {
  var frames = List<Int>()
  for recut in recuts {
    for edit frame in frames {
      if frame >= recut.span.start { frame = max(frame + recut.shift(), recut.span.start) }
    }

    frames.push(recut.span.start)
  }

  frames
}

const round_seconds = [1, 2, 5, 10, 15, 30, 60, 120, 300, 600, 1800, 3600]

pub data Tick { key frame: Int, label: Text }

// Returns up to about `most` marks for a ruler, at round timecodes.
pub fn ticks(rate: Rate, picture: Span, most: Int) -> List<Tick> {
  seconds = picture.length() / rate.per_second
  step = round_seconds.first_where(round => round * most >= seconds) else (4 * 3600)
  first = picture.start / rate.per_second / step * step

  var marks = List<Tick>(), second = first
  while rate.first_frame_of(second) is some(frame) and frame < picture.end {
    if frame >= picture.start {
      marks.push(Tick { frame, label: rate.write(frame).first_bytes(8) })
    }

    second += step
  }

  marks
}
