// Compares a run of recuts with a slow model, which cuts and splices a reel one frame at a time.
import ./examples { cue_at, episode_with, insert, trim }

type Small = Int where 0 <= it <= 12
type Length = Int where 1 <= it <= 8
data Cut { kind: Kind, at: Small, length: Length }

// Each frame says whether the cue is heard over it.
type Reel { frames: List<Bool>, was_disturbed: Bool = false }

fn Reel.cut(edit self, cut: Cut) {
  for _ in 0..cut.length {
    if cut.kind == :trim {
      if @frames.remove(cut.at) { @was_disturbed = true }
    } else {
      is_inside = cut.at > 0 and @frames[cut.at - 1] and @frames[cut.at]
      @frames.insert(cut.at, is_inside)
      if is_inside { @was_disturbed = true }
    }
  }
}

test "a cue follows its frames through any recuts" (start: Small, length: Length, cuts: [Cut; 6]) {
  var episode = episode_with([cue_at(1000 + start, 1000 + start + length)])
  var reel = Reel { frames: List.filled_by(1000, frame => start <= frame < start + length) }
  for cut in cuts {
    (from, to) = (1000 + cut.at, 1000 + cut.at + cut.length)
    episode.record(if cut.kind == :trim { trim(from, to) } else { insert(from, to) })
    reel.cut(cut)

    cue = episode.cues[3]
    expect List.filled_by(episode.picture.length(), frame => cue.span.has(1000 + frame))
      == reel.frames
    expect cue.is_queried() == reel.was_disturbed
  }
}
