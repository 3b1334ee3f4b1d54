// How the rows of a cue list become cues: they're merged, brought up to the current cut, and
// skipped if the episode has them already.
import ./composition { Composition }
import ./cue { Cue, Usage, carried }
import ./episode { Episode }
import ./recut { Recut }
import ./span { Span }

// A stretch of music, and the rows that list it.
pub data Clip { rows: List<Int>, composition_id: Int, usage: Usage, span: Span }
  where span.length() > 0

// Merges clips of one composition and use that have the same times, or with `joins`, that overlap
// or meet.
pub fn merge(clips: [Clip], joins: Bool) -> List<Clip> {
  // No frame of music is lost, and none is made up, as it would be by bridging a gap.
  claim every composition_id: Int {
    every usage: Usage {
      every frame: Int {
        is_heard(result, composition_id, usage, frame)
          == is_heard(clips, composition_id, usage, frame)
      }
    }
  }

  // Nothing is left that should have been merged.
  claim every later in 0..result.size {
    every earlier in 0..later { are_apart(result[earlier], result[later], joins) }
  }

  // Unless clips are joined, each keeps its own times.
  claim if not joins {
    every cue in result {
      any clip in clips { clip.as_entered() == cue.as_entered() }
    }
  }

  claim if not joins {
    every clip in clips {
      any cue in result { clip.as_entered() == cue.as_entered() }
    }
  }

  var merged = List<Clip>()
  sorted = clips.sorted_by(it => (it.composition_id, Int(it.usage), it.span.start, it.span.end))
  for done, clip in sorted {
    invariant every composition_id: Int {
      every usage: Usage {
        every frame: Int {
          is_heard(merged, composition_id, usage, frame)
            == is_heard(sorted[..done], composition_id, usage, frame)
        }
      }
    }

    invariant every later in 0..merged.size {
      every earlier in 0..later { comes_before(merged[earlier], merged[later], joins) }
    }

    invariant if merged.last() is some(last) {
      done > 0
        and last.composition_id == sorted[done - 1].composition_id
        and last.usage == sorted[done - 1].usage
        and if joins {
          last.span.start <= sorted[done - 1].span.start
        } else {
          last.span == sorted[done - 1].span
        }
    }

    if merged.last() is some(last) and last.takes_in(clip, joins) {
      span = Span { start: last.span.start, end: max(last.span.end, clip.span.end) }
      merged[merged.size - 1] = Clip { ..clip, rows: last.rows + clip.rows, span }
    } else {
      merged.push(clip)
    }
  }

  merged
}

spec fn is_heard(clips: [Clip], composition_id: Int, usage: Usage, frame: Int) -> Bool {
  any clip in clips {
    clip.composition_id == composition_id and clip.usage == usage and clip.span.has(frame)
  }
}

spec fn comes_before(a: Clip, b: Clip, joins: Bool) -> Bool {
  if a.composition_id != b.composition_id { return a.composition_id < b.composition_id }
  if a.usage != b.usage { return Int(a.usage) < Int(b.usage) }
  if joins {
    a.span.end < b.span.start
  } else {
    (a.span.start, a.span.end) < (b.span.start, b.span.end)
  }
}

spec fn are_apart(a: Clip, b: Clip, joins: Bool) -> Bool {
  a.composition_id != b.composition_id
    or a.usage != b.usage
    or if joins { a.span.end < b.span.start or b.span.end < a.span.start } else { a.span != b.span }
}

// `next` doesn't start before this clip, if it's of the same composition and use.
fn Clip.takes_in(self, next: Clip, joins: Bool) -> Bool {
  @composition_id == next.composition_id
    and @usage == next.usage
    and if joins { next.span.start <= @span.end } else { next.span == @span }
}

// Whether a span was within the picture when `cut` of the episode's recuts had been made. That's
// judged by where it lands, since the picture may have been corrected, and that isn't logged.
pub fn is_within_cut(span: Span, episode: Episode, cut: Size) -> Bool {
  require cut <= episode.recuts.size

  var moved = span
  for recut in episode.recuts[cut..] {
    if not recut.has_room_for(moved) { return false }
    moved = recut.conform(moved)
  }

  episode.picture.contains(moved)
}

fn Clip.as_entered(self) -> Cue {
  Cue { composition_id: @composition_id, usage: @usage, span: @span }
}

pub data Arrival { rows: List<Int>, cue: Cue, is_skipped: Bool }

// Each clip has to be within its cut's picture.
pub fn arrivals(episode: Episode, clips: [Clip], cut: Size) -> List<Arrival> {
  require cut <= episode.recuts.size
  claim result.size == clips.size
  claim every index, arrival in result {
    arrival.cue == carried(clips[index].as_entered(), episode.recuts[cut..])
      and arrival.is_skipped == any _, had in episode.cues {
        (had.composition_id, had.usage, had.span)
          == (arrival.cue.composition_id, arrival.cue.usage, arrival.cue.span)
      }
  }

  clips.map(clip => {
    cue = clip.as_entered().after_all(episode.recuts[cut..]) else panic("it's outside the picture")
    Arrival { rows: clip.rows, cue, is_skipped: has_cue_like(episode, cue) }
  })
}

// A query makes no difference, so that an import can't add a confirmed twin of a queried cue.
fn has_cue_like(episode: Episode, cue: Cue) -> Bool {
  episode.cues.any((_, other) => {
    other.composition_id == cue.composition_id
      and other.usage == cue.usage
      and other.span == cue.span
  })
}

pub fn cues_to_add(arrivals: [Arrival]) -> List<Cue> {
  arrivals.filter(arrival => not arrival.is_skipped).map(arrival => arrival.cue)
}

// Only the prover uses this. It enters a clip as a cue in one episode and not in its twin, and
// records the same recuts in both. The clip then arrives in the twin just as that cue now is.
pub fn arrives_as_if_entered_then(then: Episode, clip: Clip, later: [Recut]) -> Bool {
  claim result

  cut = then.recuts.size
  var entered = copy then, twin = copy then
  id = entered.add_cue(clip.as_entered()) catch _ { return true }
  for recut in later {
    invariant twin.recuts.size >= cut
      and twin.picture == entered.picture
      and twin.rate == entered.rate
    invariant entered.cues.has(id)
    invariant entered.cues.get(id) == carried(clip.as_entered(), twin.recuts[cut..])

    entered.record(recut) catch _ { continue }
    twin.record(recut) catch _ { return false }
  }

  arrivals(twin, [clip], cut)[0].cue == entered.cues[id]
}

// Only the prover uses this.
pub fn second_import_adds_nothing(
  take episode: Episode,
  compositions: [Composition],
  clips: [Clip],
  cut: Size,
) -> Bool {
  require cut <= episode.recuts.size
  claim result

  episode.add_all(compositions, cues_to_add(arrivals(episode, clips, cut))) catch _ { return true }
  cues_to_add(arrivals(episode, clips, cut)).is_empty()
}
