import json
import ./examples { cue_at, episode_with, frames, insert, trim }
import ./saved_copy { read_copy }

fn clip_at(start: Int, end: Int) -> Clip {
  Clip { rows: [2], composition_id: 1, usage: :background_instrumental, span: frames(start, end) }
}

// So few choices make clips that overlap, meet and repeat.
type Small = Int where 0 <= it <= 7
data Drawn { is_galop: Bool, is_logo: Bool, start: Small, extra: Int where 0 <= it <= 2 }
type DrawnList = List<Drawn> where it.size <= 12

fn clips_of(drawn: [Drawn], first_frame: Int) -> List<Clip> {
  List.filled_by(drawn.size, row => {
    start = first_frame + drawn[row].start
    Clip {
      rows: [row],
      composition_id: if drawn[row].is_galop { 2 } else { 1 },
      usage: if drawn[row].is_logo { :logo } else { :visual_vocal },
      span: frames(start, start + 1 + drawn[row].extra),
    }
  })
}

// Two rows are one cue if they're alike, or if their music plays without a gap from one to the
// other.
fn are_one_cue(a: Clip, b: Clip, all: [Clip], joins: Bool) -> Bool {
  alike = all.filter(clip => clip.composition_id == a.composition_id and clip.usage == a.usage)
  if not alike.has(b) { return false }
  if not joins { return a.span == b.span }
  for frame in min(a.span.start, b.span.start)..max(a.span.end, b.span.end) {
    if not alike.any(clip => clip.span.start <= frame < clip.span.end) { return false }
  }

  true
}

test "merging agrees with a frame-by-frame model" (drawn: DrawnList, joins: Bool) {
  clips = clips_of(drawn, 0)
  merged = merge(clips, joins)
  expect merged.sum(clip => clip.rows.size) == clips.size
  for row, clip in clips {
    [cue] = merged.filter(it => it.rows.has(row)) else panic("the row isn't in exactly one cue")
    group = clips.filter(other => are_one_cue(clip, other, clips, joins))
    expect cue.rows.sorted() == group.map(it => it.rows[0])
    expect (cue.composition_id, cue.usage) == (clip.composition_id, clip.usage)
    expect group.map(it => it.span.start).min() == cue.span.start
    expect group.map(it => it.span.end).max() == cue.span.end
  }
}

data DrawnRecut { is_trim: Bool, start: Small, extra: Int where 0 <= it <= 3 }
type DrawnRecuts = List<DrawnRecut> where it.size <= 4

fn record_all(edit episode: Episode, recuts: [DrawnRecut]) {
  for recut in recuts {
    (start, end) = (1000 + recut.start, 1001 + recut.start + recut.extra)
    _ = episode.record(if recut.is_trim { trim(start, end) } else { insert(start, end) }) catch _ {}
  }
}

test "a list timed to an earlier cut is as if it had been entered then" (
  drawn: DrawnList,
  earlier: DrawnRecuts,
  later: DrawnRecuts,
) {
  var then = episode_with([])
  then.details.title = "Pilot"
  then.set_picture(:fps_24, frames(1000, 1007))
  record_all(edit then, earlier)
  var now = copy then
  record_all(edit now, later)

  cut = then.recuts.size
  clips = clips_of(drawn, 999)
  inside = clips.filter(clip => is_within_cut(clip.span, now, cut))
  expect inside == clips.filter(clip => then.picture.contains(clip.span))

  merged = merge(inside, each(false, true))
  for clip in merged {
    then.add_cue(Cue { composition_id: clip.composition_id, usage: clip.usage, span: clip.span })
  }

  record_all(edit then, later)
  now.add_all([], cues_to_add(arrivals(now, merged, cut)))
  expect now == then and read_copy(json.encode(now)) == now
  expect cues_to_add(arrivals(now, merged, cut)) == []
}

test "an earlier cut's picture follows a later correction" {
  var episode = episode_with([])
  episode.record(trim(1000, 1100))
  episode.record(insert(1800, 1900))
  episode.set_picture(:fps_24, frames(1200, 1500))
  expect is_within_cut(frames(1300, 1600), episode, 0)
  expect arrivals(episode, [clip_at(1300, 1600)], 0)[0].cue == cue_at(1200, 1500)
  expect not is_within_cut(each(frames(1299, 1600), frames(1300, 1601)), episode, 0)
}

test "however the picture was corrected, clips within their cut still fit once joined" (
  drawn: DrawnList,
  recuts: DrawnRecuts,
  start: Small,
  extra: Small,
) {
  var episode = episode_with([])
  record_all(edit episode, recuts)
  episode.set_picture(:fps_24, frames(1000 + start, 1001 + start + extra))
  inside = clips_of(drawn, 1000).filter(clip => is_within_cut(clip.span, episode, 0))
  expect episode.add_all([], cues_to_add(arrivals(episode, merge(inside, true), 0))) succeeds
}

test "only a cue of the same composition, use and times is skipped, queried or not" {
  var episode = episode_with([cue_at(1100, 1300)])
  episode.record(trim(1200, 1300))
  same = clip_at(1100, 1200)
  clips = [
    same,
    Clip { ..same, usage: :logo },
    Clip { ..same, composition_id: 2 },
    clip_at(1100, 1199),
  ]
  expect arrivals(episode, clips, 1).map(it => it.is_skipped) == [true, false, false, false]
}
