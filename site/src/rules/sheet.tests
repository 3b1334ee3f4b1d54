import ./examples { cue_at, episode_with, trim }

test "cues are numbered as they're heard, and a tie goes to the one entered first" {
  episode = episode_with([cue_at(1500, 1900), cue_at(1000, 1100), cue_at(1500, 1600)])
  expect cue_lines(episode).map(line => (line.number, line.id)) == [(1, 4), (2, 3), (3, 5)]
}

test "a composition's total adds up its own cues, even where they overlap" {
  galop = cue_at(1050, 1057, composition_id: 2)
  episode = episode_with([cue_at(1000, 1100), galop, cue_at(1090, 1120)])
  expect totals(episode).map(total => (total.cue_count, total.frames)) == [(2, 130), (1, 7)]
  expect music_frames(episode) == 137
}

test "cues that only meet don't overlap" {
  lines = cue_lines(episode_with([cue_at(1000, 1100), cue_at(1100, 1200), cue_at(1199, 1300)]))
  expect lines.map(line => overlapping(line, lines)) == [[], [3], [2]]
}

test "a query holds up the sheet, and marks only its own composition's total" {
  expect standing(episode_with([])) == :no_cues

  var episode = episode_with([cue_at(1000, 1100), cue_at(1100, 1200, composition_id: 2)])
  expect standing(episode) == :ready
  episode.record(trim(1010, 1020))
  expect standing(episode) == :held_up(queried: 1, doubled: 0)
  expect totals(episode).map(total => total.status) == [:queried, :confirmed]
}

test "one shared frame of one composition holds up the sheet, but a crossfade doesn't" {
  waltz = cue_at(1000, 1100)
  expect standing(episode_with([waltz, cue_at(1100, 1200)])) == :ready
  expect standing(episode_with([waltz, cue_at(1000, 1100, composition_id: 2)])) == :ready
  expect standing(episode_with([Cue { ..cue_at(1099, 1200), usage: :logo }, waltz]))
    == :held_up(queried: 0, doubled: 2)
}

test "a cue that's trimmed away from within another has no frame left to share" {
  var episode = episode_with([cue_at(1000, 1100), cue_at(1040, 1050)])
  episode.record(trim(1040, 1050))
  expect standing(episode) == :held_up(queried: 2, doubled: 0)
}

test "a cue's doubles are those found by going through it frame by frame" (
  drawn: List<(u8, u8, Bool)>,
) {
  lines = cue_lines(episode_with(drawn.map(((offset, length, is_waltz)) => {
    start = 1000 + Int(offset)
    cue_at(start, start + 1 + length, composition_id: if is_waltz { 1 } else { 2 })
  })))

  for line in lines {
    var found = List<Double>()
    for other in lines {
      if other.number == line.number or other.title != line.title { continue }
      var shared_frames = 0
      for frame in line.span.start..line.span.end {
        if other.span.has(frame) { shared_frames += 1 }
      }

      if shared_frames > 0 { found.push(Double { number: other.number, shared_frames }) }
    }

    expect doubles_of(line, lines) == found
    expect line.status.is_doubled == (found.size > 0)
  }
}
