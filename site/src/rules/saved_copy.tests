import ./answer { Answer, settle }
import ./examples { cue_at, episode_with, insert, trim, tune }

type Offset = Int where 0 <= it <= 20
type Length = Int where 1 <= it <= 12
type Step = add(Offset, Length) | cut(Offset, Length) | splice(Offset, Length) | reply(u8, Answer)

// The steps are close together, so that most recuts cross a cue.
fn episode_after(steps: [Step]) -> Episode {
  var episode = episode_with([cue_at(1005, 1015)])
  episode.details.title = "Pilot"
  for step in steps {
    match step {
      :add(at, length) => _ = episode.add_cue(cue_at(1000 + at, 1000 + at + length))
      :cut(at, length) => episode.record(trim(1000 + at, 1000 + at + length))
      :splice(at, length) => episode.record(insert(1000 + at, 1000 + at + length))
      :reply(pick, answer) => {
        id = episode.cues.keys()[Int(pick) % episode.cues.size]
        settle(edit episode, id, answer) catch :answer_not_offered {}
      }
    }
  }

  episode
}

test "whatever has been done to an episode, its copy opens" (steps: [Step; 12]) {
  for count in 0..=steps.size {
    episode = episode_after(steps[..count])
    expect read_copy(json.encode(episode)) == episode
  }
}

test "a copy with any field's name damaged is refused" (steps: [Step; 4]) {
  saved = json.encode(episode_after(steps))
  for at in colons_in(saved) {
    expect read_copy("{saved[..at - 1]}x{saved[at - 1..]}") is none
  }
}

test "a copy with any number damaged is refused, or still makes sense" (steps: [Step; 4]) {
  saved = json.encode(episode_after(steps))
  for at in colons_in(saved).filter(colon => saved[colon + 1].is_digit()) {
    rest = saved[saved.bytes.skip(at + 1, digits)..]
    for number in [Int.min_value(), 0, 1500, Int.max_value()] {
      var opened = read_copy("{saved[..at]}:{number}{rest}") else continue
      for _, cue in opened.cues {
        query = cue.query else continue
        change = cue.span.length() - query.confirmed.length()
        expect change.abs() <= query.recuts.sum(recut => Int(recut.span.length()))
        expect query.recuts.all(recut => opened.recuts.has(recut))
      }

      expect opened.add_composition(tune("Polka")) succeeds
    }
  }
}

const digits = ascii_set("0123456789")

// Each of these follows the name of a field.
fn colons_in(saved: Str) -> List<Int> {
  List.filled_by(saved.size, at => Int(at)).filter(at => saved[at] == ':')
}
