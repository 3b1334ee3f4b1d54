import json
import ./examples { cue_at, episode_with, insert, trim }

// Returns the cues that the one at frames 1,400 to 1,600 becomes.
fn settled(recuts: [Recut], answer: Answer) -> List<Cue> {
  var episode = episode_with([cue_at(1400, 1600)])
  for recut in recuts { episode.record(recut) }
  settle(edit episode, 3, answer)
  episode.cues.values()
}

test "a trimmed cue can be accepted, or given back its length" {
  expect settled([trim(1350, 1450)], :accept) == [cue_at(1350, 1500)]
  expect settled([trim(1350, 1450)], :keep_length) == [cue_at(1350, 1550)]
  expect settled([trim(1450, 1460)], :split) fails :answer_not_offered
}

test "a cue can't keep a length that runs off the end of the picture" {
  expect settled([trim(1500, 1900)], :keep_length) == [cue_at(1400, 1600)]
  expect settled([trim(1500, 1901)], :keep_length) fails :answer_not_offered
}

test "a cue splits round a new scene, even after it has moved" {
  expect settled([insert(1450, 1480)], :split) == [cue_at(1400, 1450), cue_at(1480, 1630)]
  expect settled([insert(1450, 1480), trim(1000, 1100)], :split)
    == [cue_at(1300, 1350), cue_at(1380, 1530)]
  expect settled([insert(1450, 1480), trim(1440, 1460)], :split) fails :answer_not_offered
}

test "a cue that was trimmed away, or isn't queried, takes no answer" {
  answer = each(Answer.accept, Answer.keep_length, Answer.split)
  expect settled([trim(1400, 1600)], answer) fails :answer_not_offered
  expect settled([], answer) fails :answer_not_offered
}

test "a cue that was edited in a saved copy isn't split round a gap that isn't the scene" {
  var episode = episode_with([cue_at(1400, 1600)])
  episode.record(insert(1450, 1480))
  edited = json.encode(episode).replace("1630", each("1600", "1629", "1631"))
  var opened = json.decode<Episode>(edited)
  expect settle(edit opened, 3, :split) fails :answer_not_offered
}

test "the old length is the one from before the first of several recuts" {
  recuts = [trim(1450, 1460), insert(1100, 1107), insert(1500, 1530), trim(1390, 1420)]
  expect settled(recuts, :keep_length) == [cue_at(1390, 1590)]
}
