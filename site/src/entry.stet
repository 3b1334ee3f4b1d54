// Reads what's typed in the forms, and words what is wrong with it.
import ./rules/composition { Flaw }
import ./rules/episode { Episode, Refusal }
import ./rules/late_credit { Obstacle }
import ./rules/span { Span }
import ./rules/timecode { Frames, Misreading, Rate }
import ./wording { write_span }

pub data Problem { message: Text }

// `label` names the field, for the message.
pub fn read_time(rate: Rate, label: Str, text: Str) -> Frames {
  rate.read(text) catch fault { fail misread(rate, label, fault) }
}

pub fn read_span(rate: Rate, start_text: Str, end_text: Str) -> Span {
  start = read_time(rate, "Start", start_text)
  end = read_time(rate, "End", end_text)
  if end <= start {
    fail Problem { message: "The end has to come after the start." }
  }

  Span { start, end }
}

pub fn read_length(rate: Rate, text: Str) -> Frames {
  length = rate.read_length(text) catch fault { fail misread(rate, "Length", fault) }
  if length == 0 { fail Problem { message: "Length: give at least one frame." } }
  length
}

fn misread(rate: Rate, label: Str, fault: Misreading) -> Problem {
  reason = match fault {
    :malformed => "give hours, minutes, seconds and frames, as in 01:02:03:04."
    :mixed_marks => "don't mix points with colons or semicolons, since a point may mean part of a second. Give frames, as in 01:02:03:04."
    :not_drop_frame => "a semicolon marks drop-frame timecode, and this episode is at {rate.label}."
    :no_such_time => "hours go up to 23, and minutes and seconds up to 59."
    :no_such_frame => "at {rate.label}, frames go from 00 to {rate.per_second - 1}."
    :dropped_frame => "drop-frame timecode skips frames 00 and 01 of that minute."
  }

  Problem { message: "{label}: {reason}" }
}

pub fn explain(refusal: Refusal, episode: Episode) -> Problem {
  message = match refusal {
    :no_such_cue => "That cue has been removed."
    :no_such_composition => "That composition has been removed."
    :composition_in_use => "A cue still uses that composition."
    :title_taken(title) =>
      "“{title}” is already listed. If this is another piece, add something to its title."
    :credit_blocked(titles) => explain_blocked(titles)
    :outside_picture =>
      "That's outside the picture, which runs from {write_span(episode.rate, episode.picture)}."
    :no_picture_left => "That would leave no picture."
    :past_midnight => "The picture has to end before 24:00:00:00."
    :cue_left_outside =>
      "That would leave a cue outside the picture. If the picture was edited, record a recut."
    :rate_is_fixed => "The frame rate can't change once there are cues or recuts."
    :answer_not_offered => "That query can't be settled that way."
  }

  Problem { message }
}

pub table describe_obstacle(obstacle: Obstacle) -> Str {
  :already_credited => "That name already has that role"
  :no_room          => "That would leave a share under 0.01%"
}

fn explain_blocked(blocked: [(Text, Obstacle)]) -> Text {
  sentences = Obstacle.all.filter_map(obstacle => {
    titles = blocked.filter(it => it.1 == obstacle).map(it => "“{it.0}”")
    if titles.is_empty() { return none }
    "{describe_obstacle(obstacle)} in {titles.join(", ")}."
  })

  sentences.join(" ")
}

pub fn explain_flaw(flaw: Flaw) -> Problem {
  message = match flaw {
    :untitled => "Give the composition a title."
    :unnamed(side) => "Give each {side.noun} a name."
    :wrong_role(side) => "Give each {side.noun} a {side.noun}'s role."
  }

  Problem { message }
}
