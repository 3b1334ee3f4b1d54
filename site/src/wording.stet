// How times, lengths and the sheet's standing are put into words.
import ./rules/episode { Details }
import ./rules/sheet { Standing }
import ./rules/span { Span }
import ./rules/timecode { Rate }

pub fn write_span(rate: Rate, span: Span) -> Text {
  "{rate.write(span.start)} to {rate.write(span.end)}"
}

pub fn frame_count(frames: Int) -> Text {
  if frames == 1 { "1 frame" } else { "{frames.with_commas()} frames" }
}

pub fn frame_change(frames: Int) -> Text {
  if frames == 0 { return "the same length" }
  "{frame_count(frames.abs())} {if frames < 0 { "shorter" } else { "longer" }}"
}

pub fn series_line(details: Details) -> Text {
  number = if details.number.is_empty() { "" } else { "Episode {details.number}" }
  [details.series, number].filter(part => not part.is_empty()).join(" · ")
}

// As in "2 cues queried, 3 doubled".
pub fn held_up_cues(queried: Size, queried_words: Str, doubled: Size) -> Text {
  if queried == 0 { return "{doubled.with_noun("cue", "cues")} doubled" }
  queries = "{queried.with_noun("cue", "cues")} {queried_words}"
  if doubled == 0 { queries } else { "{queries}, {doubled} doubled" }
}

pub fn stamp(standing: Standing) -> Text {
  match standing {
    :no_cues => "Draft: no cues"
    :held_up(queried, doubled) => "Draft: {held_up_cues(queried, "queried", doubled)}"
    :ready => "All cues confirmed"
  }
}
