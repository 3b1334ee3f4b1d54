import ../rules/examples { cue_at, episode_with, frames, trim }
import ./listing { read_listing }
import ./lists { credits_to }

// The examples' picture is from 00:00:41:16 to 00:01:23:08.
fn preview(episode: Episode, rows: [Str], choices: Choices = Choices {}) -> PreviewedImport {
  text = "Composition,Start,End,Use,Role,Name,Share %\n{rows.join("\n")}"
  preview_of(read_listing(text, :fps_24), episode, choices)
}

test "a list with no cues can't be imported" {
  shown = preview(episode_with([]), [])
  expect shown.errors == ["The list has no cues."] and shown.additions is none
}

test "errors are listed by row, and then by composition, and one doesn't hide another" {
  shown = preview(episode_with([]), [
    "Reel,00000100,00000200,,Composer,Bo,60",
    "Jig,00005000,00005100",
    "Reel,00005000,soon,,Publisher,Dig,100",
    "Waltz,00000100,00000200,XX",
    ",00000100,00000200",
  ])
  outside = "That's outside the picture, which runs from 00:00:41:16 to 00:01:23:08."
  expect shown.errors == [
    "Row 2: {outside}",
    "Row 4: End: give hours, minutes, seconds and frames, as in 01:02:03:04.",
    "Row 5: “XX” isn't a use. Give the name or code of one: BI, BV, VI, VV, MT, ET, LG.",
    "Row 5: {outside}",
    "Row 6: Give the composition a title.",
    "Row 6: {outside}",
    "“Reel”: Writers' shares total 60%, which is 40% short.",
    "No credits yet for “Jig”.",
  ]
  expect shown.additions is none and shown.standing is none
  expect shown.cues.map(cue => cue.rows) == [[3]]
}

test "credits come from the list, or else are the composition's own set, or else the shared one" {
  rows: [Str] = [
    "Reel,00005000,00005100,,Composer,Listed,100",
    "Reel,00005000,00005100,,Publisher,Acme,100",
    "Jig,00005000,00005100",
    "Polka,00005000,00005100",
    "Waltz,00005000,00005100",
  ]
  var choices = Choices {}
  for title in ["REEL", "POLKA", "WALTZ"] {
    choices.own_credits[title_key(title)] = credits_to("Own")
  }

  expect preview(episode_with([]), rows, choices).errors == ["No credits yet for “Jig”."]

  choices.shared_credits = credits_to("Shared")
  shown = preview(episode_with([]), rows, choices)
  expect shown.new_pieces.map(piece => (piece.title, piece.source, piece.writers[0].name))
    == [("Reel", :list, "Listed"), ("Jig", :shared, "Shared"), ("Polka", :own, "Own")]
}

table Title | typed: Str {
  waltz     | "WALTZ"
  reel      | "Reel"
  reel_too  | "reel"
  jig       | "Jig"
}

type Small = Int where 0 <= it <= 5
data DrawnRow { title: Title, start: Small, extra: Small, is_logo: Bool, is_credited: Bool }
type DrawnRows = List<DrawnRow> where 1 <= it.size <= 10

test "an import gives what its preview showed, and a second one adds nothing" (
  drawn: DrawnRows,
  joins_clips: Bool,
  is_earlier: Bool,
) {
  var episode = episode_with([cue_at(1000, 1001), cue_at(1002, 1006)])
  episode.record(trim(1003, 1005))
  var rows = List<Text>()
  for row in drawn {
    times = [1000 + row.start, 1001 + row.start + row.extra].map(frame => episode.rate.write(frame))
    cue = "{row.title.typed},{times.join(",")},{if row.is_logo { "LG" } else { "" }}"
    rows.append(
      if row.is_credited { ["{cue},Composer,Bo,100", "{cue},Publisher,Dig,100"] } else { [cue] }
    )
  }

  before_recut: Int? = if is_earlier { 1 } else { none }
  choices = Choices { joins_clips, before_recut, shared_credits: credits_to("Shared") }
  shown = preview(episode, rows.map(row => row[..]), choices)
  additions = shown.additions else panic("the list is sound")
  var after = copy episode
  after.add_all(additions.compositions, additions.cues)

  added = cue_lines(after).filter(line => not episode.cues.has(line.id))
  expect added.map(line => (line.title, line.usage, line.span, some(line.status)))
    == shown.cues
      .filter(cue => cue.status is not none)
      .sorted_by(cue => cue.span.start)
      .map(cue => (cue.title, cue.usage, cue.span, cue.status))
  expect after.compositions.values()[2..]
      .map(it => (it.title, it.writers.credits, it.publishers.credits))
    == shown.new_pieces.map(it => (it.title, it.writers, it.publishers))
  expect shown.standing == standing(after)
  expect shown.cues.flat_map(cue => cue.rows).sorted()
    == List.filled_by(rows.size, index => index + 2)
  expect preview(after, rows.map(row => row[..]), choices).additions
    == Additions { compositions: [], cues: [] }
}
