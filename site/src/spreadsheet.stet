// The cue sheet as CSV, with a row for each writer and publisher of each cue.
import csv
import ./rules/composition { Credit }
import ./rules/episode { Episode }
import ./rules/sheet { CueLine, cue_lines, totals }

const headings: List<Text> = [
  "Series",
  "Episode",
  "Episode number",
  "Frame rate",
  "Cue",
  "Status",
  "Composition",
  "Use",
  "Start",
  "End",
  "Length",
  "Frames",
  "Composition's total frames",
  "Role",
  "Name",
  "Society",
  "Share %",
]

pub fn to_csv(episode: Episode) -> Text {
  total_frames = Map.of(totals(episode), total => (total.composition_id, total.frames))
  var writer = csv.Writer.for_people(',')
  writer.write_row(headings)
  for line in cue_lines(episode) {
    shared = cue_cells(episode, line, total_frames[line.composition_id])
    for credit in line.writers + line.publishers {
      writer.write_row(copy shared + credit_cells(credit))
    }
  }

  // Without this mark, Excel garbles accented names.
  "\u{feff}{writer.take_text()}"
}

fn cue_cells(episode: Episode, line: CueLine, total_frames: Int) -> List<Text> {
  [
    episode.details.series,
    episode.details.title,
    episode.details.number,
    episode.rate.label,
    "{line.number}",
    if line.is_queried { "Queried" } else { "Confirmed" },
    line.title,
    line.usage.code,
    episode.rate.write(line.span.start),
    episode.rate.write(line.span.end),
    episode.rate.write(line.length),
    "{line.length}",
    "{total_frames}",
  ]
}

fn credit_cells(credit: Credit) -> List<Text> {
  [credit.role.label, credit.name, credit.society, credit.share.text()]
}
