// The cue sheet as CSV, with a row for each writer and publisher of each cue.
import csv
import ./rules/composition { Credit }
import ./rules/episode { Episode }
import ./rules/sheet { CueLine, cue_lines, totals }

// An import knows the page's own CSV by this heading.
pub const total_heading = "Composition's total frames"

// A spreadsheet would turn episode 1-07 into a date, so whatever is typed goes in as :words.
const columns: List<(Text, csv.ColumnFormat)> = [
  ("Series", :words),
  ("Episode", :words),
  ("Episode number", :words),
  ("Frame rate", :general),
  ("Cue", :general),
  ("Status", :general),
  ("Composition", :words),
  ("Use", :general),
  ("Start", :general),
  ("End", :general),
  ("Length", :general),
  ("Frames", :general),
  (total_heading, :general),
  ("Role", :general),
  ("Name", :words),
  ("Society", :words),
  ("Share %", :general),
]

pub fn to_csv(episode: Episode) -> Text {
  total_frames = Map.of(totals(episode), total => (total.composition_id, total.frames))
  var writer = csv.Writer.for_people(',', columns: columns.map(((_, format)) => format))
  writer.write_row(columns.map(((heading, _)) => heading))
  for line in cue_lines(episode) {
    shared = cue_cells(episode, line, total_frames[line.composition_id])
    for credit in line.writers + line.publishers {
      writer.write_row(copy shared + credit_cells(credit))
    }
  }

  // Without this mark, Excel garbles accented names.
  "\u{feff}{writer.take_text()}"
}

fn cue_cells(episode: Episode, line: CueLine, total_frames: Int) -> List<Text> {
  [
    episode.details.series,
    episode.details.title,
    episode.details.number,
    episode.rate.label,
    "{line.number}",
    line.status.label,
    line.title,
    line.usage.code,
    episode.rate.write(line.span.start),
    episode.rate.write(line.span.end),
    episode.rate.write(line.length),
    "{line.length}",
    "{total_frames}",
  ]
}

fn credit_cells(credit: Credit) -> List<Text> {
  [credit.role.label, credit.name, credit.society, credit.share.text()]
}
