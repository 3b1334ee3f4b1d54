// Short ways for the tests to read a cue list, with no page.
import ../rules/composition { CreditSet }
import ../rules/episode { Episode }
import ../rules/examples { all_to }
import ./cells { Row }
import ./listing { read_listing }
import ./pieces { ListedPiece, pieces_of }

// The rows have no times, since those don't affect a piece's title or credits.
pub fn pieces_in(episode: Episode, rows: [Text], divider: Str = ",") -> List<ListedPiece> {
  header = ["Composition", "Role", "Name", "Society", "Share %"].join(divider)
  pieces_of(read_listing("{header}\n{rows.join("\n")}", :fps_24).rows, episode)
}

// Writes each row as its number and its cells, as in "2: a|b", or else why it was refused.
pub fn outline(rows: [Row]) -> List<Text> {
  rows.map(row => match row.content {
    :cells(cells) => "{row.number}: {cells.map(cell => cell.text).join("|")}"
    :refused(reason) if reason.starts_with("The quoting is broken.") => "{row.number} is broken"
    :refused(reason) => "{row.number} is refused. {reason}"
  })
}

pub fn credits_to(writer: Str) -> CreditSet {
  CreditSet { writers: all_to(writer, :composer), publishers: all_to("Acme", :publisher) }
}
