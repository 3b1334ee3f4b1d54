// Short ways for the tests to read a cue list, with no page.
import ../rules/episode { Episode }
import ./listing { read_listing }
import ./pieces { Piece, pieces_of }

// The rows have no times, since those don't affect a piece's title or credits.
pub fn pieces_in(episode: Episode, rows: [Text], divider: Str = ",") -> List<Piece> {
  header = ["Composition", "Role", "Name", "Society", "Share %"].join(divider)
  pieces_of(read_listing("{header}\n{rows.join("\n")}", :fps_24).entries, episode)
}
