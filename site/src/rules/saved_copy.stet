// Reads an episode from a file, which may have been damaged or edited since the page wrote it.
import json
import unicode
import ./cue { Cue }
import ./episode { Episode }
import ./recut { Recut }

// This asks more than Episode's own claims do. Refusing a file loses nothing, but a stricter type
// would set aside the browser's episode too.
pub fn read_copy(text: Str) -> Episode? {
  episode = json.decode_strict<Episode>(text) catch _ { return none }
  if unicode.trim(episode.details.title).is_empty() or not episode.has_ids_to_spare() {
    return none
  }

  if episode.cues.any((_, cue) => not follows_from(cue, episode.recuts)) { return none }
  episode
}

// A queried cue is what the log makes of its confirmed times, from the recut that queried it on.
fn follows_from(cue: Cue, log: [Recut]) -> Bool {
  query = cue.query else return true
  if query.confirmed.length() == 0 { return false }

  confirmed = Cue { ..cue, span: query.confirmed, query: none }
  for index, recut in log {
    if query.recuts.first() == recut and confirmed.after_all(log[index..]) == cue { return true }
  }

  false
}
