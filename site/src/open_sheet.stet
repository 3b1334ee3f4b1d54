// The open episode's cue sheet, worked out once for all the views that show it.
import locale
import ./desk
import ./rules/sheet { Total }

pub live lines = sheet.cue_lines(desk.episode)
pub live totals = sheet.totals(desk.episode)
pub live totals_by_title = by_title(@totals)
pub live music_frames = sheet.music_frames(desk.episode)
pub live standing = sheet.standing(desk.episode)

fn by_title(take totals: List<Total>) -> List<Total> {
  locale.sort_by(edit totals, total => total.title)
  totals
}
