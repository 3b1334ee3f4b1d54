// The episode that's open, which is saved in the browser at every change.
import storage
import ./rules/sheet
import ./sample { sample_episode }

live store = storage.slot("episode", sample_episode(), area: :unsent)

pub live episode = @store.value
pub live rate = @episode.rate
pub live lines = sheet.cue_lines(@episode)
pub live totals = sheet.totals(@episode)
pub live music_frames = sheet.music_frames(@episode)
pub live standing = sheet.standing(@episode)
