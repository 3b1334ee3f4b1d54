// Keeps the open episode in the browser. No other file reads or writes its storage.
//
// A change is safe once `trouble` is none, since a reload would then show it. Three things can be
// in the way of that:
// - Another tab has saved, and this one hasn't heard yet. `save` then refuses the change.
// - Storage is full. The tab keeps the change, stops following other tabs, and tries again with the
//   next one. If the stored text changes meanwhile, the tab is overtaken, and saves nothing more.
// - The stored text can't be read. It stays under the episode's key until the next save, when the
//   slot moves it to "episode.unread", or else to "episode.unread.2" and so on.
import json
import router
import storage
import ./entry { Problem }
import ./forms
import ./history
import ./rules/episode { Episode }
import ./sample { sample_episode }

const episode_key = "episode"

live store = storage.slot(
  episode_key,
  sample_episode(),
  area: :unsent,
  shows_notice: false,
  on.outside_change: follow_other_tab(),
)

// The slot doesn't say what it held before another tab's change.
var last_seen = copy @store.value

// After a save has failed, the slot only saves over the text that storage held then. It doesn't
// say what that was.
var text_to_replace: Text? = none

pub live episode = @store.value
pub live is_damaged = @store.is_unreadable

// Why this tab has the only copy of what it shows.
pub type Trouble = not_saved | overtaken

pub var trouble: Trouble? = none

// Since a text that couldn't be read can change keys, it's known by what it says.
pub var unread_texts = List<Text>()

// Fails with a Problem if the saved episode is no longer `seen`.
pub fn save(seen: Episode, changed: Episode) {
  if not @store.has_failed { @text_to_replace = Storage.get(:unsent, episode_key) }
  @store.change(saved => {
    if saved != seen {
      fail Problem { message: "The episode just changed in another tab." }
    }

    saved = changed
  })

  @last_seen = changed
}

// Undo would now erase the other tab's work, and an open form may hold times from before its recut.
fn follow_other_tab() {
  history.forget()
  was = replace(edit @last_seen, copy @episode)
  forms.close_if_outdated(was, @episode)
}

// What's under the episode's key. The slot isn't asked, since it stops following storage while it
// has changes that it couldn't save.
data Stored { text: Text?, episode: Episode? }

fn read_stored() -> Stored {
  text = Storage.get(:unsent, episode_key)
  Stored { text, episode: json.try_decode<Episode>(text else "") }
}

live other_tabs = storage.watch(episode_key, on.outside_change: look_again())

task follow_saves {
  restart on @episode, @store.has_failed, @is_damaged

  look_again()
}

fn look_again() {
  stored = read_stored()
  @trouble = find_trouble(stored)
  @unread_texts = Set.of(unread_keys(stored).filter_map(key => Storage.get(:unsent, key))).keys()
}

fn find_trouble(stored: Stored) -> Trouble? {
  if not @store.has_failed and not @is_damaged { return none }
  if @store.has_failed and stored.text != @text_to_replace { return :overtaken }

  // A failed save loses nothing if a reload would show this episode anyway, as it may after Undo.
  if (stored.episode else sample_episode()) == @episode { none } else { :not_saved }
}

task guard_changes {
  run while @trouble is not none

  await router.ask_before_leaving("Leave, and lose the changes that couldn't be saved?")
}

fn unread_keys(stored: Stored) -> List<Text> {
  var keys = Storage.keys(:unsent).filter(key => key.starts_with("{episode_key}.unread"))
  if stored.text is not none and stored.episode is none { keys.push(episode_key) }
  keys
}

// Erases a text that couldn't be read, under all of its keys.
pub fn discard(text: Str) {
  open = copy @episode
  for key in unread_keys(read_stored()) {
    if erase(key, text) and key == episode_key { keep_open(open) }
  }

  look_again()
}

// Returns false if it erased nothing, as when the key holds some other text.
fn erase(key: Str, text: Str) -> Bool {
  claim before Storage.set(area, erased, value) {
    value is none and last Storage.get(area, erased) returned held and held == text
  }

  Storage.get(:unsent, key) == text and Storage.set(:unsent, key, none)
}

// Erasing an unreadable text from the episode's key would bring back the sample, so the episode
// that was open is saved in its place.
fn keep_open(open: Episode) {
  @text_to_replace = none
  @store.set(open)
}
