// Texts that the browser held as its episode, and that couldn't be read. One stays under the
// episode's key until the next save, when the slot moves it to "episode.unread", or else to
// "episode.unread.2" and so on. Since a text can change keys, it's known here by what it says.
import browser
import json
import locale
import storage
import widgets/dialog
import ./desk
import ./rules/episode { Episode }

pub var texts = List<Text>()

live other_tabs = storage.watch(desk.storage_key, on.outside_change: look_again())

task follow_saves {
  restart on desk.episode, desk.is_damaged

  look_again()
}

fn look_again() {
  @texts = Set.of(unread_keys().filter_map(key => Storage.get(:unsent, key))).keys()
}

fn unread_keys() -> List<Text> {
  var keys = Storage.keys(:unsent).filter(key => key.starts_with("{desk.storage_key}.unread"))

  // The slot isn't asked, since it stops following storage while it has changes that it couldn't
  // save.
  if Storage.get(:unsent, desk.storage_key) is some(text)
      and json.try_decode<Episode>(text) is none {
    keys.push(desk.storage_key)
  }

  keys
}

pub fn size_of(text: Str) -> Text { locale.file_size(text.size) }

pub fn download(text: Str, number: Int) {
  Files.download(File([text], "Unreadable episode {number}.json"))
}

pub action discard(text: Text, number: Int) {
  skip if running

  if not await may_discard(text, number) { return }
  open = copy desk.episode
  for key in unread_keys() {
    if erase(key, text) and key == desk.storage_key { desk.keep_open(open) }
  }

  look_again()
}

fn may_discard(text: Str, number: Int) -> Bool {
  claim if result { dialog.confirm returned true }

  await dialog.confirm(
    "Discard unreadable episode {number}?",
    detail: "Its {size_of(text)} of text may be the only record of that work. Undo can't bring it back.",
    accept: "Discard for good",
    decline: "Keep it",
    is_destructive: true,
  )
}

// Returns false if it erased nothing, as when the key holds some other text.
fn erase(key: Str, text: Str) -> Bool {
  claim before Storage.set(area, erased, value) {
    value is none and last Storage.get(area, erased) returned held and held == text
  }

  Storage.get(:unsent, key) == text and Storage.set(:unsent, key, none)
}
