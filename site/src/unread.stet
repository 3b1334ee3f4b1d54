// Downloads or discards a text that the browser held as its episode, and that couldn't be read.
import browser
import locale
import widgets/dialog
import ./saving

pub fn size_of(text: Str) -> Text { locale.file_size(text.size) }

pub fn download(text: Str, number: Int) {
  Files.download(File([text], "Unreadable episode {number}.json"))
}

pub action discard(text: Text, number: Int) {
  skip if running

  if await may_discard(text, number) { saving.discard(text) }
}

fn may_discard(text: Str, number: Int) -> Bool {
  claim if result { dialog.confirm returned true }

  await dialog.confirm(
    "Discard unreadable episode {number}?",
    detail: "Its {size_of(text)} of text may be the only record of that work. Undo can't bring it back.",
    accept: "Discard for good",
    decline: "Keep it",
    is_destructive: true,
  )
}
