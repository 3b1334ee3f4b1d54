// Files that leave the page, and those that come back.
import browser
import json
import widgets/dialog
import widgets/toasts
import ./desk
import ./entry { Problem }
import ./notices { report }
import ./rules/episode { Episode }
import ./rules/saved_copy { read_copy }
import ./sample { is_untouched_sample }
import ./spreadsheet { to_csv }

live file_name = "{desk.episode.details.title} cue sheet"

pub fn download_csv() {
  Files.download(File([to_csv(desk.episode)], "{@file_name}.csv"))
}

pub fn save_copy() {
  Files.download(File([json.encode(desk.episode)], "{@file_name}.json"))
}

pub action open_copy(file: File) {
  skip if running

  text = await Files.read_text(file)
  opened = read_copy(text else "")
    else return report(Problem { message: "That file is damaged, or wasn't saved by this page." })

  // Another tab may change the episode while the question is open.
  current = copy desk.episode
  if not is_untouched_sample(current) and not await may_replace(current, opened) { return }
  desk.replace_episode(current, opened) catch found { return report(found) }
  toasts.show("Opened “{opened.details.title}”.")
}

fn may_replace(current: Episode, opened: Episode) -> Bool {
  await dialog.confirm(
    "Open “{opened.details.title}”?",
    detail: "It replaces “{current.details.title}” in this browser.",
    accept: "Open",
  )
}
