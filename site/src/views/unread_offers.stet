// A way to get at each episode that couldn't be read.
import ../saving
import ../unread

pub view UnreadOffers() {
  for index, text in saving.unread_texts key text {
    number = index + 1
    <div class="alert danger row">
      <span>
        "Unreadable episode {number} ({unread.size_of(text)}) is kept in this browser, just as it was stored."
      </span>
      <button
        class="small"
        aria-label="Download unreadable episode {number}"
        on.click={unread.download(text, number)}
      >
        "Download"
      </button>
      <button
        class="small"
        aria-label="Discard unreadable episode {number}"
        on.click={unread.discard(text, number)}
      >
        "Discard…"
      </button>
    </div>
  }
}
