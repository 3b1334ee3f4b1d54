// The episode's name, its main figures, and whether it can be delivered.
import ../desk
import ../forms
import ../open_sheet
import ../rules/sheet { Standing }
import ../saving
import ../wording { held_up_cues, series_line }
import ./unread_offers { UnreadOffers }

pub view Masthead() {
  live details = desk.episode.details

  if saving.is_damaged {
    <p class="alert danger" role="alert">
      "The episode saved in this browser couldn't be read. If you have a saved copy, open that."
    </p>
  }
  <UnreadOffers/>
  if desk.is_sample {
    <p class="welcome">
      "A cue sheet lists an episode's music, and decides who gets the royalties. This one is a sample to play with. "
      <button class="link" on.click={forms.open(:new_episode)}>"Begin your own"</button>
    </p>
  }
  <header class="masthead">
    <div>
      <p class="series">{series_line(@details)}</p>
      <h1>{@details.title}</h1>
      <dl class="figures">
        <div>
          <dt>"Picture"</dt>
          <dd class="timecode">{desk.rate.write(desk.episode.picture.length())}</dd>
        </div>
        <div>
          <dt>"Music"</dt><dd class="timecode">{desk.rate.write(open_sheet.music_frames)}</dd>
        </div>
        <div><dt>"Rate"</dt><dd>{desk.rate.label}</dd></div>
      </dl>
    </div>
    <div
      class="verdict"
      class.is-ready={open_sheet.standing == :ready}
      class.is-held-up={open_sheet.standing is :held_up(_, _)}
    >
      <p class="bubble" role="status">{verdict(open_sheet.standing)}</p>
      <Mascot is_worried={open_sheet.standing is :held_up(_, _)}/>
    </div>
  </header>
}

fn verdict(standing: Standing) -> Text {
  match standing {
    :no_cues => "Not a note yet."
    :held_up(queried, doubled) => "Hold it! {held_up_cues(queried, "to confirm", doubled)}."
    :ready => "Ready to deliver!"
  }
}

// An eighth note with a face.
view Mascot(is_worried: Bool) {
  <svg class="mascot" viewBox="0 0 100 110" aria-hidden="true">
    <path class="body" d="M70 6c2 14 26 16 22 44c-4-12-12-17-22-19z"/>
    <path d="M70 6v70" stroke-width="6"/>
    <ellipse class="body" cx="39" cy="79" rx="33" ry="26" transform="rotate(-12 39 79)"/>
    <ellipse cx="29" cy="72" rx="7" ry="9" fill="white" stroke-width="2"/>
    <ellipse cx="46" cy="70" rx="7" ry="9" fill="white" stroke-width="2"/>
    <path d="M27 72v3M44 70v3" stroke-width="5"/>
    if is_worried {
      <path d="M29 93q5-7 10-3t10-2M19 63l11-5M44 56l12 3"/>
    } else {
      <path d="M27 87q14 13 26-3"/>
    }
  </svg>
}
