// Small views that several others draw.
import icons { Icon }
import ../desk
import ../open_sheet
import ../rules/composition { Credit, write_percent }
import ../rules/sheet { Status }
import ../wording { frame_count }

// style.css has the classes tint-0 to tint-7.
pub fn tint_at(position: Size) -> Int { (position + 1) % 8 }

pub fn tint_of(composition_id: Int) -> Int {
  tint_at(open_sheet.totals.find_where(total => total.composition_id == composition_id) else 0)
}

// A composition's title, with the color that it has on the timeline.
pub view Title(composition_id: Int, title: Str) {
  <span class="title tint-{tint_of(composition_id)}">{title}</span>
}

// Draws nothing for what's confirmed.
pub view StatusTags(status: Status) {
  if status.is_queried { <span class="tag queried">"Queried"</span> " " }
  if status.is_doubled { <span class="tag doubled">"Doubled"</span> " " }
}

pub view Length(frames: Size) {
  <span class="length">
    <span class="timecode">{desk.rate.write(frames)}</span>
    " "
    <small>{frame_count(frames)}</small>
  </span>
}

pub view Credits(credits: [Credit]) {
  <ul class="credits">
    for index, credit in credits key index {
      <li>
        <span>"{credit.name} " <small>{role_and_society(credit)}</small></span>
        " "
        <b>"{write_percent(credit.share)}%"</b>
      </li>
    }
  </ul>
}

fn role_and_society(credit: Credit) -> Text {
  if credit.society.is_empty() {
    credit.role.label
  } else {
    "{credit.role.label}, {credit.society}"
  }
}

pub view RowButtons(name: Str, on.edit, on.remove) {
  <div class="row-buttons">
    <button
      type="button"
      class="ghost icon"
      aria-label="Edit {name}"
      data-tip="Edit"
      on.click={on.edit()}
    >
      <Icon name={icons.pencil}/>
    </button>
    <button
      type="button"
      class="ghost icon"
      aria-label="Remove {name}"
      data-tip="Remove"
      on.click={on.remove()}
    >
      <Icon name={icons.trash_2}/>
    </button>
  </div>
}
