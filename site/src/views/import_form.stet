import browser
import icons { Icon }
import uploads { FileButton }
import widgets/toasts
import ../cue_list/listing { read_listing }
import ../cue_list/preview { Additions, Choices, preview_of }
import ../desk
import ../notices { report }
import ../rules/composition { CreditSet }
import ../rules/names { title_key }
import ../wording { write_span }
import ./credits_form { CreditsForm }
import ./form_parts { FormDialog }
import ./import_preview { ImportPreview }
import ./new_pieces { NewPieces, Recipient }

pub view ImportForm(on.close) {
  var text = ""
  var choices = Choices {}
  var crediting: Recipient? = none
  var has_tried = false
  live listing = read_listing(@text, desk.rate)
  live preview = preview_of(@listing, desk.episode, @choices)

  fn give_credits(recipient: Recipient, credits: CreditSet) {
    match recipient {
      :all => @choices.shared_credits = credits
      :one(title) => @choices.own_credits[title_key(title)] = credits
    }
  }

  fn import_list() {
    @has_tried = true
    additions = copy @preview.additions else return
    desk.import_list(additions.compositions, additions.cues) catch found { return report(found) }

    toasts.show(summary(additions))
    on.close()
  }

  <FormDialog
    title="Import a cue list"
    submit_label="Import"
    is_wide={true}
    problem={if @has_tried { refusal(@preview.errors) } else { none }}
    on.submit={import_list()}
    on.close={on.close()}
  >
    <ListField text={edit @text}/>
    <div class="picker">
      <label>
        "Timed to"
        <select value={edit @choices.before_recut}>
          <option value="">"The current cut"</option>
          for index, recut in desk.episode.recuts key index {
            <option value="{index + 1}">
              "The cut before recut {index + 1} ({recut.kind.label}, {write_span(desk.rate, recut.span)})"
            </option>
          }
        </select>
      </label>
      <label
        class="joins"
        data-tip="Rows of one composition and use that overlap or meet become one cue."
      >
        <input type="checkbox" checked={edit @choices.joins_clips}/>"Join clips"
      </label>
    </div>
    if not @text.is_blank() {
      <ImportPreview preview={@preview}>
        <NewPieces
          pieces={@preview.new_pieces}
          on.credit={@crediting = value}
          on.share={_ = @choices.own_credits.swap_remove(title_key(value))}
        />
      </ImportPreview>
    }
  </FormDialog>
  if @crediting is some(recipient) {
    <CreditsForm
      title={if recipient is :one(title) { "Credits for “{title}”" } else { "Shared credits" }}
      credits={credits_of(recipient, @choices)}
      on.save={give_credits(recipient, value)}
      on.close={@crediting = none}
    />
  }
}

// A file's text goes into the field too, where it can be corrected.
view ListField(edit text: Text) {
  var is_file_refused = false

  action open_file(file: File) {
    restart if running

    // UTF-16 with no byte-order mark can pass for UTF-8, but is full of zeros.
    if await Files.read_text(file) is some(read) and not read.has(0) {
      (@text, @is_file_refused) = (read, false)
    } else {
      @is_file_refused = true
    }
  }

  <label>
    "Cue list"
    <textarea
      wrap="off"
      spellcheck="false"
      autofocus
      value={edit @text}
      on.input={@is_file_refused = false}
    ></textarea>
  </label>
  <div class="picker">
    <p class="hint">
      "Paste it from a spreadsheet, or choose a file. Row 1 names the columns: Composition, Start and End, and any of Use, Role, Name, Society, Share %, Frame rate and Status."
    </p>
    <FileButton
      accept=".csv,.tsv,.tab,.txt"
      multiple={false}
      on.files={for file in value { open_file(file) }}
    >
      <Icon name={icons.folder_open}/>"Choose a file"
    </FileButton>
  </div>
  if @is_file_refused {
    <p class="alert danger" role="alert">
      "That file couldn't be read as UTF-8 text. Open it in your spreadsheet, copy its cells, and paste them here."
    </p>
  }
}

// A composition's own set starts out as the shared one.
fn credits_of(recipient: Recipient, choices: Choices) -> CreditSet? {
  if recipient is :one(title) and choices.own_credits.get(title_key(title)) is some(own) {
    return own
  }

  choices.shared_credits
}

// The preview has the errors too, but may have scrolled out of sight.
fn refusal(errors: [Text]) -> Text? {
  first = try errors.first()
  if errors.size == 1 {
    "Nothing was imported. {first}"
  } else {
    "Nothing was imported. There are {errors.size.with_commas()} errors, listed above."
  }
}

fn summary(additions: Additions) -> Text {
  if additions.cues.is_empty() {
    return "Nothing was added. The episode has all of those cues."
  }

  cues = additions.cues.size.with_noun("cue", "cues")
  if additions.compositions.is_empty() { return "Imported {cues}." }
  "Imported {cues} and {additions.compositions.size.with_noun("composition", "compositions")}."
}
