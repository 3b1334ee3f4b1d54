import unicode
import ../credit_entry { CreditDraft }
import ../desk
import ../entry { explain, explain_flaw }
import ../rules/composition { Composition, Flaw }
import ../rules/names { looks_blank }
import ./credit_editor { CreditEditor }
import ./form_parts { FormDialog }

// `on.save` gets the composition's id.
pub view CompositionForm(id: Int?, on.save: Int, on.close) {
  live saved = if id is some(saved_id) { desk.episode.compositions.get(saved_id) } else { none }
  var title = @saved?.title else ""
  var draft = CreditDraft(@saved.map(composition => composition.credit_set()))
  var problem: Text? = none

  fn save() {
    (checked_title, credits) = (read_title(@title, id), @draft.read())
    composition = Composition(checked_title, credits.writers, credits.publishers) catch Flaw(flaw) {
      fail explain_flaw(flaw)
    }

    on.save(desk.save_composition(id, composition))
    on.close()
  }

  <FormDialog
    title={if id is none { "New composition" } else { "Edit composition" }}
    submit_label="Save composition"
    is_wide={true}
    problem={@problem}
    on.submit={save() catch found { @problem = found.message }}
    on.close={on.close()}
  >
    <label>"Title" <input autocomplete="off" value={edit @title}/></label>
    <CreditEditor draft={edit @draft}/>
  </FormDialog>
}

// Saving checks the title too, but that would report the credits' mistakes before this one.
fn read_title(typed: Str, id: Int?) -> Text {
  title = unicode.trim(typed)
  if looks_blank(title) { fail explain_flaw(:untitled) }
  desk.episode.check_title(title, id) catch refusal { fail explain(refusal, desk.episode) }
  title
}
