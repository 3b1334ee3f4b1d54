// Takes a set of credits for an import's new compositions. It changes nothing in the episode.
import ../credit_entry { CreditDraft }
import ../rules/composition { CreditSet }
import ./credit_editor { CreditEditor }
import ./form_parts { FormDialog }

pub view CreditsForm(title: Str, credits: CreditSet?, on.save: CreditSet, on.close) {
  var draft = CreditDraft(credits)
  var problem: Text? = none

  fn save() {
    on.save(@draft.read())
    on.close()
  }

  <FormDialog
    title={title}
    submit_label="Save credits"
    is_wide={true}
    problem={@problem}
    on.submit={save() catch found { @problem = found.message }}
    on.close={on.close()}
  >
    <CreditEditor draft={edit @draft}/>
  </FormDialog>
}
