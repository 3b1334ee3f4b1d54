// Takes a set of credits for an import's new compositions. It changes nothing in the episode.
import ../credit_entry { CreditRow, next_row, read_split, rows_of }
import ../cue_list/pieces { CreditSet }
import ./credit_editor { CreditEditor }
import ./form_parts { FormDialog }

pub view CreditsForm(title: Str, credits: CreditSet?, on.save: CreditSet, on.close) {
  var writers: List<CreditRow> =
    credits.map(it => rows_of(it.writers.credits)) else [next_row(:writers, [])]
  var publishers: List<CreditRow> =
    credits.map(it => rows_of(it.publishers.credits)) else [next_row(:publishers, [])]
  var problem: Text? = none

  fn save() {
    on.save(CreditSet {
      writers: read_split(:writers, @writers),
      publishers: read_split(:publishers, @publishers),
    })

    on.close()
  }

  <FormDialog
    title={title}
    submit_label="Save credits"
    is_wide={true}
    problem={@problem}
    on.submit={save() catch found { @problem = found.message }}
    on.close={on.close()}
  >
    <CreditEditor writers={edit @writers} publishers={edit @publishers}/>
  </FormDialog>
}
