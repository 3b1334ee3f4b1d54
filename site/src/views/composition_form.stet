import unicode
import ../credit_entry { CreditRow, next_row, read_split, rows_of }
import ../desk
import ../entry { Problem }
import ../rules/composition { Composition, Side }
import ./credit_editor { CreditEditor }
import ./form_parts { FormDialog }

// `on.save` gets the composition's id.
pub view CompositionForm(id: Int?, on.save: Int, on.close) {
  live saved = if id is some(saved_id) { desk.episode.compositions.get(saved_id) } else { none }
  var title = @saved?.title else ""
  var writers = first_rows(@saved, :writers)
  var publishers = first_rows(@saved, :publishers)
  var problem: Text? = none

  fn save() {
    composition = Composition {
      title: read_title(@title, id),
      writers: read_split(:writers, @writers),
      publishers: read_split(:publishers, @publishers),
    }

    on.save(desk.save_composition(id, composition))
    on.close()
  }

  <FormDialog
    title={if id is none { "New composition" } else { "Edit composition" }}
    submit_label="Save composition"
    is_wide={true}
    problem={@problem}
    on.submit={save() catch found { @problem = found.message }}
    on.close={on.close()}
  >
    <label>"Title" <input autocomplete="off" value={edit @title}/></label>
    <CreditEditor side={:writers} rows={edit @writers}/>
    <CreditEditor side={:publishers} rows={edit @publishers}/>
  </FormDialog>
}

fn first_rows(saved: Composition?, side: Side) -> List<CreditRow> {
  if saved is some(composition) { rows_of(composition.credits(side)) } else { [next_row(side, [])] }
}

// A piece that was entered twice would have its time divided between two totals.
fn read_title(typed: Str, id: Int?) -> Text {
  key = unicode.name_key(typed)
  if key.is_empty() { fail Problem { message: "Give the composition a title." } }
  for other_id, other in desk.episode.compositions {
    if id != other_id and unicode.name_key(other.title) == key {
      fail Problem {
        message: "“{other.title}” is already listed. If this is another piece, add something to its title.",
      }
    }
  }

  unicode.trim(typed)
}
