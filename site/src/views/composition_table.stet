import icons { Icon }
import extra/data_table { Query, column }
import ../desk
import ../forms
import ../open_sheet
import ./parts { Credits, Length, RowButtons, StatusTags, Title }
import ./searchable { searchable, searchable_query }
import ./whole_table { WholeTable }

pub view CompositionTable() {
  var query = Query {}
  live columns = [
    column("title", "Composition", cell_class: "wrap headline"),
    column("writers", "Writers", sortable: false, cell_class: "wrap full-line"),
    column("publishers", "Publishers", sortable: false, cell_class: "wrap full-line"),
    column("shown.cue_count", "Cues", searchable: false),
    column("shown.frames", "Total time", searchable: false),
    data_table.actions_column("Actions", width: 88),
  ]
  live table = data_table.table(
    open_sheet.totals.map(total => searchable(total, total.title, total.writers, total.publishers)),
    row => "{row.shown.composition_id}",
    @columns,
    @query,
    default_sort: "title",
    is_paged: false,
    on.query: @query = searchable_query(value),
  )

  <div class="row">
    <data_table.Search table={@table} label="Search compositions"/>
    <div class="row end">
      <button on.click={forms.open(:late_credit)}>
        <Icon name={icons.user_plus}/>"Add a credit"
      </button>
      <button on.click={forms.open(:composition(none))}>
        <Icon name={icons.plus}/>"Add composition"
      </button>
    </div>
  </div>
  <WholeTable
    rows={@table}
    id="compositions"
    label="Compositions"
    empty="No compositions yet. Enter each piece once, however often it's heard."
  >
    view cell(row, field) {
      total = row.shown
      match field {
        "title" => <Title composition_id={total.composition_id} title={total.title}/>
        "writers" => <Credits credits={total.writers}/>
        "publishers" => <Credits credits={total.publishers}/>
        "shown.cue_count" => {
          <StatusTags status={total.status}/>
          "{total.cue_count}"
        }
        "shown.frames" => <Length frames={total.frames}/>
        else => <RowButtons
          name={total.title}
          on.edit={forms.open(:composition(total.composition_id))}
          on.remove={desk.remove_composition(total.composition_id)}
        />
      }
    }
  </WholeTable>
}
