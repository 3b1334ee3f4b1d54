import icons { Icon }
import extra/data_table { Query, column }
import ../desk
import ../forms
import ../open_sheet
import ../rules/names { with_plain_marks }
import ../rules/sheet { Total }
import ./parts { Credits, Length, RowButtons, StatusTags, Title }
import ./whole_table { WholeTable, plain_query }

pub view CompositionTable() {
  var query = Query {}
  live columns = [
    column("title", "Composition", cell_class: "wrap headline"),
    column("writers", "Writers", sortable: false, cell_class: "wrap full-line"),
    column("publishers", "Publishers", sortable: false, cell_class: "wrap full-line"),
    column("cue_count", "Cues", searchable: false),
    column("frames", "Total time", searchable: false),
    data_table.actions_column("Actions", width: 88),
  ]
  live table = data_table.table(
    open_sheet.totals.map(plain_total),
    total => "{total.composition_id}",
    @columns,
    @query,
    default_sort: "title",
    is_paged: false,
    on.query: @query = plain_query(value),
  )

  <div class="row">
    <data_table.Search table={@table} label="Search compositions"/>
    <div class="row end">
      <button on.click={forms.open(:late_credit)}>
        <Icon name={icons.user_plus}/>"Add a credit"
      </button>
      <button on.click={forms.open(:composition(none))}>
        <Icon name={icons.plus}/>"Add composition"
      </button>
    </div>
  </div>
  <WholeTable
    rows={@table}
    id="compositions"
    label="Compositions"
    empty="No compositions yet. Enter each piece once, however often it's heard."
  >
    view cell(total, field) {
      piece = desk.episode.compositions.get(total.composition_id) else return
      match field {
        "title" => <Title composition_id={total.composition_id} title={piece.title}/>
        "writers" => <Credits credits={piece.writers.credits}/>
        "publishers" => <Credits credits={piece.publishers.credits}/>
        "cue_count" => {
          <StatusTags status={total.status}/>
          "{total.cue_count}"
        }
        "frames" => <Length frames={total.frames}/>
        else => <RowButtons
          name={piece.title}
          on.edit={forms.open(:composition(total.composition_id))}
          on.remove={desk.remove_composition(total.composition_id)}
        />
      }
    }
  </WholeTable>
}

fn plain_total(total: Total) -> Total {
  Total {
    ..total,
    title: with_plain_marks(total.title),
    writers: total.writers.map(credit => credit.in_plain_marks()),
    publishers: total.publishers.map(credit => credit.in_plain_marks()),
  }
}
