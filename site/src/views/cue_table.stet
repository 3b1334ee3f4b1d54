import icons { Icon }
import extra/data_table { Query, column }
import ../desk
import ../forms
import ../open_sheet
import ../rules/sheet { CueLine, overlapping }
import ./parts { Length, RowButtons, StatusTags, Title }
import ./searchable { searchable, searchable_query }
import ./whole_table { WholeTable }

pub view CueTable() {
  var query = Query {}
  live columns = [
    column("shown.number", "Cue"),
    column("title", "Composition", cell_class: "wrap headline", also_shows: ["writers"]),
    column("shown.usage", "Use", cell_class: "wrap"),
    column("shown.span.start", "Start", cell_class: "times", searchable: false),
    column("shown.span.end", "End", cell_class: "times", searchable: false),
    column("shown.length", "Length", cell_class: "times", searchable: false),
    column("shown.status", "Status", searchable: false),
    data_table.actions_column("Actions", width: 88),
  ]
  live table = data_table.table(
    open_sheet.lines.map(line => searchable(line, line.title, line.writers)),
    row => "{row.shown.id}",
    @columns,
    @query,
    default_sort: "shown.number",
    is_paged: false,
    on.query: @query = searchable_query(value),
  )

  <div class="row">
    <data_table.Search table={@table} label="Search cues"/>
    <button class="end" on.click={forms.open(:cue_list)}>
      <Icon name={icons.clipboard_paste}/>"Import a cue list"
    </button>
    <button on.click={forms.open(:cue(none, none))}>
      <Icon name={icons.plus}/>"Add cue"
    </button>
  </div>
  <WholeTable
    rows={@table}
    label="Cues"
    id="cues"
    empty="No cues yet. Add the first piece of music that's heard."
  >
    view cell(row, field) {
      line = row.shown
      match field {
        "shown.number" => <b>"{line.number}"</b>
        "title" => {
          <Title composition_id={line.composition_id} title={line.title}/>
          <small class="aside">{line.writers.map(writer => writer.name).join(", ")}</small>
        }
        "shown.usage" => "{line.usage.label}"
        "shown.span.start" => <span class="timecode">{desk.rate.write(line.span.start)}</span>
        "shown.span.end" => <span class="timecode">{desk.rate.write(line.span.end)}</span>
        "shown.length" => <Length frames={line.length}/>
        "shown.status" => <Status line={line}/>
        else => <RowButtons
          name="cue {line.number}"
          on.edit={forms.open(:cue(line.id, line.composition_id))}
          on.remove={desk.remove_cue(line.id)}
        />
      }
    }
  </WholeTable>
}

view Status(line: CueLine) {
  live others = overlapping(line, open_sheet.lines)

  if line.status == :confirmed {
    <span class="status success">"Confirmed"</span>
  } else {
    <StatusTags status={line.status}/>
  }
  if not @others.is_empty() {
    <small class="aside">"Overlaps {@others.map(number => "cue {number}").join(", ")}"</small>
  }
}
