import icons { Icon }
import extra/data_table { Query, column }
import ../desk
import ../forms
import ../open_sheet
import ../rules/names { with_plain_marks }
import ../rules/sheet { CueLine, overlapping }
import ./parts { Length, RowButtons, StatusTags, Title }
import ./whole_table { WholeTable, plain_query }

pub view CueTable() {
  var query = Query {}
  live columns = [
    column("number", "Cue"),
    column("title", "Composition", cell_class: "wrap headline", also_shows: ["writers"]),
    column("usage", "Use", cell_class: "wrap"),
    column("span.start", "Start", cell_class: "times", searchable: false),
    column("span.end", "End", cell_class: "times", searchable: false),
    column("length", "Length", cell_class: "times", searchable: false),
    column("status", "Status", searchable: false),
    data_table.actions_column("Actions", width: 88),
  ]
  live table = data_table.table(
    open_sheet.lines.map(plain_line),
    line => "{line.id}",
    @columns,
    @query,
    default_sort: "number",
    is_paged: false,
    on.query: @query = plain_query(value),
  )

  <div class="row">
    <data_table.Search table={@table} label="Search cues"/>
    <button class="end" on.click={forms.open(:cue_list)}>
      <Icon name={icons.clipboard_paste}/>"Import a cue list"
    </button>
    <button on.click={forms.open(:cue(none, none))}>
      <Icon name={icons.plus}/>"Add cue"
    </button>
  </div>
  <WholeTable
    rows={@table}
    label="Cues"
    id="cues"
    empty="No cues yet. Add the first piece of music that's heard."
  >
    view cell(line, field) {
      match field {
        "number" => <b>"{line.number}"</b>
        "title" => {
          piece = desk.episode.compositions.get(line.composition_id) else return
          <Title composition_id={line.composition_id} title={piece.title}/>
          <small class="aside">{piece.writers.credits.map(writer => writer.name).join(", ")}</small>
        }
        "usage" => "{line.usage.label}"
        "span.start" => <span class="timecode">{desk.rate.write(line.span.start)}</span>
        "span.end" => <span class="timecode">{desk.rate.write(line.span.end)}</span>
        "length" => <Length frames={line.length}/>
        "status" => <Status line={line}/>
        else => <RowButtons
          name="cue {line.number}"
          on.edit={forms.open(:cue(line.id, line.composition_id))}
          on.remove={desk.remove_cue(line.id)}
        />
      }
    }
  </WholeTable>
}

fn plain_line(line: CueLine) -> CueLine {
  CueLine {
    ..line,
    title: with_plain_marks(line.title),
    writers: line.writers.map(credit => credit.in_plain_marks()),
  }
}

view Status(line: CueLine) {
  live others = overlapping(line, open_sheet.lines)

  if line.status == :confirmed {
    <span class="status success">"Confirmed"</span>
  } else {
    <StatusTags status={line.status}/>
  }
  if not @others.is_empty() {
    <small class="aside">"Overlaps {@others.map(number => "cue {number}").join(", ")}"</small>
  }
}
