// What an import would do, shown before anything changes.
import extra/data_table { column }
import ../cue_list/preview { ListedCue, PreviewedImport }
import ../desk
import ../wording { stamp }
import ./parts { StatusTags }

pub view ImportPreview(preview: PreviewedImport, children: view()) {
  <section class="preview" aria-label="What this import would do">
    if not preview.errors.is_empty() {
      <ul class="alert danger" id="import-errors" tabindex="0" aria-label="Errors">
        for index, error in preview.errors key index { <li>{error}</li> }
      </ul>
    }
    if not preview.warnings.is_empty() {
      <ul class="alert warning" id="import-warnings" tabindex="0" aria-label="Warnings">
        for index, warning in preview.warnings key index { <li>{warning}</li> }
      </ul>
    }
    children()
    if not preview.cues.is_empty() { <ListedCues cues={preview.cues}/> }
    if preview.standing is some(standing) {
      <p>"The sheet will be stamped " <b id="import-stamp">{stamp(standing)}</b></p>
    }
  </section>
}

view ListedCues(cues: List<ListedCue>) {
  live skipped = cues.count(cue => cue.status is none)
  live columns = [
    column("rows", "Rows", sortable: false, cell_class: "wrap"),
    column("title", "Composition", cell_class: "wrap headline"),
    column("usage", "Use"),
    column("span.start", "Start", cell_class: "times"),
    column("span.end", "End", cell_class: "times"),
    column("status", "Status", cell_class: "wrap"),
  ]
  live table = data_table.table(
    cues,
    cue => "{cue.rows[0]}",
    @columns,
    default_sort: "span.start",
    is_paged: false,
  )

  <h3>"{(cues.size - @skipped).with_noun("cue", "cues")} to add, {@skipped} to skip"</h3>
  <data_table.Table class="whole-table" table={@table} id="import-cues" label="Cues in the list">
    view cell(cue, field) {
      match field {
        "rows" => "{write_rows(cue.rows)}"
        "title" => <b>{cue.title}</b>
        "usage" => <abbr title={cue.usage.label}>{cue.usage.code}</abbr>
        "span.start" => <span class="timecode">{desk.rate.write(cue.span.start)}</span>
        "span.end" => <span class="timecode">{desk.rate.write(cue.span.end)}</span>
        else => <Fate cue={cue}/>
      }
    }
  </data_table.Table>
}

view Fate(cue: ListedCue) {
  match cue.status {
    none => <span class="status">"Skipped"</span>
    some(:confirmed) => <span class="status success">"Confirmed"</span>
    some(status) => {
      <StatusTags status={status}/>
      if cue.span.length() == 0 { <small class="aside">"Trimmed away"</small> }
    }
  }
}

// As in "2–4, 7". The rows are in order.
fn write_rows(rows: [Int]) -> Text {
  var text = ""
  for index, row in rows {
    if index == 0 {
      text.add("{row}")
    } else if rows[index - 1] != row - 1 {
      text.add(", {row}")
    } else if rows.get(index + 1) != row + 1 {
      text.add("–{row}")
    }
  }

  text
}

expect write_rows([2, 3, 4, 7, 9, 10]) == "2–4, 7, 9–10"
