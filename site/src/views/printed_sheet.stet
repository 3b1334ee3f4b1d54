// The cue sheet as it's delivered.
import locale
import extra/data_table { column }
import ../desk
import ../open_sheet
import ../printing
import ../rules/cue { Usage }
import ../rules/sheet { Status }
import ../wording { frame_count, series_line, stamp, write_span }
import ./parts { Credits, Length, StatusTags }
import ./whole_table { WholeTable }

pub view PrintedSheet() {
  <div class="pages">
    <RunningHead/>
    <Sheet/>
  </div>
}

// This heads every page on paper. style.css puts the page's number at its foot.
view RunningHead() {
  live series = series_line(desk.episode.details)

  <div class="running-head">
    <p>
      <span>
        <b>{desk.episode.details.title}</b> if not @series.is_empty() { " · {@series}" }
      </span>
      " "
      <b class="standing" class.final={open_sheet.standing == :ready}>
        {stamp(open_sheet.standing)}
      </b>
    </p>
  </div>
}

view Sheet() {
  <article class="sheet">
    <header>
      <h2>"Music cue sheet"</h2>
      <p class="printing-date">"Printed {locale.moment_date(printing.printed_at, :long)}"</p>
      <p class="stamp" class.final={open_sheet.standing == :ready}>{stamp(open_sheet.standing)}</p>
    </header>
    <Particulars/>
    <section class="cues">
      <h3>"Cues"</h3>
      <Cues/>
      <p class="hint">{usage_key()}</p>
    </section>
    <section class="totals">
      <h3>"Total time for each composition"</h3>
      <Totals/>
      <p class="grand-total">
        "All music: "
        <span class="timecode">{desk.rate.write(open_sheet.music_frames)}</span>
        " ({frame_count(open_sheet.music_frames)}) in {open_sheet.lines.size.with_noun("cue", "cues")}"
      </p>
      <p class="hint">
        "Times are hours, minutes, seconds and frames. An end is the first frame without the music. "
        "Cues that overlap each count in full."
      </p>
    </section>
  </article>
}

fn usage_key() -> Text {
  used = Usage.all.filter(usage => open_sheet.lines.any(line => line.usage == usage))
  used.map(usage => "{usage.code}: {usage.label}").join(" · ")
}

view Particulars() {
  details = desk.episode.details

  <dl class="particulars">
    <Particular label="Series" text={details.series}/>
    <Particular label="Episode" text={details.title}/>
    <Particular label="Number" text={details.number}/>
    <Particular label="Production company" text={details.company}/>
    <Particular label="Running time" text={desk.rate.write(desk.episode.picture.length())}/>
    <Particular label="Picture" text={write_span(desk.rate, desk.episode.picture)}/>
    <Particular label="Frame rate" text={desk.rate.label}/>
    <Particular label="Prepared by" text={details.prepared_by}/>
  </dl>
}

view Particular(label: Str, text: Str) {
  if not text.is_empty() { <div><dt>{label}</dt><dd>{text}</dd></div> }
}

view Cues() {
  live columns = [
    column("number", "Cue", sortable: false),
    column("title", "Composition", sortable: false, cell_class: "wrap"),
    column("usage", "Use", sortable: false),
    column("span.start", "Start", sortable: false),
    column("span.end", "End", sortable: false),
    column("length", "Length", sortable: false),
    column("writers", "Writers", sortable: false, cell_class: "wrap"),
    column("publishers", "Publishers", sortable: false, cell_class: "wrap"),
  ]
  live table = data_table.table(open_sheet.lines, line => "{line.id}", @columns, is_paged: false)

  <WholeTable
    rows={@table}
    cards={false}
    id="sheet-cues"
    label="Cues on the sheet"
    empty="No music has been entered."
  >
    view cell(line, field) {
      match field {
        "number" => "{line.number}"
        "title" => <MarkedTitle title={line.title} status={line.status}/>
        "usage" => "{line.usage.code}"
        "span.start" => {
          <span class="timecode">{desk.rate.write(line.span.start)}</span>
          <div class="timecode end-below">{desk.rate.write(line.span.end)}</div>
        }
        "span.end" => <span class="timecode">{desk.rate.write(line.span.end)}</span>
        "length" => <Length frames={line.length}/>
        "writers" => <Credits credits={line.writers}/>
        else => <Credits credits={line.publishers}/>
      }
    }
  </WholeTable>
}

view Totals() {
  live columns = [
    column("title", "Composition", sortable: false, cell_class: "wrap"),
    column("cue_count", "Heard in cues", sortable: false, cell_class: "wrap"),
    column("time", "Total time", numeric: true, has_data: false),
    column("frames", "Frames", sortable: false),
  ]
  live heard = open_sheet.totals_by_title.filter(total => total.cue_count > 0)
  live table =
    data_table.table(@heard, total => "{total.composition_id}", @columns, is_paged: false)

  <WholeTable
    rows={@table}
    cards={false}
    id="sheet-totals"
    label="Totals on the sheet"
    empty="There's nothing to total."
  >
    view cell(total, field) {
      match field {
        "title" => <MarkedTitle title={total.title} status={total.status}/>
        "cue_count" => "{cue_numbers(total.composition_id)}"
        "time" => <span class="timecode">{desk.rate.write(total.frames)}</span>
        else => "{total.frames.with_commas()}"
      }
    }
  </WholeTable>
}

fn cue_numbers(composition_id: Int) -> Text {
  open_sheet.lines
    .filter(line => line.composition_id == composition_id)
    .map(line => "{line.number}")
    .join(", ")
}

view MarkedTitle(title: Str, status: Status) {
  <b class="piece">{title}</b>
  " "
  <StatusTags status={status}/>
}
