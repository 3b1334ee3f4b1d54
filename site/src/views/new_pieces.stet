// The compositions that an import would add, and the buttons that give them credits.
import extra/data_table { column }
import ../cue_list/preview { NewPiece }
import ./parts { Credits }

// Whom a set of credits is for: all the new compositions that have no other, or just one.
pub type Recipient = all | one(title: Text)

// `on.share` gets the title of a composition that's to go back to the shared credits.
pub view NewPieces(pieces: List<NewPiece>, on.credit: Recipient, on.share: Text) {
  live sharing = pieces.filter(piece => piece.source == :shared)
  live columns = [
    column("title", "Composition", sortable: false, cell_class: "wrap headline"),
    column("writers", "Writers", sortable: false, cell_class: "wrap full-line"),
    column("publishers", "Publishers", sortable: false, cell_class: "wrap full-line"),
    column("source", "Credits", sortable: false, cell_class: "wrap"),
  ]
  live table = data_table.table(pieces, piece => piece.title, @columns, is_paged: false)

  if pieces.is_empty() { return }
  <div class="row">
    <h3>{pieces.size.with_noun("new composition", "new compositions")}</h3>
    if @sharing.first() is some(first) {
      <button type="button" class="small end" on.click={on.credit(:all)}>
        if first.writers.is_empty() { "Give shared credits" } else { "Change shared credits" }
      </button>
    }
  </div>
  <data_table.Table
    class="whole-table"
    table={@table}
    id="import-compositions"
    label="New compositions"
  >
    view cell(piece, field) {
      match field {
        "title" => <b>{piece.title}</b>
        "writers" => <Credits credits={piece.writers}/>
        "publishers" => <Credits credits={piece.publishers}/>
        else => <Source
          piece={piece}
          on.credit={on.credit(:one(piece.title))}
          on.share={on.share(piece.title)}
        />
      }
    }
  </data_table.Table>
}

view Source(piece: NewPiece, on.credit, on.share) {
  match piece.source {
    :list => "From the list"
    :shared => {
      if piece.writers.is_empty() {
        <span class="status danger">"None yet"</span>
      } else {
        "Shared"
      }
      <Choice label="Give own credits" title={piece.title} on.click={on.credit()}/>
    }
    :own => {
      "Its own"
      <Choice label="Change own credits" title={piece.title} on.click={on.credit()}/>
      <Choice label="Use shared credits" title={piece.title} on.click={on.share()}/>
    }
  }
}

view Choice(label: Str, title: Str, on.click) {
  <div>
    <button type="button" class="link" aria-label="{label}, {title}" on.click={on.click()}>
      {label}
    </button>
  </div>
}
