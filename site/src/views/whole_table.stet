import fields
import extra/data_table { table }

// A data table that draws every row. An episode has dozens of cues and not thousands, so they can
// scroll with the page, and none is missing from a printout.
pub view WholeTable<T: fields.Fields + Owned + Copy>(
  rows: table<T>,
  id: HtmlName,
  label: Str,
  empty: Str,
  cell: view(T, Text),
  cards: Bool = true,
) {
  <data_table.Table
    table={rows}
    id={id}
    class="whole-table"
    label={label}
    empty={empty}
    cards={cards}
  >
    view body() {
      for index, position in rows.positions key rows.id_at(position) else "" {
        row = rows.row_at(position) else continue
        <data_table.TableRow table={rows} index={index} row={row} cell={cell}/>
      }
    }
  </data_table.Table>
}
