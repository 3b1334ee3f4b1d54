// Gives one more credit to the compositions that are ticked, and first shows what each would get.
import extra/data_table { column }
import widgets/toasts
import ../credit_entry { CreditRow, read_late_credit }
import ../desk
import ../entry { Problem, describe_obstacle }
import ../open_sheet
import ../rules/composition { Composition, Credit, Role, Side }
import ../rules/late_credit { Obstacle, with_credit }
import ./credit_editor { CreditFields }
import ./form_parts { FormDialog }
import ./parts { Credits }
import ./whole_table { WholeTable }

pub view LateCreditForm(on.close) {
  var row = CreditRow { id: 0, role: :composer, share: "" }
  var problem: Text? = none
  live credit: Credit? = read_late_credit(@row) catch _ { none }
  live side = @row.role.side
  live columns = [
    column("title", "Composition", sortable: false, cell_class: "wrap headline"),
    column("old", "{@side.heading} now", cell_class: "wrap full-line", has_data: false),
    column("new", "With the new credit", cell_class: "wrap full-line", has_data: false),
  ]
  live table = data_table.table(
    open_sheet.totals_by_title,
    total => "{total.composition_id}",
    @columns,
    is_paged: false,
    selectable: true,
  )

  // An old refusal would contradict the shares that are now shown.
  task forget_problem {
    restart on @row, @table.selected

    @problem = none
  }

  fn save() {
    added = read_late_credit(@row)
    ids = open_sheet.totals_by_title
      .map(total => total.composition_id)
      .filter(id => @table.selected.has("{id}"))
    if ids.is_empty() { fail Problem { message: "Tick at least one composition." } }
    desk.add_credit(ids, added)
    toasts.show("Credited {added.name} in {ids.size.with_noun("composition", "compositions")}.")
    on.close()
  }

  <FormDialog
    title="Add a credit"
    submit_label="Save credit"
    is_wide={true}
    problem={@problem}
    on.submit={save() catch found { @problem = found.message }}
    on.close={on.close()}
  >
    <CreditFields roles={Role.all} label="new credit" row={edit @row}/>
    <p class="hint">
      "Tick the compositions that get this credit, or the top box for all. Their other {@side.name}' shares shrink in proportion."
    </p>
    <div class="ticks">
      <WholeTable
        rows={@table}
        id="credited"
        label="Compositions to credit"
        empty="There are no compositions yet."
      >
        view cell(total, field) {
          match field {
            "title" => <b>{total.title}</b>
            "old" => <OldShares id={total.composition_id} side={@side}/>
            else => if @table.selected.has("{total.composition_id}") {
              <NewShares id={total.composition_id} credit={@credit}/>
            } else {
              <span class="muted">"No change"</span>
            }
          }
        }
      </WholeTable>
    </div>
  </FormDialog>
}

view OldShares(id: Int, side: Side) {
  composition = desk.episode.compositions.get(id) else return

  <Credits credits={composition.credits(side)}/>
}

type Outcome = waiting | blocked(Obstacle) | shares(List<Credit>)

fn outcome_for(before: Composition, credit: Credit?) -> Outcome {
  added = credit else return :waiting
  after = with_credit(before, added) catch obstacle { return :blocked(obstacle) }
  :shares(after.credits(added.role.side))
}

view NewShares(id: Int, credit: Credit?) {
  before = desk.episode.compositions.get(id) else return

  match outcome_for(before, credit) {
    :waiting => <span class="muted">"Needs a name, and a share below 100"</span>
    :blocked(obstacle) => <span class="danger">"{describe_obstacle(obstacle)}."</span>
    :shares(credits) => <Credits credits={credits}/>
  }
}
