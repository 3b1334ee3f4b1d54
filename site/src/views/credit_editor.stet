// The part of a form that lists a composition's writers and publishers.
import icons { Icon }
import text_search
import widgets/combobox { Combobox }
import widgets/menus { Menu, MenuItem }
import ../credit_entry { CreditDraft, CreditRow, describe_total, next_row, typed_total }
import ../desk
import ../open_sheet
import ../rules/composition { Role, Side, even_shares, read_share, write_percent }
import ../rules/names { search_text }
import ./parts { tint_at }

pub view CreditEditor(edit draft: CreditDraft) {
  fn copy_from(id: Int) {
    @draft = CreditDraft(desk.episode.compositions[id].credit_set())
  }

  if not open_sheet.totals.is_empty() {
    <div class="row">
      <Menu class="small">
        view label() { <Icon name={icons.clipboard_copy}/>"Copy credits from…" }
        for source in open_sheet.totals_by_title {
          <MenuItem on.click={copy_from(source.composition_id)}>{source.title}</MenuItem>
        }
      </Menu>
    </div>
  }
  <SideEditor side={:writers} rows={edit @draft.writers}/>
  <SideEditor side={:publishers} rows={edit @draft.publishers}/>
}

view SideEditor(side: Side, edit rows: List<CreditRow>) {
  live total = typed_total(@rows)

  fn add_row() {
    added = next_row(side, @rows)
    @rows.push(added)
    Window.focus("name-{side.name}-{added.id}")
  }

  fn split_evenly() {
    if @rows.is_empty() { return }
    for index, share in even_shares(@rows.size) { @rows[index].share = write_percent(share) }
  }

  <fieldset>
    <legend>{side.heading}</legend>
    for index, row in @rows {
      label = "{side.noun} {index + 1}"
      <CreditFields
        roles={Role.all.filter(role => role.side == side)}
        label={label}
        row={edit @rows[index]}
      >
        <button
          type="button"
          class="ghost icon"
          aria-label="Remove {label}"
          on.click={@rows.retain(other => other.id != row.id)}
        >
          <Icon name={icons.x}/>
        </button>
      </CreditFields>
    }
    <div class="share-bar" aria-hidden="true">
      for index, row in @rows {
        share = read_share(row.share) else continue
        <span class="tint-{tint_at(index)}" style.width="{F64(share.units) / 100.0}%"></span>
      }
    </div>
    <div class="row">
      <button type="button" class="small" on.click={add_row()}>
        <Icon name={icons.plus}/>"Add {side.noun}"
      </button>
      if @rows.size > 1 {
        <button type="button" class="small ghost" on.click={split_evenly()}>
          "Split {side.name} evenly"
        </button>
      }
      <output class="end status {if @total == 100 { "success" } else { "danger" }}">
        "Total {describe_total(@total)}"
      </output>
    </div>
  </fieldset>
}

// `children` are the buttons at the end of the row.
pub view CreditFields(
  roles: [Role],
  label: Str,
  edit row: CreditRow,
  children: view() = view() {},
) {
  <div class="credit">
    <div class="name">
      <Combobox
        id="name-{@row.role.side.name}-{@row.id}"
        aria-label="Name of {label}"
        placeholder="Name"
        no_options=""
        text={@row.name}
        options={known_names(roles, @row.name)}
        on.input={@row.name = value}
        on.pick={(@row.name, @row.society) = value}
      >
        view row(known) { "{known.0} " <small class="muted">{known.1}</small> }
      </Combobox>
    </div>
    <select aria-label="Role of {label}" value={edit @row.role}>
      for role in roles {
        <option value={role.name}>{role.label}</option>
      }
    </select>
    <input aria-label="Society of {label}" placeholder="Society" value={edit @row.society}/>
    <span class="input">
      <input
        aria-label="Share of {label}"
        placeholder="Share"
        inputmode="decimal"
        value={edit @row.share}
      />
      <span>"%"</span>
    </span>
    children()
  </div>
}

// Offers the names and societies that are already on the sheet, so that each is spelled one way.
fn known_names(roles: [Role], typed: Str) -> List<(Text, Text)> {
  var known = List<(Text, Text)>()
  sought = search_text(typed)
  for _, composition in desk.episode.compositions {
    for credit in composition.writers.credits + composition.publishers.credits {
      if not roles.has(credit.role) { continue }
      pair = (credit.name, credit.society)
      if text_search.contains(search_text(credit.name), sought) and not known.has(pair) {
        known.push(pair)
      }
    }
  }

  known
}
