// Writers and publishers as they're being typed, before their shares are known to add up.
import unicode
import ./entry { Problem }
import ./rules/composition {
  Credit, CreditSet, Percent, Role, Share, Side, Split, read_share, write_percent,
}
import ./rules/names { credit_key, looks_blank }

// `id` only tells a form's rows apart.
pub data CreditRow { key id: Int, name: Text = "", role: Role, society: Text = "", share: Text }

// Both sides, as a form has them.
pub data CreditDraft { writers: List<CreditRow>, publishers: List<CreditRow> }

// With no credits to start from, each side has one row to fill in.
pub fn CreditDraft.new(credits: CreditSet?) -> CreditDraft {
  if credits is some(given) {
    CreditDraft {
      writers: rows_of(given.writers.credits),
      publishers: rows_of(given.publishers.credits),
    }
  } else {
    CreditDraft { writers: [next_row(:writers, [])], publishers: [next_row(:publishers, [])] }
  }
}

pub fn CreditDraft.read(self) -> CreditSet {
  CreditSet {
    writers: read_split(:writers, @writers),
    publishers: read_split(:publishers, @publishers),
  }
}

pub fn rows_of(credits: [Credit]) -> List<CreditRow> {
  List.filled_by(credits.size, id => {
    Credit { name, role, society, share } = credits[id]
    CreditRow { id, name, role, society, share: write_percent(share) }
  })
}

// A new row is offered whatever share is still unclaimed.
pub fn next_row(side: Side, rows: [CreditRow]) -> CreditRow {
  unclaimed = 100 - typed_total(rows)
  CreditRow {
    id: (rows.map(row => row.id).max() else 0) + 1,
    role: side.usual_role,
    share: if unclaimed > 0 { write_percent(unclaimed) } else { "" },
  }
}

// Adds up the shares that can be read so far.
pub fn typed_total(rows: [CreditRow]) -> Percent {
  Percent.units(rows.sum(row => read_share(row.share)?.units else 0))
}

pub fn describe_total(total: Percent) -> Text {
  if total == 100 { return "100%" }
  direction = if total < 100 { "short" } else { "over" }
  "{write_percent(total)}%, which is {write_percent((100 - total).abs())}% {direction}"
}

// A row with nothing typed in it is left out.
pub fn read_split(side: Side, rows: [CreditRow]) -> Split {
  // An import counts identical credits once, so such a pair wouldn't come back from the CSV.
  claim if succeeds {
    every credit in result.credits { result.credits.count(it => it == credit) == 1 }
  }

  var credits = List<Credit>()
  for index, row in rows {
    if row.name.is_blank() and row.society.is_blank() and row.share.is_blank() { continue }
    credits.push(read_credit("{side.noun} {index + 1}", row))
  }

  split = split_of(side, credits)
  for credit in credits { check_listed_once(credit, credits) }
  split
}

fn check_listed_once(credit: Credit, credits: [Credit]) {
  count = credits.count(other => credit_key(other) == credit_key(credit))
  if count == 1 { return }
  sum = write_percent(Percent.units(credit.share.units * count))
  fail Problem {
    message: "{credit.name} has {count} identical credits. Give one row with their sum, {sum}%.",
  }
}

pub fn split_of(side: Side, credits: [Credit]) -> Split {
  Split(credits) catch wrong {
    fail Problem { message: "{side.heading}' shares total {describe_total(wrong.total)}." }
  }
}

// A late credit joins others, so it can't have everything.
pub fn read_late_credit(row: CreditRow) -> Credit {
  credit = read_credit("the new credit", row)
  if credit.share == 100 {
    fail Problem {
      message: "A share of 100 would leave nothing for the other {row.role.side.name}.",
    }
  }

  credit
}

fn read_credit(label: Str, row: CreditRow) -> Credit {
  name = read_name(label, row.name)
  share = read_share_of(name, row.share)
  Credit { name, role: row.role, society: unicode.trim(row.society), share }
}

// `label` says whose name it is, for the message.
pub fn read_name(label: Str, typed: Str) -> Text {
  if looks_blank(typed) { fail Problem { message: "Give {label} a name." } }
  unicode.trim(typed)
}

pub fn read_share_of(name: Str, typed: Str) -> Share {
  read_share(typed) else fail Problem {
    message: "Give {name} a share from 0.01 to 100, with at most two decimals.",
  }
}
