// Matches a cue list's titles to compositions, and gathers the credits that it gives each.
import ../credit_entry { split_of }
import ../rules/composition { Composition, Credit, CreditSet, Side, Split }
import ../rules/episode { Episode }
import ../rules/names { credit_key, spelling_key, title_key }
import ./listing { ListedRow }

// A composition as the list has it. `id` is the one that it has in the episode, or would have.
pub data ListedPiece { id: Int, title: Text, rows: List<ListedRow> = [] }

// The pieces are in the order of their first rows.
pub fn pieces_of(rows: [ListedRow], episode: Episode) -> List<ListedPiece> {
  var ids =
    Map.of(episode.compositions.keys(), id => (title_key(episode.compositions[id].title), id))

  // A saved episode may have two titles that only look alike.
  exact_ids =
    Map.of(episode.compositions.keys(), id => (spelling_key(episode.compositions[id].title), id))

  var pieces = Map<Int, ListedPiece>(), new_count = 0
  for row in rows {
    title = row.title else continue
    key = title_key(title)
    if not ids.has(key) {
      ids[key] = episode.id_of_new(new_count)
      new_count += 1
    }

    id = exact_ids.get(spelling_key(title)) else ids[key]
    spelling = episode.compositions.get(id)?.title else title
    pieces.get_or_insert(id, ListedPiece { id, title: spelling }).rows.push(row)
  }

  pieces.values()
}

pub fn ListedPiece.has_credits(self) -> Bool { @rows.any(row => row.credit != :blank) }

// Identical credits count once.
pub fn ListedPiece.credits(self, side: Side) -> List<Credit> {
  var credits = List<Credit>(), seen = List<Credit>()
  for row in @rows {
    :given(credit) = row.credit else continue
    if credit.role.side != side or seen.has(credit_key(credit)) { continue }
    seen.push(credit_key(credit))
    credits.push(credit)
  }

  credits
}

// A side with an unreadable credit can't be judged as a whole, and its row has an error already.
fn ListedPiece.is_readable(self, side: Side) -> Bool {
  not @rows.any(row => row.credit is :unreadable(on) and (on is none or on == side))
}

pub fn ListedPiece.wrong_totals(self) -> List<Text> {
  Side.all.filter(side => @is_readable(side)).filter_map(side => {
    _ = split_of(side, @credits(side)) catch problem { return problem.message }
    none
  })
}

pub fn ListedPiece.credit_set(self) -> CreditSet? {
  CreditSet {
    writers: Split(@credits(:writers)),
    publishers: Split(@credits(:publishers)),
  } catch _ {
    return none
  }
}

// Whether the list gives credits that aren't the composition's, order aside.
pub fn ListedPiece.contradicts(self, composition: Composition) -> Bool {
  @has_credits() and Side.all.any(side => {
    listed = @credits(side).map(credit_key)
    kept = composition.credits(side).map(credit_key)
    @is_readable(side) and not (listed.all(it => kept.has(it)) and kept.all(it => listed.has(it)))
  })
}
