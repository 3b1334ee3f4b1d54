// One use of a composition in the episode, and what a recut does to it.
import ./recut { Recut }
import ./span { Span }

pub table Usage           | code: Str | label: Str {
  background_instrumental | "BI"      | "Background instrumental"
  background_vocal        | "BV"      | "Background vocal"
  visual_instrumental     | "VI"      | "Visual instrumental"
  visual_vocal            | "VV"      | "Visual vocal"
  main_title              | "MT"      | "Main title theme"
  end_title               | "ET"      | "End title theme"
  logo                    | "LG"      | "Logo"
}

// `confirmed` is the cue's span just before it was queried, and `recuts` are those that have
// crossed it since.
pub data Query { confirmed: Span, recuts: List<Recut> }

// A cue with no query is confirmed. One that was trimmed away altogether stays, with no length,
// until someone decides what became of it.
pub data Cue { composition_id: Int, usage: Usage, span: Span, query: Query? = none }
  where query is not none or span.length() > 0

pub fn Cue.is_queried(self) -> Bool { @query is not none }

// The times that a cue had when it was last without a query.
spec fn Cue.last_confirmed(self) -> Span { @query?.confirmed else @span }

spec fn Cue.crossed_by(self) -> [Recut] {
  if @query is some(query) { query.recuts } else { [] }
}

// `later` is none if the cue has been removed.
pub spec fn keeps_query(earlier: Cue, later: Cue?) -> Bool {
  if earlier.query is some(query) { later?.query?.confirmed == query.confirmed }
}

pub spec fn keeps_music(earlier: Cue, later: Cue?) -> Bool {
  later is some(kept)
    and kept.composition_id == earlier.composition_id
    and kept.usage == earlier.usage
    and (kept.span.length() == earlier.span.length() or kept.is_queried())
}

pub fn Cue.after(self, recut: Recut) -> Cue {
  require recut.has_room_for(@span)
  claim result.composition_id == @composition_id and result.usage == @usage
  claim result.span == recut.conform(@span)
  claim match recut.place_of(@span) {
    :before => result == self
    :across => result.is_queried() and result.crossed_by() == @crossed_by() + [recut]
    :after => result.span.start == @span.start + recut.shift()
      and result.span.length() == @span.length()
      and result.query == @query
  }

  // Nobody's paid time changes without a query, and a later recut never hides an earlier query.
  claim result.span.length() == @span.length() or result.is_queried()
  claim if @is_queried() { result.is_queried() }

  // "Keep old length" rests on this.
  claim if result.query is some(query) { query.confirmed == @last_confirmed() }

  span = recut.conform(@span)
  if recut.place_of(@span) != :across { return Cue { ..copy self, span } }

  var query = copy @query else Query { confirmed: @span, recuts: [] }
  query.recuts.push(recut)
  Cue { ..self, span, query }
}

// What a cue becomes as each of these recuts is recorded in turn.
pub spec fn carried(cue: Cue, recuts: [Recut]) -> Cue? {
  last = recuts.last() else return cue
  earlier = try carried(cue, recuts[..recuts.size - 1])
  if last.has_room_for(earlier.span) { earlier.after(last) } else { none }
}

// Is none if a recut would push the cue past the last frame that can be counted.
pub fn Cue.after_all(self, recuts: [Recut]) -> Cue? {
  claim result == carried(self, recuts)

  var cue = copy self
  for done, recut in recuts {
    invariant cue == carried(self, recuts[..done])

    if not recut.has_room_for(cue.span) { return none }
    cue = cue.after(recut)
  }

  cue
}

// Only the prover uses this. However many recuts follow the one that queried a cue, whether they
// cross it or move it, its query still has the times from before the first.
pub fn query_outlasts_recuts(cue: Cue, first: Recut, later: [Recut]) -> Bool {
  require cue.query is none and first.has_room_for(cue.span) and first.place_of(cue.span) == :across
  claim result

  var now = cue.after(first)
  for recut in later {
    // No later recut writes over the confirmed times.
    invariant now.query?.confirmed == cue.span

    if recut.has_room_for(now.span) { now = now.after(recut) }
  }

  now.query?.confirmed == cue.span
}
