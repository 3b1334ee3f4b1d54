// An episode's whole delivery form. Other files can only change it through the methods here, so
// no handler can break its claims.
import json { Json }
import unicode
import ./composition { Composition, Credit }
import ./cue { Cue, keeps_query }
import ./late_credit { Obstacle, gains, with_credit }
import ./names { title_key }
import ./recut { Recut }
import ./span { Span }
import ./timecode { Rate }

// What heads the sheet.
pub data Details {
  series: Text = "",
  title: Text = "",
  number: Text = "",
  company: Text = "",
  prepared_by: Text = "",
}

pub type Refusal =
  | no_such_cue
  | no_such_composition
  | composition_in_use
  | title_taken(title: Text)
  | credit_blocked(titles: List<(Text, Obstacle)>)
  | outside_picture
  | no_picture_left
  | past_midnight
  | cue_left_outside
  | rate_is_fixed
  | answer_not_offered

// Cues and compositions are kept by id. The recuts are in the order that they were made.
pub type Episode {
  pub details: Details,
  pub readonly rate: Rate,
  pub readonly picture: Span,
  pub readonly compositions: Map<Int, Composition> = Map(),
  pub readonly cues: Map<Int, Cue> = Map(),
  pub readonly recuts: List<Recut> = [],
  next_id: Int = 1,
}
  claim @picture.length() > 0 and @picture.end < @rate.frames_per_day()
  // Every cue lies within the picture, and has a composition that says whom to pay.
  claim every _, cue in @cues {
    @picture.contains(cue.span) and @compositions.has(cue.composition_id)
  }
  // A piece that was listed twice would have its time divided between two totals.
  claim have_different_titles(@compositions.values())
  claim every id, _ in @cues { id < @next_id }
  claim every id, _ in @compositions { id < @next_id }
  // The rate is fixed once there's a cue or a recut, even for a method that's added later.
  claim every method {
    if old @cues.size > 0 or old @recuts.size > 0 { @rate == old @rate }
  }
  // A query, with its confirmed times, lasts until its cue is replaced or removed.
  claim every method except [replace_cue, remove_cue] {
    every id, cue in old @cues { keeps_query(cue, @cues.get(id)) }
  }

pub Episode is Json

pub fn Episode.new(take details: Details, rate: Rate, picture: Span) -> Episode {
  claim succeeds == (picture.start < picture.end < rate.frames_per_day())
  claim if succeeds { result == Episode { details, rate, picture } }

  check_picture(rate, picture)
  Episode { details, rate, picture }
}

// Begins the episode that follows this one.
pub fn Episode.next(
  self,
  take details: Details,
  rate: Rate,
  picture: Span,
  keeps_compositions: Bool,
) -> Episode {
  claim succeeds == (picture.start < picture.end < rate.frames_per_day())
  claim if succeeds {
    result.is_same_film_as(Episode(details, rate, picture)) and result.cues.size == 0
  }

  claim if succeeds {
    if keeps_compositions {
      identical(result.compositions, @compositions)
    } else {
      result.compositions.size == 0
    }
  }

  fresh = Episode(details, rate, picture)
  if keeps_compositions {
    Episode { ..fresh, compositions: @compositions, next_id: @next_id }
  } else {
    fresh
  }
}

// Whether two episodes differ in nothing but their cues and compositions.
pub spec fn Episode.is_same_film_as(self, other: Episode) -> Bool {
  @details == other.details
    and @rate == other.rate
    and @picture == other.picture
    and @recuts == other.recuts
}

fn check_picture(rate: Rate, picture: Span) {
  if picture.length() == 0 { fail Refusal.no_picture_left }
  if picture.end >= rate.frames_per_day() { fail Refusal.past_midnight }
}

// Only editing a copy can make this false, since nobody enters that many cues.
pub fn Episode.has_ids_to_spare(self) -> Bool { @next_id < Int.max_value() / 2 }

// Another rate would give a different timecode to every frame that has been entered.
pub fn Episode.is_rate_fixed(self) -> Bool { @cues.size > 0 or @recuts.size > 0 }

// Corrects the picture's entry. Unlike a recut, this moves no cue.
pub fn Episode.set_picture(edit self, rate: Rate, picture: Span) {
  spec may_take_rate = rate == old @rate or old @cues.size + old @recuts.size == 0
  spec holds_cues = every _, cue in old @cues { picture.contains(cue.span) }
  claim succeeds
    == (picture.start < picture.end < rate.frames_per_day() and may_take_rate and holds_cues)
  claim if fails { identical(self, old self) }
  claim if succeeds { identical(self, Episode { ..old self, rate, picture }) }

  check_picture(rate, picture)
  if rate != @rate and @is_rate_fixed() { fail Refusal.rate_is_fixed }
  if @cues.any((_, cue) => not picture.contains(cue.span)) { fail Refusal.cue_left_outside }
  @rate = rate
  @picture = picture
}

pub fn Episode.composition_of(self, cue: Cue) -> read Composition {
  @compositions.get(cue.composition_id) else panic("the cue is from another episode")
}

// This runs whenever an episode is read, so it only works out each key once. It asks less than
// `is_title_free`, so that a saved episode isn't lost over two titles that only look alike. It
// doesn't use names.stet, so that no change there can set a saved episode aside.
spec fn have_different_titles(compositions: [Composition]) -> Bool {
  keys = compositions.map(composition => unicode.name_key(composition.title))
  every later in 0..keys.size {
    every earlier in 0..later { keys[earlier] != keys[later] }
  }
}

spec fn Episode.is_title_free(self, title: Str, id: Int?) -> Bool {
  every other_id, other in @compositions {
    id == other_id or title_key(other.title) != title_key(title)
  }
}

// `id` is the composition that would have the title, or none for a new one.
pub fn Episode.check_title(self, title: Str, id: Int?) {
  claim succeeds == @is_title_free(title, id)

  // A free title also passes the looser test in `have_different_titles`.
  claim if succeeds {
    every other_id, other in @compositions {
      id == other_id or unicode.name_key(other.title) != unicode.name_key(title)
    }
  }

  key = title_key(title)
  for other_id, other in @compositions {
    if id != other_id and title_key(other.title) == key { fail Refusal.title_taken(other.title) }
  }
}

spec fn Episode.differs_only_in_composition(self, before: Episode, id: Int) -> Bool {
  @is_same_film_as(before) and identical(@cues, before.cues) and every other: Int {
    other == id or @compositions.get(other) == before.compositions.get(other)
  }
}

pub fn Episode.add_composition(edit self, take composition: Composition) -> ignorable Int {
  claim succeeds == (old self).is_title_free(composition.title, none)
  claim if fails { identical(self, old self) }
  claim if succeeds {
    not (old @compositions).has(result)
      and @compositions.get(result) == composition
      and @differs_only_in_composition(old self, result)
  }

  @check_title(composition.title, none)
  @compositions[@next_id] = composition
  @next_id += 1
  @next_id - 1
}

pub fn Episode.replace_composition(edit self, id: Int, take composition: Composition) {
  claim succeeds
    == ((old @compositions).has(id) and (old self).is_title_free(composition.title, id))
  claim if succeeds { @compositions.get(id) == composition } else { identical(self, old self) }
  claim @differs_only_in_composition(old self, id)

  if not @compositions.has(id) { fail Refusal.no_such_composition }
  @check_title(composition.title, id)
  @compositions[id] = composition
}

pub fn Episode.remove_composition(edit self, id: Int) {
  claim succeeds
    == ((old @compositions).has(id) and every _, cue in old @cues { cue.composition_id != id })
  claim if succeeds { not @compositions.has(id) } else { identical(self, old self) }
  claim @differs_only_in_composition(old self, id)

  if @cues.any((_, cue) => cue.composition_id == id) { fail Refusal.composition_in_use }
  _ = @compositions.swap_remove(id) else fail Refusal.no_such_composition
}

// Whether this is `before`, with that credit in just these compositions.
pub spec fn Episode.only_credits(self, before: Episode, ids: [Int], added: Credit) -> Bool {
  @is_same_film_as(before)
    and identical(@cues, before.cues)
    and @compositions.keys() == before.compositions.keys()
    and every id, was in before.compositions {
      if ids.has(id) { gains(was, added, @compositions[id]) } else { @compositions[id] == was }
    }
}

// The refusal names every composition that can't take the credit, in the order of `ids`.
pub fn Episode.add_credit(edit self, ids: [Int], added: Credit) {
  require not unicode.trim(added.name).is_empty()
  spec before = old self
  claim succeeds == every id in ids {
    before.compositions.get(id) is some(was) and with_credit(was, added) succeeds
  }

  claim if succeeds { @only_credits(before, ids, added) } else { identical(self, before) }

  // The form shows what `with_credit` gives.
  claim if succeeds {
    every id in ids {
      @compositions.get(id) == with_credit(before.compositions[id], added)
    }
  }

  var credited = Map<Int, Composition>(), blocked = List<(Text, Obstacle)>()
  for done, id in ids {
    invariant blocked.is_empty() == every seen in ids[..done] { credited.has(seen) }
    invariant every seen in ids[..done] {
      @compositions.get(seen) is some(it)
        and credited.has(seen) == (with_credit(it, added) succeeds)
    }

    invariant every seen, now in credited {
      ids.has(seen)
        and @compositions.get(seen) is some(it)
        and with_credit(it, added) returns now
        and gains(it, added, now)
    }

    was = @compositions.get(id) else fail Refusal.no_such_composition
    credited[id] = with_credit(was, added) catch obstacle {
      blocked.push((was.title, obstacle))
      continue
    }
  }

  if not blocked.is_empty() { fail Refusal.credit_blocked(blocked) }
  for id, composition in credited {
    invariant @compositions.keys() == before.compositions.keys()
    invariant every key, was in before.compositions {
      @compositions.get(key)
        == if credited.has(key) and not _rest.has(key) { credited[key] } else { was }
    }

    @compositions[id] = composition
  }

  prove every at, it in @compositions.values() {
    it.title == before.compositions.values()[at].title
  }
}

spec fn Episode.differs_only_in_cue(self, before: Episode, id: Int) -> Bool {
  @is_same_film_as(before)
    and identical(@compositions, before.compositions)
    and every other: Int { other == id or @cues.get(other) == before.cues.get(other) }
}

fn Episode.check_cue(self, cue: Cue) {
  if not @compositions.has(cue.composition_id) { fail Refusal.no_such_composition }
  if not @picture.contains(cue.span) { fail Refusal.outside_picture }
}

pub fn Episode.add_cue(edit self, take cue: Cue) -> ignorable Int {
  claim succeeds == (@compositions.has(cue.composition_id) and @picture.contains(cue.span))
  claim if succeeds { @cues.get(result) == cue } else { identical(self, old self) }
  claim every id, other in old @cues { @cues.get(id) == other }
  claim if succeeds {
    not (old @cues).has(result) and @differs_only_in_cue(old self, result)
  }

  @check_cue(cue)
  @cues[@next_id] = cue
  @next_id += 1
  @next_id - 1
}

pub fn Episode.replace_cue(edit self, id: Int, take cue: Cue) {
  claim succeeds
    == ((old @cues).has(id)
      and @compositions.has(cue.composition_id)
      and @picture.contains(cue.span))
  claim if succeeds { @cues.get(id) == cue } else { identical(self, old self) }
  claim @differs_only_in_cue(old self, id)

  if not @cues.has(id) { fail Refusal.no_such_cue }
  @check_cue(cue)
  @cues[id] = cue
}

pub fn Episode.remove_cue(edit self, id: Int) {
  claim succeeds == (old @cues).has(id)
  claim if succeeds { not @cues.has(id) } else { identical(self, old self) }
  claim @differs_only_in_cue(old self, id)

  _ = @cues.swap_remove(id) else fail Refusal.no_such_cue
}

// The id that `add_all` would give to the composition at this position in its list.
pub fn Episode.id_of_new(self, position: Size) -> Int { @next_id + position }

// Whether this episode has all that `before` had, unchanged.
pub spec fn Episode.only_adds_to(self, before: Episode) -> Bool {
  @is_same_film_as(before)
    and (every id, cue in before.cues { @cues.get(id) == cue })
    and (every id, composition in before.compositions { @compositions.get(id) == composition })
}

// A cue's composition is either one of the episode's, or one that's added with it.
pub fn Episode.add_all(edit self, compositions: [Composition], cues: [Cue]) {
  spec before = old self
  claim succeeds
    == (before.are_titles_free(compositions) and every cue in cues {
      before.picture.contains(cue.span)
        and (before.compositions.has(cue.composition_id)
          or 0 <= cue.composition_id - before.next_id < compositions.size)
    })

  claim if fails { identical(self, before) }
  claim @only_adds_to(before)
  claim if succeeds {
    @cues.values() == before.cues.values() + cues
      and @compositions.values() == before.compositions.values() + compositions
      and every position, composition in compositions {
        @compositions.get(before.next_id + position) == composition
      }
  }

  @check_titles(compositions)
  for cue in cues {
    is_new = @next_id <= cue.composition_id < @id_of_new(compositions.size)
    if not (is_new or @compositions.has(cue.composition_id)) { fail Refusal.no_such_composition }
    if not @picture.contains(cue.span) { fail Refusal.outside_picture }
  }

  for done, composition in compositions {
    invariant @next_id == before.next_id + done and identical(@cues, before.cues)
    invariant @only_adds_to(before) and every id, _ in @compositions { id < @next_id }
    invariant @compositions.values() == before.compositions.values() + compositions[..done]
    invariant every position in 0..done {
      @compositions.get(before.next_id + position) == compositions[position]
    }

    @compositions[@next_id] = composition
    @next_id += 1
  }

  prove every cue in cues {
    @picture.contains(cue.span) and @compositions.has(cue.composition_id)
  }

  for done, cue in cues {
    invariant @next_id == before.next_id + compositions.size + done
    invariant @only_adds_to(before) and every id, _ in @cues { id < @next_id }
    invariant @cues.values() == before.cues.values() + cues[..done]
    invariant every _, kept in @cues {
      @picture.contains(kept.span) and @compositions.has(kept.composition_id)
    }

    @cues[@next_id] = cue
    @next_id += 1
  }
}

spec fn Episode.are_titles_free(self, added: [Composition]) -> Bool {
  every later in 0..added.size {
    @is_title_free(added[later].title, none) and every earlier in 0..later {
      title_key(added[earlier].title) != title_key(added[later].title)
    }
  }
}

// Calling `check_title` for each would work out every key again, which is slow for a long list.
fn Episode.check_titles(self, added: [Composition]) {
  claim succeeds == @are_titles_free(added)
  claim if succeeds { have_different_titles(@compositions.values() + added) }

  var keys = Set.of(@compositions.values().map(composition => title_key(composition.title)))
  for done, composition in added {
    invariant @are_titles_free(added[..done])
    invariant every it in added[..done] {
      unicode.name_key(it.title) returns _ and title_key(it.title) returns _
    }

    invariant every key: Text {
      keys.has(key)
        == (@compositions.values().any(it => title_key(it.title) == key)
          or added[..done].any(it => title_key(it.title) == key))
    }

    prove keys.has(title_key(composition.title))
      == not (@is_title_free(composition.title, none) and every earlier in 0..done {
        title_key(added[earlier].title) != title_key(composition.title)
      })

    if not keys.add(title_key(composition.title)) { fail Refusal.title_taken(composition.title) }
  }

  spec all = @compositions.values() + added
  prove every it in all { unicode.name_key(it.title) returns _ }
  prove every later in 0..all.size {
    every earlier in 0..later {
      unicode.name_key(all[earlier].title) != unicode.name_key(all[later].title)
    }
  }
}

fn Episode.check_recut(self, recut: Recut) {
  match recut.kind {
    :trim => {
      if not @picture.contains(recut.span) { fail Refusal.outside_picture }
      if recut.span == @picture { fail Refusal.no_picture_left }
    }
    :insert => {
      if not (@picture.start <= recut.span.start <= @picture.end) { fail Refusal.outside_picture }
      if @picture.end + recut.shift() >= @rate.frames_per_day() { fail Refusal.past_midnight }
    }
  }
}

pub fn Episode.record(edit self, recut: Recut) {
  spec picture = old @picture
  claim succeeds == match recut.kind {
    :trim => picture.contains(recut.span) and recut.span.length() < picture.length()
    :insert => picture.start <= recut.span.start <= picture.end
      and picture.end + recut.span.length() < @rate.frames_per_day()
  }

  claim if fails { identical(self, old self) }
  claim if succeeds {
    @picture.start == picture.start and @picture.end == picture.end + recut.shift()
  }

  claim if succeeds {
    every id, cue in old @cues { @cues.get(id) == cue.after(recut) }
  }

  // A recut never loses a cue, makes one up, or changes who is paid.
  claim @cues.size == old @cues.size and identical(@compositions, old @compositions)
  claim @details == old @details and @rate == old @rate
  claim if succeeds { @recuts == old @recuts + [recut] }

  @check_recut(recut)
  new_picture = Span { start: @picture.start, end: @picture.end + recut.shift() }

  // The picture's end moves as far as any cue does, so none is left outside it.
  for _, edit cue in @cues {
    invariant every id, moved in @cues {
      @compositions.has(moved.composition_id)
        and (_rest.has(id) or new_picture.contains(moved.span))
    }

    cue = cue.after(recut)
  }

  @picture = new_picture
  @recuts.push(recut)
}
