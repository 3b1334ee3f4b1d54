import ./composition { Share }
import ./examples { cue_at, episode_with, frames, insert, trim, tune }

test "a recut leaves earlier cues, queries those that it crosses and moves the rest" {
  var episode = episode_with([cue_at(1800, 2000), cue_at(1000, 1100), cue_at(1400, 1600)])
  episode.record(trim(1500, 1700))
  cues = episode.cues.values()
  expect cues.map(cue => cue.span) == [frames(1600, 1800), frames(1000, 1100), frames(1400, 1500)]
  expect cues.map(cue => cue.is_queried()) == [false, false, true]
  expect episode.picture == frames(1000, 1800)
}

test "a scene can go in at either end of the picture, and no further out" {
  var episode = episode_with([cue_at(1000, 2000)])
  expect episode.record(insert(999, 1009)) fails :outside_picture
  expect episode.record(insert(2001, 2011)) fails :outside_picture
  episode.record(insert(2000, 2010))
  episode.record(insert(1000, 1005))
  expect episode.picture == frames(1000, 2015)
  expect episode.cues.values() == [cue_at(1005, 2005)]
}

test "a recut has to leave a picture that timecode can name" {
  var episode = episode_with([])
  expect episode.record(trim(1990, 2001)) fails :outside_picture
  expect episode.record(trim(1000, 2000)) fails :no_picture_left
  expect episode.record(insert(2000, 2_073_600)) fails :past_midnight
}

test "a cue keeps its composition and its picture" {
  var episode = episode_with([cue_at(1100, 1900)])
  expect episode.add_cue(cue_at(1900, 2001)) fails :outside_picture
  expect episode.remove_composition(1) fails :composition_in_use
  expect episode.set_picture(:fps_24, frames(1000, 1899)) fails :cue_left_outside
  expect episode.set_picture(:fps_25, frames(1000, 2000)) fails :rate_is_fixed
  episode.remove_composition(2)
  expect episode.replace_cue(3, cue_at(1100, 1900, composition_id: 2)) fails :no_such_composition
}

test "compositions and cues are added all together, or not at all" {
  before = episode_with([cue_at(1100, 1900)])
  var episode = copy before
  added = [tune("Polka"), tune("Reel")]
  reel = cue_at(1000, 1010, composition_id: episode.id_of_new(1))
  expect episode.add_all(added, [reel, cue_at(1900, 2001)]) fails :outside_picture
  expect episode.add_all(added[..1], [reel]) fails :no_such_composition
  expect episode.add_all([tune("Polka"), tune("WALTZ")], []) fails :title_taken(_)
  expect episode.add_all([tune("A Reel"), tune("a  reel")], []) fails :title_taken(_)
  expect episode == before

  episode.add_all(added, [reel, cue_at(1900, 2000)])
  expect episode.cues.values() == [cue_at(1100, 1900), reel, cue_at(1900, 2000)]
  expect episode.composition_of(reel).title == "Reel" and episode.compositions.size == 4
}

fn arranger(name: Str, share: Share) -> Credit {
  Credit { name, role: :arranger, society: "", share }
}

test "a late credit goes once to each chosen composition, and changes nothing else" {
  var before = episode_with([cue_at(1100, 1900)])
  before.record(trim(1500, 1600))
  var episode = copy before
  episode.add_credit([2, 2], arranger("Bo", 10))
  expect episode.compositions[2].writers.credits.map(credit => credit.share) == [90, 10]
  episode.replace_composition(2, tune("Galop"))
  expect episode == before
}

test "a late credit goes to all of the compositions or none, and each one in the way is named" {
  var episode = episode_with([])
  (polka, reel) = (episode.add_composition(tune("Polka")), episode.add_composition(tune("Reel")))
  episode.add_credit([2, reel], arranger("Bo", 10))
  episode.add_credit([polka], arranger("Cy", 10))
  before = copy episode
  named: List<(Text, Obstacle)> = [
    ("Galop", :already_credited), ("Polka", :no_room), ("Reel", :already_credited),
  ]
  expect episode.add_credit([1, 2, polka, reel], arranger("BO", 99.99)) fails :credit_blocked(named)
  expect episode.add_credit([1, 99], arranger("Di", 10)) fails :no_such_composition
  expect episode == before
}

test "the rate can change until there's a cue or a recut" {
  var episode = episode_with([])
  episode.set_picture(:fps_25, frames(1000, 2000))
  expect episode.rate == :fps_25
  episode.record(trim(1000, 1001))
  expect episode.set_picture(:fps_24, frames(1000, 2000)) fails :rate_is_fixed
}

test "a title is taken whatever its capitals, and however its accents were typed" {
  var episode = episode_with([])
  id = episode.add_composition(tune("Étude"))
  alike = tune(each("Étude", "éTUDE", " Étude ", "E\u{301}tude"))
  expect episode.add_composition(alike) fails :title_taken("Étude")
  expect episode.replace_composition(1, alike) fails :title_taken("Étude")
  expect episode.replace_composition(id, alike) succeeds
  expect episode.add_composition(tune("Etude")) succeeds
  episode.remove_composition(id)
  expect episode.add_composition(alike) succeeds
}

// What a keyboard, or a paste from an email, may put where a reader sees one space.
table Gap      | typed: Str {
  space        | " "
  two_spaces   | "  "
  tab          | "\t"
  no_break     | "\u{a0}"
  thin         | "\u{2009}"
  zero_width   | " \u{200b} "
  soft_hyphen  | "\u{ad} "
  turn_of_text | " \u{200e}"
}

test "a title is taken exactly if it reads the same" (gaps: [Gap; 4], is_curly: Bool) {
  var episode = episode_with([])
  id = episode.add_composition(tune(`Otter's "Big" Day`))
  (first, second) = if is_curly { ("Otter’s", "“Big”") } else { ("Otter's", `"Big"`) }
  start = "{gaps[0].typed}{first}{gaps[1].typed}{second}{gaps[2].typed}"

  alike = tune("{start}Day{gaps[3].typed}")
  expect episode.add_composition(alike) fails :title_taken(_)
  expect episode.replace_composition(1, alike) fails :title_taken(_)
  expect episode.replace_composition(id, alike) succeeds
  expect episode.add_composition(tune("{start}D{gaps[3].typed}ay")) succeeds
}

test "a saved episode that already has two titles that read the same isn't lost" {
  saved = json.encode(episode_with([])).replace("Waltz", "A Waltz").replace("Galop", "A  Waltz")
  expect json.decode<Episode>(saved).compositions.size == 2
}

test "a saved episode that breaks a rule isn't read" {
  episode = episode_with([cue_at(1100, 1900)])
  saved = json.encode(episode)
  expect json.try_decode<Episode>(saved) == episode

  (sound, broken) = each(
    (`"share":100.00`, `"share":99.99`),
    (`"end":1900`, `"end":2001`),
    (`"end":1900`, `"end":1100`),
    (`"end":1900`, `"end":1899.5`),
    (`"composition_id":1`, `"composition_id":9`),
    (`"next_id":4`, `"next_id":3`),
    (`"name":"Ada"`, `"name":""`),
    (`"name":"Acme"`, `"name":" \u00a0"`),
    (`"title":"Waltz"`, `"title":" "`),
    (`"title":"Galop"`, `"title":"Waltz"`),
    (`"title":"Galop"`, `"title":" WALTZ"`),
    (`"role":"composer"`, `"role":"publisher"`),
    (`"role":"publisher"`, `"role":"lyricist"`),
  )
  expect saved.contains(sound)
  expect json.try_decode<Episode>(saved.replace(sound, broken)) is none
}

// The first version of the page wrote this, so a rule that's added later mustn't refuse it.
const first_layout: [u8] = embed "golden/first_layout.json"

test "an episode that an earlier version saved is still read" {
  var episode = episode_with([cue_at(1400, 1600), cue_at(1700, 1800, composition_id: 2)])
  episode.replace_composition(2, tune("Étude"))
  episode.record(insert(1450, 1480))
  episode.record(trim(1720, 1840))
  expect json.decode<Episode>(first_layout) == episode
}
