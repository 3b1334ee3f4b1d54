// Short ways for the rules' tests to write their values.
import ./composition { Composition, Credit, Role, Share, Split }
import ./cue { Cue }
import ./episode { Details, Episode }
import ./recut { Recut }
import ./span { Span }

pub fn frames(start: Int, end: Int) -> Span { Span { start, end } }

pub fn trim(start: Int, end: Int) -> Recut { Recut { kind: :trim, span: frames(start, end) } }

pub fn insert(start: Int, end: Int) -> Recut { Recut { kind: :insert, span: frames(start, end) } }

pub fn cue_at(start: Int, end: Int, composition_id: Int = 1) -> Cue {
  Cue { composition_id, usage: :background_instrumental, span: frames(start, end) }
}

pub fn all_to(name: Str, role: Role) -> Split {
  Split([Credit { name, role, society: "", share: 100 }])
}

pub fn split_of(shares: [Share]) -> Split {
  Split(shares.map(share => Credit { name: "Ada", role: :composer, society: "", share }))
}

pub fn tune(title: Str) -> Composition {
  Composition(title, all_to("Ada", :composer), all_to("Acme", :publisher))
}

// The picture is frames 1,000 to 2,000, and compositions 1 and 2 are "Waltz" and "Galop". The cues
// get ids from 3 on.
pub fn episode_with(cues: [Cue]) -> Episode {
  var episode = Episode(Details {}, :fps_24, frames(1000, 2000))
  episode.add_composition(tune("Waltz"))
  episode.add_composition(tune("Galop"))
  for cue in cues { episode.add_cue(cue) }
  episode
}
