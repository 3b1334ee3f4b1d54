// The made-up episode that a first visit opens with. It has just been recut, so that the first
// screen shows what the page is for.
import ./rules/composition { Composition, Credit, Role, Share, Split }
import ./rules/cue { Cue, Usage }
import ./rules/episode { Details, Episode }
import ./rules/recut { Recut }
import ./rules/span { Span }
import ./rules/timecode { Rate }

const rate = Rate.fps_24

pub const sample_details = Details {
  series: "Otter & Pickle",
  title: "The Great Jam Robbery",
  number: "107",
  company: "Riverbank Animation",
  prepared_by: "Nora Quill",
}

pub fn sample_episode() -> Episode {
  build() catch _ { panic("the sample breaks a rule") }
}

// Any other episode has somebody's work in it, even if it still has the sample's name.
pub fn is_untouched_sample(episode: Episode) -> Bool { episode == sample_episode() }

fn build() -> Episode {
  var episode = Episode(sample_details, rate, between("01:00:00:00", "01:07:00:00"))
  ids = compositions().map(it => episode.add_composition(it))
  [theme, tiptoe, song, chase, tuba] = ids else panic("there are five compositions")
  episode.add_cue(heard(theme, :main_title, "01:00:00:00", "01:00:30:00"))
  episode.add_cue(heard(tiptoe, :background_instrumental, "01:00:42:12", "01:01:38:00"))
  episode.add_cue(heard(song, :visual_vocal, "01:01:55:00", "01:03:05:06"))
  episode.add_cue(heard(chase, :background_instrumental, "01:03:20:00", "01:04:32:00"))
  episode.add_cue(heard(tuba, :visual_instrumental, "01:04:30:00", "01:04:48:12"))
  episode.add_cue(heard(tiptoe, :background_instrumental, "01:05:05:00", "01:05:41:18"))
  episode.add_cue(heard(chase, :background_instrumental, "01:05:38:00", "01:06:24:00"))
  episode.add_cue(heard(theme, :end_title, "01:06:30:00", "01:07:00:00"))

  crash = between("01:04:24:00", "01:04:36:00")
  episode.record(Recut { kind: :trim, span: crash, note: "Network note: lose the teacart crash" })
  episode
}

fn compositions() -> List<Composition> {
  [
    composed("Otter & Pickle Theme", [vega(50), okafor(50)], [riverbank(50), brine(50)]),
    composed("Tiptoe to the Pantry", [vega(100)], [riverbank(100)]),
    composed(
      "Jam Today!",
      [vega(33.34), sato(33.33), okafor(33.33)],
      [riverbank(66.67), brine(33.33)],
    ),
    composed("Runaway Teacart", [vega(75), sato(25)], [riverbank(100)]),
    composed("Lament for Tuba", [sato(100)], [riverbank(100)]),
  ]
}

fn composed(title: Str, writers: [Credit], publishers: [Credit]) -> Composition {
  Composition(title, Split(writers), Split(publishers))
}

fn vega(share: Share) -> Credit { credit("Marisol Vega", :composer, "ASCAP", share) }
fn sato(share: Share) -> Credit { credit("Kenji Sato", :composer, "ASCAP", share) }
fn okafor(share: Share) -> Credit { credit("Theo Okafor", :lyricist, "BMI", share) }
fn riverbank(share: Share) -> Credit { credit("Riverbank Tunes", :publisher, "ASCAP", share) }
fn brine(share: Share) -> Credit { credit("Brine Songs", :publisher, "BMI", share) }

fn credit(name: Str, role: Role, society: Str, share: Share) -> Credit {
  Credit { name, role, society, share }
}

fn heard(composition_id: Int, usage: Usage, start: Str, end: Str) -> Cue {
  Cue { composition_id, usage, span: between(start, end) }
}

fn between(start: Str, end: Str) -> Span { Span { start: rate.read(start), end: rate.read(end) } }
