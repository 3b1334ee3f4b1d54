// The lines and totals of the cue sheet. The screen, the printout and the CSV all show these.
import fields
import ./composition { Credit }
import ./cue { Cue, Usage }
import ./episode { Episode }
import ./span { Span }
import ./timecode { Frames }

pub table Status      | label: Str         | is_queried: Bool | is_doubled: Bool {
  confirmed           | "Confirmed"        | false            | false
  doubled             | "Doubled"          | false            | true
  queried             | "Queried"          | true             | false
  queried_and_doubled | "Queried, doubled" | true             | true
}

table status_of(is_queried: Bool, is_doubled: Bool) -> Status {
  false | false => :confirmed
  false | true  => :doubled
  true  | false => :queried
  true  | true  => :queried_and_doubled
}

pub data CueLine {
  key id: Int,
  number: Int,
  composition_id: Int,
  title: Text,
  usage: Usage,
  span: Span,
  length: Frames,
  status: Status,
  writers: List<Credit>,
  publishers: List<Credit>,
}

pub CueLine is fields.Fields

// A total is queried, or doubled, if any cue in it is.
pub data Total {
  key composition_id: Int,
  title: Text,
  cue_count: Size,
  frames: Size,
  status: Status,
  writers: List<Credit>,
  publishers: List<Credit>,
}

pub Total is fields.Fields

// Numbers the cues in the order that they're heard.
pub fn cue_lines(episode: Episode) -> List<CueLine> {
  claim is_permutation(result.map(line => line.id), episode.cues.keys())
  claim every i in 1..result.size { result[i - 1].span.start <= result[i].span.start }
  claim every index, line in result { line.number == index + 1 }
  claim every line in result {
    episode.cues.get(line.id) is some(cue)
      and line.composition_id == cue.composition_id
      and line.usage == cue.usage
      and line.span == cue.span
      and line.length == cue.span.end - cue.span.start
      and line.status.is_queried == (cue.query is not none)
      and line.status.is_doubled == has_frame_heard_twice(episode, line.id, cue)
  }

  // A line pays the people of its own composition, and nobody else.
  claim every line in result {
    episode.compositions.get(line.composition_id) is some(composition)
      and line.title == composition.title
      and line.writers == composition.writers.credits
      and line.publishers == composition.publishers.credits
  }

  ids = episode.cues.keys().sorted_by(id => (episode.cues[id].span.start, id))
  List.filled_by(ids.size, index => line_for(episode, ids[index], index + 1))
}

fn line_for(episode: Episode, id: Int, number: Int) -> CueLine {
  cue = episode.cues[id]
  composition = episode.composition_of(cue)
  CueLine {
    id,
    number,
    composition_id: cue.composition_id,
    title: composition.title,
    usage: cue.usage,
    span: cue.span,
    length: cue.span.length(),
    status: status_of(cue.is_queried(), is_doubled(episode, id, cue)),
    writers: composition.writers.credits,
    publishers: composition.publishers.credits,
  }
}

// Cues that overlap each count in full, since each is owed its royalty.
pub fn music_frames(episode: Episode) -> Size {
  claim result == episode.cues.values().sum(cue => cue.span.end - cue.span.start)

  episode.cues.values().sum(cue => Int(cue.span.length()))
}

fn frames_by_composition(episode: Episode) -> Map<Int, Int> {
  claim every id: Int { (result.get(id) else 0) == frames_heard(episode, id) }

  // No frame of music goes unpaid, or is paid to two compositions.
  claim result.values().sum() == music_frames(episode)

  var frames = Map<Int, Int>()
  cues = episode.cues.values()
  for index, cue in cues {
    invariant frames.values().sum() == cues[..index].sum(done => Int(done.span.length()))

    frames.get_or_insert(cue.composition_id, 0) += cue.span.length()
  }

  frames
}

spec fn frames_heard(episode: Episode, composition_id: Int) -> Int {
  episode.cues.values().sum(cue => if cue.composition_id == composition_id {
    cue.span.end - cue.span.start
  } else {
    0
  })
}

// Has a total for every composition, including those that no cue uses.
pub fn totals(episode: Episode) -> List<Total> {
  claim result.map(total => total.composition_id) == episode.compositions.keys()
  claim every total in result { total.frames == frames_heard(episode, total.composition_id) }
  claim every total in result {
    episode.compositions.get(total.composition_id) is some(composition)
      and total.title == composition.title
      and total.writers == composition.writers.credits
      and total.publishers == composition.publishers.credits
  }

  // The printout leaves out a total that has no cues, and marks one that may still change.
  claim every total in result {
    total.cue_count == episode.cues.count((_, cue) => cue.composition_id == total.composition_id)
  }

  claim every total in result {
    total.status.is_queried == any _, cue in episode.cues {
      cue.composition_id == total.composition_id and cue.query is not none
    }
  }

  claim every total in result {
    total.status.is_doubled == any id, cue in episode.cues {
      cue.composition_id == total.composition_id and has_frame_heard_twice(episode, id, cue)
    }
  }

  frames = frames_by_composition(episode)
  episode.compositions.keys().map(id => total_for(episode, id, frames.get(id) else 0))
}

fn total_for(episode: Episode, id: Int, frames: Size) -> Total {
  composition = episode.compositions[id]
  Total {
    composition_id: id,
    title: composition.title,
    cue_count: episode.cues.count((_, cue) => cue.composition_id == id),
    frames,
    status: status_of(
      episode.cues.any((_, cue) => cue.composition_id == id and cue.is_queried()),
      episode.cues.any(
        (cue_id, cue) => cue.composition_id == id and is_doubled(episode, cue_id, cue)
      ),
    ),
    writers: composition.writers.credits,
    publishers: composition.publishers.credits,
  }
}

// This is worked out and never saved, so it can't be confirmed away or outlast its cause.
fn is_doubled(episode: Episode, id: Int, cue: Cue) -> Bool {
  claim result == has_frame_heard_twice(episode, id, cue)

  episode.cues.any((other_id, other) => {
    other_id != id and other.composition_id == cue.composition_id and cue.span.overlaps(other.span)
  })
}

spec fn has_frame_heard_twice(episode: Episode, id: Int, cue: Cue) -> Bool {
  any other_id, other in episode.cues {
    other_id != id
      and other.composition_id == cue.composition_id
      and any frame: Int { cue.span.has(frame) and other.span.has(frame) }
  }
}

// The cues that play during this frame are all of different compositions.
spec fn pays_once_for(episode: Episode, frame: Int) -> Bool {
  every id, cue in episode.cues {
    every other_id, other in episode.cues {
      if cue.span.start <= frame < cue.span.end and other.span.start <= frame < other.span.end {
        id == other_id or cue.composition_id != other.composition_id
      }
    }
  }
}

// A cue that's both queried and doubled is in both counts.
pub type Standing = no_cues | held_up(queried: Size, doubled: Size) | ready

pub fn standing(episode: Episode) -> Standing {
  claim (result == :ready)
    == (episode.cues.size > 0 and every id, cue in episode.cues {
      cue.query is none and not has_frame_heard_twice(episode, id, cue)
    })

  // A ready sheet never pays one composition twice for the same frame.
  claim if result == :ready {
    every frame: Int { pays_once_for(episode, frame) }
  }

  claim (result == :no_cues) == (episode.cues.size == 0)
  claim if result is :held_up(queried, doubled) {
    queried == episode.cues.count((_, cue) => cue.query is not none)
      and doubled == episode.cues.count((id, cue) => has_frame_heard_twice(episode, id, cue))
  }

  // A sheet is never delivered with a cue that has been cut out of the picture.
  claim if result == :ready {
    every _, cue in episode.cues { cue.span.start < cue.span.end }
  }

  if episode.cues.size == 0 { return :no_cues }
  queried = episode.cues.count((_, cue) => cue.is_queried())
  doubled = episode.cues.count((id, cue) => is_doubled(episode, id, cue))
  if queried > 0 or doubled > 0 { :held_up(queried, doubled) } else { :ready }
}

// Returns the numbers of the other cues that play during this one, whatever their compositions.
pub fn overlapping(line: CueLine, lines: [CueLine]) -> List<Int> {
  lines.filter_map(other => if other.id != line.id and other.span.overlaps(line.span) {
    other.number
  } else {
    none
  })
}

pub data Double { number: Int, shared_frames: Frames }

// Returns the other cues of this one's composition that play during it.
pub fn doubles_of(line: CueLine, lines: [CueLine]) -> List<Double> {
  lines.filter_map(other => {
    if other.id == line.id or other.composition_id != line.composition_id { return none }
    shared_frames = line.span.shared_frames(other.span)
    if shared_frames > 0 { Double { number: other.number, shared_frames } } else { none }
  })
}
