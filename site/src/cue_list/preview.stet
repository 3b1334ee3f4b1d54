// What importing a cue list would do, or all that stops it.
import fields
import ../entry { explain }
import ../rules/clips { Arrival, Clip, arrivals, cues_to_add, is_within_cut, merge }
import ../rules/composition { Composition, Credit, CreditSet, Side, Split }
import ../rules/cue { Cue, Usage }
import ../rules/episode { Episode }
import ../rules/names { title_key }
import ../rules/sheet { Standing, Status, cue_lines, standing }
import ../rules/span { Span }
import ./listing { Fault, ListedRow, Listing }
import ./pieces { ListedPiece, pieces_of }

pub data Choices {
  joins_clips: Bool = true,
  before_recut: Int? = none,  // The recut's number in the log, or none for the current cut.
  shared_credits: CreditSet? = none,
  own_credits: Map<Text, CreditSet> = Map(),  // These are by title key, to outlast a correction.
}

// A cue that will be skipped has no status.
pub data ListedCue { rows: List<Int>, title: Text, usage: Usage, span: Span, status: Status? }

pub ListedCue is fields.Fields

// Where a new composition's credits come from.
pub type Source = list | shared | own

pub data NewPiece { title: Text, source: Source, writers: List<Credit>, publishers: List<Credit> }

pub NewPiece is fields.Fields

pub data Additions { compositions: List<Composition>, cues: List<Cue> }

// While there are errors, this shows what it can of the sound rows, and has no additions. The
// standing is none if it may yet change with a row's error.
pub data PreviewedImport {
  errors: List<Text>,
  warnings: List<Text>,
  new_pieces: List<NewPiece>,
  cues: List<ListedCue>,
  standing: Standing?,
  additions: Additions?,
}

pub fn preview_of(listing: Listing, episode: Episode, choices: Choices) -> PreviewedImport {
  pieces = pieces_of(listing.rows, episode)
  new_pieces = pieces.filter(piece => not episode.compositions.has(piece.id))
  cut = choices.before_recut.map(number => number - 1) else episode.recuts.size
  clips = merge(sound_clips(pieces, episode, cut), choices.joins_clips)
  arrived = arrivals(episode, clips.sorted_by(clip => clip.rows.min() else 0), cut)
  cues = cues_to_add(arrived)
  trial = try_out(episode, new_pieces, cues)

  faults = listing.faults + outside_faults(listing.rows, episode, cut)
  var errors = faults.sorted_by(fault => fault.row).map(fault => "Row {fault.row}: {fault.reason}")
  errors.append(credit_errors(new_pieces, choices))
  if errors.is_empty() and pieces.is_empty() { errors.push("The list has no cues.") }
  PreviewedImport {
    errors,
    warnings: listing.warnings + pieces.filter_map(piece => credit_warning(piece, episode)),
    new_pieces: new_pieces.map(piece => show_piece(piece, choices)),
    cues: show_cues(arrived, trial, episode),
    standing: if faults.is_empty() and not pieces.is_empty() { standing(trial) } else { none },
    additions: if errors.is_empty() {
      Additions { compositions: new_pieces.map(piece => compose(piece, choices)), cues }
    } else {
      none
    },
  }
}

fn outside_faults(rows: [ListedRow], episode: Episode, cut: Size) -> List<Fault> {
  reason = if cut == episode.recuts.size {
    explain(:outside_picture, episode).message
  } else {
    "That's outside the picture as it was before recut {cut + 1}."
  }

  rows
    .filter(row => row.span is some(span) and not is_within_cut(span, episode, cut))
    .map(row => Fault { row: row.number, reason })
}

fn sound_clips(pieces: [ListedPiece], episode: Episode, cut: Size) -> List<Clip> {
  pieces.flat_map(piece => piece.rows.filter_map(row => {
    span = try row.span
    if not is_within_cut(span, episode, cut) { return none }
    Clip { rows: [row.number], composition_id: piece.id, usage: try row.usage, span }
  }))
}

// Makes the import on a copy, to see what the sheet would say of it. That doesn't depend on the
// credits, which may not have been given yet, so the copy has stand-ins and is never saved.
fn try_out(episode: Episode, new_pieces: [ListedPiece], cues: [Cue]) -> Episode {
  var trial = copy episode
  {
    stand_ins =
      new_pieces.map(piece => Composition(piece.title, nobody(:writers), nobody(:publishers)))
    trial.add_all(stand_ins, cues)
  } catch _ {
    panic("the titles and times have been checked")
  }

  trial
}

fn nobody(side: Side) -> Split {
  Split([Credit { name: "Nobody", role: side.usual_role, society: "", share: 100 }])
}

fn show_cues(arrived: [Arrival], trial: Episode, before: Episode) -> List<ListedCue> {
  statuses = Map.of(cue_lines(trial), line => (line.id, line.status))
  var added_ids = trial.cues.keys().filter(id => not before.cues.has(id)).reversed()
  var cues = List<ListedCue>()
  for arrival in arrived {
    id = if arrival.is_skipped { none } else { added_ids.pop() }
    cues.push(ListedCue {
      rows: arrival.rows.sorted(),
      title: trial.composition_of(arrival.cue).title,
      usage: arrival.cue.usage,
      span: arrival.cue.span,
      status: id.map(it => statuses[it]),
    })
  }

  cues
}

fn source_of(piece: ListedPiece, choices: Choices) -> Source {
  if piece.has_credits() { return :list }
  if choices.own_credits.has(title_key(piece.title)) { :own } else { :shared }
}

fn credits_for(piece: ListedPiece, choices: Choices) -> CreditSet? {
  match source_of(piece, choices) {
    :list => piece.credit_set()
    :own => choices.own_credits.get(title_key(piece.title))
    :shared => choices.shared_credits
  }
}

fn compose(piece: ListedPiece, choices: Choices) -> Composition {
  credits = credits_for(piece, choices) else panic("missing credits are an error")
  Composition(piece.title, credits.writers, credits.publishers) catch _ {
    panic("the title and the names have been checked")
  }
}

// Credits from the list are shown even if they don't add up.
fn show_piece(piece: ListedPiece, choices: Choices) -> NewPiece {
  credits = credits_for(piece, choices)
  NewPiece {
    title: piece.title,
    source: source_of(piece, choices),
    writers: credits?.writers.credits else piece.credits(:writers),
    publishers: credits?.publishers.credits else piece.credits(:publishers),
  }
}

fn credit_errors(new_pieces: [ListedPiece], choices: Choices) -> List<Text> {
  var errors = List<Text>(), uncredited = List<Text>()
  for piece in new_pieces {
    if piece.has_credits() {
      errors.append(piece.wrong_totals().map(reason => "“{piece.title}”: {reason}"))
    } else if credits_for(piece, choices) is none {
      uncredited.push("“{piece.title}”")
    }
  }

  if not uncredited.is_empty() { errors.push("No credits yet for {uncredited.join(", ")}.") }
  errors
}

fn credit_warning(piece: ListedPiece, episode: Episode) -> Text? {
  if not piece.contradicts(try episode.compositions.get(piece.id)) { return none }
  "The list gives “{piece.title}” other credits. It will keep those that it has."
}
