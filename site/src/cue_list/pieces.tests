import json
import ../rules/examples { episode_with }
import ../sample { sample_episode }
import ./lists { pieces_in }

fn only_piece(rows: [Text]) -> ListedPiece {
  [piece] = pieces_in(sample_episode(), rows) else panic("the rows have several titles")
  piece
}

test "titles match as in the forms, and a new one is spelled as in its first row" {
  pieces =
    pieces_in(episode_with([]), ["Bo’s  Reel", "GALOP\u{200b}", "Polka", "bo's reel", ",Composer"])
  expect pieces.map(piece => (piece.id, piece.title, piece.rows.map(row => row.number)))
    == [(3, "Bo’s  Reel", [2, 5]), (2, "Galop", [3]), (4, "Polka", [4])]
}

test "of two saved titles that only look alike, a row gets the one that it spells" {
  saved = json.encode(episode_with([])).replace("Waltz", "A Waltz").replace("Galop", "A  Waltz")
  expect pieces_in(json.decode<Episode>(saved), ["a  waltz", "a waltz"]).map(it => it.id) == [2, 1]
}

test "identical credits count once, and those that differ in any part count apart" {
  ada = "A,Composer,Ada,BMI,50"
  expect only_piece([ada, "a,composer, Ada ,BMI,50.00%", "A"]).credits(:writers).size == 1
  other = each("A,Lyricist,Ada,BMI,50", "A,Composer,Bo,BMI,50", "A,Composer,Ada,,50")
  piece = only_piece([ada, other, "A,Publisher,Acme,,100"])
  expect piece.wrong_totals() == [] and piece.credit_set()?.writers.credits.size == 2
}

test "each side's total is judged, unless one of its credits is unreadable" {
  writers = "Writers' shares total 50%, which is 50% short."
  publishers = "Publishers' shares total 0%, which is 100% short."
  ada = "A,Composer,Ada,,50"
  expect only_piece([ada]).wrong_totals() == [writers, publishers]
  expect only_piece([ada]).credit_set() is none
  expect only_piece([ada, "A,Composer,Bo,,half"]).wrong_totals() == [publishers]
  expect only_piece([ada, "A,Singer,Bo,,50"]).wrong_totals() == []
}

test "a list contradicts a composition if it has other credits, in whatever order" {
  teacart = sample_episode().compositions[4]
  vega = "Runaway Teacart,Composer,Marisol Vega,ASCAP,75"
  sato = "Runaway Teacart,Composer,Kenji Sato,ASCAP,25"
  riverbank = "Runaway Teacart,Publisher,Riverbank Tunes,ASCAP,100"
  expect not only_piece(["Runaway Teacart"]).contradicts(teacart)
  expect not only_piece([riverbank, sato, vega, sato]).contradicts(teacart)
  expect only_piece([vega, sato]).contradicts(teacart)
  expect only_piece([vega, sato, riverbank, sato.replace("25", "5")]).contradicts(teacart)
}
