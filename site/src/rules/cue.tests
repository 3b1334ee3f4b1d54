import ./examples { cue_at, frames, insert, trim }

// Returns where the cue at frames 100 to 200 ends up, and whether it's queried.
fn outcome(recut: Recut) -> (Int, Int, Bool) {
  cue = cue_at(100, 200).after(recut)
  (cue.span.start, cue.span.end, cue.is_queried())
}

test "a cue that only meets a recut isn't queried" {
  expect outcome(trim(200, 230)) == (100, 200, false)
  expect outcome(trim(70, 100)) == (70, 170, false)
  expect outcome(insert(200, 230)) == (100, 200, false)
  expect outcome(insert(100, 130)) == (130, 230, false)
}

test "a single frame is enough for a query" {
  expect outcome(trim(199, 230)) == (100, 199, true)
  expect outcome(trim(70, 101)) == (70, 169, true)
  expect outcome(insert(199, 229)) == (100, 230, true)
  expect outcome(insert(101, 131)) == (100, 230, true)
}

test "a long scene that goes in just before a cue only moves it" {
  expect outcome(insert(99, 599)) == (600, 700, false)
}

test "a trim can take the middle of a cue, or all of it" {
  expect outcome(trim(120, 150)) == (100, 170, true)
  expect outcome(trim(100, 200)) == (100, 100, true)
  expect outcome(trim(50, 250)) == (50, 50, true)
}

test "a query remembers the confirmed times, and only the recuts that crossed the cue" {
  cue = cue_at(100, 200).after(insert(150, 160)).after(trim(0, 20)).after(trim(130, 140))
  expect cue.span == frames(80, 180)
  expect cue.query
    == Query { confirmed: frames(100, 200), recuts: [insert(150, 160), trim(130, 140)] }
}

test "each use has its own code, which is all that the CSV says of it" {
  expect Usage.all.map(usage => "{usage.code} {usage.label}") == [
    "BI Background instrumental",
    "BV Background vocal",
    "VI Visual instrumental",
    "VV Visual vocal",
    "MT Main title theme",
    "ET End title theme",
    "LG Logo",
  ]
}
