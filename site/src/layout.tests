import ./rules/examples { frames, insert, trim }

expect lanes([frames(0, 50), frames(10, 20), frames(15, 30), frames(20, 60), frames(50, 70)])
  == [0, 1, 2, 1, 0]

test "spans that overlap never share a lane" (pairs: List<(u8, u8)>) {
  spans = pairs.sorted().map(((start, length)) => frames(start, Int(start) + length))
  chosen = lanes(spans)
  for later in 0..spans.size {
    for earlier in 0..later {
      expect chosen[earlier] != chosen[later] or not spans[earlier].overlaps(spans[later])
    }
  }
}

test "a splice moves with the recuts that come after it" {
  expect splices([trim(500, 600), insert(100, 130), trim(700, 800)]) == [530, 100, 700]
  expect splices([insert(500, 510), trim(450, 550)]) == [450, 450]
}

test "a drop-frame ruler is marked at the first frame of each minute" {
  marks = ticks(:fps_29_97_df, frames(100, 5400), 3)
  expect marks == [
    Tick { frame: 1800, label: "00:01:00" },
    Tick { frame: 3598, label: "00:02:00" },
    Tick { frame: 5396, label: "00:03:00" },
  ]
}
