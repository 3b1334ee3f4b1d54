fn split_of(shares: [Share]) -> Split {
  Split(shares.map(share => Credit { name: "Ada", role: :composer, society: "", share }))
}

test "shares have to total exactly 100%" {
  expect split_of([33.34, 33.33, 33.33]).credits.size == 3
  expect split_of([33.33, 33.33, 33.33]) fails WrongTotal { .. }
  expect split_of([50, 50.01]) fails WrongTotal { .. }
  expect split_of([]) fails WrongTotal { .. }
}

expect even_shares(1) == [100]
expect even_shares(3) == [33.34, 33.33, 33.33]
expect even_shares(6) == [16.67, 16.67, 16.67, 16.67, 16.66, 16.66]

test "a share is read as people write it" {
  expect read_share(each("12.5", "12,5", "12.50%", " 12.5 % ")) == 12.5
}

test "a share is more than nothing, at most everything, and never rounded" {
  expect read_share(each("", "0", "-5", "100.01", "33.333", "half")) is none
}

expect write_percent(50) == "50"
expect write_percent(12.5) == "12.50"
expect write_percent(0.01) == "0.01"
