import ./examples { all_to, split_of }

test "shares have to total exactly 100%" {
  expect split_of([33.34, 33.33, 33.33]).credits.size == 3
  expect split_of([33.33, 33.33, 33.33]) fails WrongTotal { .. }
  expect split_of([50, 50.01]) fails WrongTotal { .. }
  expect split_of([]) fails WrongTotal { .. }
}

test "a role only goes on its own side" {
  writers = all_to("Ada", each(Role.composer, Role.lyricist, Role.arranger))
  publishers = all_to("Acme", each(Role.publisher, Role.sub_publisher))
  expect Composition("Waltz", writers, publishers) succeeds
  expect Composition("Waltz", publishers, publishers) fails :wrong_role(:writers)
  expect Composition("Waltz", writers, writers) fails :wrong_role(:publishers)
}

test "a title or a name is more than spaces" {
  blank = each("", " \t", "\u{a0}", "\u{3000}\u{feff}")
  (writers, publishers) = (all_to("Ada", :composer), all_to("Acme", :publisher))
  expect Composition(blank, writers, publishers) fails :untitled
  expect Composition("Waltz", all_to(blank, :composer), publishers) fails :unnamed(:writers)
  expect Composition("Waltz", writers, all_to(blank, :publisher)) fails :unnamed(:publishers)
}

expect even_shares(1) == [100]
expect even_shares(3) == [33.34, 33.33, 33.33]
expect even_shares(6) == [16.67, 16.67, 16.67, 16.67, 16.66, 16.66]

test "a share is read as people write it" {
  expect read_share(each("12.5", "12,5", "12.50%", " 12.5 % ")) == 12.5
}

test "a share is more than nothing, at most everything, and never rounded" {
  expect read_share(each("", "0", "-5", "100.01", "33.333", "half")) is none
}

expect write_percent(50) == "50"
expect write_percent(12.5) == "12.50"
expect write_percent(0.01) == "0.01"
