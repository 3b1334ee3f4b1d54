import ./composition { Role }
import ./examples { all_to, split_of, tune }

fn shrunk(shares: [Share], taken: Share) -> List<Share>? { shrink(split_of(shares), taken) }

test "shares that can shrink exactly do" {
  expect shrunk([75, 25], 10) == [67.5, 22.5]
  expect shrunk([67.5, 22.5, 10], 20) == [54, 18, 8]
  expect shrunk([100], 99.99) == [0.01]
}

test "an odd hundredth goes to the share that's nearest to it, or else to the first" {
  expect shrunk([33.34, 33.33, 33.33], 10) == [30, 30, 30]
  expect shrunk([33.33, 66.67], 25) == [25, 50]
  expect shrunk([50, 50], 33.33) == [33.34, 33.33]
  expect shrunk([25, 50, 25], 0.02) == [25, 49.99, 24.99]
}

test "a tiny share is kept, at the cost of a hundredth to another" {
  expect shrunk([99.99, 0.01], 90) == [9.99, 0.01]
  expect shrunk([99.98, 0.01, 0.01], 50) == [49.98, 0.01, 0.01]
}

test "there's no room if a share would vanish, or another fall out of proportion" {
  expect shrunk([100], 100) is none
  expect shrunk([75, 25], 99.99) is none
  expect shrunk([99.97, 0.01, 0.01, 0.01], 90) is none
}

test "a credit comes last on its own side, and leaves the other alone" {
  before = tune("Waltz")
  (ada, acme) = (before.writers.credits[0], before.publishers.credits[0])
  writer = Credit { name: "Bo", role: each(Role.composer, :arranger), society: "PRS", share: 10 }
  expect with_credit(before, writer)
    == Composition("Waltz", Split([Credit { ..ada, share: 90 }, writer]), before.publishers)
  publisher = Credit { name: "Dig", role: :sub_publisher, society: "", share: 25 }
  expect with_credit(before, publisher)
    == Composition("Waltz", before.writers, Split([Credit { ..acme, share: 75 }, publisher]))
}

test "a name that reads the same can't have the same role again, whatever its society" {
  before = Composition("Waltz", all_to("Zoë O'Day", :composer), all_to("Acme", :publisher))
  name = each("ZOË O'DAY", "Zoe\u{308}  O’Day", "Zoë O'\u{200b}Day")
  again = Credit { name, role: :composer, society: "PRS", share: 10 }
  expect with_credit(before, again) fails :already_credited
  expect with_credit(before, Credit { ..again, role: :arranger }) succeeds
  expect with_credit(before, Credit { ..again, name: "Zoe O'Day" }) succeeds
}

type Weight = Int where 0 <= it <= 3000

// The claims only cover calls that return, so this looks for a panic too.
test "unless a share gets tiny, those nearest to the next hundredth are rounded up" (
  weights: [Weight; 6],
  taken: Share,
) {
  parts = Percent(99.94).split_by_weights(weights.map(weight => Int(weight))) else return
  writers = split_of(parts.map(part => Share(part + 0.01)))
  exact = writers.credits.map(credit => credit.share.units * (100_00 - taken.units))
  before = Composition("Waltz", writers, all_to("Acme", :publisher))
  added = Credit { name: "Bo", role: :arranger, society: "", share: taken }
  after = with_credit(before, added) catch :no_room {
    expect exact.any(share => share < 100_00)
    return
  }

  if exact.any(share => share < 100_00) { return }
  var expected = exact.map(share => share / 100_00)
  nearest = [0, 1, 2, 3, 4, 5].sorted_by(at => -(exact[at] % 100_00))
  for at in nearest[..100_00 - taken.units - expected.sum()] { expected[at] += 1 }
  expect after.writers.credits.map(credit => credit.share.units) == expected + [taken.units]
}
