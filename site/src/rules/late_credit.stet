// Makes room in a composition for a credit that's agreed after the others.
import unicode
import ./composition { Composition, Credit, Percent, Share, Split }
import ./names { person_key }

pub type Obstacle = already_credited | no_room

pub fn with_credit(before: Composition, added: Credit) -> Composition {
  require not unicode.trim(added.name).is_empty()
  spec is_credited = any other in before.credits(added.role.side) {
    other.role == added.role and person_key(other.name) == person_key(added.name)
  }

  spec split = if added.role.side == :writers { before.writers } else { before.publishers }
  claim if succeeds { gains(before, added, result) }
  claim if is_credited or added.share == 100 { fails }

  // Nothing else is refused, unless no shares at all would do.
  claim if fails and not is_credited {
    every shares: List<Share> { not makes_room(split, added.share, shares) }
  }

  side = added.role.side
  (others, key) = (before.credits(side), person_key(added.name))
  if others.any(other => other.role == added.role and person_key(other.name) == key) {
    fail Obstacle.already_credited
  }

  shares = shrink(before.split_for(side), added.share) else fail Obstacle.no_room
  var credits = List.filled_by(others.size, at => Credit { ..others[at], share: shares[at] })
  credits.push(added)
  before.with_split(side, Split(credits)) catch _ {
    panic("the shares total 100%, and the names and roles have been checked")
  }
}

// Whether `after` is `before` with that credit last on its side, and the others there in
// proportion.
pub spec fn gains(before: Composition, added: Credit, after: Composition) -> Bool {
  (was, now) = (before.credits(added.role.side), after.credits(added.role.side))
  keeps_other_side = match added.role {
    :composer | :lyricist | :arranger => after.publishers == before.publishers
    :publisher | :sub_publisher => after.writers == before.writers
  }

  after.title == before.title
    and keeps_other_side
    and now.size == was.size + 1
    and now[was.size] == added
    and every at, credit in was {
      now[at] == Credit { ..credit, share: now[at].share }
        and is_in_proportion(credit.share, now[at].share, added.share)
        and now[at].share <= credit.share
    }
}

// Whether `now` is within a hundredth of a percent of what `was` comes to once `taken` is gone.
spec fn is_in_proportion(was: Share, now: Share, taken: Share) -> Bool {
  -100_00 <= now.units * 100_00 - was.units * (100_00 - taken.units) <= 100_00
}

spec fn makes_room(split: Split, taken: Share, shares: [Share]) -> Bool {
  shares.size == split.credits.size
    and shares.sum(share => share.units) + taken.units == 100_00
    and every at, credit in split.credits { is_in_proportion(credit.share, shares[at], taken) }
}

// Returns the shares that are left when `taken` goes to someone else. It's none if there's too
// little to give each at least 0.01 and keep them in proportion.
fn shrink(split: Split, taken: Share) -> List<Share>? {
  claim if result is some(shares) { makes_room(split, taken, shares) }
  claim if result is some(shares) {
    every at, credit in split.credits { shares[at] <= credit.share }
  }

  claim if result is none {
    every shares: List<Share> { not makes_room(split, taken, shares) }
  }

  // The exact shares are in millionths of a percent, and the rounded ones in hundredths.
  left = 100_00 - taken.units
  if left == 0 { return none }
  exact = split.credits.map(credit => credit.share.units * left)
  var rounded = List<Int>()
  for at, share in exact {
    invariant rounded.sum() * 100_00 >= split.credits[..at].sum(credit => credit.share.units) * left

    rounded.push(share.ceil_div(100_00))
  }

  // Those that gained most by rounding up give a hundredth back, and in a tie the last listed does.
  while rounded.sum() > left {
    invariant rounded.size == exact.size and rounded.sum() >= left
    invariant every at, units in rounded {
      units >= 1 and -100_00 <= units * 100_00 - exact[at] < 100_00
    }

    giver = try List
      .filled_by(exact.size, at => Int(at))
      .filter(at => rounded[at] > 1 and rounded[at] * 100_00 >= exact[at])
      .min_by(at => (exact[at] - rounded[at] * 100_00, -at))
    rounded[giver] -= 1
  }

  rounded.map(units => Share(Percent.units(units)))
}
