// The terms that reversal's claims use. They share no code with it, so that one slip can't change
// both.
part of reversal

spec fn can_bear(earner: Earner) -> Int { earner.earned.units - earner.share.units }

spec fn is_rise_for(other: Earner, change: Change) -> Bool {
  change.provider_id == other.provider_id
    and change.gross == 0
    and 0 < change.contribution.units <= can_bear(other)
}

// `a` can bear more, or as much and has the older account.
spec fn outranks(a: Earner, b: Earner) -> Bool {
  can_bear(a) > can_bear(b) or (can_bear(a) == can_bear(b) and a.provider_id < b.provider_id)
}

spec fn is_ranked(earners: [Earner]) -> Bool {
  every i in 0..earners.size {
    every j in 0..i { not outranks(earners[i], earners[j]) }
  }
}

// `rises` has one for each of `earners`, and what moves is divided as the office chose.
spec fn is_divided(rises: [Change], earners: [Earner], division: Division) -> Bool {
  moved = rises.sum(rise => rise.contribution.units)
  room = earners.sum(earner => can_bear(earner))
  rises.size == earners.size and every i, earner in earners {
    match division {
      :proportional =>
        contribution.is_in_proportion(rises[i].contribution.units, moved, can_bear(earner), room)
      :largest_first => rises[i].contribution == 0 or every j, other in earners {
        if outranks(other, earner) { rises[j].contribution.units == can_bear(other) }
      }
    }
  }
}
