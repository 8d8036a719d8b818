import ./rules { Rates }

fn earner(provider_id: Int, earned: Usd, share: Usd) -> Earner {
  Earner { provider_id, earned, share }
}

fn summary(changes: [Change]) -> List<Text> {
  changes.map(change => "{change.provider_id}: {change.gross} {change.contribution}")
}

test "each date is priced by the minutes that it keeps" {
  rules = Rules {
    full_day_minutes: 300,
    center: Rates { part_day: 30, full_day: 50 },
    home: Rates { part_day: 20, full_day: 35 },
    division: :proportional,
  }

  expect price_dates([300, 299, 1], :center, rules) == 110
  expect price_dates([300, 299], :home, rules) == 55
  expect price_dates([], :home, rules) == 0
}

test "a provider keeps their share, as far as they still earn" {
  (own, others) = (earner(1, 50, 13), [earner(2, 20, 0)])
  expect summary(adjust(own, 50, others, :proportional)) == ["1: 0.00 0.00"]
  expect summary(adjust(own, 13, others, :proportional)) == ["1: -37.00 0.00"]
  expect summary(adjust(own, 10, others, :proportional)) == ["1: -40.00 -3.00", "2: 0.00 3.00"]
  expect summary(adjust(own, 0, [], :proportional)) == ["1: -50.00 -13.00"]
}

test "the others are weighed by their earnings less their share, and listed oldest first" {
  others = [earner(4, 30, 0), earner(2, 100, 90), earner(1, 20, 20)]
  expect summary(adjust(earner(3, 50, 20), 0, others, :proportional))
    == ["3: -50.00 -20.00", "2: 0.00 5.00", "4: 0.00 15.00"]
  expect summary(adjust(earner(3, 50, 20), 0, others, :largest_first))
    == ["3: -50.00 -20.00", "4: 0.00 20.00"]
  expect summary(adjust(earner(3, 50, 45), 0, others, each(Division.all)))
    == ["3: -50.00 -45.00", "2: 0.00 10.00", "4: 0.00 30.00"]
}

test "a tie is settled as it is in a payment, and no cent is lost" {
  others = [earner(3, 20, 0), earner(2, 30, 10)]
  expect summary(adjust(earner(1, 50, 25), 0, others, :largest_first))
    == ["1: -50.00 -25.00", "2: 0.00 20.00", "3: 0.00 5.00"]
  expect summary(adjust(earner(1, 50, 0.03), 0, others, :proportional))
    == ["1: -50.00 -0.03", "2: 0.00 0.01", "3: 0.00 0.02"]
}
