expect divide(100, [300, 100], :proportional) == [75, 25]
expect divide(100, [100, 100, 100], :proportional) == [33, 33, 34]
expect divide(100, [300, 100], :largest_first) == [100, 0]
expect divide(350, [300, 100], :largest_first) == [300, 50]

test "nobody gives up more than they earned" {
  division = each(Division.all)
  expect divide(1000, [300, 100, 0], division) == [300, 100, 0]
  expect divide(1000, [0, 0], division) == [0, 0]
  expect divide(1000, [], division) == []
}

test "the largest amounts don't overflow" {
  expect divide(100_000_000, [3 << 50, 1 << 50], :proportional) == [75_000_000, 25_000_000]
}
