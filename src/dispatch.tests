test "a few branches are tested for, and many equal ones get a table" {
  expect cheapest(List.filled(3, Cost(1)), Prices {}).tested == 2
  expect cheapest(List.filled(20, Cost(1)), Prices {}).tested == 0
}

test "a busy branch is tested for ahead of the table" {
  counts: List<Cost> = [1000]
  dispatch = cheapest(counts + List.filled(20, Cost(1)), Prices {})
  expect dispatch.route(0) == Route { tests: 1 }
  expect dispatch.route(20) == Route { tests: 1, jumps: 1 }
}
