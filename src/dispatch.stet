// Picks one of several branches. The first few are tested for one at a time. If only one is left
// after that, it needs no test, and otherwise the rest are reached through a jump table.
import ./machine { Prices }
import ./offers { Cost }

pub data Dispatch { branches: Size, tested: Size } where tested < max(branches, 1)

// What it takes to reach a branch.
pub data Route { tests: Int = 0, jumps: Int = 0 }

pub fn Route.then(self, next: Route) -> Route {
  Route { tests: @tests + next.tests, jumps: @jumps + next.jumps }
}

pub fn Route.price(self, prices: Prices) -> Int { @tests * prices.test + @jumps * prices.jump }

pub fn Dispatch.has_table(self) -> Bool { @branches - @tested > 1 }

pub fn Dispatch.route(self, branch: Size) -> Route {
  if branch < @tested { return Route { tests: branch + 1 } }
  Route { tests: @tested, jumps: if @has_table() { 1 } else { 0 } }
}

// `counts` says how often each branch is taken. In a tie, tests are preferred to a table.
pub fn cheapest(counts: [Cost], prices: Prices) -> Dispatch {
  claim result.branches == counts.size

  var best = Dispatch { branches: counts.size, tested: 0 }, least = Cost.max_value()
  var remaining = counts.sum(), testing: Cost = 0
  for tested, count in counts {
    dispatch = Dispatch { branches: counts.size, tested }
    cost = testing + if dispatch.has_table() { remaining * prices.jump } else { 0 }
    if cost <= least { (best, least) = (dispatch, cost) }

    testing += remaining * prices.test
    remaining -= count
  }

  best
}
