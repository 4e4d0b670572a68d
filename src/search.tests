import ./machine { Prices }
import ./offers { Candidate, Offer }
import ./worlds { World }

// Tries every plan, with the headers at every place among the word's tests. It shares nothing with
// the code but the offers.
fn least_possible_cost(problem: Problem) -> Cost {
  hottest = problem.candidates.sorted_by(candidate => -candidate.inspected)
  var least = i128.max_value()
  for number in 0..Int(3).pow(hottest.size) {
    plan = List.filled_by(hottest.size, at => Storage.all[number / Int(3).pow(at) % 3])
    for header_place in 0..=plan.count(storage => storage != :header) {
      if model_cost(hottest, problem.prices, plan, header_place) is some(cost) {
        least = min(least, cost)
      }
    }
  }

  least
}

fn model_cost(hottest: [Candidate], prices: Prices, plan: [Storage], header_place: Int) -> Cost? {
  headers = plan.count(storage => storage == :header)
  steps = plan.size - headers + min(headers, 1)
  var cost: Cost = 0, words: i128 = 0, owns_seen = 0, headers_seen = 0
  for at, candidate in hottest {
    offer = try candidate.offer(plan[at])
    if plan[at] != :header or headers_seen == 0 { words += i128(1) << (64 - offer.longest_tag) }

    var each_time = 0
    if plan[at] == :header {
      headers_seen += 1
      each_time = (min(header_place + 1, steps - 1) + min(headers_seen, headers - 1)) * prices.test
      if headers > 1 { each_time += prices.load }
    } else {
      owns_seen += 1
      step = if headers > 0 and owns_seen > header_place { owns_seen + 1 } else { owns_seen }
      each_time = min(step, steps - 1) * prices.test
    }

    cost += offer.cost + Cost(candidate.inspected) * each_time
  }

  if words > 1 << 64 { none } else { cost }
}

test "no plan is cheaper than the one that's chosen" (world: World) {
  // Trying every plan is only quick for a few alternatives.
  problem = World { ..world, others: world.others.first_items(5) }.problem()
  choice = choose(problem)
  expect choice.is_cheapest and problem.has_room(choice.plan)
  expect problem.cost(choice.plan) == least_possible_cost(problem)
}

test "with any effort, a plan fits and is no dearer than all headers" (world: World, effort: u16) {
  problem = world.problem()
  plan = choose(problem, effort).plan
  expect problem.has_room(plan)
  expect problem.cost(plan) <= problem.cost(problem.all_headers())
}

// There are four tags. The last candidate saves the most for each tag, but it needs half of them,
// and then only one of the other three can have a tag too.
fn trap_for_greed() -> Problem {
  (free, dear) = (Offer { cost: 0, longest_tag: 2 }, Offer { cost: 10, longest_tag: 2 })
  boxed = Candidate { inspected: 0, immediate: none, tagged: free, header: dear }
  costly = Offer { cost: 21, longest_tag: 2 }
  wide = Offer { cost: 0, longest_tag: 1 }
  last = Candidate {
    inspected: 0,
    immediate: wide,
    tagged: Offer { ..free, cost: 19 },
    header: costly,
  }

  Problem([boxed, boxed, boxed, last], Prices {})
}

test "the search beats the greedy plan, and says when it has given up" {
  problem = trap_for_greed()
  expect choose(problem) == Choice { plan: [:tagged, :tagged, :tagged, :tagged], is_cheapest: true }
  expect choose(problem, effort: 3)
    == Choice { plan: [:tagged, :header, :header, :immediate], is_cheapest: false }
}
