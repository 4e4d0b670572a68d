import ./helpers { offering }
import ./machine { Machine, Prices }
import ./offers { Candidate, Offer }
import ./optimum
import ./schema { Alternative, Width }
import ./worlds { Profile, World }

// Tries every plan, with the headers at every place among the word's branches, and a table after
// every number of tests. It shares nothing with the code but the offers.
fn best_possible(problem: Problem) -> (Cost, Int, Int) {
  hottest = problem.candidates.sorted_by(candidate => -candidate.inspected)
  var best = (Cost.max_value(), 0, 0)
  for number in 0..Int(3).pow(hottest.size) {
    plan = List.filled_by(hottest.size, at => Storage.all[number / Int(3).pow(at) % 3])
    cost = model_cost(hottest, problem.prices, plan) else continue
    best = min(best, ranking(problem, plan, cost))
  }

  best
}

// The lowest is the cheapest, then has the most immediates, and then when packing the fewest
// headers.
fn ranking(problem: Problem, plan: [Storage], cost: Cost) -> (Cost, Int, Int) {
  headers = if problem.packs { plan.count(storage => storage == :header) } else { 0 }
  (cost, plan.size - immediates(plan), headers)
}

fn immediates(plan: [Storage]) -> Int { plan.count(storage => storage == :immediate) }

fn model_cost(hottest: [Candidate], prices: Prices, plan: [Storage]) -> Cost? {
  var cost: Cost = 0, words: i128 = 0, owns = List<Int>(), headers = List<Int>()
  for at, candidate in hottest {
    offer = try candidate.offer(plan[at])
    is_only_header = plan[at] == :header and plan.count(storage => storage == :header) == 1
    cost += if is_only_header { candidate.only_header_cost } else { offer.cost }
    if plan[at] != :header or headers.is_empty() { words += i128(1) << (64 - offer.longest_tag) }
    if plan[at] == :header {
      headers.push(candidate.inspected)
    } else {
      owns.push(candidate.inspected)
    }
  }

  if words > 1 << 64 { return none }
  if headers.is_empty() { return cost + least_branching(owns, prices) }
  if headers.size > 1 {
    cost += headers.sum() * prices.load + least_branching(headers, prices)
  }

  cost
    + try List
      .filled_by(owns.size + 1, place => {
        least_branching(owns[..place] + [headers.sum()] + owns[place..], prices)
      })
      .min()
}

fn least_branching(counts: [Int], prices: Prices) -> Int {
  var least = Int.max_value()
  for tested in 0..counts.size {
    var cost = 0
    for at, count in counts {
      cost += count * min(at + 1, tested) * prices.test
      if at >= tested and tested < counts.size - 1 { cost += count * prices.jump }
    }

    least = min(least, cost)
  }

  least
}

test "no plan is cheaper than the chosen one, or wins a tie with it" (drawn: World) {
  world = each(drawn, drawn.with_ties())

  // Trying every plan is only quick for a few alternatives.
  problem = World { ..world, others: world.others.first_items(5) }.problem()
  choice = choose(problem)
  expect choice.outcome == :finished and problem.has_room(choice.plan)
  expect ranking(problem, choice.plan, problem.cost(choice.plan)) == best_possible(problem)
  expect optimum.best(problem) == best_possible(problem)
}

fn expect_optimum(problem: Problem) {
  choice = choose(problem)
  expect choice.outcome == :finished
  expect ranking(problem, choice.plan, problem.cost(choice.plan)) == optimum.best(problem)

  // The plan has enough tags, and no other place for its headers or its tables would be cheaper.
  order = problem.hottest_first
  (hottest, plan) = (order.map(at => problem.candidates[at]), order.map(at => choice.plan[at]))
  expect model_cost(hottest, problem.prices, plan) == problem.cost(choice.plan)
}

type Middling = Int where 7 <= it <= 30

test "the search agrees with a plain one on 7 to 30 alternatives" (
  drawn: World,
  size: Middling,
  profile: Profile,
  seed: u32,
) {
  world = each(drawn, World { ..drawn, prices: drawn.with_ties().prices })
  expect_optimum(world.grown_to(size, profile, seed).problem())
}

test "the search agrees with a plain one on 30 to 50 alternatives" {
  set_time_limit(120s)
  (size, word, tag_bits) =
    each((30, worlds.Word.small, 1), (40, worlds.Word.medium, 2), (50, worlds.Word.large, 3))
  first = worlds.DrawnAlternative { fields: [none, none], created: 1, inspected: 1 }
  world = World {
    word,
    tag_bits,
    prices: :usual,
    packs: false,
    extends_signs: false,
    first,
    others: [],
  }

  expect_optimum(world.grown_to(size, each(Profile.all), seed: 1).problem())
}

// Fields of no bits can be packed behind a header, but not into an empty tagged object.
test "the search weighs an only header, which isn't loaded" (drawn: World) {
  first = worlds.DrawnAlternative { ..drawn.first, fields: [:no_bits, :no_bits] }
  problem = World { ..drawn, packs: true, first, others: drawn.others.first_items(5) }.problem()
  boxed = problem.candidates.map(candidate => {
    if candidate.tagged is none { candidate } else { Candidate { ..candidate, immediate: none } }
  })

  expect_optimum(Problem(boxed, problem.prices, packs: true))
}

test "with any effort, a plan fits and is no dearer than all headers" (world: World, effort: u16) {
  problem = world.problem()
  plan = choose(problem, effort).plan
  expect problem.has_room(plan)
  expect problem.cost(plan) <= problem.cost(problem.all_headers())
}

// There are four tags. The last candidate saves the most for each tag, but it needs half of them,
// and then only one of the other three can have a tag too.
fn trap_for_greed() -> Problem {
  (free, dear) = (Offer { cost: 0, longest_tag: 2 }, Offer { cost: 10, longest_tag: 2 })
  boxed = offering(inspected: 0, immediate: none, tagged: free, header: dear)
  costly = Offer { cost: 21, longest_tag: 2 }
  wide = Offer { cost: 0, longest_tag: 1 }
  last = offering(inspected: 0, immediate: wide, tagged: Offer { ..free, cost: 19 }, header: costly)

  Problem([boxed, boxed, boxed, last], Prices {})
}

test "the search beats the greedy plan, and says when it has given up" {
  problem = trap_for_greed()
  expect choose(problem)
    == Choice { plan: [:tagged, :tagged, :tagged, :tagged], outcome: :finished }
  expect choose(problem, effort: 3)
    == Choice { plan: [:tagged, :header, :header, :immediate], outcome: :gave_up }
}

test "a search that gives up still finds all immediates, unless they cost more" {
  (cost, expected) = each((0, Storage.immediate), (1, Storage.header))

  // As immediates, the two use every tag.
  (immediate, header) = (Offer { cost, longest_tag: 1 }, Offer { cost: 0, longest_tag: 0 })
  candidate = offering(inspected: 1, immediate: immediate, tagged: header, header: header)
  expect choose(Problem([candidate, candidate], Prices { load: 0 }), effort: 0)
    == Choice { plan: [expected, expected], outcome: :gave_up }
}

test "giving up on the fewest headers keeps the cheapest plan" {
  // Half of the tags save more on two narrow candidates than on a wide one, which greed prefers.
  (free, dear) = (Offer { cost: 0, longest_tag: 8 }, Offer { cost: 10, longest_tag: 8 })
  narrow =
    offering(inspected: 0, immediate: Offer { cost: 0, longest_tag: 2 }, tagged: dear, header: dear)

  wide = offering(
    inspected: 0,
    immediate: Offer { cost: 0, longest_tag: 1 },
    tagged: dear,
    header: Offer { ..dear, cost: 21 },
  )

  unseen = offering(inspected: 0, immediate: none, tagged: free, header: free)
  problem =
    Problem(List.filled(200, unseen) + [narrow, narrow, narrow, wide], Prices {}, packs: true)
  expect problem.cost(greedy.good_plan(problem)) == 20

  (hurried, finished) = (choose(problem, effort: 10_000), choose(problem))
  expect hurried.outcome == :gave_up_on_tie and problem.cost(hurried.plan) == 10
  expect finished.outcome == :finished and finished.plan.count(storage => storage == :tagged) == 63
}

fn holding(width: Width?, count: Int, machine: Machine = Machine {}) -> Candidate {
  alternative = Alternative { name: "A", fields: [], created: count, inspected: count }
  offers.candidate(machine, alternative, [width], header_bits: 11)
}

test "a thousand alternatives that cost nothing take little effort" {
  nothing = Prices { test: 0, jump: 0, shift: 0, load: 0, store: 0, allocate: 0 }
  (count, prices) = each((0, Prices {}), (1, nothing))
  machine = Machine { prices, packs: each(false, true) }
  widths: List<Width?> = [56, none, 55, 54]
  free = List.filled_by(1024, at => holding(widths[at % 4], count, machine))

  // When headers break ties, a plan is kept for each number of the eight tags that objects take.
  effort = if machine.packs { 8 * 50_000 } else { 50_000 }
  choice = choose(Problem(free + [holding(54, 100, machine)], prices, machine.packs), effort)

  // Of 1,024 tags of ten bits, the headers take 128, the 54s 257, the 55s 512, and a 56 takes four.
  expect choice.outcome == :finished and immediates(choice.plan) == 257 + 256 + 127 / 4
}
