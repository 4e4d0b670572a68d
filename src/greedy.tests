import ./helpers { offering }
import ./machine { Machine, Prices }
import ./offers { Offer }
import ./parse
import ./worlds { Profile, World }

test "the busiest alternatives get the tags" {
  types = parse.parse(`
    type T {
      Rare(x: T)    created 1   inspected 1
      Pair(x: T)    created 500 inspected 900
      Nil           created 50  inspected 400
      Vector(x: T)  created 40  inspected 90
      Symbol(x: T)  created 2   inspected 3
    }
    `)
  expect good_plan(helpers.problem_for(Machine { tag_bits: 2 }, types))
    == [:header, :tagged, :immediate, :tagged, :header]
}

test "many small savings add up, though none pays for the first test alone" {
  (cheap, dear) = (Offer { cost: 0, longest_tag: 32 }, Offer { cost: 10, longest_tag: 3 })
  candidate = offering(inspected: 1, immediate: cheap, tagged: dear, header: dear)
  problem = Problem(List.filled(400, candidate), Machine {}.prices)
  expect good_plan(problem) == List.filled(400, Storage.immediate)
}

test "a plan has enough tags, and is no dearer than headers on everything" (world: World) {
  problem = world.problem()
  plan = good_plan(problem)
  expect problem.has_room(plan)
  expect problem.cost(plan) <= problem.cost(problem.all_headers())
}

type ThreeToTwelve = Int where 3 <= it <= 12

test "a plan saves as much as taking the header off any one alternative would" (
  drawn: World,
  size: ThreeToTwelve,
  profile: Profile,
  seed: u32,
) {
  world = World { ..drawn, tag_bits: each(0..=3) }.grown_to(size, profile, seed)
  prices = Prices { ..world.machine().prices, test: each(0, world.machine().prices.test) }
  problem = Problem(world.problem().candidates, prices, world.packs)

  // The plan doesn't weigh the tests, so it may lose what they cost. At worst that's a jump on the
  // word and one on the header, and it's nothing if tests are free.
  inspected = problem.candidates.sum(candidate => Cost(candidate.inspected))
  allowance = inspected * 2 * min(prices.jump, size * prices.test)

  cost = problem.cost(good_plan(problem))
  for at, candidate in problem.candidates {
    for storage in Storage.all {
      if candidate.offer(storage) is none { continue }
      var other = problem.all_headers()
      other[at] = storage
      if problem.has_room(other) { expect cost <= problem.cost(other) + allowance }
    }
  }
}
