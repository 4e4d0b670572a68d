import ./machine { Machine }
import ./offers { Candidate, Offer }
import ./parse
import ./worlds { World }

test "the busiest alternatives get the tags" {
  types = parse.parse(`
    type T {
      Rare(x: T)    created 1   inspected 1
      Pair(x: T)    created 500 inspected 900
      Nil           created 50  inspected 400
      Vector(x: T)  created 40  inspected 90
      Symbol(x: T)  created 2   inspected 3
    }
    `)
  machine = Machine { tag_bits: 2 }
  candidates = types.variants[0].alternatives.map(alternative => {
    offers.candidate(machine, alternative, alternative.fields.map(_ => none))
  })

  expect good_plan(Problem(candidates, machine.prices))
    == [:header, :tagged, :immediate, :tagged, :header]
}

test "many small savings add up, though none pays for the first test alone" {
  (cheap, dear) = (Offer { cost: 0, longest_tag: 32 }, Offer { cost: 10, longest_tag: 3 })
  candidate = Candidate { inspected: 1, immediate: cheap, tagged: dear, header: dear }
  problem = Problem(List.filled(400, candidate), Machine {}.prices)
  expect good_plan(problem) == List.filled(400, Storage.immediate)
}

test "a plan has enough tags, and is no dearer than headers on everything" (world: World) {
  problem = world.problem()
  plan = good_plan(problem)
  expect problem.has_room(plan)
  expect problem.cost(plan) <= problem.cost(problem.all_headers())
}
