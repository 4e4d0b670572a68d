// Finds a good plan quickly. It starts with headers on everything, and only makes changes that pay.
import ./offers { Cost, Storage }
import ./plans { Plan, Problem }

data Change { at: Size, storage: Storage, saving_per_room: F64 }

pub fn good_plan(problem: Problem) -> Plan {
  var plan = problem.all_headers()
  var cost = problem.cost(plan)
  for change in most_promising_first(problem) {
    previous = replace(edit plan[change.at], change.storage)
    if problem.has_room(plan) {
      new_cost = problem.cost(plan)
      if new_cost < cost {
        cost = new_cost
        continue
      }
    }

    plan[change.at] = previous
  }

  plan
}

// The savings leave out the tests, which depend on the rest of the plan.
fn most_promising_first(problem: Problem) -> List<Change> {
  var changes = List<Change>()
  for at, candidate in problem.candidates {
    with_header = candidate.header.cost + Cost(candidate.inspected) * problem.prices.load
    for storage in [Storage.immediate, Storage.tagged] {
      offer = candidate.offer(storage) else continue
      saving_per_room = F64(with_header - offer.cost) / F64(plans.room_for(offer.longest_tag))
      changes.push(Change { at, storage, saving_per_room })
    }
  }

  changes.sort_by(change => -change.saving_per_room)
  changes
}
