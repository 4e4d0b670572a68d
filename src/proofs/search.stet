// Why the search's plan uses only what was offered, and has enough tags.
part of search

import ../ordering

spec fn Chains.has_headers(self) -> Bool { @header != :unstarted }

// The move that starts the headers' chain is charged for their tag, and none joins it before that.
spec fn Move.pays_for_headers(self, had_headers: Bool) -> Bool {
  @after.has_headers() == (had_headers or @starts_headers)
    and (@storage != :header or @after.has_headers())
}

// Tracing back from this decision gives its path.
spec fn follows(decisions: [Decision], decision: Decision) -> Bool {
  decision.path.size == 0
    or (decision.previous < decisions.size
      and decision.path == decisions[decision.previous].path + [decision.storage])
}

spec fn are_linked(decisions: [Decision]) -> Bool {
  every decision in decisions { follows(decisions, decision) }
}

// A path is a plan for the first few alternatives in `order`.
spec fn is_offered(problem: Problem, order: [Size], path: [Storage]) -> Bool {
  path.size <= order.size and every rank in 0..path.size {
    problem.candidates.get(order[rank])?.offer(path[rank]) is not none
  }
}

spec fn own_room(problem: Problem, order: [Size], path: [Storage]) -> Int {
  range_list(0, path.size).sum(rank => {
    problem.own_room(order.get(rank) else 0, path.get(rank) else :header)
  })
}

// The partial plan has decided `count` alternatives, and really has the room that it says is left.
spec fn is_possible(
  problem: Problem,
  order: [Size],
  count: Int,
  chains: Chains,
  partial: Partial,
) -> Bool {
  opaque

  path = partial.last.path
  shared = if chains.has_headers() { problem.reference_room() } else { 0 }
  path.size == count
    and is_offered(problem, order, path)
    and (chains.has_headers() or not path.has(:header))
    and own_room(problem, order, path) + shared + max(partial.room, 0) <= plans.all_room
}

spec fn is_sound(
  problem: Problem,
  order: [Size],
  count: Int,
  decisions: [Decision],
  layer: Layer,
) -> Bool {
  every chains, partials in layer {
    every partial in partials {
      is_possible(problem, order, count, chains, partial) and follows(decisions, partial.last)
    }
  }
}

proof fn extends(
  problem: Problem,
  order: [Size],
  rank: Int,
  chains: Chains,
  partial: Partial,
  after: Chains,
  next: Partial,
) {
  require 0 <= rank < order.size, is_possible(problem, order, rank, chains, partial)
  require next.last.path == partial.last.path + [next.last.storage]
  require problem.candidates.get(order[rank])?.offer(next.last.storage) is not none
  require after.has_headers() or (not chains.has_headers() and next.last.storage != :header)
  require max(next.room, 0)
      + problem.own_room(order[rank], next.last.storage)
      + (if after.has_headers() and not chains.has_headers() {
        problem.reference_room()
      } else {
        0
      })
    <= partial.room
  claim is_possible(problem, order, rank + 1, after, next)
}

spec fn is_complete(problem: Problem, order: [Size], path: [Storage]) -> Bool {
  shared = if path.has(:header) { problem.reference_room() } else { 0 }
  path.size == order.size
    and is_offered(problem, order, path)
    and own_room(problem, order, path) + shared <= plans.all_room
}

proof fn is_feasible_in_any_order(
  problem: Problem,
  order: [Size],
  path: [Storage],
  plan: [Storage],
) {
  require ordering.is_ordering(order, problem.candidates.size), is_complete(problem, order, path)
  require plan.size == problem.candidates.size,
    every rank, at in order { plan.get(at) == path[rank] }
  claim problem.is_feasible(plan)

  ordering.has_each_once(order, plan.size)
  permutation_sum(
    order.map(at => Int(at)),
    range_list(0, plan.size),
    at => problem.own_room(at, plan.get(at) else :header),
  )
  prove own_room(problem, order, path)
    == order.map(at => Int(at)).sum(at => problem.own_room(at, plan.get(at) else :header))
}
