// Finds the cheapest plan, by dynamic programming.
//
// The alternatives are decided from the most inspected to the least, which is the order of their
// tests. Each joins the end of either the chain of tests on the word or the chain on the header.
// What the rest will cost then depends only on the lengths of the two chains and on the room that's
// left for tags. So among partial plans with equal chains, one is kept only if it has more room
// than all the cheaper ones.
import ./greedy
import ./offers { Cost, Storage }
import ./plans { Plan, Problem, Room }

// How many partial plans may be tried for one type. This takes about a second.
pub const usual_effort = 20_000_000

// `is_cheapest` is false if the search gave up, and the plan is only a good one.
pub data Choice { plan: Plan, is_cheapest: Bool }

// An open chain holds the number of tests that are made before its next entry's. Its last entry
// needs no test, and closes it.
type Chain = unstarted | open(Int) | closed
data Chains { word: Chain, header: Chain }

// One way to place an alternative, with the tests that it takes to get there.
data Move { storage: Storage, tests: Int, starts_headers: Bool, after: Chains }

// Decisions are kept in one list, where each points to the one before it.
data Decision { storage: Storage, previous: u32 }
data Partial { cost: Cost, room: Room, last: Decision }
type Layer = Map<Chains, List<Partial>>

// Totals over the alternatives that haven't been decided yet.
data Rest { least_cost: Cost = 0, inspected: Cost = 0, small_tags: Room = 0 }

pub fn choose(problem: Problem, effort: Int = usual_effort) -> Choice {
  good = greedy.good_plan(problem)
  to_beat = problem.cost(good)
  found = cheapest_below(problem, to_beat, effort) catch GaveUp {} {
    return Choice { plan: good, is_cheapest: false }
  }

  better = found else return Choice { plan: good, is_cheapest: true }
  if problem.cost(better) >= to_beat { panic("the search and the plan disagree about a cost") }
  Choice { plan: better, is_cheapest: true }
}

data GaveUp {}

fn cheapest_below(problem: Problem, to_beat: Cost, effort: Int) -> Plan? {
  reference_room = plans.room_for(problem.candidates[0].header.longest_tag)
  rests = rests_after(problem, reference_room)

  // The first partial plan's decision is a placeholder, which is never read.
  empty = Partial {
    cost: 0,
    room: plans.all_room,
    last: Decision { storage: :header, previous: 0 },
  }

  var layer: Layer = Map(), decisions = List<Decision>(), tried = 0
  layer[Chains { word: :open(0), header: :unstarted }] = [empty]

  for rank, at in problem.hottest_first {
    (candidate, rest, prices) = (problem.candidates[at], rests[rank], problem.prices)
    var next: Layer = Map()
    for chains, partials in layer {
      first = decisions.size
      for partial in partials { decisions.push(partial.last) }

      for move in moves(chains) {
        offer = candidate.offer(move.storage) else continue
        tried += partials.size
        if tried > effort { fail GaveUp {} }

        var cost = offer.cost + Cost(candidate.inspected) * (move.tests * prices.test)
        var room: Room = if move.starts_headers { reference_room } else { 0 }
        if move.storage == :header {
          cost += Cost(candidate.inspected) * prices.load
        } else {
          room += plans.room_for(offer.longest_tag)
        }

        still_to_pay = rest.least_cost + rest.inspected * (move.after.fewest_tests() * prices.test)
        edit extended = next.get_or_insert(move.after, [])
        for position, partial in partials {
          if partial.room < room or partial.cost + cost + still_to_pay >= to_beat { continue }
          extended.push(Partial {
            cost: partial.cost + cost,
            room: rest.useful_room(partial.room - room, reference_room),
            last: Decision { storage: move.storage, previous: u32(first + position) },
          })
        }
      }
    }

    next.retain((_, partials) => not partials.is_empty())
    for _, edit partials in next { keep_undominated(edit partials) }
    layer = next
  }

  best = try layer.map((_, partials) => partials[0]).min_by(partial => partial.cost)
  trace_back(problem, decisions, best.last)
}

// The headers join the word's chain no later than their first member, since together they're
// inspected at least as often as it is.
fn moves(chains: Chains) -> List<Move> {
  var found = List<Move>()
  add_moves(edit found, chains, starts_headers: false)
  if chains.header == :unstarted {
    for (tests, word) in chains.word.entries() {
      add_moves(edit found, Chains { word, header: :open(tests) }, starts_headers: true)
    }
  }

  found
}

fn add_moves(edit found: List<Move>, chains: Chains, starts_headers: Bool) {
  for (tests, word) in chains.word.entries() {
    after = Chains { ..chains, word }
    found.push(Move { storage: :immediate, tests, starts_headers, after })
    found.push(Move { storage: :tagged, tests, starts_headers, after })
  }

  for (tests, header) in chains.header.entries() {
    found.push(Move { storage: :header, tests, starts_headers, after: Chains { ..chains, header } })
  }
}

// Returns each way to add an entry: the tests that it takes, and the chain that's left.
fn Chain.entries(self) -> List<(Int, Chain)> {
  :open(before) = self else return []
  [(before + 1, :open(before + 1)), (before, :closed)]
}

// No alternative that's still to come can take fewer tests than this.
fn Chains.fewest_tests(self) -> Int {
  match (@word, @header) {
    (:open(word), :open(header)) => min(word, header)
    (:open(tests), _) | (_, :open(tests)) => tests
    else => 0
  }
}

// Returns the totals for what's left after each alternative, in the order that they're decided.
fn rests_after(problem: Problem, reference_room: Room) -> List<Rest> {
  var rests = List<Rest>(), rest = Rest {}
  for at in reverse problem.hottest_first {
    rests.push(rest)
    candidate = problem.candidates[at]
    var least = candidate.header.cost + Cost(candidate.inspected) * problem.prices.load
    if candidate.tagged is some(offer) { least = min(least, offer.cost) }
    if candidate.immediate is some(offer) {
      least = min(least, offer.cost)
      room = plans.room_for(offer.longest_tag)
      if room < reference_room { rest.small_tags += room }
    }

    rest.least_cost += least
    rest.inspected += candidate.inspected
  }

  rests.reversed()
}

// Only small immediates can use a fraction of a reference's tag. Forgetting what they couldn't fill
// makes many more partial plans comparable.
fn Rest.useful_room(self, room: Room, reference_room: Room) -> Room {
  fraction = room & (reference_room - 1)
  room - fraction + min(fraction, @small_tags)
}

// Leaves the cheapest first.
fn keep_undominated(edit partials: List<Partial>) {
  partials.sort_by(partial => (partial.cost, -partial.room))
  var most_room: Room = -1
  partials.retain(partial => {
    has_more_room = partial.room > most_room
    most_room = max(most_room, partial.room)
    has_more_room
  })
}

fn trace_back(problem: Problem, decisions: [Decision], last: Decision) -> Plan {
  var plan = problem.all_headers(), decision = last
  for at in reverse problem.hottest_first {
    plan[at] = decision.storage
    decision = decisions[decision.previous]
  }

  plan
}
