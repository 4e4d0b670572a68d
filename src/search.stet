// Finds the plan with the best score, which is among the cheapest, by dynamic programming.
//
// The alternatives are decided from the most inspected to the least, which is the order of their
// tests. Each joins the end of either the chain of tests on the word or the chain on the header.
// What the rest will cost then depends only on the state of the two chains and on the room that's
// left for tags. So among partial plans with equal chains, one is kept only if it has more room
// than all those with better scores.
part proofs/search

import ./greedy
import ./machine { Prices }
import ./offers { Candidate, Cost, Storage }
import ./plans { Plan, Problem, Room, Score }
import ./ordering

// How many partial plans may be tried in one search. This takes about a second. Those that cost the
// same as another have an equal allowance of their own, so that they don't use up this one.
pub const usual_effort = 20_000_000

pub data Choice { plan: Plan, outcome: Outcome }

pub type Outcome =
  | finished
  | gave_up_on_tie  // no plan costs less, but one that costs the same may have fewer headers
  | gave_up         // the plan is only a good one

// An open chain holds the price of the tests that come before its next entry. It ends either with
// an entry that needs no test, or with a table, whose entries are all reached at the same price.
type Chain = unstarted | open(Int) | table(Int) | closed
data Chains { word: Chain, header: Chain }

// One way to place an alternative, with the price of the tests and jumps that lead to it.
data Move { storage: Storage, price: Int, starts_headers: Bool, after: Chains }

// Decisions are kept in one list, where each points to the one before it. `path` has the storage of
// all those that lead to this one, ending with its own.
data Decision { storage: Storage, previous: u32, path: ProofOnly<List<Storage>> }
data Partial { score: Score, room: Room, last: Decision }
type Layer = Map<Chains, List<Partial>>

// Totals over the alternatives that haven't been decided yet.
data Rest { least: Score = Score {}, inspected: Cost = 0, small_tags: Room = 0 }

pub fn choose(problem: Problem, effort: Int = usual_effort) -> Choice {
  // The plan uses only what was offered, has enough tags, and is no dearer than all headers.
  claim problem.is_feasible(result.plan)
  claim problem.costs(result.plan).sum() <= problem.costs(problem.all_headers()).sum()

  // This holds even if the search gives up.
  claim problem.favors_immediates(result.plan)

  found = best_found(problem, effort)
  if found.outcome == :gave_up or not problem.packs or not found.plan.has(:header) { return found }

  // Counting headers leaves more partial plans to try. It gets a search of its own, so that giving
  // up on a tie can't lose the cheapest plan.
  fewest = improved(problem, found.plan, effort, counts_headers: true) catch GaveUp {} {
    return Choice { plan: found.plan, outcome: :gave_up_on_tie }
  }

  Choice { plan: fewest, outcome: :finished }
}

// Looks for the least cost and then the most immediates, with any number of headers. If it gives
// up, the plan is the quick method's.
pub fn best_found(problem: Problem, effort: Int) -> Choice {
  claim problem.is_feasible(result.plan)
  claim problem.score(result.plan) <= problem.score(greedy.good_plan(problem))

  good = greedy.good_plan(problem)
  plan = improved(problem, good, effort, counts_headers: false) catch GaveUp {} {
    return Choice { plan: good, outcome: :gave_up }
  }

  Choice { plan, outcome: :finished }
}

// Returns a plan with the best score, which is `known` if nothing beats that.
fn improved(problem: Problem, known: Plan, effort: Int, counts_headers: Bool) -> Plan {
  proved require problem.is_feasible(known)
  claim if succeeds {
    problem.is_feasible(result)
      and problem.score(result, counts_headers) <= problem.score(known, counts_headers)
  }

  to_beat = problem.score(known, counts_headers)
  better = best_below(problem, to_beat, effort, counts_headers) else return known
  if problem.score(better, counts_headers) >= to_beat {
    panic("the search and the plan disagree about a score")
  }

  better
}

data GaveUp {}

fn best_below(problem: Problem, to_beat: Score, effort: Int, counts_headers: Bool) -> Plan? {
  claim if succeeds and result is some(plan) { problem.is_feasible(plan) }

  reference_room = problem.reference_room()
  order = deciding_order(problem)
  rests = rests_after(problem, order, reference_room, counts_headers)

  // The first partial plan's decision is a placeholder, which is never read.
  empty = Partial {
    score: Score {},
    room: plans.all_room,
    last: Decision { storage: :header, previous: 0, path: proof_only([]) },
  }

  var layer: Layer = Map(), decisions = List<Decision>(), tried = 0, ties_tried = 0
  layer[Chains { word: :open(0), header: :unstarted }] = [empty]

  for rank, at in order {
    invariant are_linked(decisions) and is_sound(problem, order, rank, decisions, layer)

    (candidate, rest, prices) = (problem.candidates[at], rests[rank], problem.prices)
    var next: Layer = Map()
    for chains, partials in layer {
      invariant are_linked(decisions) and is_sound(problem, order, rank, decisions, layer)
      invariant is_sound(problem, order, rank + 1, decisions, next)

      first = decisions.size
      spec earlier = decisions
      for partial in partials { decisions.push(partial.last) }
      prove decisions == earlier + partials.map(partial => partial.last)
      ties = count_ties(partials)

      for move in moves(chains, prices) {
        offer = candidate.offer(move.storage) else continue
        tried += partials.size - ties
        ties_tried += ties
        if max(tried, ties_tried) > effort { fail GaveUp {} }

        var cost = Cost(candidate.inspected) * move.price
        var room: Room = if move.starts_headers { reference_room } else { 0 }
        if move.storage == :header {
          cost += header_charge(problem, candidate, is_only: move.is_only_header())
        } else {
          cost += offer.cost
          room += plans.room_for(offer.longest_tag)
        }

        after = move.useful_chains(is_free(candidate, prices), rest)
        added = Score.of_one(move.storage, cost, counts_headers)
        still_to_add = rest.least.plus(Score { cost: rest.inspected * after.least_price() })
        edit extended = next.get_or_insert(after, [])
        for position, partial in partials {
          invariant every each in extended {
            is_possible(problem, order, rank + 1, after, each) and follows(decisions, each.last)
          }

          score = partial.score.plus(added)
          if partial.room < room or score.plus(still_to_add) >= to_beat { continue }
          extended.push(Partial {
            score,
            room: rest.useful_room(after.word, partial.room - room, reference_room),
            last: Decision {
              storage: move.storage,
              previous: u32(first + position),
              path: proof_only(partial.last.path + [move.storage]),
            },
          })

          proof extends(problem, order, rank, chains, partial, after, extended[extended.size - 1])
        }
      }
    }

    next.retain((_, partials) => not partials.is_empty())
    for _, edit partials in next { keep_undominated(edit partials) }
    layer = next
  }

  best = try layer.map((_, partials) => partials[0]).min_by(partial => partial.score)
  plan = trace_back(problem, order, decisions, best.last)
  prove is_complete(problem, order, best.last.path)
  proof is_feasible_in_any_order(problem, order, best.last.path, plan)
  plan
}

// Unless objects are packed, an only header is never cheaper than a tag. So it's then charged like
// one of several, for a load that it wouldn't need, which gives the tag any tie.
fn header_charge(problem: Problem, candidate: Candidate, is_only: Bool) -> Cost {
  candidate.header_cost(problem.prices, is_only: is_only and problem.packs)
}

// A free alternative costs nothing, whether it's an immediate or has a header.
fn is_free(candidate: Candidate, prices: Prices) -> Bool {
  recognizing = Cost(candidate.inspected) * (prices.test + prices.load)
  recognizing == 0 and candidate.immediate?.cost == 0 and candidate.header.cost == 0
}

// The most inspected come first. The free ones come last, from the smallest to the largest.
fn deciding_order(problem: Problem) -> List<Size> {
  claim ordering.is_ordering(result, problem.candidates.size)

  (candidates, prices) = (problem.candidates[..], problem.prices)
  var free = problem.hottest_first.filter(at => is_free(candidates[at], prices))
  free.sort_by_int(at => {
    -(candidates[at].immediate?.longest_tag else panic("a free alternative fits in a word"))
  })

  order = problem.hottest_first.filter(at => not is_free(candidates[at], prices)) + free
  proof ordering.reordered(order, problem.hottest_first, candidates.size)
  order
}

// Returns the chains after the move, without what can't lead to a better plan. Otherwise, the
// alternatives that are never inspected would make too many ties to try.
fn Move.useful_chains(self, places_free: Bool, rest: Rest) -> Chains {
  claim result.has_headers() == @after.has_headers()

  // Once a free alternative has a header, so do the rest, since any tag that they took could have
  // gone to this smaller one.
  word = if @storage == :header and places_free { Chain.closed } else { @after.word }
  if rest.inspected > 0 { return Chains { ..@after, word } }

  // Nothing that's left is inspected, so all that matters is whether a chain can still grow.
  Chains { word: word.without_price(), header: @after.header.without_price() }
}

fn Move.is_only_header(self) -> Bool { @starts_headers and @after.header == :closed }

fn Chain.without_price(self) -> Chain {
  if self is :open(_) | :table(_) { :table(0) } else { self }
}

// The headers join the word's chain no later than their first member, since together they're
// inspected at least as often as it is.
fn moves(chains: Chains, prices: Prices) -> List<Move> {
  claim every move in result { move.pays_for_headers(chains.has_headers()) }

  var found = List<Move>()
  add_moves(edit found, chains, prices, starts_headers: false)
  if chains.header == :unstarted {
    for (price, word) in chains.word.entries(prices) {
      add_moves(edit found, Chains { word, header: :open(price) }, prices, starts_headers: true)
    }
  }

  found
}

fn add_moves(edit found: List<Move>, chains: Chains, prices: Prices, starts_headers: Bool) {
  claim every move in found {
    (old found).has(move)
      or (move.starts_headers == starts_headers
        and move.after.has_headers() == chains.has_headers()
        and (move.storage != :header or chains.has_headers()))
  }

  for (price, word) in chains.word.entries(prices) {
    after = Chains { ..chains, word }
    found.push(Move { storage: :immediate, price, starts_headers, after })
    found.push(Move { storage: :tagged, price, starts_headers, after })
  }

  for (price, header) in chains.header.entries(prices) {
    found.push(Move { storage: :header, price, starts_headers, after: Chains { ..chains, header } })
  }
}

// Returns each way to add an entry: the price of reaching it, and the chain that's left.
fn Chain.entries(self, prices: Prices) -> List<(Int, Chain)> {
  match self {
    :open(before) => {
      (tested, jumped) = (before + prices.test, before + prices.jump)
      [(tested, :open(tested)), (before, :closed), (jumped, :table(jumped))]
    }
    :table(price) => [(price, self)]
    :unstarted | :closed => []
  }
}

// No alternative that's still to come can be reached for less than this.
fn Chains.least_price(self) -> Int {
  match (@word, @header) {
    (:open(word) | :table(word), :open(header) | :table(header)) => min(word, header)
    (:open(price) | :table(price), _) | (_, :open(price) | :table(price)) => price
    else => 0
  }
}

// Returns the totals for what's left after each alternative, in the order that they're decided.
fn rests_after(
  problem: Problem,
  order: [Size],
  reference_room: Room,
  counts_headers: Bool,
) -> List<Rest> {
  var rests = List<Rest>(), rest = Rest {}
  for at in reverse order {
    rests.push(rest)
    candidate = problem.candidates[at]

    // `least` prunes the search, so it mustn't be above any charge. An only header's is the lowest.
    with_header = header_charge(problem, candidate, is_only: true)
    var least = Score.of_one(:header, with_header, counts_headers)
    if candidate.tagged is some(offer) {
      least = min(least, Score.of_one(:tagged, offer.cost, counts_headers))
    }

    if candidate.immediate is some(offer) {
      least = min(least, Score.of_one(:immediate, offer.cost, counts_headers))
      room = plans.room_for(offer.longest_tag)
      if room < reference_room { rest.small_tags += room }
    }

    rest.least = rest.least.plus(least)
    rest.inspected += candidate.inspected
  }

  rests.reversed()
}

// Only small immediates can use a fraction of a reference's tag. Forgetting what they couldn't fill
// makes many more partial plans comparable.
fn Rest.useful_room(self, word: Chain, room: Room, reference_room: Room) -> Room {
  claim if room >= 0 { result <= room }

  if word == :closed { return 0 }  // Nothing more can have a tag.

  fraction = room & (reference_room - 1)
  room - fraction + min(fraction, @small_tags)
}

// Leaves the best first.
fn keep_undominated(edit partials: List<Partial>) {
  claim every partial in partials {
    any each in old partials { identical(each, partial) }
  }

  partials.sort_by(partial => (partial.score, -partial.room))
  var most_room: Room = -1
  partials.retain(partial => {
    has_more_room = partial.room > most_room
    most_room = max(most_room, partial.room)
    has_more_room
  })
}

// Returns how many cost the same as the one before them.
fn count_ties(partials: [Partial]) -> Size {
  var ties: Size = 0
  for at in 1..partials.size {
    if partials[at].score.cost == partials[at - 1].score.cost { ties += 1 }
  }

  ties
}

fn trace_back(problem: Problem, order: [Size], decisions: [Decision], last: Decision) -> Plan {
  proved require ordering.is_ordering(order, problem.candidates.size)
  proved require are_linked(decisions), follows(decisions, last), last.path.size == order.size
  claim result.size == problem.candidates.size
  claim every rank, at in order { result.get(at) == last.path[rank] }

  proof ordering.has_each_once(order, problem.candidates.size)
  var plan = problem.all_headers(), decision = last
  for rank, at in reverse order {
    invariant follows(decisions, decision) and decision.path == last.path[..rank]

    plan[at] = decision.storage
    decision = decisions[decision.previous]
  }

  plan
}
