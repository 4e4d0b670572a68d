// A plain way to find the best score of a type that's too large to try every plan for. It works
// back from the least inspected alternative. It has none of the search's shortcuts: no plan to
// beat, no bound on the rest, no rounding of room, and no special order for free alternatives.
import ./machine { Prices }
import ./offers { Candidate, Cost, Offer }
import ./plans { Problem }

// How the next branch of a test sequence can be reached, with the price that's been paid so far.
type Next = not_yet | after_tests(Int) | in_table(Int) | no_more

// One way to store the remaining alternatives. `words` is how many of 2^64 words their tags match.
data Outcome { cost: Cost, objects: Int, headers: Int = 0, words: i128 }
data Situation { decided: Size, on_word: Next, on_header: Next }

type Solver {
  hottest: List<Candidate>,
  prices: Prices,
  packs: Bool,
  known: Map<Situation, List<Outcome>>,
}

// Returns the least cost, then the fewest objects, and then when packing the fewest headers.
pub fn best(problem: Problem) -> (Cost, Int, Int) {
  hottest = problem.candidates.sorted_by(candidate => -candidate.inspected)
  var solver = Solver { hottest, prices: problem.prices, packs: problem.packs, known: Map() }
  outcome =
    solver.outcomes(Situation { decided: 0, on_word: :after_tests(0), on_header: :not_yet })[0]
  (outcome.cost, outcome.objects, outcome.headers)
}

fn Solver.outcomes(edit self, now: Situation) -> List<Outcome> {
  if now.decided == @hottest.size { return [Outcome { cost: 0, objects: 0, words: 0 }] }
  if @known.get(now) is some(known) { return known }

  var found = List<Outcome>()
  for (step, then) in choices(@hottest[now.decided], @prices, now) {
    for rest in @outcomes(then) {
      words = step.words + rest.words
      if words > 1 << 64 { continue }
      found.push(Outcome {
        cost: step.cost + rest.cost,
        objects: step.objects + rest.objects,
        headers: if @packs { step.headers + rest.headers } else { 0 },
        words,
      })
    }
  }

  // A worse outcome is only of use if it leaves more words for the alternatives before it.
  found.sort_by(outcome => (outcome.cost, outcome.objects, outcome.headers, outcome.words))
  var useful = List<Outcome>()
  for outcome in found {
    if useful.is_empty() or outcome.words < useful[useful.size - 1].words { useful.push(outcome) }
  }

  @known[now] = useful
  useful
}

fn choices(candidate: Candidate, prices: Prices, now: Situation) -> List<(Outcome, Situation)> {
  var found = List<(Outcome, Situation)>()
  (header, count, decided) = (candidate.header, Cost(candidate.inspected), now.decided + 1)
  for (price, on_word) in branches(now.on_word, prices) {
    for (offered, objects) in [(candidate.immediate, 0), (candidate.tagged, 1)] {
      offer = offered else continue
      step = Outcome { cost: offer.cost + count * price, objects, words: words(offer) }
      found.push((step, Situation { ..now, decided, on_word }))
    }

    if now.on_header != :not_yet { continue }

    // The branch can go to the only header, which then isn't read, or to all the headers to come.
    unread = candidate.only_header_cost
    only = Outcome { cost: unread + count * price, objects: 1, headers: 1, words: words(header) }
    found.push((only, Situation { decided, on_word, on_header: :no_more }))
    shared = Outcome { cost: 0, objects: 0, words: words(header) }
    found.push((shared, Situation { ..now, on_word, on_header: :after_tests(price + prices.load) }))
  }

  for (price, on_header) in branches(now.on_header, prices) {
    step = Outcome { cost: header.cost + count * price, objects: 1, headers: 1, words: 0 }
    found.push((step, Situation { ..now, decided, on_header }))
  }

  found
}

fn words(offer: Offer) -> i128 { i128(1) << (64 - offer.longest_tag) }

// A branch is the last one, or is tested for, or is in a table with all those after it.
fn branches(next: Next, prices: Prices) -> List<(Int, Next)> {
  match next {
    :not_yet | :no_more => []
    :in_table(paid) => [(paid, next)]
    :after_tests(paid) => [
      (paid, :no_more),
      (paid + prices.test, :after_tests(paid + prices.test)),
      (paid + prices.jump, :in_table(paid + prices.jump)),
    ]
  }
}
