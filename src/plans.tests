import ./helpers { offering }

// Only the tests and the header's load cost anything here.
fn problem(counts: [Int], immediate_tag: Width = 8) -> Problem {
  boxed = Offer { cost: 0, longest_tag: 1 }
  immediate = Offer { cost: 0, longest_tag: immediate_tag }
  candidates =
    counts.map(inspected => { offering(inspected, immediate, tagged: boxed, header: boxed) })

  Problem(candidates, Prices {})
}

test "the headers are tested for together, by their total count" {
  four = problem([30, 50, 40, 100])
  plan: Plan = [:header, :immediate, :header, :tagged]

  expect four.sequence(plan).by_word == [:alternative(3), :headers, :alternative(1)]
  expect four.sequence(plan).by_header == [2, 0]
  expect four.costs(plan) == [30 * (3 + 4), 50 * 2, 40 * (3 + 4), 100 * 1]
}

test "with headers on everything, the word isn't tested" {
  three = problem([1, 10, 100])
  expect three.costs(three.all_headers()) == [1 * (2 + 4), 10 * (2 + 4), 100 * (1 + 4)]
}

test "a type's only alternative needs no test and no load" {
  expect problem([7]).cost([:header]) == 0
}

test "headers share one tag, and the others each need their own" {
  three = problem([1, 1, 1])
  expect three.has_room([:header, :header, :tagged])
  expect three.has_room([:immediate, :immediate, :tagged])
  expect not three.has_room([:header, :immediate, :tagged])
}

test "an immediate that fills the word leaves room for nothing else" {
  expect problem([1], immediate_tag: 0).has_room([:immediate])
  expect not problem([1, 1], immediate_tag: 0).has_room([:immediate, :header])
}
