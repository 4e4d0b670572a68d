// Keeps more spare bits, or packing, from making a type dearer when they make the search give up.
//
// A lesser machine has fewer spare bits, or doesn't pack, or both. Its plan works on the real
// machine too, and costs no more there. So a search that gives up falls back on those plans.
part proofs/fallback

import ./machine { Machine }
import ./offers { Storage }
import ./plans { Problem }
import ./schema { Variant, Width }
import ./search { Choice }

pub fn choose(
  problem: Problem,
  machine: Machine,
  variant: Variant,
  widths: [List<Width?>],
  effort: Int,
) -> Choice {
  proved require widths.size == variant.alternatives.size, has_offers(problem, machine, widths)

  // The plan uses only what was offered, has enough tags, and is no dearer than all headers.
  claim problem.is_feasible(result.plan)
  claim problem.costs(result.plan).sum() <= problem.costs(problem.all_headers()).sum()
  claim problem.favors_immediates(result.plan)

  // The outcome is the search's, and so is the plan unless it gave up.
  claim any search.choose(searched, _) returned first {
    searched == problem
      and result.outcome == first.outcome
      and (first.outcome == :gave_up or result.plan == first.plan)
  }

  var choice = search.choose(problem, effort)
  if choice.outcome != :gave_up { return choice }

  spec quick = choice.plan
  for lesser in lesser_machines(machine) {
    invariant problem.is_feasible(choice.plan)
      and problem.score(choice.plan) <= problem.score(quick)

    // This has to be the very search that the lesser machine gets, or it could miss that plan.
    lesser_problem = Problem.of(lesser, variant, widths)
    found = search.best_found(lesser_problem, effort)
    proof still_works(problem, machine, lesser_problem, lesser, widths, found.plan)
    if problem.score(found.plan) < problem.score(choice.plan) { choice.plan = found.plan }

    // The rest are all lesser than this one, so they can't beat its cheapest plan.
    if found.outcome == :finished and lesser.packs == machine.packs { break }
  }

  choice
}

// Those with the most spare bits come first, and of two with as many, the one that packs.
fn lesser_machines(machine: Machine) -> List<Machine> {
  claim every lesser in result {
    lesser.word_bits == machine.word_bits and lesser.tag_bits <= machine.tag_bits
  }

  var found = List<Machine>()
  for tag_bits in reverse 0..=machine.tag_bits {
    if tag_bits < machine.tag_bits { found.push(Machine { ..machine, tag_bits }) }
    if machine.packs { found.push(Machine { ..machine, tag_bits, packs: false }) }
  }

  found
}
