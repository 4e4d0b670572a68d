// Why a lesser machine's plan works on the real machine.
part of fallback

// Which storages are offered depends only on the word, and the spare bits only limit some tags.
pub spec fn has_offers(problem: Problem, machine: Machine, widths: [List<Width?>]) -> Bool {
  problem.candidates.size == widths.size and every at, each in problem.candidates {
    left = machine.word_bits - widths[at].sum(width => width else 0)
    (each.immediate is not none) == (widths[at].all(width => width is not none) and left >= 0)
      and (each.tagged is none) == widths[at].is_empty()
      and (if each.immediate is some(offer) { offer.longest_tag == left })
      and (if each.tagged is some(offer) { offer.longest_tag == machine.tag_bits })
      and each.header.longest_tag == machine.tag_bits
  }
}

proof fn still_works(
  problem: Problem,
  machine: Machine,
  lesser_problem: Problem,
  lesser: Machine,
  widths: [List<Width?>],
  plan: [Storage],
) {
  require has_offers(problem, machine, widths), has_offers(lesser_problem, lesser, widths)
  require lesser.word_bits == machine.word_bits, lesser.tag_bits <= machine.tag_bits
  require lesser_problem.is_feasible(plan)
  claim problem.is_feasible(plan)

  sum_le(
    range_list(0, plan.size),
    at => problem.own_room(at, plan.get(at) else :header),
    at => lesser_problem.own_room(at, plan.get(at) else :header),
  )
}
