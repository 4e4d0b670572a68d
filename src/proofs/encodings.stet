// Why a type can't be narrowed by more than its plan's slack.
part of encodings

// If any tags fit the alternatives in `width` bits, the plan's slack covers the rest of the word.
proof fn other_tags_leave_slack(
  machine: Machine,
  problem: Problem,
  plan: Plan,
  layouts: [Layout],
  others: [Tag],
  width: Width,
) {
  require problem.is_offered(plan), layouts.size == plan.size
  require every at, chosen in layouts {
    plan[at] == :immediate
      and problem.offer(plan, at).longest_tag + chosen.shape.slots.sum(slot => slot.width)
        == machine.word_bits
  }

  spec rest = machine.word_bits - width
  claim if rest >= 0 and would_fit(layouts, others, width) {
    problem.room_needed(plan) <= plans.room_for(rest)
  }

  if rest >= 0 and would_fit(layouts, others, width) {
    tags.distinct_tags_have_room(others)
    positions = range_list(0, plan.size)
    prove every at in 0..plan.size {
      (1 << rest) * problem.own_room(at, plan.get(at) else :header)
        <= plans.room_for(others[at].width)
    } by {
      shorter_takes_more(problem.offer(plan, at).longest_tag, rest)
    }

    sum_scaled(
      positions,
      1 << rest,
      at => problem.own_room(at, plan.get(at) else :header),
      at => (1 << rest) * problem.own_room(at, plan.get(at) else :header),
    )
    sum_le(
      positions,
      at => (1 << rest) * problem.own_room(at, plan.get(at) else :header),
      at => plans.room_for(others.get(at)?.width else 0),
    )
    prove positions.map(at => Int(plans.room_for(others.get(at)?.width else 0)))
      == others.map(tag => Int(plans.room_for(tag.width)))
    prove (1 << rest) * problem.room_needed(plan) <= plans.all_room
  }
}

proof fn shorter_takes_more(width: Width, fewer: Width) {
  require fewer <= width
  claim plans.room_for(width - fewer) == (1 << fewer) * plans.room_for(width)
}
