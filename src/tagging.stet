// Gives each alternative of a plan its tag.
import ./offers { Storage }
import ./plans { Plan, Problem, Sequence, Step }
import ./schema { Width }
import ./tags { Tag }

// Those with headers share a tag. No word matches the tags of any other two.
pub spec fn are_told_apart(a: Storage, a_tag: Tag, b: Storage, b_tag: Tag) -> Bool {
  if a == :header and b == :header { a_tag == b_tag } else { tags.are_distinct(a_tag, b_tag) }
}

// Returns each alternative's tag, which is at least `narrow_by` bits shorter than its offer allows.
pub fn assign_tags(
  problem: Problem,
  plan: Plan,
  sequence: Sequence,
  narrow_by: Width,
) -> List<Tag> {
  proved require problem.is_feasible(plan), sequence.covers(plan)
  proved require sequence.by_word.sum(step => problem.step_room(plan, step))
    == problem.room_needed(plan)
  proved require problem.room_needed(plan) <= plans.room_for(narrow_by)
  claim result.size == plan.size
  claim every at, tag in result {
    tag.width + narrow_by <= (problem.candidates[at].offer(plan[at])?.longest_tag else -1)
  }

  claim every i, a in result {
    every j, b in result { i == j or are_told_apart(plan[i], a, plan[j], b) }
  }

  var tag_of = List.filled(plan.size, Tag { width: 0, value: 0 })
  assigned = tags.assign(tag_limits(problem, plan, sequence, narrow_by))
  for position, tag in assigned {
    invariant every at in 0..plan.size {
      if sequence.by_word[..position].has(step_to(plan, at)) {
        any found in 0..position {
          sequence.by_word[found] == step_to(plan, at) and tag_of[at] == assigned[found]
        }
      }
    }

    invariant every a in sequence.by_header {
      every b in sequence.by_header { tag_of[a] == tag_of[b] }
    }

    spec before = tag_of
    members = sequence.members(sequence.by_word[position])
    for rank, at in members {
      invariant every each in 0..plan.size {
        tag_of[each] == if members[..rank].has(each) { tag } else { before[each] }
      }

      tag_of[at] = tag
    }
  }

  tag_of
}

// Returns how long the tag of each branch on the word may be.
fn tag_limits(problem: Problem, plan: Plan, sequence: Sequence, narrow_by: Width) -> List<Width> {
  proved require problem.is_offered(plan), sequence.covers(plan)
  proved require sequence.by_word.sum(step => problem.step_room(plan, step))
    <= plans.room_for(narrow_by)
  claim result.sum(width => plans.room_for(width)) <= plans.all_room
  claim result.size == sequence.by_word.size
  claim every position, step in sequence.by_word {
    result[position] + narrow_by == problem.offer(plan, sequence.first_member(step)).longest_tag
  }

  longest =
    sequence.by_word.map(step => problem.offer(plan, sequence.first_member(step)).longest_tag)

  prove longest.map(width => Int(plans.room_for(width)))
    == sequence.by_word.map(step => problem.step_room(plan, step))

  // No limit is lowered past 0.
  prove every width in longest { width >= narrow_by }

  lowered: List<Width> = longest.map(width => width - narrow_by)
  proof lowered_limits_have_room(longest, lowered, narrow_by)
  lowered
}

spec fn step_to(plan: [Storage], at: Size) -> Step {
  if plan.get(at) == :header { :headers } else { :alternative(at) }
}

proof fn lowered_limits_have_room(longest: [Width], lowered: [Width], narrow_by: Width) {
  require longest.sum(width => plans.room_for(width)) <= plans.room_for(narrow_by)
  require lowered.size == longest.size,
    every at, width in lowered { width + narrow_by == longest[at] }
  claim lowered.sum(width => plans.room_for(width)) <= plans.all_room

  prove lowered.map(width => Int(plans.room_for(width)))
    == longest.map(width => (1 << narrow_by) * Int(plans.room_for(width)))

  sum_scaled(
    longest,
    1 << narrow_by,
    width => plans.room_for(width),
    width => (1 << narrow_by) * plans.room_for(width),
  )
}
