// Finds a good plan quickly, by giving out the room for tags where it saves the most.
import ./offers { Cost, Storage }
import ./plans { Plan, Problem, Room }

// The saving is over a header. It leaves out the tests, which depend on the rest of the plan.
data Change { at: Size, storage: Storage, saving: Cost, room: Room }

// What decides which changes are made first.
type Priority = saving_for_room | saving

pub fn good_plan(problem: Problem) -> Plan {
  claim problem.is_feasible(result)
  claim problem.cost(result) <= problem.cost(problem.all_headers())
  claim problem.favors_immediates(result)

  // Going by the saving for the room usually does best. But a tiny tag can then take a sliver of
  // the room that a wide one needs all of, however much more the wide one would save.
  (thrifty, bold) = (fill_tags(problem, :saving_for_room), fill_tags(problem, :saving))
  filled = if problem.score(bold) < problem.score(thrifty) { bold } else { thrifty }

  // The extra tests can outweigh the savings. They aren't weighed one change at a time, since the
  // first change alone adds a test for everything, and would seldom pay for it.
  plain = problem.all_headers()
  best = if problem.score(filled) < problem.score(plain) { filled } else { plain }

  // Filling misses this plan if it needs the headers' tag, or has an immediate that saves nothing.
  immediates = problem.all_immediates() else return best
  if problem.score(immediates) < problem.score(best) { immediates } else { best }
}

fn fill_tags(problem: Problem, priority: Priority) -> Plan {
  claim problem.is_feasible(result)

  var chosen = List.filled_by(problem.candidates.size, at => {
    Change { at, storage: :header, saving: 0, room: 0 }
  })

  var room = plans.all_room - problem.reference_room()  // One tag is kept for the headers.
  for change in most_promising_first(problem, priority) {
    invariant every at, each in chosen { each.at == at and is_on_offer(problem, each) }
    invariant room >= 0
    invariant chosen.sum(each => each.room) + room + problem.reference_room() == plans.all_room

    current = chosen[change.at]
    if change.saving > current.saving and change.room <= room + current.room {
      room += current.room - change.room
      chosen[change.at] = change
    }
  }

  chosen.map(change => change.storage)
}

spec fn is_on_offer(problem: Problem, change: Change) -> Bool {
  problem.candidates.get(change.at)?.offer(change.storage) is not none
    and change.room == problem.own_room(change.at, change.storage)
}

fn most_promising_first(problem: Problem, priority: Priority) -> List<Change> {
  claim every change in result { is_on_offer(problem, change) }

  var changes = List<Change>()
  for at, candidate in problem.candidates {
    with_header = candidate.header_cost(problem.prices, is_only: false)
    for storage in [Storage.immediate, Storage.tagged] {
      offer = candidate.offer(storage) else continue
      room = plans.room_for(offer.longest_tag)
      changes.push(Change { at, storage, saving: with_header - offer.cost, room })
    }
  }

  match priority {
    :saving_for_room => changes.sort_by(change => -F64(change.saving) / F64(change.room))
    :saving => changes.sort_by(change => -change.saving)
  }

  changes
}
