// Orders the types so that each is encoded after those in its fields. A field whose type turns out
// to be all immediates then needs only its own width, like a number.
import ./ordering
import ./schema { Schema }

// Returns every type's position. Those that contain a recursive type have no such order, and come
// last. They lose nothing by that, since they can never be all immediates.
pub fn innermost_first(types: Schema) -> List<Size> {
  claim ordering.is_ordering(result, types.variants.size)

  count = types.variants.size
  var users = List.filled(count, List<Size>()), waiting_for = List.filled(count, 0)
  for at, variant in types.variants {
    for alternative in variant.alternatives {
      for field in alternative.fields {
        :variant(inner) = field.kind else continue
        users[inner].push(at)
        waiting_for[at] += 1
      }
    }
  }

  positions = List<Size>.filled_by(count, at => at)
  var order = positions.filter(at => waiting_for[at] == 0), done = 0
  while done < order.size {
    invariant is_listed_if_ready(order, waiting_for)

    for user in users[order[done]] {
      waiting_for[user] -= 1
      if waiting_for[user] == 0 { order.push(user) }
    }

    done += 1
  }

  recursive = positions.filter(at => waiting_for[at] > 0)
  prove every at: Size {
    positions.count_of(at) == if at < count { 1 } else { 0 }
  }

  whole = order + recursive
  proof ordering.reordered(whole, positions, count)
  whole
}

// A type is listed once if it's waiting for no other, and otherwise not yet.
spec fn is_listed_if_ready(order: [Size], waiting_for: [Int]) -> Bool {
  every at: Size {
    order.count_of(at) == if at < waiting_for.size and waiting_for[at] <= 0 { 1 } else { 0 }
  }
}
