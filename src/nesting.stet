// Orders the types so that each is encoded after those in its fields. A field whose type turns out
// to be all immediates can then be packed into a word like a number.
import ./schema { Schema }

// Returns every type's position. Those that contain a recursive type have no such order, and come
// last. They lose nothing by that, since they can never be all immediates.
pub fn innermost_first(types: Schema) -> List<Size> {
  count = types.variants.size
  var users = List.filled(count, List<Size>()), waiting_for = List.filled(count, 0)
  for at, variant in types.variants {
    for alternative in variant.alternatives {
      for field in alternative.fields {
        :variant(inner) = field.kind else continue
        users[inner].push(at)
        waiting_for[at] += 1
      }
    }
  }

  positions = List<Size>.filled_by(count, at => at)
  var order = positions.filter(at => waiting_for[at] == 0), done = 0
  while done < order.size {
    for user in users[order[done]] {
      waiting_for[user] -= 1
      if waiting_for[user] == 0 { order.push(user) }
    }

    done += 1
  }

  order + positions.filter(at => waiting_for[at] > 0)
}
