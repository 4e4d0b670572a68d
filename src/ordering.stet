// Facts about a list that puts positions in some order, for proofs.

// Each of the positions below `count` is there once.
pub spec fn is_ordering(order: [Size], count: Int) -> Bool {
  is_permutation(order.map(at => Int(at)), range_list(0, count))
}

pub proof fn has_each_once(order: [Size], count: Int) {
  require is_ordering(order, count), count >= 0
  claim order.size == count and every at in order { at < count }
  claim every at in 0..count {
    any each in order { each == at }
  }

  claim every j in 0..order.size {
    every i in 0..j { order[i] != order[j] }
  }
}

pub proof fn reordered(order: [Size], original: [Size], count: Int) {
  require is_ordering(original, count), is_permutation(order, original)
  claim is_ordering(order, count)
}
