// Ranks amounts of bytes: the inputs' shares or savings, or the episodes' drops. So a tie goes to
// the first input in the header, or to the earlier episode.

// The larger amount comes first, and equal ones keep their order.
pub spec fn ranks_before(amounts: [Int], i: Int, j: Int) -> Bool {
  (own, other) = (amounts.get(i) else 0, amounts.get(j) else 0)
  own > other or (own == other and i < j)
}

// The positions of the amounts that are above 0, with the largest first.
pub fn largest_first(amounts: [Int]) -> List<Size> {
  claim every i in result { i < amounts.size }
  claim every i in 0..amounts.size { result.has(i) == (amounts[i] > 0) }
  claim every k in 0..result.size {
    every j in 0..k { ranks_before(amounts, result[j], result[k]) }
  }

  claim if every amount in amounts { amount >= 0 } { total_of(result, amounts) == amounts.sum() }

  var positive = List<Size>()
  for i, amount in amounts {
    invariant every k in 0..positive.size {
      positive[k] < i and every j in 0..k { positive[j] < positive[k] }
    }

    invariant if every each in amounts { each >= 0 } {
      total_of(positive, amounts) == amounts[..i].sum()
    }

    if amount > 0 { positive.push(i) }
  }

  positive.sorted_by(i => -amounts[i])
}

// The sum of the amounts at these positions.
pub spec fn total_of(group: [Size], amounts: [Int]) -> Int { group.sum(i => amounts.get(i) else 0) }
