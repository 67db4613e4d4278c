// A value that comes from reading some of a recording's rows again. `is_unchanged` says that they
// were the same as when they were recorded. No check of a file is sure to notice a change, so the
// proofs have to carry that along as a condition.
pub data Fetched<T> { value: T, is_unchanged: ProofOnly<Bool> }

// Moves the values, which may be most of the memory that's in use, and doesn't copy them.
pub fn gather<T>(take parts: List<Fetched<T>>) -> Fetched<List<T>> {
  spec all = old parts
  claim result.value.size == all.size
    and every k, value in result.value { identical(value, all[k].value) }
  claim result.is_unchanged == every each in all { each.is_unchanged }

  var values = List<T>()
  for each in take parts { values.push(take each.value) }

  Fetched { value: values, is_unchanged: proof_only(every each in all { each.is_unchanged }) }
}
