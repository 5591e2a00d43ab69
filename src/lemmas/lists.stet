// General facts about lists, for other proofs to use.

pub proof fn differ_only_in_order<T: Exact>(one: [T], other: [T]) {
  require one.all_distinct(item => item) and other.all_distinct(item => item)
  require every item in one { other.has(item) }
  require every item in other { one.has(item) }

  claim is_permutation(one, other)
}
