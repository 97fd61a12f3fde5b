// Moves `id` to just before another, or to the end if that's none or has gone.
pub fn moved(ids: [Int], id: Int, before: Int?) -> List<Int> {
  // Reordering never loses a line, or repeats one.
  claim is_permutation(result, ids)

  var reordered: List<Int> = ids
  from = ids.find(id) else return reordered
  _ = reordered.remove(from)
  reordered.insert(reordered.find_where(other => other == before) else reordered.size, id)
  reordered
}

expect moved([1, 2, 3], 3, 1) == [3, 1, 2]
expect moved([1, 2, 3], 1, 3) == [2, 1, 3]
expect moved([1, 2, 3], 1, 9) == [2, 3, 1]
expect moved([1, 2, 3], 9, 1) == [1, 2, 3]
