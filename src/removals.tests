import ./helpers { id, pair_of }

fn removals_after(changes: [Change]) -> Removals {
  var removed = Removals()
  for change in changes { removed = removed.after(change) }
  removed
}

fn withdrawal(name: Str, english: Int, french: Int) -> Change {
  :withdraw(Listing { id: id(name), english, french })
}

// Both a and term:a have these pairs.
fn remaining_of(pairs: List<Pair>, changes: [Change]) -> Approved {
  removals_after(changes).remaining(Map.of_pairs([(id("a"), pairs), (id("term:a"), pairs)]))
}

test "a withdrawal takes out every wording under its numbers, and nothing else" {
  pairs: List<Pair> = [pair_of(2, 1, "$5"), pair_of(1, 2), pair_of(2, 1, "$9"), pair_of(2, 2)]
  remaining = remaining_of(pairs, [withdrawal("a", 2, 1)])
  expect remaining[id("a")] == [pair_of(1, 2), pair_of(2, 2)]
  expect remaining[id("term:a")] == pairs
}

test "approving again brings back only that wording, until it's withdrawn again" {
  pairs: List<Pair> = [pair_of(1, 1, "$5"), pair_of(1, 1, "$9")]
  again = pairs[each(0, 1)]
  changes: List<Change> = [withdrawal("a", 1, 1), :approve(id("a"), again)]
  expect remaining_of(pairs, changes)[id("a")] == [again]
  expect remaining_of(pairs, changes + [withdrawal("a", 1, 1)])[id("a")].is_empty()
}

test "reinstating undoes a retirement, but no withdrawal" {
  pairs: List<Pair> = [pair_of(1, 1), pair_of(2, 2)]
  changes: List<Change> = [withdrawal("a", 2, 2), :retire(id("a"))]
  expect remaining_of(pairs, changes).keys() == [id("term:a")]
  expect remaining_of(pairs, changes + [:reinstate(id("a"))])[id("a")] == [pair_of(1, 1)]
}

test "repeating a change adds nothing" {
  changes: List<Change> = [
    withdrawal("a", 1, 1),
    :approve(id("a"), pair_of(1, 1)),
    :retire(id("a")),
    :reinstate(id("a")),
  ]
  last = each(changes)
  once = removals_after([each(changes), last])
  expect once.after(last) == once
}
