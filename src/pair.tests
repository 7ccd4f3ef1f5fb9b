import ./helpers { id, pair_of, revision }

test "the two languages may order and repeat their references differently" {
  pair = Pair(revision(1, "A\n[[a]] [[b]]"), revision(2, "A\n[[b|B]] [[a]] [[b]]"))
  expect "{pair}" == "en 1 = fr 2"
  expect pair.references() == Set.of([id("a"), id("b")])
}

test "revisions that refer to different entries aren't a pair" {
  expect ("{Pair(revision(1, "A\n[[a]] [[b]]"), revision(1, "A\n[[a]] [[term:b]]"))}" catch e {
    "{e}"
  }) == "only the English refers to b, and only the French refers to term:b"

  expect Pair(revision(1, "A"), revision(1, "A\n[[a]]")) fails Mismatch { .. }
}

test "approving older revisions later doesn't make them the newest" {
  expect newest([pair_of(2, 2), pair_of(1, 2), pair_of(2, 1)]) == pair_of(2, 2)
  expect newest([]) is none
}

test "of two pairs that cross and tie, the one approved later is the newest" {
  expect newest([pair_of(3, 2), pair_of(2, 3)]) == pair_of(2, 3)
  expect newest([pair_of(2, 3), pair_of(3, 2)]) == pair_of(3, 2)
}

test "the largest revision numbers still compare" {
  most = Int.max_value()
  expect newest([pair_of(most, most), pair_of(most, 1)]) == pair_of(most, most)
}
