import ./helpers { approved_of, id, pair_of }

fn published(approvals: [(Str, Pair)]) -> Text {
  pairs = assemble(approved_of(approvals)).pairs
  pairs.map((entry, chosen) => "{entry}: {chosen}").sorted().join(", ")
}

test "each entry gets its newest pair" {
  expect published([("a", pair_of(1, 1)), ("a", pair_of(3, 2)), ("b", pair_of(1, 4))])
    == "a: en 3 = fr 2, b: en 1 = fr 4"
  expect published([]) == ""
}

test "a term that isn't ready holds back all that lead to it" {
  expect published([
    ("a", pair_of(1, 1, "[[b]]")),
    ("b", pair_of(1, 1, "[[term:x]]")),
    ("x", pair_of(1, 1)),
  ]) == "x: en 1 = fr 1"
}

test "entries that refer to each other go live together, or not at all" {
  expect published([("a", pair_of(1, 1, "[[a]] [[b]]")), ("b", pair_of(1, 1, "[[a]]"))])
    == "a: en 1 = fr 1, b: en 1 = fr 1"
  expect published([("a", pair_of(1, 1, "[[b]]")), ("b", pair_of(1, 1, "[[a]] [[c]]"))]) == ""
}

test "while the newest pair is held back, an older one stays, and so do its referrers" {
  expect published([
    ("a", pair_of(1, 1)),
    ("a", pair_of(2, 2, "[[missing]]")),
    ("b", pair_of(1, 1, "[[a]]")),
  ]) == "a: en 1 = fr 1, b: en 1 = fr 1"
}

type Place = Int where 0 <= it < 4
type Small = Int where 1 <= it <= 3
data Approval { entry: Place, english: Small, french: Small, target: Place?, second_target: Place? }

fn Approval.targets(self) -> List<Place> { [@target, @second_target].filter_map(target => target) }

fn Approval.pair(self) -> Pair {
  pair_of(@english, @french, @targets().map(target => "[[{target}]]").join(" "))
}

fn edition_of(approvals: [Approval]) -> Edition {
  names = ["0", "1", "2", "3"]
  assemble(approved_of(approvals.map(approval => (names[approval.entry], approval.pair()))))
}

// Tries every set of entries, as a mask of bits, and keeps the largest that has no dangling link.
test "the choice matches a search of every possible edition" (approvals: List<Approval>) {
  var best = Map<Id, Pair>()
  for mask in 0..16 {
    entries = [0, 1, 2, 3].filter(entry => ((mask >> entry) & 1) == 1)
    var choice = Map<Id, Pair>()
    for approval in approvals.sorted_by(approval => approval.english + approval.french) {
      if entries.has(approval.entry) and approval.targets().all(target => entries.has(target)) {
        choice[id("{approval.entry}")] = approval.pair()
      }
    }

    if choice.size == entries.size and choice.size > best.size { best = choice }
  }

  expect edition_of(approvals).pairs == best
}

test "one more approval never takes an entry down" (approvals: List<Approval>, next: Approval) {
  later = edition_of(approvals + [next])
  expect edition_of(approvals).pairs.all((entry, _) => later.pairs.has(entry))
}
