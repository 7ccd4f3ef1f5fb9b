import ./helpers { approved_of, id, pair_of, revision, site_of }
import ./pages

fn published(approvals: [(Str, Pair)]) -> Site {
  site_of(pages.render(edition.assemble(approved_of(approvals))))
}

test "another entry keeps its live wording, whichever it is of those with its numbers" {
  // The last two differ only in whether the link follows the title that's about to change.
  wordings = ["9 h", "8 h", "[[fees|the charges]]", "[[fees]]"].map(body => pair_of(1, 1, body))
  kept = wordings[each(0..4)]
  shown = published([("fees", pair_of(1, 1)), ("hours", kept)])

  // The title that readers have for fees is no longer among its approvals.
  newest = Pair(revision(2, "Fees for 2027"), revision(2, "Droits pour 2027"))
  var approved = approved_of([("fees", newest), ("rebate", pair_of(1, 1))])
  approved[id("hours")] = wordings + [pair_of(2, 2)]
  expect edition_with(id("fees"), newest, approved, shown).pairs
    == Map.of_pairs([(id("fees"), newest), (id("hours"), kept)])
}

test "nothing else is put in the place of a live wording that's no longer approved" {
  shown = published([("a", pair_of(2, 2)), ("b", pair_of(2, 2)), ("c", pair_of(2, 2))])
  approved = approved_of([("a", pair_of(1, 1)), ("b", pair_of(2, 2, "Edited"))])
  expect edition_with(id("fees"), pair_of(1, 1), approved, shown) fails Obstacle.cannot_keep([
    id("a"),
    id("b"),
    id("c"),
  ])
}

test "the pair may only refer to live entries and to itself" {
  approvals = [("live", pair_of(1, 1)), ("ready", pair_of(1, 1))]
  (approved, shown) = (approved_of(approvals), published(approvals[..1]))
  expect edition_with(id("a"), pair_of(1, 1, "[[a]] [[live]]"), approved, shown).pairs.size == 2
  expect edition_with(
    id("a"),
    pair_of(1, 1, "[[ready]] [[live]] [[term:a]]"),
    approved,
    shown,
  ) fails Obstacle.waits_for([id("ready"), id("term:a")])
}
