// Decides on the edition that sends one entry out ahead of the rest.
import ./edition { Approved, Edition }
import ./entry { Id }
import ./pair { Pair }
import ./site { Site }

pub type Obstacle =
  | cannot_keep(others: List<Id>)  // What readers have of these is none of their approved pairs.
  | waits_for(targets: List<Id>)   // The pair refers to these, which aren't live.

// Whether it's one of the entry's pairs, and none of them is newer.
pub spec fn is_newest(id: Id, wanted: Pair, approved: Approved) -> Bool {
  approved.has(id) and any at in 0..approved[id].size {
    identical(approved[id][at], wanted)
      and every other in 0..approved[id].size { not pair.is_newer(approved[id], other, at) }
  }
}

pub fn newest_pair(id: Id, approved: Approved) -> read Pair? {
  claim if result is some(wanted) {
    is_newest(id, wanted, approved)
  } else {
    not approved.has(id) or approved[id].is_empty()
  }

  pair.newest(try approved.get(id))
}

// Whether it's one of the entry's approved pairs, and the one that readers have.
spec fn is_kept(id: Id, kept: Pair, approved: Approved, shown: Site) -> Bool {
  approved.has(id)
    and (any candidate in approved[id] { identical(candidate, kept) })
    and shown.shows(id, kept)
}

spec fn can_keep(id: Id, approved: Approved, shown: Site) -> Bool {
  approved.has(id) and any candidate in approved[id] { shown.shows(id, candidate) }
}

// Returns the edition that has this pair for the entry, and every other entry as readers have it.
pub fn edition_with(id: Id, newest: Pair, approved: Approved, shown: Site) -> Edition {
  claim if succeeds { result.pairs.has(id) and identical(result.pairs[id], newest) }

  // No other entry is added, taken down or given another pair.
  claim if succeeds {
    every other: Id {
      other == id or result.pairs.has(other) == shown.entries.has(other)
    }
  }

  claim if succeeds {
    every other, kept in result.pairs { other == id or is_kept(other, kept, approved, shown) }
  }

  // It's only refused if there's no such edition.
  claim if fails {
    (any other in shown.entries { other != id and not can_keep(other, approved, shown) })
      or any target in newest.english.wording.references {
        target != id and not shown.entries.has(target)
      }
  }

  var pairs = Map<Id, Pair>(), unknown = List<Id>()
  for other in shown.entries {
    invariant every done, kept in pairs {
      shown.entries.has(done) and is_kept(done, kept, approved, shown)
    }

    invariant every done in shown.entries {
      _rest.has(done) or done == id or pairs.has(done) or not unknown.is_empty()
    }

    if other == id { continue }
    if live_pair(other, approved, shown) is some(kept) {
      pairs[other] = kept
    } else {
      unknown.push(other)
    }
  }

  if not unknown.is_empty() { fail Obstacle.cannot_keep(unknown) }
  missing = newest.references().filter(target => target != id and not shown.entries.has(target))
  if not missing.is_empty() { fail Obstacle.waits_for(missing.keys()) }
  pairs[id] = newest
  Edition(pairs)
}

// Whether there's such an edition, and its tables of contents aren't the ones that readers have.
pub fn would_repair_tables_of_contents(
  id: Id,
  newest: Pair,
  approved: Approved,
  shown: Site,
) -> Bool {
  chosen = edition_with(id, newest, approved, shown) catch _ { return false }
  not shown.has_tables_of_contents_of(chosen)
}

// Of two wordings that give the very same pages, it returns the one that was approved later.
fn live_pair(id: Id, approved: Approved, shown: Site) -> read Pair? {
  claim if result is some(kept) {
    is_kept(id, kept, approved, shown)
  } else {
    not can_keep(id, approved, shown)
  }

  (try approved.get(id)).last_where(candidate => shown.shows(id, candidate))
}
