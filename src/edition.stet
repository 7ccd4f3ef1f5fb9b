// Decides what's published. One choice serves both languages, and it's made from approved pairs
// alone, so this module never sees a draft.
import ./entry { Id }
import ./pair { Pair, is_newer }

// Each entry's pairs, in the order of their approval.
pub type Approved = Map<Id, List<Pair>>

pub type Edition { pub readonly pairs: Map<Id, Pair> }
  // No reference dangles, in either language.
  claim every _, chosen in @pairs {
    every target in chosen.english.wording.references { @pairs.has(target) }
  }
  claim every _, chosen in @pairs {
    every target in chosen.french.wording.references { @pairs.has(target) }
  }

pub fn Edition.new(take pairs: Map<Id, Pair>) -> Edition {
  proved require every _, chosen in pairs {
    every target in chosen.references() { pairs.has(target) }
  }

  claim identical(result.pairs, old pairs)

  Edition { pairs }
}

// Whether these entries could be published together: each has an approved pair that refers only to
// entries among them.
spec fn could_go_live(approved: Approved, entries: Set<Id>) -> Bool {
  every id in entries {
    approved.has(id) and any candidate in approved[id] {
      every target in candidate.english.wording.references { entries.has(target) }
    }
  }
}

// Whether `chosen` is one of the pairs, and each newer one refers to something that isn't live.
spec fn is_best_choice(pairs: [Pair], chosen: Pair, live: Set<Id>) -> Bool {
  any at in 0..pairs.size {
    identical(pairs[at], chosen) and every other in 0..pairs.size {
      if is_newer(pairs, other, at) {
        any target in pairs[other].english.wording.references { not live.has(target) }
      }
    }
  }
}

pub fn assemble(approved: Approved) -> Edition {
  // Each entry shows a pair that was approved for it, and the newest one that can go out.
  claim if Set.of(result.pairs.keys()) returns live {
    every id, chosen in result.pairs {
      approved.has(id) and is_best_choice(approved[id], chosen, live)
    }
  }

  claim every id, chosen in result.pairs {
    approved.has(id) and any candidate in approved[id] { identical(candidate, chosen) }
  }

  // No entry is left out if there's any way to publish it.
  claim every entries: Set<Id> {
    if could_go_live(approved, entries) {
      every id in entries { result.pairs.has(id) }
    }
  }

  ready = ready_entries(approved)
  var pairs = Map<Id, Pair>()
  for id in ready {
    invariant every done, chosen in pairs {
      approved.has(done) and is_best_choice(approved[done], chosen, ready)
    }

    invariant every _, chosen in pairs { ready.has_all(chosen.references()) }
    invariant every other: Id {
      pairs.has(other) == (ready.has(other) and not _rest.has(other))
    }

    pairs[id] = best_choice(approved[id], ready)
  }

  // Without this step, the first claim needs the prover's longer search.
  prove if Set.of(pairs.keys()) returns published {
    every other: Id { published.has(other) == ready.has(other) }
  }

  Edition { pairs }
}

// Returns the entries that the two editions don't show alike, in the order of their manifests.
pub fn differences(first: Edition, second: Edition) -> List<Id> {
  claim every id: Id {
    result.has(id) == (first.pairs.get(id) != second.pairs.get(id))
  }

  ids = first.pairs.keys() + second.pairs.keys().filter(id => not first.pairs.has(id))
  prove every id: Id { ids.has(id) == (first.pairs.has(id) or second.pairs.has(id)) }
  changed = ids.filter(id => first.pairs.get(id) != second.pairs.get(id))
  prove every id: Id {
    changed.has(id) == (first.pairs.get(id) != second.pairs.get(id))
  }

  changed.sorted_by(id => id.sort_key())
}

fn best_choice(pairs: [Pair], ready: Set<Id>) -> Pair {
  proved require any candidate in pairs { ready.has_all(candidate.references()) }
  claim ready.has_all(result.references())
  claim is_best_choice(pairs, result, ready)

  at = pair.find_newest(pairs, candidate => ready.has_all(candidate.references()))
  prove at is not none  // So the claims don't rest on the panic below.
  pairs[at else panic("a ready entry has a pair that can go out")]
}

fn can_go_out(pairs: [Pair], ready: Set<Id>) -> Bool {
  pairs.any(candidate => ready.has_all(candidate.references()))
}

// Starts with every entry, and strikes out those that can't go out until none is left. Working down
// like this lets entries that refer to each other go live together.
fn ready_entries(approved: Approved) -> Set<Id> {
  claim could_go_live(approved, result)
  claim every entries: Set<Id> {
    if could_go_live(approved, entries) { result.has_all(entries) }
  }

  referrers = referrers_of(approved)
  var ready = Set.of(approved.keys())
  loop {
    var suspects = ready.keys().filter(id => not can_go_out(approved[id], ready))
    if suspects.is_empty() { return ready }

    // Following the referrers strikes out a long chain in one round, and not one link in each.
    while suspects.pop() is some(id) {
      if ready.has(id) and not can_go_out(approved[id], ready) {
        ready.swap_remove(id)
        if referrers.get(id) is some(others) { suspects.append(others.keys()) }
      }
    }
  }
}

fn referrers_of(approved: Approved) -> Map<Id, Set<Id>> {
  var referrers = Map<Id, Set<Id>>()
  for id, pairs in approved {
    for candidate in pairs {
      for target in candidate.references() { referrers.get_or_insert(target, Set()).add(id) }
    }
  }

  referrers
}
