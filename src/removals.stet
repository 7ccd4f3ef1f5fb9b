// What the editors have taken back: the pairs that they withdrew and the entries that they retired.
// An approval itself is never removed, so this decides which of them still count.
import json { Json }
import ./edition { Approved }
import ./entry { Id, Language }
import ./manifest { Listing }
import ./pair { Pair }

// The two wordings of a pair.
pub data Texts { english: Text, french: Text }

pub data Removals {
  // The numbers that were ever withdrawn, with the wordings that have been approved under them
  // since. A withdrawn wording isn't listed, so no file that's restored can bring it back.
  withdrawals: Map<Listing, List<Texts>>,
  // Each entry that was ever retired, and whether it still is.
  retirements: Map<Id, Bool>,
}

pub Removals is Json

pub type Change = withdraw(Listing) | approve(Id, Pair) | retire(Id) | reinstate(Id)

pub fn Removals.new() -> Removals { Removals { withdrawals: Map(), retirements: Map() } }

// Whether the pair's numbers were withdrawn, and this very wording hasn't been approved since.
pub spec fn is_barred(removed: Removals, id: Id, candidate: Pair) -> Bool {
  listing = Listing { id, english: candidate.english.number, french: candidate.french.number }
  removed.withdrawals.has(listing) and not any texts in removed.withdrawals[listing] {
    texts.english == candidate.english.wording.source
      and texts.french == candidate.french.wording.source
  }
}

// Whether the two have the same numbers and the same words.
spec fn is_same(first: Pair, second: Pair) -> Bool {
  first.english.number == second.english.number
    and first.french.number == second.french.number
    and first.english.wording.source == second.english.wording.source
    and first.french.wording.source == second.french.wording.source
}

pub fn Removals.after(self, change: Change) -> Removals {
  // A withdrawal bars every wording with its numbers, and only approving one lets it in again.
  claim every id: Id, candidate: Pair {
    is_barred(result, id, candidate) == match change {
      :withdraw(listing) => is_barred(self, id, candidate)
        or (listing.id == id
          and listing.english == candidate.english.number
          and listing.french == candidate.french.number)
      :approve(entry, approved) =>
        is_barred(self, id, candidate) and not (entry == id and is_same(approved, candidate))
      :retire(_) | :reinstate(_) => is_barred(self, id, candidate)
    }
  }

  // Numbers that were once withdrawn are never forgotten.
  claim every listing: Listing {
    result.withdrawals.has(listing)
      == (@withdrawals.has(listing) or (change is :withdraw(named) and named == listing))
  }

  // They count as withdrawn until any wording is approved under them.
  claim every listing: Listing {
    result.is_withdrawn(listing) == match change {
      :withdraw(named) => named == listing or @is_withdrawn(listing)
      :approve(id, approved) => Listing.of(id, approved) != listing and @is_withdrawn(listing)
      :retire(_) | :reinstate(_) => @is_withdrawn(listing)
    }
  }

  // An entry is retired from its retirement until it's reinstated.
  claim every id: Id {
    result.is_retired(id) == match change {
      :retire(entry) => entry == id or @is_retired(id)
      :reinstate(entry) => entry != id and @is_retired(id)
      :withdraw(_) | :approve(_, _) => @is_retired(id)
    }
  }

  var changed = copy self
  match change {
    :withdraw(listing) => changed.withdrawals[listing] = []
    :approve(id, approved) => if edit changed.withdrawals.get(Listing.of(id, approved))
        is some(since) {
      since.push_unique(texts_of(approved))
    }
    :retire(id) => changed.retirements[id] = true
    :reinstate(id) => if @is_retired(id) { changed.retirements[id] = false }
  }

  changed
}

pub fn Removals.is_retired(self, id: Id) -> Bool { @retirements.get(id) == true }

// Whether these numbers were withdrawn, and haven't been approved since.
pub fn Removals.is_withdrawn(self, listing: Listing) -> Bool {
  @withdrawals.get(listing) is some(since) and since.is_empty()
}

// Whether the entry was ever retired, or had a pair withdrawn.
pub fn Removals.mentions(self, id: Id) -> Bool {
  @retirements.has(id) or @withdrawals.any((listing, _) => listing.id == id)
}

// Returns 0 if none of the entry's pairs was ever withdrawn.
pub fn Removals.highest_number(self, id: Id, language: Language) -> Int {
  claim result >= 0 and every listing, _ in @withdrawals {
    if listing.id == id {
      (if language is :en { listing.english } else { listing.french }) <= result
    }
  }

  manifest.highest_number(@withdrawals.keys(), id, language)
}

// Whether its entry has an approved pair with its two numbers.
spec fn is_approved(listing: Listing, approved: Approved) -> Bool {
  approved.has(listing.id) and any kept in approved[listing.id] {
    kept.english.number == listing.english and kept.french.number == listing.french
  }
}

// Whether a live pair still has an approval that counts, or else was taken back on purpose.
pub spec fn is_accounted_for(listing: Listing, remaining: Approved, removed: Removals) -> Bool {
  is_approved(listing, remaining)
    or removed.retirements.get(listing.id) == true
    or (removed.withdrawals.has(listing) and removed.withdrawals[listing].size == 0)
}

// Returns the live pairs that have no approval left, apart from those that were taken back.
pub fn Removals.lost(self, listed: Set<Listing>, remaining: Approved) -> List<Listing> {
  claim every listing: Listing {
    result.has(listing) == (listed.has(listing) and not is_accounted_for(listing, remaining, self))
  }

  without_approval(listed, remaining)
    .filter(listing => not @is_withdrawn(listing) and not @is_retired(listing.id))
}

// Keeps the order in which they're listed.
fn without_approval(listed: Set<Listing>, approved: Approved) -> List<Listing> {
  claim every listing: Listing {
    result.has(listing) == (listed.has(listing) and not is_approved(listing, approved))
  }

  listed.keys().filter(listing => {
    pairs = approved.get(listing.id) else return true
    not pairs.any(
      kept => kept.english.number == listing.english and kept.french.number == listing.french
    )
  })
}

// Leaves out the retired entries, and the withdrawn pairs of the others.
pub fn Removals.remaining(self, take recorded: Approved) -> Approved {
  claim every id: Id {
    result.has(id) == ((old recorded).has(id) and @retirements.get(id) != true)
  }

  claim every id, pairs in result {
    identical(pairs, (old recorded)[id].filter(kept => not is_barred(self, id, kept)))
  }

  // So nothing that was taken back is left.
  claim every id, pairs in result {
    not @is_retired(id) and every kept in pairs { not is_barred(self, id, kept) }
  }

  recorded.retain((id, _) => not @is_retired(id))
  for id, edit pairs in recorded { pairs = @remaining_pairs(id, replace(edit pairs, [])) }
  recorded
}

// Leaves out the withdrawn pairs, whether or not the entry is retired.
pub fn Removals.remaining_pairs(self, id: Id, take pairs: List<Pair>) -> List<Pair> {
  claim identical(result, (old pairs).filter(kept => not is_barred(self, id, kept)))

  pairs.retain(candidate => @allows(id, candidate))
  pairs
}

pub fn Removals.allows(self, id: Id, candidate: Pair) -> Bool {
  claim result == not is_barred(self, id, candidate)

  since = @withdrawals.get(Listing.of(id, candidate)) else return true
  since.has(texts_of(candidate))
}

fn texts_of(approved: Pair) -> Texts {
  Texts { english: approved.english.wording.source, french: approved.french.wording.source }
}
