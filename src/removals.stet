// What the editors have taken back: the pairs that they withdrew and the entries that they retired.
// An approval itself is never removed, so this decides which of them still count.
import json { Json }
import ./contents { Listing }
import ./edition { Approved }
import ./entry { Id, Language }
import ./pair { Pair }

// The two wordings of a pair.
pub data Texts { english: Text, french: Text }

pub data Removals {
  // The numbers that were ever withdrawn, with the wordings that have been approved under them
  // since. A withdrawn wording isn't listed, so no file that's restored can bring it back.
  withdrawals: Map<Listing, List<Texts>>,
  // Each entry that was ever retired, and whether it still is.
  retirements: Map<Id, Bool>,
}

pub Removals is Json

pub type Change = withdraw(Listing) | approve(Id, Pair) | retire(Id) | reinstate(Id)

pub fn Removals.new() -> Removals { Removals { withdrawals: Map(), retirements: Map() } }

pub fn Removals.after(self, change: Change) -> Removals {
  var changed = copy self
  match change {
    :withdraw(listing) => changed.withdrawals[listing] = []
    :approve(id, approved) => if edit changed.withdrawals.get(Listing.of(id, approved))
        is some(since) {
      since.push_unique(texts_of(approved))
    }
    :retire(id) => changed.retirements[id] = true
    :reinstate(id) => if @is_retired(id) { changed.retirements[id] = false }
  }

  changed
}

pub fn Removals.is_retired(self, id: Id) -> Bool { @retirements.get(id) == true }

// Whether these numbers were withdrawn, and haven't been approved since.
pub fn Removals.is_withdrawn(self, listing: Listing) -> Bool {
  @withdrawals.get(listing) is some(since) and since.is_empty()
}

// Whether the entry was ever retired, or had a pair withdrawn.
pub fn Removals.mentions(self, id: Id) -> Bool {
  @retirements.has(id) or @withdrawals.any((listing, _) => listing.id == id)
}

// Returns 0 if none of the entry's pairs was ever withdrawn.
pub fn Removals.highest_number(self, id: Id, language: Language) -> Int {
  var highest = 0
  for listing, _ in @withdrawals {
    if listing.id == id { highest = max(highest, listing.number(language)) }
  }

  highest
}

// Returns the live pairs that have no approval left, apart from those that were taken back.
pub fn Removals.lost(self, listed: Set<Listing>, remaining: Approved) -> List<Listing> {
  contents.lost(listed, remaining)
    .filter(listing => not @is_withdrawn(listing) and not @is_retired(listing.id))
}

// Leaves out the retired entries, and the withdrawn pairs of the others.
pub fn Removals.remaining(self, take recorded: Approved) -> Approved {
  var approved = Approved()
  for id, pairs in take recorded {
    if not @is_retired(id) { approved[id] = @remaining_pairs(id, pairs) }
  }

  approved
}

// Leaves out the withdrawn pairs, whether or not the entry is retired.
pub fn Removals.remaining_pairs(self, id: Id, take pairs: List<Pair>) -> List<Pair> {
  pairs.retain(candidate => {
    since = @withdrawals.get(Listing.of(id, candidate)) else return true
    since.has(texts_of(candidate))
  })

  pairs
}

fn texts_of(approved: Pair) -> Texts {
  Texts { english: approved.english.wording.source, french: approved.french.wording.source }
}
