// Works out what became of each pair that an entry has had.
import ./entry { Id }
import ./manifest { Listing }
import ./pair { Pair }
import ./removals { Removals }

pub data Line { listing: Listing, is_approved: Bool, is_live: Bool }

// Lists each pair of numbers once, highest first. A withdrawal is listed even if its approval's
// file is gone.
pub fn of(id: Id, recorded: List<Pair>, removed: Removals, live: Set<Listing>) -> List<Line> {
  approved = Set.of(removed.remaining_pairs(id, recorded).map(kept => Listing.of(id, kept)))
  var listings = Set.of(recorded.map(found => Listing.of(id, found)))
  for listing, _ in removed.withdrawals {
    if listing.id == id and removed.is_withdrawn(listing) { listings.add(listing) }
  }

  listings.keys().sorted_by(listing => (-listing.english, -listing.french)).map(listing => Line {
    listing,
    is_approved: approved.has(listing),
    is_live: live.has(listing),
  })
}
