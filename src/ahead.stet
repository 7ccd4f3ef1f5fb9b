// Decides on the edition that sends one entry out ahead of the rest.
import ./edition { Approved, Edition }
import ./entry { Id }
import ./pair { Pair }
import ./site { Site }

pub type Obstacle =
  | cannot_keep(others: List<Id>)  // What readers have of these is none of their approved pairs.
  | waits_for(targets: List<Id>)   // The pair refers to these, which aren't live.

pub fn newest_pair(id: Id, approved: Approved) -> read Pair? { pair.newest(try approved.get(id)) }

// Returns the edition that has this pair for the entry, and every other entry as readers have it.
pub fn edition_with(id: Id, newest: Pair, approved: Approved, shown: Site) -> Edition {
  var pairs = Map<Id, Pair>(), unknown = List<Id>()
  for other in shown.entries {
    if other == id { continue }
    if live_pair(other, approved, shown) is some(kept) {
      pairs[other] = kept
    } else {
      unknown.push(other)
    }
  }

  if not unknown.is_empty() { fail Obstacle.cannot_keep(unknown) }
  missing = newest.references().filter(target => target != id and not shown.entries.has(target))
  if not missing.is_empty() { fail Obstacle.waits_for(missing.keys()) }
  pairs[id] = newest
  Edition(pairs)
}

// Of two wordings that give the very same pages, it returns the one that was approved later.
fn live_pair(id: Id, approved: Approved, shown: Site) -> read Pair? {
  (try approved.get(id)).last_where(candidate => shown.shows(id, candidate))
}
