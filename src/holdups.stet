// Works out what isn't published, and which translations it's waiting for.
import ./edition { Approved, Edition }
import ./entry { Id, Language }
import ./manifest { Listing }
import ./pair { Mismatch, Number, Pair, Revision }
import ./removals { Removals }

// An entry's latest revision in one language. It's malformed if it's garbled or doesn't parse.
pub type Draft = absent | malformed(Number) | written(Revision)
pub data Latest { english: Draft = :absent, french: Draft = :absent }

// An entry whose newest pair refers to entries that aren't ready.
pub data HeldBack { id: Id, newest: Pair, missing: List<Id> }

pub type Need =
  | write  // Something refers to the entry, but nobody has saved it.
  | translate(from: Language, Number)
  | approve(english: Number, french: Number)
  | reconcile(english: Number, french: Number, Mismatch)  // As they stand, they can't be approved.
  | replace(english: Number, french: Number)              // Their pair was withdrawn.
  | unlink(retired: Id)
  | repair(Language, Number)

// `words` and `entries` count the entries whose latest wording would still wait if this were the
// only job left. That includes the entry itself.
pub data Holdup { id: Id, need: Need, words: Int, entries: Int }

pub fn held_back(approved: Approved, chosen: Edition) -> List<HeldBack> {
  held = approved.filter_map((id, pairs) => {
    newest = try pair.newest(pairs)
    missing = newest.references().keys().filter(target => not chosen.pairs.has(target))
    if missing.is_empty() { none } else { HeldBack { id, newest, missing } }
  })

  held.sorted_by(item => item.id.sort_key())
}

// Lists every job, starting with the one that holds up the most words. `approved` has just the
// pairs that remain.
pub fn rank(
  drafts: Map<Id, Latest>,
  approved: Approved,
  chosen: Edition,
  removed: Removals,
) -> List<Holdup> {
  pieces = unpublished(drafts, approved, chosen, removed)
  routes = Routes(pieces, approved, chosen)
  var jobs = List<Job>(), holdups = List<Holdup>()
  for at, piece in pieces { jobs.push(Job { piece: at, need: piece.need else continue }) }
  for batch in jobs.chunks(jobs_per_mask) {
    masks = routes.blockers(batch)
    for bit, job in batch {
      var words = 0, entries = 0
      for at, mask in masks {
        if ((mask >> bit) & 1) == 0 { continue }
        words += pieces[at].words
        entries += 1
      }

      holdups.push(Holdup { id: pieces[job.piece].id, need: job.need, words, entries })
    }
  }

  holdups.sorted_by(holdup => (-holdup.words, -holdup.entries, holdup.id.sort_key()))
}

// An entry whose latest wording isn't live. With no need, that wording is a held pair.
type Piece { id: Id, need: Need? = none, words: Int = 0, references: Set<Id> = Set() }

// A step to be taken, with its piece's position.
type Job { piece: Int, need: Need }

fn unpublished(
  drafts: Map<Id, Latest>,
  approved: Approved,
  chosen: Edition,
  removed: Removals,
) -> List<Piece> {
  var pieces = Map<Id, Piece>(), mentioned = Set<Id>()
  for held in held_back(approved, chosen) {
    words = max(held.newest.english.wording.word_count(), held.newest.french.wording.word_count())
    need = next_step(held.id, Latest {}, held.newest, removed)  // Its drafts may all be gone.
    pieces[held.id] = Piece { id: held.id, need, words, references: held.newest.references() }
    mentioned.extend(held.missing)
  }

  for id, latest in drafts {
    if removed.is_retired(id) { continue }
    newest = pair.newest(if approved.get(id) is some(found) { found[..] } else { [] })
    need = next_step(id, latest, newest, removed) else continue
    edit piece = pieces.get_or_insert(id, Piece { id })
    piece.need = need

    // Drafts take the place of a held pair. A broken one is taken to keep that pair's references.
    revisions = [
      unpaired_revision(latest.english, :en, newest),
      unpaired_revision(latest.french, :fr, newest),
    ]
    if revisions.any(revision => revision is not none) { piece.references = Set() }
    for revision in revisions {
      text = (revision else continue).wording
      piece.words = max(piece.words, text.word_count())
      piece.references.add_all(text.references)
      mentioned.add_all(text.references)
    }
  }

  // Each piece that refers to a retired entry has a step, which is taken to drop that reference.
  for _, edit piece in pieces {
    piece.references.retain(target => not removed.is_retired(target))
  }

  mentioned.retain(
    id => not pieces.has(id) and not chosen.pairs.has(id) and not removed.is_retired(id)
  )
  pieces.values() + mentioned.map(id => Piece { id, need: :write })
}

// A route is one way for an entry to go out: by its latest wording, or by an earlier pair that
// stands in. Route n is piece n's latest wording, and the stand-ins come after all of those.
type Routes {
  owners: List<Int>,            // for each route, its piece
  by_piece: List<List<Int>>,    // for each piece, its routes
  dependents: List<List<Int>>,  // for each piece that isn't live, the routes that refer to it
}

fn Routes.new(pieces: [Piece], approved: Approved, chosen: Edition) -> Routes {
  var positions = Map<Id, Int>()
  for at, piece in pieces { positions[piece.id] = at }

  var routes = Routes {
    owners: [],
    by_piece: List.filled(pieces.size, List<Int>()),
    dependents: List.filled(pieces.size, List<Int>()),
  }

  for at, piece in pieces { routes.add(at, piece.references, positions, chosen) }
  for at, piece in pieces {
    // A held pair that's the latest wording is added twice, which does no harm, as both copies are
    // blocked together.
    for earlier in approved.get(piece.id) else continue {
      // No job leads to a pair that refers to an entry which nobody is asked to write.
      if earlier.references().all(target => chosen.pairs.has(target) or positions.has(target)) {
        routes.add(at, earlier.references(), positions, chosen)
      }
    }
  }

  routes
}

fn Routes.add(
  edit self,
  piece: Int,
  references: Set<Id>,
  positions: Map<Id, Int>,
  chosen: Edition,
) {
  for target in references {
    if not chosen.pairs.has(target) { @dependents[positions[target]].push(@owners.size) }
  }

  @by_piece[piece].push(@owners.size)
  @owners.push(piece)
}

// Each job may block most of the routes, so many are followed at once, as the bits of a mask.
const jobs_per_mask = 64

// Returns a mask for each piece, whose bit n is set if its latest wording can't go out without
// jobs[n]. What refers to an entry is only blocked once every route of that entry is.
fn Routes.blockers(self, jobs: [Job]) -> List<u64> {
  require jobs.size <= jobs_per_mask

  var masks = List.filled(@owners.size, u64(0))
  var changed = Deque<Int>(), is_queued = List.filled(@by_piece.size, false)
  for bit, job in jobs {
    masks[job.piece] = u64(1) << bit
    changed.push_back(job.piece)
  }

  while changed.pop_front() is some(piece) {
    is_queued[piece] = false
    var shared = u64.max_value()
    for route in @by_piece[piece] { shared &= masks[route] }
    for dependent in @dependents[piece] {
      if (shared & ~masks[dependent]) == 0 { continue }
      masks[dependent] |= shared
      owner = @owners[dependent]
      if not replace(edit is_queued[owner], true) { changed.push_back(owner) }
    }
  }

  masks.truncate(@by_piece.size)
  masks
}

// Such a draft is only the latest because the file of a later one is gone.
fn is_superseded(number: Number, language: Language, newest: read Pair?) -> Bool {
  newest is some(paired) and number < paired.side(language).number
}

// Returns the draft unless the newest pair has it or a later one. It compares the wording too, so
// that an edit in place is noticed.
fn unpaired_revision(draft: Draft, language: Language, newest: read Pair?) -> read Revision? {
  :written(revision) = draft else return none
  if is_superseded(revision.number, language, newest) { return none }
  if newest is some(paired) and paired.side(language).wording.source == revision.wording.source {
    return none
  }

  revision
}

// Whether nothing is left to do for this draft.
spec fn is_settled(draft: Draft, paired: Revision?) -> Bool {
  match draft {
    :absent => true
    :malformed(number) => paired is some(side) and number < side.number
    :written(revision) => paired is some(side)
      and (revision.number < side.number or side.wording.source == revision.wording.source)
  }
}

fn next_step(id: Id, latest: Latest, newest: read Pair?, removed: Removals) -> Need? {
  // An approval is only asked for where `step_to_pair` does, and never for withdrawn numbers.
  claim if result is some(:approve(english, french)) {
    step_to_pair(latest, newest) == result
      and not removed.is_withdrawn(Listing { id, english, french })
  }

  // No step is dropped, and the only one that's added is to drop a reference to a retired entry.
  claim if result is some(:unlink(target)) {
    removed.is_retired(target)
  } else {
    (result is none) == (step_to_pair(latest, newest) is none)
  }

  need = step_to_pair(latest, newest)
  if need is some(:repair(_, _)) { return need }
  retired = latest_references(latest, newest).filter(target => removed.is_retired(target))
  if retired.min_by(target => target.sort_key()) is some(first) { return :unlink(first) }
  if need is some(:approve(english, french))
      and removed.is_withdrawn(Listing { id, english, french }) {
    return :replace(english, french)
  }

  need
}

// Returns what the unpaired drafts refer to, or if there are none, what the newest pair does.
fn latest_references(latest: Latest, newest: read Pair?) -> List<Id> {
  match (
    unpaired_revision(latest.english, :en, newest),
    unpaired_revision(latest.french, :fr, newest),
  ) {
    (none, none) => newest?.references().keys() else []
    (some(only), none) | (none, some(only)) => only.wording.references.keys()
    (some(english), some(french)) =>
      english.wording.references.keys() + french.wording.references.keys()
  }
}

// The step that would bring the latest drafts into a pair, whatever they refer to.
fn step_to_pair(latest: Latest, newest: read Pair?) -> Need? {
  // Editors are only told to approve the latest drafts, and only if those make a pair.
  claim if result is some(:approve(english_number, french_number)) {
    latest.english is :written(english)
      and english.number == english_number
      and latest.french is :written(french)
      and french.number == french_number
      and english.wording.references == french.wording.references
  }

  // Approving them is never in vain: no pair that's already approved would count as newer.
  claim if result is some(:approve(english_number, french_number)) and newest is some(paired) {
    english_number + french_number >= paired.english.number + paired.french.number
  }

  // There's a step exactly if a latest draft is neither in the newest pair nor older than it.
  claim (result is none)
    == (is_settled(latest.english, newest?.english) and is_settled(latest.french, newest?.french))

  if latest.french is :malformed(number) and not is_superseded(number, :fr, newest) {
    return :repair(:fr, number)
  }

  if latest.english is :malformed(number) and not is_superseded(number, :en, newest) {
    return :repair(:en, number)
  }

  match (
    unpaired_revision(latest.english, :en, newest),
    unpaired_revision(latest.french, :fr, newest),
  ) {
    (none, none) => none
    (some(english), none) => :translate(:en, english.number)
    (none, some(french)) => :translate(:fr, french.number)
    (some(english), some(french)) => {
      _ = Pair(english, french) catch mismatch {
        return :reconcile(english.number, french.number, mismatch)
      }

      :approve(english.number, french.number)
    }
  }
}
