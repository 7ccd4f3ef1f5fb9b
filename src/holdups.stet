// Works out what isn't published, and which translations it's waiting for.
import graph { Graph }
import ./edition { Approved, Edition }
import ./entry { Id, Language }
import ./pair { Mismatch, Number, Pair, Revision }
import ./wording { Wording }

// An entry's latest revision in one language. An edit in place can leave it malformed.
pub type Draft = absent | malformed(Number) | written(Revision)
pub data Latest { english: Draft = :absent, french: Draft = :absent }

// An entry whose newest pair refers to entries that aren't ready.
pub data HeldBack { id: Id, newest: Pair, missing: List<Id> }

pub type Need =
  | write  // Something refers to the entry, but nobody has saved it.
  | translate(from: Language, Number)
  | approve(english: Number, french: Number)
  | reconcile(english: Number, french: Number, Mismatch)  // As they stand, they can't be approved.
  | repair(Language, Number)

// `words` and `entries` count what waits for this job, which includes the entry itself.
pub data Holdup { id: Id, need: Need, words: Int, entries: Int }

pub fn held_back(approved: Approved, chosen: Edition) -> List<HeldBack> {
  held = approved.filter_map((id, pairs) => {
    newest = try pair.newest(pairs)
    missing = newest.references().keys().filter(target => not chosen.pairs.has(target))
    if missing.is_empty() { none } else { HeldBack { id, newest, missing } }
  })

  held.sorted_by(item => item.id.sort_key())
}

// Lists every job, starting with the one that holds up the most words.
pub fn rank(drafts: Map<Id, Latest>, approved: Approved, chosen: Edition) -> List<Holdup> {
  pieces = unpublished(drafts, approved, chosen)
  dependents = dependents_of(pieces, chosen)
  var holdups = List<Holdup>()
  for at, piece in pieces {
    need = piece.need else continue

    // An entry may have both a held pair and a later draft. It counts once, as the longer one.
    var words = Map<Id, Int>()

    // allow(slow-guard): it checks the list of starts, which has one item.
    for reached in dependents.reachable([at]) {
      edit longest = words.get_or_insert(pieces[reached].id, 0)
      longest = max(longest, pieces[reached].words)
    }

    holdups.push(Holdup { id: piece.id, need, words: words.values().sum(), entries: words.size })
  }

  holdups.sorted_by(holdup => (-holdup.words, -holdup.entries, holdup.id.sort_key()))
}

// Unpublished wording: a held pair, which needs no work itself, or else an entry's unpaired drafts.
type Piece { id: Id, need: Need?, words: Int = 0, references: Set<Id> = Set() }

fn Piece.include(edit self, text: Wording) {
  @words = max(@words, text.word_count())
  @references.add_all(text.references)
}

// Held pairs come first.
fn unpublished(drafts: Map<Id, Latest>, approved: Approved, chosen: Edition) -> List<Piece> {
  var pieces = List<Piece>()
  for held in held_back(approved, chosen) {
    var piece = Piece { id: held.id, need: none }
    for language in Language.all { piece.include(held.newest.side(language).wording) }
    pieces.push(piece)
  }

  for id, latest in drafts {
    pairs = if approved.get(id) is some(found) { found[..] } else { [] }
    if unpaired(id, latest, pair.newest(pairs)) is some(piece) { pieces.push(piece) }
  }

  var unwritten = Set<Id>()
  for piece in pieces { unwritten.add_all(piece.references) }
  for piece in pieces { unwritten.swap_remove(piece.id) }
  unwritten.retain(id => not chosen.pairs.has(id))
  pieces + unwritten.map(id => Piece { id, need: :write })
}

fn unpaired(id: Id, latest: Latest, newest: read Pair?) -> Piece? {
  var piece = Piece { id, need: try next_step(latest, newest) }
  if ahead(latest.english, :en, newest) is some(draft) { piece.include(draft.wording) }
  if ahead(latest.french, :fr, newest) is some(draft) { piece.include(draft.wording) }
  piece
}

// Returns the draft unless the newest pair has it. It compares the wording and not the revision's
// number, so that an edit in place is noticed.
fn ahead(draft: Draft, language: Language, newest: read Pair?) -> read Revision? {
  :written(revision) = draft else return none
  if newest is some(paired) and paired.side(language).wording.source == revision.wording.source {
    return none
  }

  revision
}

// Whether nothing is left to do for this draft.
spec fn is_settled(draft: Draft, paired: Revision?) -> Bool {
  match draft {
    :absent => true
    :malformed(_) => false
    :written(revision) => paired is some(side) and side.wording.source == revision.wording.source
  }
}

fn next_step(latest: Latest, newest: read Pair?) -> Need? {
  // Editors are only told to approve the latest drafts, and only if those make a pair.
  claim if result is some(:approve(english_number, french_number)) {
    latest.english is :written(english)
      and english.number == english_number
      and latest.french is :written(french)
      and french.number == french_number
      and english.wording.references == french.wording.references
  }

  // There's a step exactly if a latest draft isn't in the newest pair.
  claim (result is none)
    == (is_settled(latest.english, newest?.english) and is_settled(latest.french, newest?.french))

  if latest.french is :malformed(number) { return :repair(:fr, number) }
  if latest.english is :malformed(number) { return :repair(:en, number) }
  match (ahead(latest.english, :en, newest), ahead(latest.french, :fr, newest)) {
    (none, none) => none
    (some(english), none) => :translate(:en, english.number)
    (none, some(french)) => :translate(:fr, french.number)
    (some(english), some(french)) => {
      _ = Pair(english, french) catch mismatch {
        return :reconcile(english.number, french.number, mismatch)
      }

      :approve(english.number, french.number)
    }
  }
}

// Has an edge from each piece to those that can't go out before it does. A reference to an entry
// that isn't ready waits for that entry's held pair, or if it has none, for its drafts.
fn dependents_of(pieces: [Piece], chosen: Edition) -> Graph {
  var first_piece = Map<Id, Int>()
  for at, piece in reverse pieces { first_piece[piece.id] = at }

  var dependents = List.filled(pieces.size, List<Int>())
  for at, piece in pieces {
    for target in piece.references {
      if not chosen.pairs.has(target) { dependents[first_piece[target]].push(at) }
    }
  }

  Graph.of_lists(dependents)
}
