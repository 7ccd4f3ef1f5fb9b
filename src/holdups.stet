// Works out what isn't published, and which translations it's waiting for.
import graph { Graph }
import ./edition { Approved, Edition }
import ./entry { Id, Language }
import ./pair { Number, Pair, Revision }
import ./wording { Wording }

// An entry's latest revision in one language. An edit in place can leave it malformed.
pub type Draft = absent | malformed(Number) | written(Revision)
pub data Latest { english: Draft = :absent, french: Draft = :absent }

// An entry whose newest pair refers to entries that aren't ready.
pub data HeldBack { id: Id, newest: Pair, missing: List<Id> }

pub type Need =
  | write  // Something refers to the entry, but nobody has saved it.
  | translate(from: Language, Number)
  | approve(english: Number, french: Number)
  | repair(Language, Number)

// `words` and `entries` count what waits for this job, which includes the entry itself.
pub data Holdup { id: Id, need: Need, words: Int, entries: Int }

pub fn held_back(approved: Approved, chosen: Edition) -> List<HeldBack> {
  held = approved.filter_map((id, pairs) => {
    newest = try pair.newest(pairs)
    missing = newest.references().keys().filter(target => not chosen.pairs.has(target))
    if missing.is_empty() { none } else { HeldBack { id, newest, missing } }
  })

  held.sorted_by(item => item.id.sort_key())
}

// Lists every job, starting with the one that holds up the most words.
pub fn rank(drafts: Map<Id, Latest>, approved: Approved, chosen: Edition) -> List<Holdup> {
  pieces = unpublished(drafts, approved, chosen)
  dependents = dependents_of(pieces, chosen)
  var holdups = List<Holdup>()
  for at, piece in pieces {
    need = piece.need else continue

    // An entry may have both a held pair and a later draft. It counts once, as the longer one.
    var words = Map<Id, Int>()

    // allow(slow-guard): it checks the list of starts, which has one item.
    for reached in dependents.reachable([at]) {
      edit longest = words.get_or_insert(pieces[reached].id, 0)
      longest = max(longest, pieces[reached].words)
    }

    holdups.push(Holdup { id: piece.id, need, words: words.values().sum(), entries: words.size })
  }

  holdups.sorted_by(holdup => (-holdup.words, -holdup.entries, holdup.id.sort_key()))
}

// Unpublished wording: a held pair, which needs no work itself, or else an entry's unpaired drafts.
type Piece { id: Id, need: Need?, words: Int = 0, references: Set<Id> = Set() }

fn Piece.include(edit self, text: Wording) {
  @words = max(@words, text.word_count())
  @references.add_all(text.references)
}

// Held pairs come first.
fn unpublished(drafts: Map<Id, Latest>, approved: Approved, chosen: Edition) -> List<Piece> {
  var pieces = List<Piece>()
  for held in held_back(approved, chosen) {
    var piece = Piece { id: held.id, need: none }
    for language in Language.all { piece.include(held.newest.side(language).wording) }
    pieces.push(piece)
  }

  for id, latest in drafts {
    pairs = if approved.get(id) is some(found) { found[..] } else { [] }
    if unpaired(id, latest, pair.newest(pairs)) is some(piece) { pieces.push(piece) }
  }

  var unwritten = Set<Id>()
  for piece in pieces { unwritten.add_all(piece.references) }
  for piece in pieces { unwritten.swap_remove(piece.id) }
  unwritten.retain(id => not chosen.pairs.has(id))
  pieces + unwritten.map(id => Piece { id, need: :write })
}

// Compares the wording and not the revision's number, so that an edit in place is noticed.
fn unpaired(id: Id, latest: Latest, newest: read Pair?) -> Piece? {
  var piece = Piece { id, need: none }, ahead = List<(Language, Number)>(), repair: Need? = none
  for language in Language.all {
    match if language is :en { latest.english } else { latest.french } {
      :absent => {}
      :malformed(number) => repair = :repair(language, number)
      :written(draft) => {
        if newest is some(paired) and paired.side(language).wording.source == draft.wording.source {
          continue
        }

        ahead.push((language, draft.number))
        piece.include(draft.wording)
      }
    }
  }

  piece.need = repair else match ahead {
    [(language, number)] => Need.translate(language, number)
    [(_, english), (_, french)] => Need.approve(english, french)
    else => return none
  }

  piece
}

// Has an edge from each piece to those that can't go out before it does. A reference to an entry
// that isn't ready waits for that entry's held pair, or if it has none, for its drafts.
fn dependents_of(pieces: [Piece], chosen: Edition) -> Graph {
  var first_piece = Map<Id, Int>()
  for at, piece in reverse pieces { first_piece[piece.id] = at }

  var dependents = List.filled(pieces.size, List<Int>())
  for at, piece in pieces {
    for target in piece.references {
      if not chosen.pairs.has(target) { dependents[first_piece[target]].push(at) }
    }
  }

  Graph.of_lists(dependents)
}
