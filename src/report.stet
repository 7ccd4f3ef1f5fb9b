// Words what the commands tell the editors.
import unicode
import ./edition { Edition }
import ./edition_files { State }
import ./entry { Id }
import ./history { Line }
import ./holdups { HeldBack, Holdup, Need }
import ./live { Published, Recovery }
import ./manifest { Listing }
import ./one_entry { Obstacle }
import ./removals { Removals }

pub fn recovery(outcome: Recovery) -> Text {
  match outcome {
    :not_needed => ""
    :discarded => "Discarded the staging of an interrupted publish.\n"
    :finished(number) => "Finished an interrupted publish of edition {number}.\n"
  }
}

pub fn published(outcome: Published, chosen: Edition) -> Text {
  state = if outcome.is_new { "is now live" } else { "is still current" }
  "Edition {outcome.number} {state}, with {size_of(chosen)} in both languages.\n"
}

pub fn published_alone(outcome: Published, listing: Listing) -> Text {
  if not outcome.is_new { return already_live(listing) }
  "Published {listing} in edition {outcome.number}.\n"
}

pub fn already_live(listing: Listing) -> Text { "{listing} is already live.\n" }

pub fn no_pair_refusal(is_retired: Bool) -> Text {
  if is_retired { return "it's retired, so reinstate it first" }
  "it has no approved pair, so approve an English and a French revision first"
}

pub fn obstacle_refusal(obstacle: Obstacle, listed: Set<Listing>, removed: Removals) -> Text {
  match obstacle {
    :waits_for(targets) => "its newest pair waits for {names_of(targets, removed)} to be live. "
      + "Publish each of those first, or approve a pair that doesn't refer to them. Entries that "
      + "wait for each other need a plain `publish`"
    :cannot_keep(others) => {
      withdrawn =
        Set.of(listed.keys().filter(shown => removed.is_withdrawn(shown)).map(shown => shown.id))
      named = others.map(id => "{id} {why_not_kept(removed.is_retired(id), withdrawn.has(id))}")
      "other entries can't stay as readers have them: {named.join(", ")}. For each, reinstate it, "
        + "approve its live wording again or publish it first, or else use a plain `publish`, which "
        + "sends out all that's ready"
    }
  }
}

table why_not_kept(is_retired: Bool, is_withdrawn: Bool) -> Str {
  true  | _     => "is retired"
  false | true  => "has had its live pair withdrawn"
  false | false => "has live pages that match none of its approved pairs"
}

pub fn state(found: State, chosen: Edition) -> Text {
  match found {
    :unpublished => "Nothing is live. Publishing would show {size_of(chosen)}.\n"
    :current(number) => published(Published { number, is_new: false }, chosen)
    :outdated(number) =>
      "Edition {number} is out of date. Publishing would show {size_of(chosen)}.\n"
  }
}

pub fn loss_refusal(lost: [Listing]) -> Text {
  named = lost.map(listing => "{listing}").join(", ")
  "these live pairs have lost their approval: {named}. For each, restore the file in approvals/ or "
    + "approve the pair again, or else use `publish --accept-loss`"
}

pub fn losses(lost: [Listing]) -> Text {
  if lost.is_empty() { return "" }
  "\nPublishing is stopped, since these live pairs have lost their approval:\n"
    + lost.map(listing => "{listing}\n").join("")
}

// `later` is the edition that the approvals would give after a withdrawal or a retirement.
pub fn changes(changed: [Id], later: Edition) -> Text {
  changed.map(id => "{id} will {fate(id, later)}.\n").join("")
}

pub fn knock_on_refusal(others: [Id], later: Edition) -> Text {
  named = others.map(id => "{id} would {fate(id, later)}").join(", ")
  "other entries would change: {named}. To go ahead, add `--accept-knock-on`"
}

fn fate(id: Id, later: Edition) -> Text {
  if later.pairs.get(id) is some(older) { "go back to {older}" } else { "be left out" }
}

pub fn history_of(id: Id, is_retired: Bool, lines: [Line]) -> Text {
  var text = if is_retired { "{id} is retired.\n" } else { "" }
  if lines.is_empty() { text.add("No pairs.\n") }
  for line in lines {
    text.add("en {line.listing.english} = fr {line.listing.french}: ")
    text.add(if line.is_approved { "approved" } else { "withdrawn" })
    text.add(if line.is_live { ", live\n" } else { "\n" })
  }

  text
}

pub fn held_back(held: [HeldBack], chosen: Edition, removed: Removals) -> Text {
  if held.is_empty() { return "" }
  var text = "\nHeld back:\n"
  for item in held {
    text.add("{item.id} ({item.newest}) waits for {names_of(item.missing, removed)}")
    if chosen.pairs.get(item.id) is some(older) { text.add("; {older} stands in") }
    text.add("\n")
  }

  text
}

fn names_of(targets: [Id], removed: Removals) -> Text {
  targets.map(id => if removed.is_retired(id) { "{id} (retired)" } else { "{id}" }).join(", ")
}

pub fn ranking(ranked: [Holdup]) -> Text {
  if ranked.is_empty() { return "\nNo translations are outstanding.\n" }
  var rows: List<List<Text>> = [["words", "entries", "id", "next step"]]
  for holdup in ranked {
    rows.push(["{holdup.words}", "{holdup.entries}", "{holdup.id}", next_step(holdup.need)])
  }

  "\nTranslations holding up the most material:\n"
    + unicode.format_table(rows, [:right, :right, :left, :left])
}

fn next_step(need: Need) -> Text {
  match need {
    :write => "write it in both languages"
    :translate(from, number) => "translate {from.name} {number} into {from.other().title}"
    :approve(english, french) => "compare en {english} with fr {french}, and approve"
    :reconcile(english, french, mismatch) => "revise en {english} or fr {french}, since {mismatch}"
    :replace(english, french) => "revise en {english} or fr {french}, since that pair was withdrawn"
    :unlink(retired) => "revise it, since {retired} is retired"
    :repair(language, number) => "save {language.name} {number} again, since an edit broke it"
  }
}

fn size_of(chosen: Edition) -> Text {
  terms = chosen.pairs.count((id, _) => id.kind is :term)
  sections = chosen.pairs.size - terms
  "{sections.with_noun("section", "sections")} and {terms.with_noun("term", "terms")}"
}
