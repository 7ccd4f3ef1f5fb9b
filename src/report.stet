// Words what the commands tell the editors.
import ./edition { Edition }
import ./live { Published, Recovery }

pub fn recovery(outcome: Recovery) -> Text {
  match outcome {
    :not_needed => ""
    :discarded => "Discarded the staging of an interrupted publish.\n"
    :finished(number) => "Finished an interrupted publish of edition {number}.\n"
  }
}

pub fn published(outcome: Published, chosen: Edition) -> Text {
  state = if outcome.is_new { "is now live" } else { "is still current" }
  "Edition {outcome.number} {state}, with {size_of(chosen)} in both languages.\n"
}

fn size_of(chosen: Edition) -> Text {
  terms = chosen.pairs.count((id, _) => id.kind is :term)
  sections = chosen.pairs.size - terms
  "{sections.with_noun("section", "sections")} and {terms.with_noun("term", "terms")}"
}
