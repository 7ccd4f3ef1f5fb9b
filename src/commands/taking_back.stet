// The commands `withdraw`, `retire` and `reinstate`, and `history`, which shows what they did.
import ../approvals
import ../command_line { Withdraw }
import ../drafts
import ../edition
import ../edition_files
import ../entry { Id }
import ../history
import ../manifest { Listing }
import ../removal_file
import ../removals { Change, Removals }
import ../report
import ../workspace { Refusal, Workspace }

pub fn withdraw(path: Path, id: Id, options: Withdraw) -> Text {
  listing = Listing { id, english: options.english, french: options.french }
  space = workspace.open_to_edit(path)
  removed = removal_file.load(space)
  if not was_ever_approved(space, removed, listing) {
    fail Refusal { message: "{listing} was never approved" }
  }

  "Withdrew {listing}.\n"
    + take_back(space, removed, id, :withdraw(listing), options.accept_knock_on)
}

pub fn retire(path: Path, id: Id, accept_knock_on: Bool) -> Text {
  space = workspace.open_to_edit(path)
  removed = removal_file.load(space)
  check_known(space, removed, id)
  "Retired {id}.\n" + take_back(space, removed, id, :retire(id), accept_knock_on)
}

// Records a withdrawal or a retirement for this entry, and says what the next publish will change.
fn take_back(
  space: Workspace,
  removed: Removals,
  id: Id,
  change: Change,
  accept_knock_on: Bool,
) -> Text {
  approvals.make_durable(space)  // Otherwise a power cut could undo what the comparison rests on.
  recorded = approvals.load_all(space)
  earlier = edition.assemble(removed.remaining(recorded))
  later = edition.assemble(removed.after(change).remaining(recorded))
  changed = edition.differences(earlier, later)
  others = changed.filter(other => other != id)
  if not accept_knock_on and not others.is_empty() {
    fail Refusal { message: report.knock_on_refusal(others, later) }
  }

  _ = removal_file.save(space, removed, change)
  report.changes(changed, later)
}

pub fn reinstate(path: Path, id: Id) -> Text {
  space = workspace.open_to_edit(path)
  removed = removal_file.load(space)
  check_known(space, removed, id)
  _ = removal_file.save(space, removed, :reinstate(id))
  "Reinstated {id}.\n"
}

pub fn show_history(space: Workspace, id: Id) -> Text {
  removed = removal_file.load(space)
  check_known(space, removed, id)
  lines = history.of(id, approvals.load_if_any(space, id), removed, edition_files.live_pairs(space))
  report.history_of(id, removed.is_retired(id), lines)
}

// Any trace of the entry will do, since its drafts or its approvals may have been deleted.
fn check_known(space: Workspace, removed: Removals, id: Id) {
  is_known = not approvals.load_if_any(space, id).is_empty()
    or removed.mentions(id)
    or drafts.has_any(space, id)
    or edition_files.live_pairs(space).any(listing => listing.id == id)
  if not is_known { fail Refusal { message: "{id} was never saved or approved" } }
}

// Its approval's file may have been deleted, or restored from an older backup.
fn was_ever_approved(space: Workspace, removed: Removals, listing: Listing) -> Bool {
  approvals.load_if_any(space, listing.id).any(found => Listing.of(listing.id, found) == listing)
    or removed.withdrawals.has(listing)
    or edition_files.live_pairs(space).has(listing)
}
