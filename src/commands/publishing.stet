// The commands `publish` and `recover`, which change what readers have, and `status`, which says
// what they would do.
import ../approvals
import ../drafts
import ../edition { Approved, Edition }
import ../edition_files
import ../entry { Id }
import ../holdups
import ../live
import ../manifest { Listing }
import ../one_entry
import ../removal_file
import ../removals { Removals }
import ../report
import ../site { Site }
import ../workspace { Refusal, Workspace }

pub spec fn found_nothing_lost() -> Bool {
  any edition_files.live_pairs(_) returned listed {
    every removals.Removals.remaining(removed, _) returned approved {
      every listing in listed { removals.is_accounted_for(listing, approved, removed) }
    }
  }
}

pub spec fn was_live(shown: Site) -> Bool {
  (any edition_files.live_pairs(_) returned listed { identical(listed, shown.listed) })
    and any edition_files.live_pages(_) returned files { identical(files, shown.files) }
}

pub fn publish(path: Path, accept_loss: Bool, edit output: Text) {
  claim if succeeds { live.publish returned _ }

  // The live pairs are read once recovery is over, and from then on only `live.publish` writes. So
  // a refusal leaves readers with what recovery gave them.
  claim before edition_files.live_pairs(_) { live.recover returned _ }
  claim live.recover.calls.size <= 1
  claim never uses files except [
    files.read,
    workspace.open_to_edit,
    live.recover,
    approvals.make_durable,
    removal_file.make_durable,
    live.publish,
  ]

  // It isn't refused if nothing is lost, or if the loss is accepted.
  claim if accept_loss or found_nothing_lost() {
    after approvals.load_all(_) returned _ { live.publish called }
  }

  space = workspace.open_to_edit(path)
  output.add(report.recovery(live.recover(space)))
  (removed, recorded) = load_durable_records(space)
  approved = removed.remaining(recorded)
  if not accept_loss {
    check_nothing_lost(edition_files.live_pairs(space), approved, removed)
  }

  chosen = edition.assemble(approved)
  output.add(report.published(live.publish(space, chosen), chosen))
  output.add(backlog(space, approved, chosen, removed))
}

pub fn publish_only(path: Path, id: Id, edit output: Text) {
  // As in a plain publish, what's live is read once recovery is over, and from then on only
  // `live.publish` writes.
  claim before edition_files.live_pairs(_) { live.recover returned _ }
  claim before edition_files.live_pages(_) { live.recover returned _ }
  claim live.recover.calls.size <= 1
  claim never uses files except [
    files.read,
    workspace.open_to_edit,
    live.recover,
    approvals.make_durable,
    removal_file.make_durable,
    live.publish,
  ]

  space = workspace.open_to_edit(path)
  output.add(report.recovery(live.recover(space)))
  said = send_one_entry(space, id) catch Refusal(refusal) {
    fail Refusal { message: "can't publish only {id}: {refusal.message}" }
  }

  output.add(said)
}

// Makes the entry's newest pair live, and changes no other entry. Call `live.recover` first.
fn send_one_entry(space: Workspace, id: Id) -> Text {
  // It only succeeds without publishing if readers already have the newest pair.
  claim if succeeds {
    live.publish returned _ or any site.Site.shows(shown, entry, wanted) returned true {
      entry == id and was_live(shown) and any removals.Removals.remaining(_, _) returned approved {
        one_entry.is_newest(id, wanted, approved)
      }
    }
  }

  (removed, recorded) = load_durable_records(space)
  shown = Site.for_replacing(
    id,
    edition_files.live_pairs(space),
    edition_files.live_pages(space),
    recorded,
  )
  approved = removed.remaining(recorded)
  newest = one_entry.newest_pair(id, approved)
  if newest is some(wanted)
      and shown.shows(id, wanted)
      and not one_entry.would_repair_tables_of_contents(id, wanted, approved, shown) {
    return report.already_live(Listing.of(id, wanted))
  }

  check_nothing_lost(shown.listed, approved, removed)
  wanted = newest else fail Refusal { message: report.no_pair_refusal(removed.is_retired(id)) }
  chosen = one_entry.edition_with(id, wanted, approved, shown) catch obstacle {
    fail Refusal { message: report.obstacle_refusal(obstacle, shown.listed, removed) }
  }

  prove every other, kept in chosen.pairs {
    not removed.is_retired(other) and not removals.is_barred(removed, other, kept)
  }

  report.published_alone(live.publish(space, chosen), Listing.of(id, wanted))
}

// Syncs both records first, so that a power cut can't undo what an edition was made from.
fn load_durable_records(space: Workspace) -> (Removals, Approved) {
  approvals.make_durable(space)
  removal_file.make_durable(space)
  removed = removal_file.load(space)
  (removed, approvals.load_all(space))
}

fn check_nothing_lost(listed: Set<Listing>, approved: Approved, removed: Removals) {
  lost = removed.lost(listed, approved)
  if not lost.is_empty() { fail Refusal { message: report.loss_refusal(lost) } }
}

pub fn recover(path: Path, edit output: Text) {
  space = workspace.open_to_edit(path)
  outcome = live.recover(space)
  output.add(
    if outcome is :not_needed { "No publish was interrupted.\n" } else { report.recovery(outcome) }
  )
  output.add(status(space))
}

pub fn status(space: Workspace) -> Text {
  removed = removal_file.load(space)
  approved = removed.remaining(approvals.load_all(space))
  chosen = edition.assemble(approved)
  report.state(edition_files.live_state(space, chosen), chosen)
    + report.losses(removed.lost(edition_files.live_pairs(space), approved))
    + backlog(space, approved, chosen, removed)
}

// Drafts are read only for this report, and so never before the link is flipped.
fn backlog(space: Workspace, approved: Approved, chosen: Edition, removed: Removals) -> Text {
  ranked = holdups.rank(drafts.load_latest(space, approved), approved, chosen, removed)
  report.held_back(holdups.held_back(approved, chosen), chosen, removed) + report.ranking(ranked)
}
