import cli
import io
import system
import ./approvals
import ./command_line { Command, Options, parse_id, read_options }
import ./commands/editing
import ./commands/taking_back
import ./drafts
import ./edition { Approved, Edition }
import ./edition_files
import ./entry { Id, Language }
import ./holdups
import ./live
import ./manifest { Listing }
import ./one_entry
import ./pair { Number, Revision }
import ./removal_file
import ./removals { Change, Removals }
import ./report
import ./site { Site }
import ./wording { is_legible }
import ./workspace { Refusal, Workspace }

// These are the only ways in which the program reaches files.
claim never uses files except [
  // These read, open or lock, and change nothing.
  files.read,
  io.Folder.open_to_edit,
  io.Folder.lock,
  system.Disk.lock,

  // These write or sync, and each has claims of its own.
  workspace.create,
  drafts.save,
  approvals.add,
  approvals.make_durable,
  removal_file.save,
  removal_file.make_durable,
  live.recover,
  live.publish,
]

// `live` is only ever replaced, in one step. No draft, approval or numbered edition is moved or
// removed.
claim before io.Folder.rename(_, from, to, _, _) {
  (from == "next" and to == "live") or (from == "editions/staging" and to.starts_with("editions/"))
}

claim before io.Folder.remove(_, path, _) { path == "next" }
claim before io.Folder.remove_tree(_, path, _) { path == "editions/staging" }

claim before io.Folder.save(_, path, _, _, _) {
  path.starts_with("editions/staging/") or path.starts_with("approvals/") or path == "removals.json"
}

// A revision is only saved for the entry and the language that the editor named.
claim before drafts.save(_, id, language, _, _, _) {
  any cli.read<Options>(_, _, _, _, _) returned options {
    options.command is :save(name, draft) and Id.parse(name) == id and draft.language == language
  }
}

// It's numbered with that entry's approvals and withdrawals in view.
claim before drafts.save(_, id, _, _, pairs, removed) {
  was_loaded(removed) and any approvals.load_if_any(_, entry) returned recorded {
    entry == id and identical(recorded, pairs)
  }
}

// A pair is only recorded at an editor's word, and holds the two revisions that they named.
claim before approvals.add(_, id, approved) {
  any cli.read<Options>(_, _, _, _, _) returned options {
    options.command is :approve(name, numbers)
      and Id.parse(name) == id
      and was_drafted(id, :en, numbers.english, approved.english)
      and was_drafted(id, :fr, numbers.french, approved.french)
  }
}

// Garbled text is never saved or approved, however it got into a draft's file.
claim before drafts.save(_, _, _, text, _, _) { is_legible(text.source) }

claim before approvals.add(_, _, approved) {
  is_legible(approved.english.wording.source) and is_legible(approved.french.wording.source)
}

// The record of removals only changes at an editor's word, and in just the way that they named.
claim before removal_file.save(_, removed, change) {
  was_loaded(removed)
    and any cli.read<Options>(_, _, _, _, _) returned options { asks_for(options.command, change) }
}

// A wording is only let in again once its approval is recorded.
claim before removal_file.save(_, _, change) {
  if change is :approve(id, approved) {
    any approvals.add(_, entry, added) returned _ { entry == id and identical(added, approved) }
  }
}

// Nothing is approved for a retired entry.
claim before approvals.add(_, id, _) {
  any removal_file.load(_) returned removed { not removed.is_retired(id) }
}

// Withdrawing or retiring changes no other entry, unless the command line accepts that.
claim before removal_file.save(_, removed, change) {
  any cli.read<Options>(_, _, _, _, _) returned options {
    match options.command {
      :withdraw(name, flags) => flags.accept_knock_on or spares_others(name, removed, change)
      :retire(name, flags) => flags.accept_knock_on or spares_others(name, removed, change)
      else => true
    }
  }
}

// What's published is made from the recorded approvals that remain and nothing else, once both
// records are durable. Without `--only`, what readers have plays no part in that.
claim before live.publish(_, chosen) {
  live.recover returned _
    and approvals.make_durable returned _
    and removal_file.make_durable returned _
    and any removal_file.load(_) returned removed {
      any cli.read<Options>(_, _, _, _, _) returned options {
        options.command is :publish(flags)
          and if flags.only is some(name) {
            was_made_for_one_entry(chosen, removed, name)
          } else {
            was_assembled(chosen, removed)
          }
      }
    }
}

// An edition starts from nothing, so it has no files but those that `live.publish` writes for it.
claim before live.publish(_, _) {
  io.Folder.remove_tree(path: "editions/staging", durable: true) returned _
    and live.publish never called
}

// No edition is staged with a retired entry or a withdrawn wording, whatever the command line says.
claim before live.publish(_, chosen) {
  any removal_file.load(_) returned removed {
    every id, shown in chosen.pairs {
      not removed.is_retired(id) and not removals.is_barred(removed, id, shown)
    }
  }
}

// Nothing is staged while a live pair's approval is lost, unless the command line accepts that.
claim before live.publish(_, _) {
  any cli.read<Options>(_, _, _, _, _) returned options {
    options.command is :publish(flags) and (flags.accept_loss or found_nothing_lost())
  }
}

spec fn found_nothing_lost() -> Bool {
  any edition_files.live_pairs(_) returned listed {
    every removals.Removals.remaining(removed, _) returned approved {
      every listing in listed { removals.is_accounted_for(listing, approved, removed) }
    }
  }
}

spec fn was_loaded(removed: Removals) -> Bool {
  any removal_file.load(_) returned loaded { identical(loaded, removed) }
}

// Whether these pairs are what these removals leave of the recorded approvals.
spec fn is_what_remains(approved: Approved, removed: Removals) -> Bool {
  any approvals.load_all(_) returned recorded {
    any removals.Removals.remaining(applied, given) returned remaining {
      identical(applied, removed) and identical(given, recorded) and identical(remaining, approved)
    }
  }
}

spec fn was_assembled(chosen: Edition, removed: Removals) -> Bool {
  any edition.assemble(approved) returned assembled {
    is_what_remains(approved, removed) and identical(assembled, chosen)
  }
}

// Whether this edition was made from the named entry's newest pair and what readers have.
spec fn was_made_for_one_entry(chosen: Edition, removed: Removals, name: Str) -> Bool {
  any one_entry.edition_with(id, wanted, approved, shown) returned made {
    Id.parse(name) == id
      and is_what_remains(approved, removed)
      and one_entry.is_newest(id, wanted, approved)
      and was_live(shown)
      and identical(made, chosen)
  }
}

spec fn was_live(shown: Site) -> Bool {
  (any edition_files.live_pairs(_) returned listed { identical(listed, shown.listed) })
    and any edition_files.live_pages(_) returned files { identical(files, shown.files) }
}

spec fn spares_others(name: Str, removed: Removals, change: Change) -> Bool {
  any edition.assemble(_) returned earlier {
    any edition.assemble(_) returned later {
      was_assembled(earlier, removed)
        and was_assembled(later, removed.after(change))
        and every id: Id {
          Id.parse(name) == id or earlier.pairs.get(id) == later.pairs.get(id)
        }
    }
  }
}

spec fn asks_for(command: Command, change: Change) -> Bool {
  match change {
    :withdraw(listing) => command is :withdraw(name, numbers)
      and Id.parse(name) == listing.id
      and numbers.english == listing.english
      and numbers.french == listing.french
    :approve(id, _) => command is :approve(name, _) and Id.parse(name) == id
    :retire(id) => command is :retire(name, _) and Id.parse(name) == id
    :reinstate(id) => command is :reinstate(name) and Id.parse(name) == id
  }
}

spec fn was_drafted(id: Id, language: Language, number: Number, side: Revision) -> Bool {
  any drafts.load(_, entry, in_language, numbered) returned draft {
    entry == id and in_language == language and numbered == number and identical(draft, side)
  }
}

// Drafts are read only for this report, and so never before the link is flipped.
fn backlog(space: Workspace, approved: Approved, chosen: Edition, removed: Removals) -> Text {
  ranked = holdups.rank(drafts.load_latest(space, approved), approved, chosen, removed)
  report.held_back(holdups.held_back(approved, chosen), chosen, removed) + report.ranking(ranked)
}

fn publish(path: Path, accept_loss: Bool, edit output: Text) {
  claim if succeeds { live.publish returned _ }

  // The live pairs are read once recovery is over, and from then on only `live.publish` writes. So
  // a refusal leaves readers with what recovery gave them.
  claim before edition_files.live_pairs(_) { live.recover returned _ }
  claim live.recover.calls.size <= 1
  claim never uses files except [
    files.read,
    workspace.open_to_edit,
    live.recover,
    approvals.make_durable,
    removal_file.make_durable,
    live.publish,
  ]

  // It isn't refused if nothing is lost, or if the loss is accepted.
  claim if accept_loss or found_nothing_lost() {
    after approvals.load_all(_) returned _ { live.publish called }
  }

  space = workspace.open_to_edit(path)
  output.add(report.recovery(live.recover(space)))
  (removed, recorded) = load_durable_records(space)
  approved = removed.remaining(recorded)
  if not accept_loss {
    check_nothing_lost(edition_files.live_pairs(space), approved, removed)
  }

  chosen = edition.assemble(approved)
  output.add(report.published(live.publish(space, chosen), chosen))
  output.add(backlog(space, approved, chosen, removed))
}

fn publish_only(path: Path, id: Id, edit output: Text) {
  // As in a plain publish, what's live is read once recovery is over, and from then on only
  // `live.publish` writes.
  claim before edition_files.live_pairs(_) { live.recover returned _ }
  claim before edition_files.live_pages(_) { live.recover returned _ }
  claim live.recover.calls.size <= 1
  claim never uses files except [
    files.read,
    workspace.open_to_edit,
    live.recover,
    approvals.make_durable,
    removal_file.make_durable,
    live.publish,
  ]

  space = workspace.open_to_edit(path)
  output.add(report.recovery(live.recover(space)))
  said = send_one_entry(space, id) catch Refusal(refusal) {
    fail Refusal { message: "can't publish only {id}: {refusal.message}" }
  }

  output.add(said)
}

// Makes the entry's newest pair live, and changes no other entry. Call `live.recover` first.
fn send_one_entry(space: Workspace, id: Id) -> Text {
  // It only succeeds without publishing if readers already have the newest pair.
  claim if succeeds {
    live.publish returned _ or any site.Site.shows(shown, entry, wanted) returned true {
      entry == id and was_live(shown) and any removals.Removals.remaining(_, _) returned approved {
        one_entry.is_newest(id, wanted, approved)
      }
    }
  }

  (removed, recorded) = load_durable_records(space)
  shown = Site.for_replacing(
    id,
    edition_files.live_pairs(space),
    edition_files.live_pages(space),
    recorded,
  )
  approved = removed.remaining(recorded)
  newest = one_entry.newest_pair(id, approved)
  if newest is some(wanted)
      and shown.shows(id, wanted)
      and not one_entry.would_repair_tables_of_contents(id, wanted, approved, shown) {
    return report.already_live(Listing.of(id, wanted))
  }

  check_nothing_lost(shown.listed, approved, removed)
  wanted = newest else fail Refusal { message: report.no_pair_refusal(removed.is_retired(id)) }
  chosen = one_entry.edition_with(id, wanted, approved, shown) catch obstacle {
    fail Refusal { message: report.obstacle_refusal(obstacle, shown.listed, removed) }
  }

  prove every other, kept in chosen.pairs {
    not removed.is_retired(other) and not removals.is_barred(removed, other, kept)
  }

  report.published_alone(live.publish(space, chosen), Listing.of(id, wanted))
}

// Syncs both records first, so that a power cut can't undo what an edition was made from.
fn load_durable_records(space: Workspace) -> (Removals, Approved) {
  approvals.make_durable(space)
  removal_file.make_durable(space)
  removed = removal_file.load(space)
  (removed, approvals.load_all(space))
}

fn check_nothing_lost(listed: Set<Listing>, approved: Approved, removed: Removals) {
  lost = removed.lost(listed, approved)
  if not lost.is_empty() { fail Refusal { message: report.loss_refusal(lost) } }
}

fn recover(path: Path, edit output: Text) {
  space = workspace.open_to_edit(path)
  outcome = live.recover(space)
  output.add(
    if outcome is :not_needed { "No publish was interrupted.\n" } else { report.recovery(outcome) }
  )
  output.add(status(space))
}

fn status(space: Workspace) -> Text {
  removed = removal_file.load(space)
  approved = removed.remaining(approvals.load_all(space))
  chosen = edition.assemble(approved)
  report.state(edition_files.live_state(space, chosen), chosen)
    + report.losses(removed.lost(edition_files.live_pairs(space), approved))
    + backlog(space, approved, chosen, removed)
}

fn run(options: Options, edit output: Text) {
  // Readers only get new editions when someone asks for them.
  claim if options.command is not :publish(_) { live.publish never called }
  claim if options.command is not :publish(_) | :recover { live.recover never called }

  // A withdrawal, a retirement or a reinstatement is one change to one file, and only succeeds once
  // that's made.
  claim if options.command is :withdraw(_, _) | :retire(_, _) | :reinstate(_) {
    removal_file.save.calls.size <= 1
      and drafts.save never called
      and approvals.add never called
      and if succeeds { removal_file.save returned _ }
  }

  // `status` and `history` change nothing.
  claim if options.command is :status | :history(_) {
    workspace.create never called
      and drafts.save never called
      and approvals.add never called
      and removal_file.save never called
      and io.Folder.open_to_edit never called
  }

  path = options.folder.path()
  match options.command {
    :init => workspace.create(path)
    :save(name, draft) => output.add(editing.save(path, parse_id(name), draft.language, draft.file))
    :approve(name, numbers) => output.add(editing.approve(path, parse_id(name), numbers))
    :withdraw(name, flags) => output.add(taking_back.withdraw(path, parse_id(name), flags))
    :retire(name, flags) =>
      output.add(taking_back.retire(path, parse_id(name), flags.accept_knock_on))
    :reinstate(name) => output.add(taking_back.reinstate(path, parse_id(name)))
    :history(name) =>
      output.add(taking_back.show_history(workspace.open_to_read(path), parse_id(name)))
    :publish(flags) => if flags.only is some(name) {
      publish_only(path, parse_id(name), edit output)
    } else {
      publish(path, flags.accept_loss, edit output)
    }
    :recover => recover(path, edit output)
    :status => output.add(status(workspace.open_to_read(path)))
  }
}

fn main() -> u8 {
  options = read_options() catch e { return cli.report(e) }

  // Output waits until the workspace is unlocked, so that a slow reader can't hold up the editors.
  var output = "", failure: Text? = none
  run(options, edit output) catch e {
    failure = match e {
      Refusal(refusal) => refusal.message
      io.Error(error) => error.unquoted()
    }
  }

  io.write_stdout(output) catch e { failure = failure else "output was lost: {e}" }
  if failure is some(message) { return io.report(1, "both: {system.unquoted_line(message)}") }
  0
}
