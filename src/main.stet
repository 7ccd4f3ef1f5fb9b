// Starts the program, and hands the command line to one of the commands in commands/. The claims
// below `run` hold for the whole program, and Stet only allows such claims in this file.
import cli
import io
import system
import ./approvals
import ./command_line { Command, Options, parse_id, read_options }
import ./commands/editing
import ./commands/publishing { found_nothing_lost, was_live }
import ./commands/taking_back
import ./drafts
import ./edition { Approved, Edition }
import ./entry { Id, Language }
import ./live
import ./one_entry
import ./pair { Number, Revision }
import ./removal_file
import ./removals { Change, Removals }
import ./wording { is_legible }
import ./workspace { Refusal }

fn main() -> u8 {
  options = read_options() catch e { return cli.report(e) }

  // Output waits until the workspace is unlocked, so that a slow reader can't hold up the editors.
  var output = "", failure: Text? = none
  run(options, edit output) catch e {
    failure = match e {
      Refusal(refusal) => refusal.message
      io.Error(error) => error.unquoted()
    }
  }

  io.write_stdout(output) catch e { failure = failure else "output was lost: {e}" }
  if failure is some(message) { return io.report(1, "both: {system.unquoted_line(message)}") }
  0
}

fn run(options: Options, edit output: Text) {
  // Readers only get new editions when someone asks for them.
  claim if options.command is not :publish(_) { live.publish never called }
  claim if options.command is not :publish(_) | :recover { live.recover never called }

  // A withdrawal, a retirement or a reinstatement is one change to one file, and only succeeds once
  // that's made.
  claim if options.command is :withdraw(_, _) | :retire(_, _) | :reinstate(_) {
    removal_file.save.calls.size <= 1
      and drafts.save never called
      and approvals.add never called
      and if succeeds { removal_file.save returned _ }
  }

  // `status` and `history` change nothing.
  claim if options.command is :status | :history(_) {
    workspace.create never called
      and drafts.save never called
      and approvals.add never called
      and removal_file.save never called
      and io.Folder.open_to_edit never called
  }

  path = options.folder.path()
  match options.command {
    :init => workspace.create(path)
    :save(name, draft) => output.add(editing.save(path, parse_id(name), draft.language, draft.file))
    :approve(name, numbers) => output.add(editing.approve(path, parse_id(name), numbers))
    :withdraw(name, flags) => output.add(taking_back.withdraw(path, parse_id(name), flags))
    :retire(name, flags) =>
      output.add(taking_back.retire(path, parse_id(name), flags.accept_knock_on))
    :reinstate(name) => output.add(taking_back.reinstate(path, parse_id(name)))
    :history(name) =>
      output.add(taking_back.show_history(workspace.open_to_read(path), parse_id(name)))
    :publish(flags) => if flags.only is some(name) {
      publishing.publish_only(path, parse_id(name), edit output)
    } else {
      publishing.publish(path, flags.accept_loss, edit output)
    }
    :recover => publishing.recover(path, edit output)
    :status => output.add(publishing.status(workspace.open_to_read(path)))
  }
}

// These are the only ways in which the program reaches files.
claim never uses files except [
  // These read, open or lock, and change nothing.
  files.read,
  io.Folder.open_to_edit,
  io.Folder.lock,
  system.Disk.lock,

  // These write or sync, and each has claims of its own.
  workspace.create,
  drafts.save,
  approvals.add,
  approvals.make_durable,
  removal_file.save,
  removal_file.make_durable,
  live.recover,
  live.publish,
]

// `live` is only ever replaced, in one step. No draft, approval or numbered edition is moved or
// removed.
claim before io.Folder.rename(_, from, to, _, _) {
  (from == "next" and to == "live") or (from == "editions/staging" and to.starts_with("editions/"))
}

claim before io.Folder.remove(_, path, _) { path == "next" }
claim before io.Folder.remove_tree(_, path, _) { path == "editions/staging" }

claim before io.Folder.save(_, path, _, _, _) {
  path.starts_with("editions/staging/") or path.starts_with("approvals/") or path == "removals.json"
}

// A revision is only saved for the entry and the language that the editor named.
claim before drafts.save(_, id, language, _, _, _) {
  any cli.read<Options>(_, _, _, _, _) returned options {
    options.command is :save(name, draft) and Id.parse(name) == id and draft.language == language
  }
}

// It's numbered with that entry's approvals and withdrawals in view.
claim before drafts.save(_, id, _, _, pairs, removed) {
  was_loaded(removed) and any approvals.load_if_any(_, entry) returned recorded {
    entry == id and identical(recorded, pairs)
  }
}

// A pair is only recorded at an editor's word, and holds the two revisions that they named.
claim before approvals.add(_, id, approved) {
  any cli.read<Options>(_, _, _, _, _) returned options {
    options.command is :approve(name, numbers)
      and Id.parse(name) == id
      and was_drafted(id, :en, numbers.english, approved.english)
      and was_drafted(id, :fr, numbers.french, approved.french)
  }
}

// Garbled text is never saved or approved, however it got into a draft's file.
claim before drafts.save(_, _, _, text, _, _) { is_legible(text.source) }

claim before approvals.add(_, _, approved) {
  is_legible(approved.english.wording.source) and is_legible(approved.french.wording.source)
}

// The record of removals only changes at an editor's word, and in just the way that they named.
claim before removal_file.save(_, removed, change) {
  was_loaded(removed)
    and any cli.read<Options>(_, _, _, _, _) returned options { asks_for(options.command, change) }
}

// A wording is only let in again once its approval is recorded.
claim before removal_file.save(_, _, change) {
  if change is :approve(id, approved) {
    any approvals.add(_, entry, added) returned _ { entry == id and identical(added, approved) }
  }
}

// Nothing is approved for a retired entry.
claim before approvals.add(_, id, _) {
  any removal_file.load(_) returned removed { not removed.is_retired(id) }
}

// Withdrawing or retiring changes no other entry, unless the command line accepts that.
claim before removal_file.save(_, removed, change) {
  any cli.read<Options>(_, _, _, _, _) returned options {
    match options.command {
      :withdraw(name, flags) => flags.accept_knock_on or spares_others(name, removed, change)
      :retire(name, flags) => flags.accept_knock_on or spares_others(name, removed, change)
      else => true
    }
  }
}

// What's published is made from the recorded approvals that remain and nothing else, once both
// records are durable. Without `--only`, what readers have plays no part in that.
claim before live.publish(_, chosen) {
  live.recover returned _
    and approvals.make_durable returned _
    and removal_file.make_durable returned _
    and any removal_file.load(_) returned removed {
      any cli.read<Options>(_, _, _, _, _) returned options {
        options.command is :publish(flags)
          and if flags.only is some(name) {
            was_made_for_one_entry(chosen, removed, name)
          } else {
            was_assembled(chosen, removed)
          }
      }
    }
}

// An edition starts from nothing, so it has no files but those that `live.publish` writes for it.
claim before live.publish(_, _) {
  io.Folder.remove_tree(path: "editions/staging", durable: true) returned _
    and live.publish never called
}

// No edition is staged with a retired entry or a withdrawn wording, whatever the command line says.
claim before live.publish(_, chosen) {
  any removal_file.load(_) returned removed {
    every id, shown in chosen.pairs {
      not removed.is_retired(id) and not removals.is_barred(removed, id, shown)
    }
  }
}

// Nothing is staged while a live pair's approval is lost, unless the command line accepts that.
claim before live.publish(_, _) {
  any cli.read<Options>(_, _, _, _, _) returned options {
    options.command is :publish(flags) and (flags.accept_loss or found_nothing_lost())
  }
}

spec fn was_loaded(removed: Removals) -> Bool {
  any removal_file.load(_) returned loaded { identical(loaded, removed) }
}

// Whether these pairs are what these removals leave of the recorded approvals.
spec fn is_what_remains(approved: Approved, removed: Removals) -> Bool {
  any approvals.load_all(_) returned recorded {
    any removals.Removals.remaining(applied, given) returned remaining {
      identical(applied, removed) and identical(given, recorded) and identical(remaining, approved)
    }
  }
}

spec fn was_assembled(chosen: Edition, removed: Removals) -> Bool {
  any edition.assemble(approved) returned assembled {
    is_what_remains(approved, removed) and identical(assembled, chosen)
  }
}

// Whether this edition was made from the named entry's newest pair and what readers have.
spec fn was_made_for_one_entry(chosen: Edition, removed: Removals, name: Str) -> Bool {
  any one_entry.edition_with(id, wanted, approved, shown) returned made {
    Id.parse(name) == id
      and is_what_remains(approved, removed)
      and one_entry.is_newest(id, wanted, approved)
      and was_live(shown)
      and identical(made, chosen)
  }
}

spec fn spares_others(name: Str, removed: Removals, change: Change) -> Bool {
  any edition.assemble(_) returned earlier {
    any edition.assemble(_) returned later {
      was_assembled(earlier, removed)
        and was_assembled(later, removed.after(change))
        and every id: Id {
          Id.parse(name) == id or earlier.pairs.get(id) == later.pairs.get(id)
        }
    }
  }
}

spec fn asks_for(command: Command, change: Change) -> Bool {
  match change {
    :withdraw(listing) => command is :withdraw(name, numbers)
      and Id.parse(name) == listing.id
      and numbers.english == listing.english
      and numbers.french == listing.french
    :approve(id, _) => command is :approve(name, _) and Id.parse(name) == id
    :retire(id) => command is :retire(name, _) and Id.parse(name) == id
    :reinstate(id) => command is :reinstate(name) and Id.parse(name) == id
  }
}

spec fn was_drafted(id: Id, language: Language, number: Number, side: Revision) -> Bool {
  any drafts.load(_, entry, in_language, numbered) returned draft {
    entry == id and in_language == language and numbered == number and identical(draft, side)
  }
}
