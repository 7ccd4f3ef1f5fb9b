// Switches both languages live at once. Readers come in by the link `live`, which leads to a folder
// such as editions/7 that holds en/ and fr/. A publish takes four steps, each durable in its turn:
//
// 1. Write both sites in editions/staging.
// 2. Make the link `next`, to editions/8, which doesn't exist yet.
// 3. Rename editions/staging to editions/8.
// 4. Rename `next` over `live`.
//
// So after a crash, the staging is whole exactly if `next` leads somewhere. But it may be out of
// date by then, or `next` or editions/staging may have come from a backup. A numbered edition is
// never changed or removed, since a reader may still be in it.
import file_details
import io
import ./clearance { is_cleared, was_cleared }
import ./edition { Edition }
import ./edition_files { holds, linked_edition, live_link, path_of }
import ./entry { Language }
import ./pages { Files }
import ./removal_file
import ./workspace { Refusal, Workspace }

const next_link = "next"
const staging = "editions/staging"

pub type Recovery = not_needed | discarded | finished(Int)
pub data Published { number: Int, is_new: Bool }

// Whether a look for the edition's folder gave this answer.
spec fn was_found(number: Int, answer: Bool) -> Bool {
  any io.Folder.exists(_, path) returned found { path == path_of(number) and found == answer }
}

spec fn is_above_live(number: Int) -> Bool {
  any linked_edition(_, link) returned linked {
    link == live_link and if linked is some(current) { number > current }
  }
}

spec fn is_superseded(number: Int) -> Bool {
  any linked_edition(_, link) returned some(current) { link == live_link and number <= current }
}

spec fn is_next_gone() -> Bool {
  io.Folder.remove(path: next_link) returned _ or io.Folder.rename(from: next_link) returned _
}

// Finishes or discards what an interrupted publish left, and either way removes the staging. It may
// be interrupted itself. A discarded edition that got its number keeps its folder.
pub fn recover(space: Workspace) -> Recovery {
  claim never uses files except [
    files.read,
    io.Folder.sync,
    io.Folder.rename,
    io.Folder.remove,
    io.Folder.remove_tree,
  ]

  // The link is only flipped to an edition that exists, once its name is durable.
  claim before io.Folder.rename(_, from, to, durable, into) {
    from == next_link
      and to == live_link
      and durable
      and into is none
      and io.Folder.sync(path: workspace.editions) returned _
      and any linked_edition(_, link) returned some(number) {
        link == next_link and was_found(number, true)
      }
  }

  // Readers never go back to an older edition.
  claim before io.Folder.rename(_, _, _, _, _) {
    any linked_edition(_, link) returned some(number) {
      link == next_link and is_above_live(number)
    }
  }

  // Readers never get a withdrawn wording or a retired entry from it, even after a power cut.
  claim before io.Folder.rename(_, _, _, _, _) {
    removal_file.make_durable returned _ and any linked_edition(_, link) returned some(number) {
      link == next_link and was_cleared(number)
    }
  }

  // A whole staging is only discarded if it's superseded or wasn't cleared, and nothing but the
  // staging and its link is removed.
  claim before io.Folder.remove(_, path, durable) {
    path == next_link and durable and any linked_edition(_, link) returned staged {
      link == next_link
        and if staged is some(number) {
          was_found(number, false)
            or is_superseded(number)
            or is_cleared(number: number) returned false
            or is_cleared failed
        }
    }
  }

  claim before io.Folder.remove_tree(_, path, _) { path == staging and is_next_gone() }

  // It leaves nothing for another to finish or discard, even after a power cut.
  claim if succeeds {
    is_next_gone() and io.Folder.remove_tree(path: staging, durable: true) returned _
  }

  // It either finishes or discards, and says which.
  claim if succeeds {
    if result is :finished(number) {
      linked_edition(link: next_link) returned some(number) and io.Folder.rename returned _
    } else {
      io.Folder.remove_tree returned _ and io.Folder.rename never called
    }
  }

  staged = linked_edition(space.folder, next_link)
  outcome = if staged is some(number) and should_finish(space, number) {
    finish(space, number)
  } else {
    discard(space.folder, has_link: staged is not none)
  }

  // Step 3 moved a finished edition's own staging, but another may have come from a backup.
  space.folder.remove_tree(staging) catch e {
    :finished(number) = outcome else fail e
    fail Refusal {
      message: "finished an interrupted publish of edition {number}, but can't clear the "
        + "staging: {e.unquoted()}",
    }
  }

  outcome
}

// Whether the edition that `next` names is whole, is newer than the live one, and may still go out.
fn should_finish(space: Workspace, number: Int) -> Bool {
  if not space.folder.exists(path_of(number)) { return false }
  if linked_edition(space.folder, live_link) is some(current) and number <= current { return false }

  // If there's no telling, discarding is safe, since the next publish makes the edition afresh.
  is_cleared(space, number) catch _ { false }
}

fn finish(space: Workspace, number: Int) -> Recovery {
  removal_file.make_durable(space)
  space.folder.sync(workspace.editions)  // The crash may have come before step 3 was durable.
  space.folder.rename(next_link, live_link)
  :finished(number)
}

fn discard(folder: io.Folder, has_link: Bool) -> Recovery {
  was_interrupted = has_link or folder.exists(staging)
  folder.remove(next_link)  // Even with no link, this syncs, in case step 4 wasn't durable.
  if was_interrupted { :discarded } else { :not_needed }
}

spec fn was_staged(name: Str, text: Str) -> Bool {
  any io.Folder.save(_, path, saved, _, _) returned _ {
    path == "{staging}/{name}" and saved == text.bytes
  }
}

// Makes this edition the live one, unless readers already have it. Call `recover` first.
pub fn publish(space: Workspace, chosen: Edition) -> Published {
  // Nothing is renamed into place unless every write worked, and the staging was then synced.
  claim before io.Folder.rename(_, _, _, _, _) {
    io.Folder.sync_tree(path: staging) returned _ and io.Folder.save never failed
  }

  claim before io.Folder.save(_, _, _, _, _) { not io.Folder.sync_tree called }

  // What's staged is all of this edition's files, and nothing else.
  claim before pages.render(rendered) { identical(rendered, chosen) }
  claim before io.Folder.save(_, path, saved, _, _) {
    any pages.render(_) returned files {
      any name, text in files { path == "{staging}/{name}" and saved == text.bytes }
    }
  }

  claim before io.Folder.sync_tree(_, _) {
    any pages.render(_) returned files {
      every name, text in files { was_staged(name, text) }
    }
  }

  claim before holds(_, _, expected) {
    any pages.render(_) returned files { identical(files, expected) }
  }

  // The steps come in order, and each is durable before the next. The link that replaces `live`
  // leads to the folder that the staging became.
  claim before file_details.make_symlink_below(_, link, _) {
    link == next_link
      and io.Folder.sync_tree(path: staging) returned _
      and file_details.make_symlink_below never called
  }

  claim before io.Folder.rename(_, from, to, durable, into) {
    durable and into is none and any unused_number(_, _) returned number {
      file_details.make_symlink_below(to: path_of(number)) returned _
        and if from == staging {
          to == path_of(number) and after file_details.make_symlink_below(_, _, _) returned _ {
            io.Folder.sync(path: "") returned _
          }
        } else {
          from == next_link
            and to == live_link
            and io.Folder.rename(from: staging, to: path_of(number)) returned _
        }
    }
  }

  // Readers never go back to an older edition.
  claim before file_details.make_symlink_below(_, _, to) {
    any unused_number(_, _) returned number { to == path_of(number) and is_above_live(number) }
  }

  // It only writes and removes in the staging, and removes nothing once the link is made.
  claim never uses files except [
    files.read,
    io.Folder.make_folders,
    io.Folder.save,
    io.Folder.sync_tree,
    io.Folder.sync,
    io.Folder.remove_tree,
    io.Folder.rename,
    file_details.make_symlink_below,
  ]

  claim before io.Folder.save(_, path, _, _, _) { path.starts_with("{staging}/") }
  claim before io.Folder.make_folders(_, path, _, _) { path.starts_with("{staging}/") }
  claim before io.Folder.remove_tree(_, path, _) {
    path == staging and file_details.make_symlink_below never called
  }

  // It says that an edition is newly live exactly if it flipped the link to that edition.
  claim if succeeds {
    if result.is_new {
      file_details.make_symlink_below(to: path_of(result.number)) returned _
        and io.Folder.rename(from: next_link, to: live_link) returned _
    } else {
      holds(number: result.number) returned true
        and linked_edition(link: live_link) returned some(result.number)
        and io.Folder.rename never called
    }
  }

  folder = space.folder
  files = pages.render(chosen)
  current = linked_edition(folder, live_link)
  if current is some(number) and holds(folder, number, files) {
    return Published { number, is_new: false }
  }

  number = unused_number(folder, current)
  stage(folder, files) catch e {
    // This frees a full disk. If it fails, `recover` retries.
    folder.remove_tree(staging) catch _ {}
    fail e
  }

  file_details.make_symlink_below(folder, next_link, path_of(number))
  folder.sync()
  folder.rename(staging, path_of(number))
  folder.rename(next_link, live_link)
  Published { number, is_new: true }
}

fn stage(folder: io.Folder, files: Files) {
  for language in Language.all {
    folder.make_folders("{staging}/{language.name}", durable: false)
  }

  for path, text in files {
    invariant every name, done in files { _rest.has(name) or was_staged(name, done) }

    folder.save("{staging}/{path}", text, durable: false)
  }

  folder.sync_tree(staging)
}

fn unused_number(folder: io.Folder, current: Int?) -> Int {
  // The staging can't be renamed over an edition that a reader may be in.
  claim if succeeds {
    result > (current else 0) and any io.Folder.list_names(_, path) returned names {
      path == workspace.editions and every name in names { name.to_int() != result }
    }
  }

  var highest = current else 0
  listed = folder.list_names(workspace.editions)
  for at, name in listed {
    invariant every seen in listed[..at] {
      if seen.to_int() is some(used) { used <= highest }
    }

    if name.to_int() is some(number) { highest = max(highest, number) }
  }

  highest.checked_add(1) else fail folder.error(path_of(highest), :too_large)
}
