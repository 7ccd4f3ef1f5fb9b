// Judges whether an edition that waits to be finished may still go out. Editors may have withdrawn
// one of its wordings, or retired one of its entries, since it was staged.
import io
import ./approvals
import ./edition_files { manifest_path, pages_of, read_manifest }
import ./entry { Id }
import ./manifest { Listing }
import ./pair { Pair }
import ./removal_file
import ./removals { Removals }
import ./site { Site }
import ./workspace { Workspace }

pub spec fn was_cleared(number: Int) -> Bool {
  any removal_file.load(_) returned removed {
    removed == Removals() or any site.Site.new(_, _, _) returned staged {
      is_edition(number, staged) and has_nothing_taken_back(staged, removed)
    }
  }
}

// Whether this is what the edition's own files were read as.
spec fn is_edition(number: Int, staged: Site) -> Bool {
  (any pages_of(_, read_from) returned files {
    read_from == number and identical(files, staged.files)
  })
    and any io.Folder.read(_, path, _) returned saved {
      path == manifest_path(number)
        and manifest.decode(saved) returns _
        and identical(staged.listed, manifest.decode(saved))
    }
}

spec fn has_nothing_taken_back(staged: Site, removed: Removals) -> Bool {
  (every id in staged.entries {
    any listing in staged.listed { listing.id == id }
  }) and every listing in staged.listed { may_go_out(listing, staged, removed) }
}

// Whether the entry isn't retired. If its numbers were ever withdrawn, its pages have to be those
// of a wording that has been approved since.
spec fn may_go_out(listing: Listing, staged: Site, removed: Removals) -> Bool {
  not removed.is_retired(listing.id)
    and if removed.withdrawals.has(listing) {
      any kept: Pair { is_shown_and_allowed(listing.id, kept, staged, removed) }
    }
}

spec fn is_shown_and_allowed(id: Id, kept: Pair, staged: Site, removed: Removals) -> Bool {
  staged.shows(id, kept) returns _
    and staged.shows(id, kept)
    and not removals.is_barred(removed, id, kept)
}

// Whether the edition is known to have no withdrawn wording and no retired entry.
pub fn is_cleared(space: Workspace, number: Int) -> Bool {
  claim if succeeds and result { was_cleared(number) }

  removed = removal_file.load(space)
  if removed == Removals() { return true }

  // Unlike `live_pairs`, this needs the whole manifest, as a missing line may be a withdrawn pair.
  saved = read_manifest(space.folder, number) else return false

  // The titles come from the pages, so that only entries with withdrawn numbers need their
  // approvals read. Damage to another entry's then doesn't discard the edition.
  staged = Site.from_pages(manifest.decode(saved), pages_of(space.folder, number))
  if manifest.ends_mid_line(saved) or not staged.lists_every_entry() { return false }
  for listing in staged.listed {
    invariant every done in staged.listed { _rest.has(done) or may_go_out(done, staged, removed) }

    if removed.is_retired(listing.id) { return false }
    if removed.withdrawals.has(listing) {
      recorded = approvals.load_if_any(space, listing.id)
      if not is_approved_again(listing.id, recorded, staged, removed) { return false }
    }
  }

  prove is_edition(number, staged)
  prove has_nothing_taken_back(staged, removed)
  true
}

// One pair of numbers may stand for several wordings, and some of those may give the same pages.
fn is_approved_again(id: Id, recorded: [Pair], staged: Site, removed: Removals) -> Bool {
  claim if result {
    any kept in recorded {
      staged.shows(id, kept) and not removals.is_barred(removed, id, kept)
    }
  }

  recorded.any(candidate => staged.shows(id, candidate) and removed.allows(id, candidate))
    and recorded.all(candidate => removed.allows(id, candidate) or not staged.shows(id, candidate))
}
