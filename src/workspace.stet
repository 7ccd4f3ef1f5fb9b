// The folder that holds one publication's drafts, approvals and editions.
import file_changes
import io

pub const drafts = "drafts"
pub const approvals = "approvals"
pub const editions = "editions"

// Publishing removes and replaces files, so it only works in a folder that's marked as ours.
const marker = ".both"

// Why a command can't go on, in words for the user.
pub data Refusal { message: Text }

// Other runs wait for as long as this is held. The kernel releases the lock if the program dies.
pub type Workspace { pub readonly folder: io.Folder, lock: io.Lock }

// It's safe to repeat this, as after a crash.
pub fn create(path: Path) {
  claim never uses files except [
    files.read,
    file_changes.claim_folder,
    io.Folder.open_to_edit,
    io.Folder.make_folders,
  ]

  if not io.exists("{path}/.both") {
    file_changes.claim_folder(path, ".both", "This is a workspace of `both`.")
  }

  folder = io.Folder.open_to_edit(path)
  for name in [drafts, approvals, editions] { folder.make_folders(name) }
}

pub fn open_to_edit(path: Path) -> Workspace {
  // The lock is its alone, and not one that others may share.
  claim if succeeds { io.Folder.lock(shared: false) returned _ }

  folder = checked(io.Folder.open_to_edit(path))
  Workspace { lock: folder.lock(), folder }
}

pub fn open_to_read(path: Path) -> Workspace {
  folder = checked(io.Folder.open_to_read(path))
  Workspace { lock: folder.lock(shared: true), folder }
}

fn checked(take folder: io.Folder) -> io.Folder {
  if not [marker, drafts, approvals, editions].all(name => folder.exists(name)) {
    fail Refusal { message: "{folder.name} isn't a workspace, which `init` makes" }
  }

  folder
}
