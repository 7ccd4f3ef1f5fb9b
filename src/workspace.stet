// The folder that holds one publication's drafts, approvals and editions.
import file_changes
import io
import system { Disk }
import tasks

pub const drafts = "drafts"
pub const approvals = "approvals"
pub const editions = "editions"

// Publishing removes and replaces files, so it only works in a folder that's marked as ours.
const marker = ".both"

// Why a command can't go on, in words for the user.
pub data Refusal { message: Text }

// Other runs wait for as long as this is held. The kernel releases the lock if the program dies.
pub type Workspace { pub readonly folder: io.Folder, lock: io.Lock }

// It's safe to repeat this, as after a crash.
pub fn create(path: Path) {
  claim never uses files except [
    files.read,
    file_changes.claim_folder,
    io.Folder.open_to_edit,
    io.Folder.make_folders,
  ]

  if not io.exists("{path}/.both") {
    file_changes.claim_folder(path, ".both", "This is a workspace of `both`.")
  }

  folder = io.Folder.open_to_edit(path)
  for name in [drafts, approvals, editions] { folder.make_folders(name) }
}

pub fn open_to_edit(path: Path) -> Workspace {
  // The lock is its alone, and not one that others may share.
  claim if succeeds { io.Folder.lock(shared: false) returned _ }

  folder = checked(io.Folder.open_to_edit(path))
  announce_change(folder)
  Workspace { lock: folder.lock(), folder }
}

pub fn open_to_read(path: Path) -> Workspace {
  folder = checked(io.Folder.open_to_read(path))
  wait_for_earlier_changes(folder)
  Workspace { lock: folder.lock(shared: true), folder }
}

// The folder's lock isn't given out in order, so runs that only read could overlap and keep a
// change out for ever. So until it ends, each change also locks one byte of the folder, whose
// offset is the time that it started. That's another kind of lock, which writes nothing and keeps
// nobody out.
fn announce_change(folder: io.Folder) {
  if Disk.lock(folder.handle, time_as_offset(), 1, :shared) is :failed(reason) {
    fail folder.error("", reason)
  }
}

// It doesn't wait for later ones, or else overlapping changes could keep it out for ever.
fn wait_for_earlier_changes(folder: io.Folder) {
  started = time_as_offset()
  var notice_at: MonotonicTime? = Clock.monotonic() + 10s
  loop {
    match Disk.is_locked(folder.handle, 0, started + 1) {
      :unlocked => return
      :locked => if tasks.sleep(5ms) is not :woke { fail folder.error("", :canceled) }
      :failed(reason) => fail folder.error("", reason)
    }

    if notice_at is some(due) and Clock.monotonic() >= due {
      Log.line("waiting for an earlier change to {folder.name}")
      notice_at = none
    }
  }
}

type Offset = Int where 0 <= it < 1 << 61

// If the clock is reset, that only affects who goes first.
fn time_as_offset() -> Offset { max(Clock.now().micros(), 0) }

fn checked(take folder: io.Folder) -> io.Folder {
  if not [marker, drafts, approvals, editions].all(name => folder.exists(name)) {
    fail Refusal { message: "{folder.name} isn't a workspace, which `init` makes" }
  }

  folder
}
