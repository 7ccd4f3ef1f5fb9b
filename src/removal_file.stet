// All withdrawals and retirements are in one file, so that each change is a single step. It's kept
// outside approvals/, whose files may be restored or deleted.
import codec
import json { Json }
import sha256
import ./removals { Change, Removals }
import ./workspace { Refusal, Workspace }

const file_name = "removals.json"

data Record { removals: Removals, checksum: Text }
Record is Json { is_saved = true }

// A damaged file is never skipped, since that would put back all that was taken down. There's no
// file until something is first withdrawn or retired.
pub fn load(space: Workspace) -> Removals {
  if not space.folder.exists(file_name) { return Removals() }
  decode(space.folder.read(file_name)) else fail Refusal {
    message: "{space.folder.name_of(file_name)} is damaged or was edited, so restore it",
  }
}

// Records a change to `removed`, which is what the file has now, and returns the outcome.
pub fn save(space: Workspace, removed: Removals, change: Change) -> Removals {
  changed = removed.after(change)
  if changed == removed {
    make_durable(space)
  } else {
    space.folder.save(file_name, encode(changed))
  }

  changed
}

// A power cut could still take away what a killed `save` left, or a file that was restored by hand.
pub fn make_durable(space: Workspace) {
  space.folder.sync(file_name)
  space.folder.sync()
}

fn encode(removed: Removals) -> Text {
  json.encode(Record { removals: removed, checksum: checksum(removed) })
}

fn decode(saved: [u8]) -> Removals? {
  record = json.decode_saved<Record>(saved) catch _ { return none }
  if record.checksum == checksum(record.removals) { record.removals } else { none }
}

fn checksum(removed: Removals) -> Text { codec.hex(sha256.sha256(json.encode(removed))) }
