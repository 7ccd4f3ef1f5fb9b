// All withdrawals and retirements are in one file, so that each change is a single step. It's kept
// outside approvals/, whose files may be restored or deleted.
import codec
import io
import json { Json }
import sha256
import ./removals { Change, Removals }
import ./workspace { Refusal, Workspace }

const file_name = "removals.json"

data Record { removals: Removals, checksum: Text }
Record is Json { is_saved = true }

// A damaged file is never skipped, since that would put back all that was taken down. There's no
// file until something is first withdrawn or retired.
pub fn load(space: Workspace) -> Removals {
  claim never uses files except [files.read]

  // No failure to read the file is taken for an empty record.
  claim if succeeds {
    (io.Folder.exists(path: file_name) returned false and identical(result, Removals()))
      or any io.Folder.read(_, path, _) returned saved {
        path == file_name and decode(saved) is some(found) and identical(found, result)
      }
  }

  if not space.folder.exists(file_name) { return Removals() }
  decode(space.folder.read(file_name)) else fail Refusal {
    message: "{space.folder.name_of(file_name)} is damaged or was edited, so restore it",
  }
}

// Records a change to `removed`, which is what the file has now, and returns the outcome.
pub fn save(space: Workspace, removed: Removals, change: Change) -> Removals {
  claim never uses files except [io.Folder.save, io.Folder.sync]

  // The file is replaced in one durable step, by one that has this change and no other.
  claim io.Folder.save.calls.size <= 1
  claim before io.Folder.save(_, path, saved, _, durable) {
    path == file_name and durable and any encode(changed) returned text {
      identical(changed, removed.after(change)) and text.bytes == saved
    }
  }

  // If it succeeds, the change is durable, even if an earlier run made it.
  claim if succeeds {
    if removed.after(change) == removed {
      make_durable returned _ and io.Folder.save never called
    } else {
      io.Folder.save returned _
    }
  }

  changed = removed.after(change)
  if changed == removed {
    make_durable(space)
  } else {
    space.folder.save(file_name, encode(changed))
  }

  changed
}

// A power cut could still take away what a killed `save` left, or a file that was restored by hand.
pub fn make_durable(space: Workspace) {
  claim never uses files except [io.Folder.sync]
  claim if succeeds {
    io.Folder.sync(path: file_name) returned _ and io.Folder.sync(path: "") returned _
  }

  space.folder.sync(file_name)
  space.folder.sync()
}

// What's saved can only read back as the same withdrawals and retirements.
pub proof fn reads_back(removed: Removals) {
  claim if encode(removed) returns text {
    if decode(text) returns some(found) { found == removed }
  }
}

fn encode(removed: Removals) -> Text {
  json.encode(Record { removals: removed, checksum: checksum(removed) })
}

fn decode(saved: [u8]) -> Removals? {
  record = json.decode_saved<Record>(saved) catch _ { return none }
  if record.checksum == checksum(record.removals) { record.removals } else { none }
}

fn checksum(removed: Removals) -> Text { codec.hex(sha256.sha256(json.encode(removed))) }
