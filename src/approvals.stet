// Each entry's approvals are one file, such as approvals/section-fees.json. An approval holds its
// own copy of both wordings, and that copy is what gets published.
import codec
import io
import json { Json }
import sha256
import ./edition { Approved }
import ./entry { Id }
import ./pair { Number, Pair, Revision }
import ./wording
import ./workspace { Refusal, Workspace }

data Side { revision: Number, text: Text }

// The checksum catches an edit that reaches the copy by mistake, as a search and replace may.
data Approval { english: Side, french: Side, checksum: Text }

data Record { approvals: List<Approval> }
Record is Json { is_saved = true }

// Adds an approval, unless it repeats the last one, and returns all of the entry's pairs.
pub fn add(space: Workspace, id: Id, approved: Pair) -> List<Pair> {
  claim never uses files except [files.read, io.Folder.save]

  // The entry's file is replaced in one durable step, by one that has all of its earlier pairs, in
  // their order, and ends with this one. Nothing else is added.
  claim before io.Folder.save(_, path, saved, _, durable) {
    path == path_of(id) and durable and any encode(owner, pairs) returned text {
      owner == id
        and text.bytes == saved
        and pairs.last() == approved
        and ((io.Folder.exists(path: path_of(id)) returned false and pairs.size == 1)
          or any load(_, loaded) returned earlier {
            loaded == id and (identical(pairs, earlier) or identical(pairs, earlier + [approved]))
          })
    }
  }

  claim if succeeds { io.Folder.save returned _ }

  var pairs = load_if_any(space, id)
  if pairs.last() != approved { pairs.push(approved) }
  space.folder.save(path_of(id), encode(id, pairs))
  pairs
}

spec fn was_loaded(id: Id, pairs: [Pair]) -> Bool {
  any load(_, loaded) returned found { loaded == id and identical(found, pairs) }
}

pub fn load_all(space: Workspace) -> Approved {
  claim never uses files except [files.read]

  // Each entry gets the pairs in its own file, and no entry that has a file is skipped.
  claim if succeeds {
    every id, pairs in result { was_loaded(id, pairs) }
  }

  claim if succeeds {
    any io.Folder.list_names(_, path) returned names {
      path == workspace.approvals and every id: Id {
        if names.has(file_name(id)) { result.has(id) }
      }
    }
  }

  var approved = Approved()
  listed = space.folder.list_names(workspace.approvals)
  for at, name in listed {
    invariant every id: Id {
      if listed[..at].has(file_name(id)) { approved.has(id) }
    }

    id = id_in(name) else continue
    approved[id] = load(space, id)
  }

  approved
}

// A power cut could still take away what a killed `add` left, or a file that was restored by hand.
pub fn make_durable(space: Workspace) {
  claim never uses files except [io.Folder.sync_tree]

  // This covers each file's contents as well as its name, whoever wrote it.
  claim if succeeds { io.Folder.sync_tree(path: workspace.approvals) returned _ }

  space.folder.sync_tree(workspace.approvals)
}

// Returns the entry's pairs, in the order of their approval.
pub fn load_if_any(space: Workspace, id: Id) -> List<Pair> {
  claim if succeeds {
    (io.Folder.exists(path: path_of(id)) returned false and result.is_empty())
      or was_loaded(id, result)
  }

  if space.folder.exists(path_of(id)) { load(space, id) } else { [] }
}

// A damaged file is never skipped, since that would take its entry down.
fn load(space: Workspace, id: Id) -> List<Pair> {
  claim if succeeds {
    any io.Folder.read(_, path, _) returned saved {
      path == path_of(id) and decode(id, saved) is some(pairs) and identical(pairs, result)
    }
  }

  saved = space.folder.read(path_of(id))
  decode(id, saved) else fail Refusal {
    message: "{space.folder.name_of(path_of(id))} is damaged or was edited, so restore it",
  }
}

spec fn is_copy_of(side: Side, revision: Revision) -> Bool {
  side.revision == revision.number and side.text == revision.wording.source
}

// Whether the record has just these pairs, in order, with each language on its own side.
spec fn records(record: Record, pairs: [Pair]) -> Bool {
  record.approvals.size == pairs.size and every at, approval in record.approvals {
    is_copy_of(approval.english, pairs[at].english)
      and is_copy_of(approval.french, pairs[at].french)
  }
}

// What's saved can only read back as the same revisions, word for word.
pub proof fn reads_back(id: Id, pairs: [Pair]) {
  claim if encode(id, pairs) returns text {
    if decode(id, text) returns some(found) {
      found.size == pairs.size and every at, saved in pairs {
        found[at].english.number == saved.english.number
          and found[at].english.wording.source == saved.english.wording.source
          and found[at].french.number == saved.french.number
          and found[at].french.wording.source == saved.french.wording.source
      }
    }
  }
}

fn encode(id: Id, pairs: [Pair]) -> Text {
  claim any record: Record { json.spells(result, record) and records(record, pairs) }

  json.encode(Record { approvals: pairs.map(approved => approval_of(id, approved)) })
}

fn decode(id: Id, saved: [u8]) -> List<Pair>? {
  claim if result is some(pairs) {
    json.decode_saved<Record>(saved) returns record and records(record, pairs)
  }

  claim if result is some(pairs) {
    every record: Record {
      if json.spells(saved, record) { records(record, pairs) }
    }
  }

  // What a page will show was parsed from the stored copy.
  claim if result is some(pairs) {
    every found in pairs {
      is_parsed(found.english.wording) and is_parsed(found.french.wording)
    }
  }

  record = json.decode_saved<Record>(saved) catch _ { return none }
  var pairs = List<Pair>()
  for approval in record.approvals {
    if approval.checksum != checksum(id, approval.english, approval.french) { return none }
    pairs.push(Pair(approval.english.parse(), approval.french.parse()) catch _ { return none })
  }

  pairs
}

spec fn is_parsed(text: wording.Wording) -> Bool {
  wording.parse(text.source) returns parsed and identical(parsed, text)
}

fn Side.parse(self) -> Revision {
  Revision { number: @revision, wording: wording.parse(@text) }
}

fn approval_of(id: Id, approved: Pair) -> Approval {
  english = Side { revision: approved.english.number, text: approved.english.wording.source }
  french = Side { revision: approved.french.number, text: approved.french.wording.source }
  Approval { checksum: checksum(id, english, french), english, french }
}

fn checksum(id: Id, english: Side, french: Side) -> Text {
  heading = "{id} {english.revision} {french.revision} {english.text.size}\n"
  codec.hex(sha256.sha256(concat([heading, english.text, french.text])))
}

fn file_name(id: Id) -> Text { "{id.slug()}.json" }
fn path_of(id: Id) -> Text { "{workspace.approvals}/{file_name(id)}" }

// Returns none for any other file, such as an editor's backup.
fn id_in(name: Str) -> Id? {
  claim every id: Id { (result == id) == (name == file_name(id)) }

  Id.from_slug(try name.strip_suffix(".json"))
}
