// Each entry's approvals are one file, such as approvals/section-fees.json. An approval holds its
// own copy of both wordings, and that copy is what gets published.
import codec
import json { Json }
import sha256
import ./edition { Approved }
import ./entry { Id }
import ./pair { Number, Pair, Revision }
import ./wording
import ./workspace { Refusal, Workspace }

data Side { revision: Number, text: Text }

// The checksum catches an edit that reaches the copy by mistake, as a search and replace may.
data Approval { english: Side, french: Side, checksum: Text }

data Record { approvals: List<Approval> }
Record is Json { is_saved = true }

// Adds an approval, unless it repeats the last one, and returns all of the entry's pairs.
pub fn add(space: Workspace, id: Id, approved: Pair) -> List<Pair> {
  var pairs = if space.folder.exists(path_of(id)) { load(space, id) } else { List<Pair>() }
  if pairs.last() != approved { pairs.push(approved) }

  record = Record { approvals: pairs.map(each_pair => approval_of(id, each_pair)) }
  space.folder.save(path_of(id), json.encode(record))
  pairs
}

pub fn load_all(space: Workspace) -> Approved {
  var approved = Approved()
  for name in space.folder.list_names(workspace.approvals) {
    id = Id.from_slug(name.strip_suffix(".json") else continue) else continue
    approved[id] = load(space, id)
  }

  approved
}

// An `add` that was killed may have left an approval that a power cut could still take away.
pub fn make_durable(space: Workspace) { space.folder.sync(workspace.approvals) }

// A damaged file is never skipped, since that would take its entry down.
fn load(space: Workspace, id: Id) -> List<Pair> {
  saved = space.folder.read(path_of(id))
  decode(id, saved) else fail Refusal {
    message: "{space.folder.name_of(path_of(id))} is damaged or was edited, so restore it",
  }
}

fn decode(id: Id, saved: [u8]) -> List<Pair>? {
  record = json.decode_saved<Record>(saved) catch _ { return none }
  var pairs = List<Pair>()
  for approval in record.approvals {
    if approval.checksum != checksum(id, approval.english, approval.french) { return none }
    pairs.push(Pair(approval.english.parse(), approval.french.parse()) catch _ { return none })
  }

  pairs
}

fn Side.parse(self) -> Revision {
  Revision { number: @revision, wording: wording.parse(@text) }
}

fn approval_of(id: Id, approved: Pair) -> Approval {
  english = Side { revision: approved.english.number, text: approved.english.wording.source }
  french = Side { revision: approved.french.number, text: approved.french.wording.source }
  Approval { checksum: checksum(id, english, french), english, french }
}

fn checksum(id: Id, english: Side, french: Side) -> Text {
  heading = "{id} {english.revision} {french.revision} {english.text.size}\n"
  codec.hex(sha256.sha256(concat([heading, english.text, french.text])))
}

fn path_of(id: Id) -> Text { "{workspace.approvals}/{id.slug()}.json" }
