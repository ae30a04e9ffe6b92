// How a batch of boxes gets cleared as one. Each box keeps its own approvals.
import codec
import json { Json }
import sha256
import time { Date }
import ./dossier { Dossier, Status }
import ./labels { Code }
import ./person { Role }

pub const max_boxes_in_batch = 500
pub const max_files_in_batch = 10_000

// Its boxes aren't listed here. Each one names its batch, so that none can be in two.
pub data Batch { storeroom: Code }

pub data BatchedBox { code: Text, dossier: Dossier }

// A batch as it stands on one day. Its boxes are in the order of their codes.
pub data BatchDossier { today: Date, boxes: List<BatchedBox> }

// Says which box somebody looked at, and what was in it.
pub data Seal { box: Text, fingerprint: Text }
Seal is Json

pub type Refusal = blocked | not_owner | already_signed

pub fn BatchDossier.status(self) -> Status {
  statuses = @boxes.map(box => box.dossier.status(@today))
  if statuses.any(status => status is :empty | :blocked) { return :blocked }
  if statuses.has(:awaiting_approval) { :awaiting_approval } else { :cleared }
}

// Counsel comes first, as for a box.
pub fn BatchDossier.missing_approvals(self) -> List<Role> {
  missing = Set.of(@boxes.flat_map(box => box.dossier.missing_approvals()))
  missing.keys().sorted_by(role => role is not :counsel)
}

pub fn BatchDossier.seals(self) -> List<Seal> {
  @boxes.map(box => Seal { box: box.code, fingerprint: box.dossier.fingerprint() })
}

// A signer sends this back, to say which boxes and contents they looked at.
pub fn BatchDossier.fingerprint(self) -> Text { codec.hex(sha256.sha256(json.encode(@seals()))) }

// Why the batch wouldn't take a signature in that role, or none if it would.
pub fn BatchDossier.refusal(self, role: Role) -> Refusal? {
  if @status() is :blocked { return :blocked }
  if @missing_approvals().has(role) { return none }
  if @boxes.any(box => box.dossier.is_signed_as(role)) { :already_signed } else { :not_owner }
}
