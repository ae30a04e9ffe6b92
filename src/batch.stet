// How a batch of boxes gets cleared as one. Each box keeps its own approvals.
import codec
import json { Json }
import sha256
import time { Date }
import ./dossier { Dossier, Refusal, Signature, Status }
import ./labels { Code }
import ./person { Role }

pub const max_boxes_in_batch = 500
pub const max_files_in_batch = 10_000

// Its boxes aren't listed here. Each one names its batch, so that none can be in two.
pub data Batch { storeroom: Code }

pub data BatchedBox { code: Text, dossier: Dossier }

// A batch as it stands on one day, with the witnesses who count. Its boxes are in order of code.
pub data BatchDossier { today: Date, boxes: List<BatchedBox>, witnesses: List<Signature> = [] }

// Says which box somebody looked at, and what was in it.
pub data Seal { box: Text, fingerprint: Text }
Seal is Json

// The second witness's signature is saved only on certificates.
pub data FirstWitness { signature: Signature, seals: List<Seal> }

// What was in each box is on that box's own certificate.
pub data BatchCertificate { destroyed_at: Moment, witnesses: List<Signature>, boxes: List<Text> }

pub fn BatchDossier.status(self) -> Status {
  claim (result is not :blocked) == every box in @boxes { box.dossier.may_all_go(@today) }
  claim (result is :cleared | :destroyed)
    == every box in @boxes { box.dossier.may_all_go(@today) and box.dossier.is_approved() }
  claim result is not :empty
  claim if result is :cleared | :destroyed { (result is :destroyed) == (@witnesses.size >= 2) }

  statuses = @boxes.map(box => box.dossier.status(@today))
  if statuses.any(status => status is :empty | :blocked) { return :blocked }
  if statuses.has(:awaiting_approval) { return :awaiting_approval }
  if @witnesses.size < 2 { :cleared } else { :destroyed }
}

// Counsel comes first, as for a box.
pub fn BatchDossier.missing_approvals(self) -> List<Role> {
  claim every role: Role {
    result.has(role) == any box in @boxes { box.dossier.awaits(role) }
  }

  missing = Set.of(@boxes.flat_map(box => box.dossier.missing_approvals()))
  missing.keys().sorted_by(role => role is not :counsel)
}

// The status of a batch that isn't blocked, once each box that awaits the role has its approval.
// That ends any witness's signature, so the batch isn't destroyed. Reading the batch again would
// give the same answer, but would match all of its files against the holds once more.
pub fn BatchDossier.status_once_approved_as(self, role: Role) -> Status {
  claim result is :cleared | :awaiting_approval
  claim (result is :cleared) == every other: Role {
    other == role or every box in @boxes { not box.dossier.awaits(other) }
  }

  if @missing_approvals().all(missing => missing == role) { :cleared } else { :awaiting_approval }
}

pub fn Seal.new(box: Str, dossier: Dossier) -> Seal {
  Seal { box, fingerprint: dossier.fingerprint() }
}

pub fn BatchDossier.seals(self) -> List<Seal> { @boxes.map(box => Seal(box.code, box.dossier)) }

// A signer sends this back, to say which boxes and contents they looked at.
pub fn BatchDossier.fingerprint(self) -> Text { codec.hex(sha256.sha256(json.encode(@seals()))) }

// Why the batch wouldn't take that person's signature, or none if it would.
pub fn BatchDossier.refusal(self, user_id: Str, role: Role) -> Refusal? {
  claim (result is none) == @is_due(user_id, role)
  claim result is not some(:empty)

  status = @status()
  if status is :blocked { return :blocked }
  if role is :witness {
    if status is :awaiting_approval { return :not_cleared }
    if @witnesses.any(witness => witness.user_id == user_id) { return :already_signed }
    return none
  }

  if @missing_approvals().has(role) { return none }
  if @boxes.any(box => box.dossier.is_signed_as(role)) { :already_signed } else { :not_owner }
}

spec fn BatchDossier.is_due(self, user_id: Str, role: Role) -> Bool {
  (every box in @boxes { box.dossier.may_all_go(@today) })
    and if role is :witness {
      (every box in @boxes { box.dossier.is_approved() })
        and every witness in @witnesses { witness.user_id != user_id }
    } else {
      any box in @boxes { box.dossier.awaits(role) }
    }
}
