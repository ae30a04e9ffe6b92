// How a box gets cleared: who has to sign for its contents, and when they may.
import codec
import json { Json }
import sha256
import time { Date }
import ./contents { Item }
import ./person { Role, Stamp }

pub data Signature { user_id: Text, role: Role, stamp: Stamp }

// A box's contents, and the signatures that were given for exactly those.
pub data Dossier { contents: List<Item>, signatures: List<Signature> }

pub type Status = empty | blocked | awaiting_approval | cleared
pub Status is Json

pub type Refusal = empty | blocked | not_owner | already_signed

pub fn Dossier.status(self, today: Date) -> Status {
  if @contents.is_empty() { return :empty }
  if not @contents.all(item => item.may_go(today)) { return :blocked }
  if @missing_approvals().is_empty() { :cleared } else { :awaiting_approval }
}

// Counsel has to approve, and so does each department that owns a file inside.
pub fn Dossier.missing_approvals(self) -> List<Role> {
  var needed: List<Role> = [:counsel]
  for item in @contents {
    _ = needed.push_unique(:approver(item.description.department))
  }

  needed.filter(role => not @is_signed_as(role))
}

fn Dossier.is_signed_as(self, role: Role) -> Bool {
  @signatures.any(signature => signature.role == role)
}

// A signer sends this back, to say which contents they looked at.
pub fn Dossier.fingerprint(self) -> Text { codec.hex(sha256.sha256(json.encode(@contents))) }

pub fn Dossier.approve(edit self, take signature: Signature, today: Date) {
  match @status(today) {
    :empty => fail Refusal.empty
    :blocked => fail Refusal.blocked
    :awaiting_approval | :cleared => {}
  }

  if @is_signed_as(signature.role) { fail Refusal.already_signed }
  if not @missing_approvals().has(signature.role) { fail Refusal.not_owner }
  @signatures.push(signature)
}
