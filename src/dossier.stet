// How a box gets cleared: who has to sign for its contents, and when they may.
import codec
import json { Json }
import sha256
import time { Date }
import ./contents { Item }
import ./labels { Code }
import ./person { Role, Stamp }

pub data Signature { user_id: Text, role: Role, stamp: Stamp }

// A box's contents, and the signatures that were given for exactly those.
pub data Dossier { contents: List<Item>, signatures: List<Signature> }

// It has its own copy of everything, so that later changes to a schedule or a role don't reach it.
pub data Certificate {
  storeroom: Code,
  destroyed_at: Moment,
  dossier: Dossier,
  batch: Code? = none,
}

pub type Status = empty | blocked | awaiting_approval | cleared | destroyed
pub Status is Json

// Why a box or a batch won't take a signature. A batch with an empty box is `blocked`.
pub type Refusal = empty | blocked | not_owner | not_cleared | already_signed

pub fn Dossier.status(self, today: Date) -> Status {
  claim (result is :cleared | :destroyed)
    == (@contents.size > 0 and (every item in @contents { item.may_go(today) }) and @is_approved())
  claim (result is not :blocked) == every item in @contents { item.may_go(today) }
  claim (result is :empty) == (@contents.size == 0)
  claim if result is :destroyed { @is_witnessed() }
  claim if result is :cleared { not @is_witnessed() }

  if @contents.is_empty() { return :empty }
  if not @contents.all(item => item.may_go(today)) { return :blocked }
  if not @missing_approvals().is_empty() { return :awaiting_approval }
  if @has_two_witnesses() { :destroyed } else { :cleared }
}

pub spec fn Dossier.is_approved(self) -> Bool {
  (any signature in @signatures { signature.role is :counsel }) and every item in @contents {
    any signature in @signatures { signature.role == :approver(item.description.department) }
  }
}

pub spec fn Dossier.is_witnessed(self) -> Bool {
  any one in @signatures {
    any other in @signatures {
      one.role is :witness and other.role is :witness and one.user_id != other.user_id
    }
  }
}

pub fn Dossier.has_two_witnesses(self) -> Bool {
  claim result == @is_witnessed()

  first = @signatures.first_where(signature => signature.role is :witness) else return false
  @signatures.any(second => second.role is :witness and second.user_id != first.user_id)
}

// Counsel has to approve, and so does each department that owns a file inside.
pub fn Dossier.missing_approvals(self) -> List<Role> {
  claim result.is_empty() == @is_approved()
  claim every role: Role { result.has(role) == @awaits(role) }

  var needed: List<Role> = [:counsel]
  for item in @contents {
    _ = needed.push_unique(:approver(item.description.department))
  }

  needed.filter(role => not @is_signed_as(role))
}

pub fn Dossier.is_signed_as(self, role: Role) -> Bool {
  @signatures.any(signature => signature.role == role)
}

pub fn Dossier.is_signed_by(self, user_id: Str) -> Bool {
  @signatures.any(signature => signature.user_id == user_id)
}

// A signer sends this back, to say which contents they looked at.
pub fn Dossier.fingerprint(self) -> Text { codec.hex(sha256.sha256(json.encode(@contents))) }

pub spec fn Dossier.may_all_go(self, today: Date) -> Bool {
  @contents.size > 0 and every item in @contents { item.may_go(today) }
}

pub spec fn Dossier.awaits(self, role: Role) -> Bool {
  (role is :counsel or any item in @contents { role == :approver(item.description.department) })
    and every signature in @signatures { signature.role != role }
}

// Why the box wouldn't take that person's signature, or none if it would.
pub fn Dossier.refusal(self, user_id: Str, role: Role, today: Date) -> Refusal? {
  claim (result is none) == @is_due(user_id, role, today)

  status = @status(today)
  if status is :empty { return :empty }
  if status is :blocked { return :blocked }
  if role is :witness {
    if status is :awaiting_approval { return :not_cleared }
    if status is :destroyed or @is_signed_by(user_id) { return :already_signed }
    return none
  }

  if @missing_approvals().has(role) { return none }
  if @is_signed_as(role) { :already_signed } else { :not_owner }
}

spec fn Dossier.is_due(self, user_id: Str, role: Role, today: Date) -> Bool {
  @may_all_go(today)
    and if role is :witness {
      @is_approved()
        and not @is_witnessed()
        and every earlier in @signatures { earlier.user_id != user_id }
    } else {
      @awaits(role)
    }
}

pub fn Dossier.add_approval(edit self, take approval: Signature) {
  // An approval costs no other approval.
  claim @contents == old @contents
  claim @signatures
    == (old @signatures).filter(earlier => earlier.role is not :witness) + [old approval]

  // A witness can only have signed under an approval that has since ended.
  @signatures.retain(earlier => earlier.role is not :witness)
  @signatures.push(approval)
}

pub fn Dossier.add_witness(edit self, take witness: Signature) {
  claim @contents == old @contents and @signatures == old @signatures + [old witness]

  @signatures.push(witness)
}
