// How a box gets cleared: who has to sign for its contents, and when they may.
import codec
import json { Json }
import sha256
import time { Date }
import ./contents { Item }
import ./labels { Code }
import ./person { Role, Stamp }

pub data Signature { user_id: Text, role: Role, stamp: Stamp }

// A box's contents, and the signatures that were given for exactly those.
pub data Dossier { contents: List<Item>, signatures: List<Signature> }

// It has its own copy of everything, so that later changes to a schedule or a role don't reach it.
pub data Certificate {
  storeroom: Code,
  destroyed_at: Moment,
  dossier: Dossier,
  batch: Code? = none,
}

pub type Status = empty | blocked | awaiting_approval | cleared | destroyed
pub Status is Json

pub type Refusal = empty | blocked | not_owner | not_cleared | already_signed

pub fn Dossier.status(self, today: Date) -> Status {
  claim (result is :cleared | :destroyed)
    == (@contents.size > 0 and (every item in @contents { item.may_go(today) }) and @is_approved())
  claim (result is not :blocked) == every item in @contents { item.may_go(today) }
  claim (result is :empty) == (@contents.size == 0)
  claim if result is :destroyed { @is_witnessed() }
  claim if result is :cleared { not @is_witnessed() }

  if @contents.is_empty() { return :empty }
  if not @contents.all(item => item.may_go(today)) { return :blocked }
  if not @missing_approvals().is_empty() { return :awaiting_approval }
  if @has_two_witnesses() { :destroyed } else { :cleared }
}

pub spec fn Dossier.is_approved(self) -> Bool {
  (any signature in @signatures { signature.role is :counsel }) and every item in @contents {
    any signature in @signatures { signature.role == :approver(item.description.department) }
  }
}

pub spec fn Dossier.is_witnessed(self) -> Bool {
  any one in @signatures {
    any other in @signatures {
      one.role is :witness and other.role is :witness and one.user_id != other.user_id
    }
  }
}

pub fn Dossier.has_two_witnesses(self) -> Bool {
  claim result == @is_witnessed()

  first = @signatures.first_where(signature => signature.role is :witness) else return false
  @signatures.any(second => second.role is :witness and second.user_id != first.user_id)
}

// Counsel has to approve, and so does each department that owns a file inside.
pub fn Dossier.missing_approvals(self) -> List<Role> {
  claim result.is_empty() == @is_approved()
  claim every role: Role { result.has(role) == @awaits(role) }

  var needed: List<Role> = [:counsel]
  for item in @contents {
    _ = needed.push_unique(:approver(item.description.department))
  }

  needed.filter(role => not @is_signed_as(role))
}

pub fn Dossier.is_signed_as(self, role: Role) -> Bool {
  @signatures.any(signature => signature.role == role)
}

pub fn Dossier.is_signed_by(self, user_id: Str) -> Bool {
  @signatures.any(signature => signature.user_id == user_id)
}

// A signer sends this back, to say which contents they looked at.
pub fn Dossier.fingerprint(self) -> Text { codec.hex(sha256.sha256(json.encode(@contents))) }

pub spec fn Dossier.may_all_go(self, today: Date) -> Bool {
  @contents.size > 0 and every item in @contents { item.may_go(today) }
}

pub spec fn Dossier.awaits(self, role: Role) -> Bool {
  (role is :counsel or any item in @contents { role == :approver(item.description.department) })
    and every signature in @signatures { signature.role != role }
}

pub fn Dossier.approve(edit self, take signature: Signature, today: Date) {
  // An approval that's due is never refused, and costs no other approval.
  claim succeeds == ((old self).may_all_go(today) and (old self).awaits((old signature).role))
  claim if succeeds {
    @contents == old @contents
      and @signatures
        == (old @signatures).filter(earlier => earlier.role is not :witness) + [old signature]
  }

  match @status(today) {
    :empty => fail Refusal.empty
    :blocked => fail Refusal.blocked
    :awaiting_approval | :cleared | :destroyed => {}
  }

  if @is_signed_as(signature.role) { fail Refusal.already_signed }
  if not @missing_approvals().has(signature.role) { fail Refusal.not_owner }

  // A witness can only have signed under an approval that has since ended.
  @signatures.retain(earlier => earlier.role is not :witness)
  @signatures.push(signature)
}

pub fn Dossier.witness(edit self, take signature: Signature, today: Date) {
  // A cleared box takes the signature of anyone who hasn't signed for it yet.
  claim succeeds
    == ((old self).may_all_go(today)
      and (old self).is_approved()
      and not (old self).is_witnessed()
      and every earlier in old @signatures { earlier.user_id != (old signature).user_id })
  claim if succeeds {
    @contents == old @contents and @signatures == old @signatures + [old signature]
  }

  match @status(today) {
    :empty => fail Refusal.empty
    :blocked => fail Refusal.blocked
    :awaiting_approval => fail Refusal.not_cleared
    :destroyed => fail Refusal.already_signed
    :cleared => {}
  }

  if @is_signed_by(signature.user_id) { fail Refusal.already_signed }
  @signatures.push(signature)
}
