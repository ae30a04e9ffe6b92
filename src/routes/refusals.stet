// The refusals that several routes share.
import error { Error }
import ../dossier { Refusal }

pub fn code_taken() -> Error {
  error.conflict("that code is already registered", code: "taken")
}

pub fn bad_field(field: Str, take reason: error.Sentence, code: error.Sentence) -> Error {
  error.with_field(error.bad_request(reason, code), field)
}

// A field of the body names something that isn't there.
pub fn unknown(field: Str) -> Error {
  bad_field(field, "nothing is registered under that code", code: "unknown")
}

pub type Signable = box | batch

// The fingerprint that a signer sent is out of date.
pub fn changed(what: Signable) -> Error {
  error.conflict("the {what} has changed since you looked at it", code: "changed")
}

pub fn cannot_sign(what: Signable, refusal: Refusal) -> Error {
  match (refusal, what) {
    (:empty, _) => error.conflict("the {what} is empty", code: "empty")
    (:blocked, :box) => error.conflict("a file in the box has to be kept", code: "blocked")
    (:blocked, :batch) => error.conflict("a box in the batch is blocked or empty", code: "blocked")
    (:not_owner, _) =>
      error.forbidden("your department owns nothing in the {what}", code: "not_owner")
    (:not_cleared, :box) => error.conflict("the box lacks an approval", code: "not_cleared")
    (:not_cleared, :batch) =>
      error.conflict("a box in the batch lacks an approval", code: "not_cleared")
    (:already_signed, _) =>
      error.conflict("that signature has already been given", code: "already_signed")
  }
}
