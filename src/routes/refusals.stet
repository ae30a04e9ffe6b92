// The refusals that several routes share.
import error { Error }

pub fn code_taken() -> Error {
  error.conflict("that code is already registered", code: "taken")
}

pub fn bad_field(field: Str, take reason: error.Sentence, code: error.Sentence) -> Error {
  error.with_field(error.bad_request(reason, code), field)
}

// A field of the body names something that isn't there.
pub fn unknown(field: Str) -> Error {
  bad_field(field, "nothing is registered under that code", code: "unknown")
}
