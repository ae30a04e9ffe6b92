// The refusals that several routes share.
import error { Error }

pub fn code_taken() -> Error {
  error.conflict("that code is already registered", code: "taken")
}

// A field of the body names something that isn't there.
pub fn unknown(field: Str) -> Error {
  error.with_field(
    error.bad_request("nothing is registered under that code", code: "unknown"),
    field,
  )
}
