// What people call things.

const code_characters = ascii_set_where(c => c is 'a'..='z' | '0'..='9' | '-' | '_')

// The key that a thing is registered under, such as "finance" or "b-0042". It has only one
// spelling, so the same thing can't be registered again in capitals.
pub type Code = Text
  where 1 <= it.size <= 64 and it.bytes.all(c => code_characters.has(c)),
    "must be 1 to 64 of a-z, 0-9, - and _"

pub type Title = Text
  where not it.is_blank() and it.size <= 400, "must be up to 400 bytes, and not blank"

// A person, a company, a project or a topic that a file or a hold is about.
pub type Subject = Text
  where not it.is_blank() and it.size <= 120, "must be up to 120 bytes, and not blank"
