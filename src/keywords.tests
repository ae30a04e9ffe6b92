import codec
import sha256
import ./vocabulary { Vocabulary }

fn finds(subject: Str, text: Str) -> Bool {
  spellings(subject).any(spelling => Vocabulary(Keywords(text)).finds(spelling))
}

test "a subject is found however it was typed" {
  expect finds("acme", "  ACME's invoices")
  expect finds("John Smith", "Smith, John A.")
  expect finds("Muller", "MÜLLER") and finds("Mu\u{308}ller", "Müller")
  expect finds("strasse", "Straße") and finds("Lodz", "Łódź") and finds("IŞIK", "Işık")
  expect finds("C-1234", "case c1234")
  expect finds("acme", "Ａｃｍｅ") and finds("acme", "Ac\u{ad}me")
  expect finds("東芝", "株式会社東芝の契約")
}

test "every word has to be there, whole" {
  expect not finds("Ann", "Annual report")
  expect not finds("John Smith", "John Brown")
  expect not finds("C-123", "C-1234")
}

test "a subject is found among any other words" (before: Text, subject: Text, after: Text) {
  expect finds(subject, "{before} {subject} {after}")
}

expect Keywords("?! -").runs.is_empty()
expect Keywords("(Wal-Mart's C-12)").runs.keys() == ["wal.mart.s", "c", "12"]
expect Keywords("Acme™ C-12").runs.keys() == ["acme.tm", "c", "12", "acme"]
expect Keywords("RockyⅣ™").runs.keys() == ["rocky.iv.tm", "rocky.iv", "rocky"]

// Saved keywords go stale if splitting changes, as it may with a new version of Unicode. So if this
// fails, give File, Matter and Hold a new version, and check that no file leaves a hold.
test "text splits as it did when version 5 of the rows was saved" {
  var all = ""
  for code in 0..=0x10ffff {
    c = Char.of(u32(code)) else continue
    for spelling in spellings("a{c}b 1{c}2") { all.add(spelling.runs.keys().join(" ") + "\n") }
  }

  expect codec.hex(sha256.sha256(all))
    == "2f71e90c7b5e7a8b115871a66bb61754ec892438397d24845b72fdfd9784aac8"
}
