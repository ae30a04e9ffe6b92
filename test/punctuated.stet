// Takes the largest box through the built server, among many of the largest holds, when all of them
// have a punctuation mark after every letter.
import exec
import json { Json }
import random { Rng }
import web
import ./built {
  Review, alphabets, appointed, dotted, patient, place, send, sign, signed_in, start,
}

const files_in_box = 1_000
const hold_count = 100

data Listed { code: Text }
data Page is Json { items: List<Listed> }

// A title and 20 subjects, each of which is `spare` bytes short of its limit.
fn texts(edit rng: Rng, letters: Str, spare: Int = 0) -> List<Text> {
  List.filled_by(
    21,
    index => dotted(edit rng, letters, (if index == 0 { 400 } else { 120 }) - spare),
  )
}

fn description(written: List<Text>) -> Text {
  json.object()
    .put("title", written[0])
    .put("department", "finance")
    .put("subjects", copy written[1..])
    .put("first_date", "2001-01-01")
    .put("last_date", "2001-12-31")
    .put("schedule", "bills")
    .finish()
}

fn add_file(officer: web.Client, box: Str, code: Str, written: List<Text>) {
  send(
    officer,
    "POST",
    "/files",
    `{"box":"` + box + `","code":"` + code + `","description":` + description(written) + "}",
  )
}

// Each of these misses only by its last word, though the box has all of that word's letters.
fn near_misses(edit rng: Rng, count: Int) -> List<Text> {
  List.filled_by(count, index => dotted(edit rng, alphabets[index % 3], 108) + "yyyyyyyyyyyy")
}

// How many files are nearly alike, and the symbols in each of their texts. Symbols give a text up
// to three spellings, which are nearly alike too.
const likenesses: List<(Int, Text)> = [(17, ""), (6, "Ⅳ™"), (1, "Ⅳ™"), (200, "Ⅳ™")]

// Fills a box with sets of files whose texts differ only in their last two letters.
fn pack_copies(edit rng: Rng, officer: web.Client, box: Str, copies: Int, symbols: Str) {
  send(
    officer,
    "POST",
    "/boxes",
    json.object().put("code", box).put("storeroom", "cellar").finish(),
  )
  letters = alphabets[2]
  var originals = List<Text>()
  for number in 0..files_in_box {
    if number % copies == 0 {
      originals = texts(edit rng, letters, spare: 2 + symbols.size)
    }

    last = "{Char(letters[number / 25 % 25])}{Char(letters[number % 25])}"
    add_file(officer, box, "{box}-{number}", originals.map(text => "{text}{symbols}{last}"))
  }
}

fn main() {
  var rng = random.new(1)
  server = start()
  admin = signed_in("/login", "root")
  (officer, counsel) =
    (appointed(admin, "olga", `"officer"`), appointed(admin, "cora", `"counsel"`))
  send(officer, "POST", "/departments", `{"code":"finance","title":"Finance"}`)
  send(
    officer,
    "POST",
    "/schedules",
    `{"code":"bills","title":"Bills","period":{"years":7},"start":"last_date"}`,
  )
  send(officer, "POST", "/boxes", `{"code":"b1","storeroom":"cellar"}`)
  add_file(officer, "b1", "needle", texts(edit rng, "z"))
  for number in 1..files_in_box {
    add_file(officer, "b1", "f{number}", texts(edit rng, alphabets[number % 3]))
  }

  for _ in 1..hold_count { _ = place(counsel, near_misses(edit rng, 100)) }
  id = place(counsel, near_misses(edit rng, 99) + ["z".repeat(120)])
  if officer.get_json<Review>("/boxes/b1").status != "blocked" { panic("the hold missed the box") }
  if officer.get_json<Page>("/holds/{id}/files").items.map(file => file.code) != ["needle"] {
    panic("the hold lists the wrong files")
  }

  send(officer, "PUT", "/files/f1/description", description(texts(edit rng, "ab")))
  send(counsel, "POST", "/holds/{id}/release", "")
  sign(appointed(admin, "fay", `{"approver":"finance"}`), "approve")
  sign(counsel, "approve")
  for name in ["walt", "wanda"] { sign(appointed(admin, name, `"witness"`), "witness") }
  _ = officer.get("/certificates/b1")

  for (copies, symbols) in likenesses {
    pack_copies(edit rng, officer, "copies-{copies}", copies, symbols)
    sign(patient(counsel), "approve", "copies-{copies}")
  }

  _ = officer.get("/storerooms/cellar/suggestions")
  _ = exec.stop(server, :kill, 0s)
}
