// Takes the largest box through the built server, among many of the largest holds, when all of them
// have a punctuation mark after every letter.
import exec
import random { Rng }
import web
import ./built { patient, start }
import ./dotted { alphabets, near_misses }
import ./records {
  Description, add_box, add_file, correct, covered_files, open_register, place, release, review,
  sign,
}

const files_in_box = 1_000
const hold_count = 100

// How many files are nearly alike, and the symbols in each of their texts. Symbols give a text up
// to three spellings, which are nearly alike too.
const likenesses: List<(Int, Text)> = [(17, ""), (6, "Ⅳ™"), (1, "Ⅳ™"), (200, "Ⅳ™")]

// Fills a box with sets of files whose texts differ only in their last two letters.
fn pack_copies(edit rng: Rng, officer: web.Client, box: Str, copies: Int, symbols: Str) {
  add_box(officer, box)
  letters = alphabets[2]
  var original = Description {}
  for number in 0..files_in_box {
    if number % copies == 0 {
      original = dotted.description(edit rng, letters, spare: 2 + symbols.size)
    }

    ending = "{symbols}{Char(letters[number / 25 % 25])}{Char(letters[number % 25])}"
    add_file(officer, "{box}-{number}", box, Description {
      title: original.title + ending,
      subjects: original.subjects.map(subject => subject + ending),
    })
  }
}

fn main() {
  var rng = random.new(1)
  server = start()
  office = open_register()
  (officer, counsel) = (office.officer, office.counsel)
  add_box(officer, "b1")
  add_file(officer, "needle", "b1", dotted.description(edit rng, "z"))
  for number in 1..files_in_box {
    add_file(officer, "f{number}", "b1", dotted.description(edit rng, alphabets[number % 3]))
  }

  for _ in 1..hold_count { _ = place(counsel, near_misses(edit rng)) }
  id = place(counsel, near_misses(edit rng, 99) + ["z".repeat(120)])
  if review(officer, "/boxes/b1").status != "blocked" { panic("the hold missed the box") }
  if covered_files(officer, id) != ["needle"] { panic("the hold lists the wrong files") }

  correct(officer, "f1", dotted.description(edit rng, "ab"))
  release(counsel, id)
  for (client, action) in office.signers() { sign(client, action, "/boxes/b1") }
  _ = officer.get("/certificates/b1")

  for (copies, symbols) in likenesses {
    pack_copies(edit rng, officer, "copies-{copies}", copies, symbols)
    sign(patient(counsel), "approve", "/boxes/copies-{copies}")
  }

  _ = officer.get("/storerooms/cellar/suggestions")
  _ = exec.stop(server, :kill, 0s)
}
