// Starts the built server on data from the last version that kept the signatures from before a
// hold, and undoes each change that was keeping them from counting.
import exec
import web
import ./built { restore, signed_in, start }
import ./records { Description, correct, place, release, signer_names, try_retitling, try_signing }
import ./replies { ShownBatch, ShownBox }

// Each box below has one file of the same code, whose subject was "Rent" when Fay, Cora and Walt
// signed for it. Each hold is on the box's code, and has been released.
// - globex: during the hold, the file was given the subject "Globex" too, and its contract's title
//   was corrected from "Globex lease".
// - initech: the same, but it was signed for as the batch "initech".
// - umbrella: the file's subject was corrected to "Umbrella" before the hold.
// - wonka: it's on "Wonka lease", and in the batch "wonka". Fay and Cora withdrew during the hold.
// - wayne: it was on "Wayne lease", and was taken off that contract after the release.
// - hooli: as umbrella, but the file was then signed for in another box, and all of that undone.
// - stark: as umbrella, but only Fay had signed. That was undone for Cora to sign, and done again.
// - oscorp: the file's subject was corrected to "Oscorp", but there was no hold.
// - tyrell: it was signed for after the release, and then its subject was corrected to "Tyrell".
const saved = embed "old_data/before_mending/data/"

fn undo_changes(officer: web.Client) {
  for matter in ["c-wo", "c-wa"] {
    if try_retitling(officer, matter, "Acme") != "200" { panic("a correction was refused") }
  }

  for (file, matter) in [("globex", "c-gl"), ("initech", "c-in"), ("wayne", "c-wa")] {
    correct(officer, file, Description { matter })
  }

  for file in ["umbrella", "stark", "oscorp", "tyrell"] { correct(officer, file, Description {}) }
}

fn expect_signers(client: web.Client, box: Str, names: List<Text>) {
  if signer_names(client.get_json<ShownBox>("/boxes/{box}")) != names {
    panic("a box has the wrong signatures")
  }
}

fn check_signatures(wanda: web.Client) {
  for box in ["globex", "initech", "umbrella", "wonka", "wayne", "hooli"] {
    expect_signers(wanda, box, [])
    kind = if box is "initech" | "wonka" { "batches" } else { "boxes" }
    if kind == "batches" and not wanda.get_json<ShownBatch>("/batches/{box}").witnesses.is_empty() {
      panic("a batch shows a witness from before a release")
    }

    if try_signing(wanda, "witness", "/{kind}/{box}") != "409 not_cleared" {
      panic("a box was cleared")
    }
  }

  expect_signers(wanda, "stark", ["cora"])
  for box in ["oscorp", "tyrell"] { expect_signers(wanda, box, ["fay", "cora", "walt"]) }
}

fn main() {
  restore(saved)
  var server = start()
  (officer, counsel) = (signed_in("/login", "olga"), signed_in("/login", "cora"))
  wanda = signed_in("/login", "wanda")
  undo_changes(officer)
  check_signatures(wanda)

  // This hold never covers the file while it's in force, so a later start mustn't end anything.
  release(counsel, place(counsel, ["Oscorp"]))
  correct(officer, "oscorp", Description { subjects: ["Oscorp"] })
  _ = exec.stop(server, :kill, 0s)

  server = start()
  correct(officer, "oscorp", Description {})
  check_signatures(wanda)
  _ = exec.stop(server, :kill, 0s)
}
