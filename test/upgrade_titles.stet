// Corrects the title of a contract that 10,000 files name, starting on data from the last version
// that couldn't.
import error
import exec
import web
import ./built { hurried, restore, signed_in, start }
import ./records { Description, add_box, add_file, review, try_retitling }

// The contract "c1" is "Glboex lease". Its ten files are in box "b1", in the cleared batch "jan".
// There are ten holds on other firms, and one on "Globex". The other files would be too much to
// commit, so they're added here.
const saved = embed "old_data/before_title_corrections/data/"

fn add_files(officer: web.Client, count: Int) {
  for number in 0..count {
    box = "a{number / 1_000}"
    if number % 1_000 == 0 { add_box(officer, box, "attic") }
    add_file(officer, "a-{number}", box, Description {
      title: "Letters, part {number}",
      schedule: "contracts",
      matter: "c1",
    })
  }
}

fn retitle(officer: web.Client, title: Str) -> Text { try_retitling(hurried(officer), "c1", title) }

// The last version had no index of files by matter, so this finds none unless it's built at start.
fn keep_old_files_held(officer: web.Client) {
  if retitle(officer, "Acme lease") != "200" or retitle(officer, "Glboex lease") != "409 held" {
    panic("an old file was taken out of a hold")
  }
}

fn block_the_batch(officer: web.Client) {
  add_files(officer, 9_990)
  if review(officer, "/batches/jan").status != "cleared" { panic("approvals were lost") }
  if retitle(officer, "Globex lease") != "200" { panic("the correction was refused") }
  if review(officer, "/batches/jan").status != "blocked" { panic("the hold missed it") }

  // Now each of the files is held, and has to be seen to stay so.
  if retitle(officer, "Globex rent") != "200" { panic("the correction was refused") }
}

fn on_old_data(check: fn(web.Client) fails error.Error) {
  restore(saved)
  server = start()
  check(signed_in("/login", "olga"))
  _ = exec.stop(server, :kill, 0s)
}

fn main() {
  on_old_data(keep_old_files_held)
  on_old_data(block_the_batch)
}
