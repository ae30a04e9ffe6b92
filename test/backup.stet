// Takes a backup as README.md says to, and starts the built server on it.
import io
import ./built { start, stop_cleanly }
import ./records { open_register, pack_one, place, review, sign }

const paths: List<Url> = ["/holds", "/boxes/b1", "/certificates/b2"]

fn main() {
  var server = start()
  office = open_register()
  for box in ["b1", "b2"] { pack_one(office.officer, box, "cellar", "Letters") }
  for (client, action) in office.signers() { sign(client, action, "/boxes/b2") }
  _ = place(office.counsel, ["Rent"])
  if review(office.officer, "/boxes/b1").status != "blocked" { panic("the hold missed the box") }
  before = paths.map(path => office.officer.get(path).body)
  stop_cleanly(server)

  io.make_folders("backup")
  for name in io.list_names("data") { io.copy_file("data/{name}", "backup/{name}") }
  io.remove_tree("data")

  server = start(data_folder: "backup")
  if paths.map(path => office.officer.get(path).body) != before { panic("the backup differs") }
  stop_cleanly(server)
}
