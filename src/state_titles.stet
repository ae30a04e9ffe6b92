// Correcting a matter's title, which is part of what its files are held by.
part of state

// Whether the retitling would take a file that names the matter out of a hold that's in force. A
// destroyed file counts too, since the hold's list is how counsel learns of it.
pub fn State.frees_a_file(self, matter: Str, retitling: Retitling) -> Bool {
  claim result == any code: Text {
    any id: Text {
      @files.row(code) is some(file)
        and file.description.matter is some(named)
        and named == matter
        and @holds.row(id) is some(hold)
        and hold.released is none
        and retitling.takes_out(file, hold)
    }
  }

  in_force = @holds.all().values().filter(hold => hold.is_active())
  if in_force.is_empty() { return false }

  codes = @files.all_with_key(it => it.matter, matter).keys()
  codes.chunks(files_at_once).any(some_codes => {
    retitling.takes_any_out(some_codes.map(code => @file(code)), in_force)
  })
}
