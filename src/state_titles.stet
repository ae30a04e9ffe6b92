// Correcting a matter's title, which is part of what its files are held by.
part of state

// Whether the retitling would take a file that names the matter out of a hold that's in force. A
// destroyed file counts too, since the hold's list is how counsel learns of it.
pub fn State.frees_a_file(self, matter: Str, retitling: Retitling) -> Bool {
  claim result == any code: Text { @is_on_matter(code, matter) and @is_freed(code, retitling) }

  codes = @files.all_with_key(it => it.matter, matter).keys()
  prove every code: Text { codes.has(code) == @is_on_matter(code, matter) }

  in_force = @holds_in_force()
  var done = 0
  while done < codes.size {
    group = codes[done..].first_items(files_at_once)
    if @frees_any(group, retitling, in_force) { return true }
    done += group.size
  }

  false
}

fn State.frees_any(self, codes: [Text], retitling: Retitling, in_force: [Hold]) -> Bool {
  proved require @are_in_force(in_force)
  claim result == any code in codes { @is_freed(code, retitling) }

  if in_force.is_empty() { return false }

  retitling.takes_any_out(codes.map(code => @file(code)), in_force)
}

fn State.holds_in_force(self) -> List<Hold> {
  claim @are_in_force(result)

  @holds.all().values().filter(hold => hold.is_active())
}
