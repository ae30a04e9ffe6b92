// Whether a correction, to a file or to its matter's title, would free a file from a hold.
part of state

// Whether correcting one file from `was` to `now` would free it from a hold that's in force.
pub fn State.description_frees_file(self, was: File, now: File) -> Bool {
  claim result == any id: Text {
    @holds.row(id) is some(hold)
      and hold.released is none
      and @is_in_scope(was, hold)
      and not @is_in_scope(now, hold)
  }

  (old_keywords, new_keywords) = (@keywords_of(was), @keywords_of(now))
  (before, after) = (Vocabulary(old_keywords), Vocabulary(new_keywords))
  @holds.all().values().any(hold => {
    hold.is_active()
      and hold.covers(was.description, before)
      and not hold.covers(now.description, after)
  })
}

// Whether correcting the matter's title would free any of its files from a hold that's in force. A
// destroyed file counts too, since the hold's list is how counsel learns of it.
pub fn State.title_frees_file(self, matter: Str, retitling: Retitling) -> Bool {
  claim result == any code: Text {
    @is_on_matter(code, matter) and @is_freed_by_title(code, retitling)
  }

  codes = @files.all_with_key(it => it.matter, matter).keys()
  prove every code: Text { codes.has(code) == @is_on_matter(code, matter) }

  in_force = @holds_in_force()
  var done = 0
  while done < codes.size {
    group = codes[done..].first_items(files_at_once)
    if @title_frees_any(group, retitling, in_force) { return true }
    done += group.size
  }

  false
}

fn State.title_frees_any(self, codes: [Text], retitling: Retitling, in_force: [Hold]) -> Bool {
  proved require @are_in_force(in_force)
  claim result == any code in codes { @is_freed_by_title(code, retitling) }

  if in_force.is_empty() { return false }

  retitling.frees_any(codes.map(code => @file(code)), in_force)
}

fn State.holds_in_force(self) -> List<Hold> {
  claim @are_in_force(result)

  @holds.all().values().filter(hold => hold.is_active())
}
