// Correcting a matter's title, which is part of what its files are held by.
part of state

// Whether the retitling would take a file that names the matter out of a hold that's in force. A
// destroyed file counts too, since the hold's list is how counsel learns of it.
pub fn State.frees_a_file(self, matter: Str, retitling: Retitling) -> Bool {
  claim result == any code: Text { @is_on_matter(code, matter) and @is_freed(code, retitling) }

  codes = @files.all_with_key(it => it.matter, matter).keys()
  prove every code: Text { codes.has(code) == @is_on_matter(code, matter) }

  var done = 0
  while done < codes.size {
    group = codes[done..].first_items(files_at_once)
    if @frees_any(group, retitling) { return true }
    done += group.size
  }

  false
}

fn State.frees_any(self, codes: [Text], retitling: Retitling) -> Bool {
  claim result == any code in codes { @is_freed(code, retitling) }

  in_force = @holds_in_force()
  if in_force.is_empty() { return false }

  retitling.takes_any_out(codes.map(code => @file(code)), in_force)
}

fn State.holds_in_force(self) -> List<Hold> {
  claim every hold in result {
    hold.released is none and any id: Text { identical(@holds.row(id), some(hold)) }
  }

  claim every id: Text {
    if @holds.row(id) is some(hold) and hold.released is none {
      any listed in result { identical(listed, hold) }
    }
  }

  @holds.all().values().filter(hold => hold.is_active())
}

// A box needs fresh approvals after a release. If the new title hid the released hold, the box
// would read as it did before that was placed, and its old signatures would count again.
pub fn State.retitle(edit self, matter: Str, retitling: Retitling) {
  outdated = @signed.all().keys().filter(box => @would_hide_a_release(box, matter, retitling))
  @end_signatures(outdated)
  @matters.put(matter, retitling.now)
}

// Whether the retitling takes a file that the box was signed for out of a hold that's been released
// since. It goes by the file as it was signed, which may have been moved or corrected for a while.
fn State.would_hide_a_release(self, box: Str, matter: Str, retitling: Retitling) -> Bool {
  Dossier { contents, signatures } = @signed.get(box) else return false
  items = contents.filter(item => item.description.matter is some(code) and code == matter)
  if items.is_empty() { return false }

  var released_since = List<Hold>()
  for row in @holds.all() {
    hold = row.value()
    if hold.released is some(stamp)
        and signatures.any(signature => signature.stamp.at <= stamp.at) {
      released_since.push(hold)
    }
  }

  not released_since.is_empty() and items.chunks(files_at_once).any(some_items => {
    retitling.takes_any_out(some_items.map(item => @file_as_signed(item)), released_since)
  })
}

// Its text is only split again if it has changed, since that's slow.
fn State.file_as_signed(self, item: Item) -> File {
  file = @file(item.code)
  if file.description == item.description { file } else { File(file.box, item.description) }
}

fn State.end_signatures(edit self, boxes: [Text]) {
  for box in boxes {
    @signed.remove(box)
    if @boxes.get(box)?.batch is some(batch) { @witnessed.remove(batch) }
  }
}
