// What's in a box, with each file matched against the holds.
part of state

// A file is also about its contract or case, so that a hold which names that catches the file.
pub fn State.keywords_of(self, file: File) -> Keywords {
  claim every run: Text {
    result.runs.has(run)
      == (file.keywords.runs.has(run)
        or (file.description.matter is some(code)
          and @matters.row(code) is some(matter)
          and matter.keywords.runs.has(run)))
  }

  if @matter_of(file) is some(matter) { matter.keywords_with(file) } else { file.keywords }
}

// The files in a box, in the order of their codes. Nothing of this is cached, so it's never stale.
pub fn State.contents(self, box: Str) -> List<Item> fails nothing {
  claim @are_exactly_inside(result, box)
  claim every item in result { @is_true_to_register(item) }
  claim result.map(item => item.code) == @codes_in(box)
  claim every item in result {
    are_ascending(item.held_by) and are_ascending(item.released_from)
  }

  codes = @codes_in(box)
  var items = List<Item>()
  while items.size < codes.size {
    invariant items.size <= codes.size
    invariant every i in 0..items.size { items[i].code == codes[i] }
    invariant every item in items { @is_true_to_register(item) }
    invariant every item in items {
      are_ascending(item.held_by) and are_ascending(item.released_from)
    }

    items.append(@items(codes[items.size..].first_items(files_at_once)))
  }

  items
}

// The vocabulary of a full box can outgrow a request's memory, if it's full of punctuation. But
// each group of files takes a pass over the holds, so they shouldn't be small either.
const files_at_once = 250

fn State.items(self, codes: [Text]) -> List<Item> {
  claim result.size == codes.size and every i in 0..codes.size { result[i].code == codes[i] }
  claim every item in result { @is_true_to_register(item) }
  claim every item in result {
    are_ascending(item.held_by) and are_ascending(item.released_from)
  }

  holds = @holds_to_check(codes)
  prove every code in codes {
    @files.row(code) is some(file) and @has_holds_of(file, holds)
  }

  codes.map(code => @item(code, holds))
}

fn State.codes_in(self, box: Str) -> List<Text> { @files.all_with_key(it => it.box, box).keys() }

// Most holds' subjects are something that none of these files mentions. Setting those aside once,
// and not for each file, keeps a full box within a change's time limit when there are many holds.
fn State.holds_to_check(self, codes: [Text]) -> List<(Text, Hold)> {
  claim every entry in result {
    @holds.row(entry.0) is some(hold) and @stands_in_for(entry.1, hold, codes)
  }

  claim every id: Text {
    if @holds.row(id) is some(hold) and @reaches_any(hold, codes) {
      any entry in result { entry.0 == id }
    }
  }

  claim have_ascending_ids(result)

  mentioned = @mentioned_in(codes)
  vocabulary = Vocabulary(mentioned)
  var holds = List<(Text, Hold)>()
  for row in @holds.all() {
    invariant every id: Text {
      if @holds.row(id) is some(hold) and @reaches_any(hold, codes) {
        _rest.rows_left().has(id) or any entry in holds { entry.0 == id }
      }
    }

    invariant have_ascending_ids(holds)
    invariant every entry in holds {
      every id: Text {
        if _rest.rows_left().has(id) { entry.0 < id }
      }
    }

    narrowed = row.read(hold => hold.narrowed_to(vocabulary))
    if narrowed is some(hold) { holds.push((row.key(), hold)) }
  }

  holds
}

fn State.mentioned_in(self, codes: [Text]) -> Keywords {
  claim every code in codes { @is_among(code, result) }

  var mentioned = Keywords("")
  for done, code in codes {
    invariant every earlier in codes[..done] { @is_among(earlier, mentioned) }

    mentioned.add_all(@keywords_of(@file(code)))
  }

  mentioned
}

fn State.file(self, code: Str) -> File {
  @files.get(code) else panic("the index only has registered files")
}

fn State.item(self, code: Str, holds: [(Text, Hold)]) -> Item {
  claim result.code == code
  claim if have_ascending_ids(holds) {
    are_ascending(result.held_by) and are_ascending(result.released_from)
  }

  claim if @files.row(code) is some(file) and @has_holds_of(file, holds) {
    @is_true_to_register(result)
  }

  file = @file(code)
  about = file.description
  (held_by, released_from) = @covering(file, holds)
  Item {
    code,
    description: about,
    schedule: @schedules.get(about.schedule) else panic("a file's schedule is registered"),
    matter_ended_on: @matter_of(file)?.ended_on,
    held_by,
    released_from,
  }
}

// The ids of the holds that cover the file: those in force, and those that have been released.
fn State.covering(self, file: File, holds: [(Text, Hold)]) -> (List<Text>, List<Text>) {
  claim every id: Text {
    result.0.has(id) == any entry in holds {
      entry.0 == id and entry.1.released is none and @is_in_scope(file, entry.1)
    }
  }

  claim every id: Text {
    result.1.has(id) == any entry in holds {
      entry.0 == id and entry.1.released is not none and @is_in_scope(file, entry.1)
    }
  }

  claim if have_ascending_ids(holds) { are_ascending(result.0) and are_ascending(result.1) }

  if holds.is_empty() { return ([], []) }

  keywords = @keywords_of(file)
  vocabulary = Vocabulary(keywords)
  (
    ids_where(holds, hold => hold.is_active() and hold.covers(file.description, vocabulary)),
    ids_where(holds, hold => not hold.is_active() and hold.covers(file.description, vocabulary)),
  )
}

fn ids_where(holds: [(Text, Hold)], is_wanted: pure fn(Hold) -> Bool) -> List<Text> {
  claim every id: Text {
    result.has(id) == any entry in holds { entry.0 == id and is_wanted(entry.1) }
  }

  claim if have_ascending_ids(holds) { are_ascending(result) }

  holds.filter_map(((id, hold)) => if is_wanted(hold) { some(id) } else { none })
}

fn State.matter_of(self, file: File) -> Matter? {
  @matters.get(try file.description.matter) else panic("a file's matter is registered")
}
