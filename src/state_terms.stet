// The spec's words, for claims. They read the tables directly, and use no index or shortcut.
part of state

// The list has each file that's in the box, once, and no other.
spec fn State.are_exactly_inside(self, items: [Item], box: Str) -> Bool {
  (every item in items { @files.row(item.code) is some(file) and file.box == box })
    and (every code: Text {
      if @files.row(code) is some(file) and file.box == box {
        any item in items { item.code == code }
      }
    })
    and (every i in 0..items.size {
      every j in 0..i { items[i].code != items[j].code }
    })
}

spec fn State.is_in_scope(self, file: File, hold: Hold) -> Bool {
  hold.has_in_scope(file.description, @keywords_of(file))
}

// Whether these include all the keywords of the file with that code.
spec fn State.is_among(self, code: Str, keywords: Keywords) -> Bool {
  @files.row(code) is some(file)
    and @keywords_of(file) returns _
    and keywords.runs.has_all(@keywords_of(file).runs)
}

spec fn State.reaches_any(self, hold: Hold, codes: [Text]) -> Bool {
  any code in codes { @files.row(code) is some(file) and @is_in_scope(file, hold) }
}

spec fn State.stands_in_for(self, narrowed: Hold, hold: Hold, codes: [Text]) -> Bool {
  narrowed.released == hold.released and every code in codes {
    @files.row(code) is some(file) and @is_in_scope(file, narrowed) == @is_in_scope(file, hold)
  }
}

// As far as this file goes, the list does for the whole table of holds.
spec fn State.has_holds_of(self, file: File, holds: [(Text, Hold)]) -> Bool {
  (every entry in holds {
    @holds.row(entry.0) is some(hold)
      and entry.1.released == hold.released
      and @is_in_scope(file, entry.1) == @is_in_scope(file, hold)
  })
    and every id: Text {
      if @holds.row(id) is some(hold) and @is_in_scope(file, hold) {
        any entry in holds { entry.0 == id }
      }
    }
}

spec fn State.is_held(self, file: File) -> Bool {
  any id: Text { @is_held_by(file, id) }
}

spec fn State.is_held_by(self, file: File, hold_id: Text) -> Bool {
  @holds.row(hold_id) is some(hold) and hold.released is none and @is_in_scope(file, hold)
}

spec fn State.is_released_from(self, file: File, hold_id: Text) -> Bool {
  @holds.row(hold_id) is some(hold) and hold.released is not none and @is_in_scope(file, hold)
}

// One of the files that were signed for is now in the hold's scope.
spec fn State.reaches(self, hold: Hold, signed: Dossier) -> Bool {
  any item in signed.contents {
    @files.row(item.code) is some(file)
      and @keywords_of(file) returns _
      and @is_in_scope(file, hold)
  }
}

// No witness's signature is saved for the box's batch, if it has one.
spec fn State.has_no_batch_witness(self, box: RecordsBox?) -> Bool {
  if box?.batch is some(batch) { @witnessed.row(batch) is none }
}

// The list has each hold that's in force, and no other.
spec fn State.are_in_force(self, holds: [Hold]) -> Bool {
  (every hold in holds {
    hold.released is none and any id: Text { identical(@holds.row(id), some(hold)) }
  })
    and every id: Text {
      if @holds.row(id) is some(hold) and hold.released is none {
        any listed in holds { identical(listed, hold) }
      }
    }
}

spec fn State.is_on_matter(self, code: Text, matter: Str) -> Bool {
  @files.row(code) is some(file) and file.description.matter is some(named) and named == matter
}

// The retitling frees the file with that code from a hold that's in force.
spec fn State.is_freed_by_title(self, code: Text, retitling: Retitling) -> Bool {
  @files.row(code) is some(file) and any id: Text {
    @holds.row(id) is some(hold) and hold.released is none and retitling.frees(file, hold)
  }
}

spec fn State.event_date(self, file: File) -> Date? {
  (try @matters.row(try file.description.matter)).ended_on
}

spec fn State.is_true_to_register(self, item: Item) -> Bool {
  @files.row(item.code) is some(file)
    and item.description == file.description
    and @schedules.row(file.description.schedule) == item.schedule
    and item.matter_ended_on == @event_date(file)
    and (item.held_by.size > 0) == @is_held(file)
    and (every id: Text { item.held_by.has(id) == @is_held_by(file, id) })
    and every id: Text { item.released_from.has(id) == @is_released_from(file, id) }
}

spec fn State.may_be_destroyed(self, box: Str, today: Date) -> Bool {
  every code: Text {
    if @files.row(code) is some(file) and file.box == box {
      not @is_held(file)
        and @schedules.row(file.description.schedule) is some(schedule)
        and is_old_enough(schedule, file.description.last_date, @event_date(file), today)
    }
  }
}

// Each row's saved keywords are those of its own text.
spec fn State.is_true_to_text(self) -> Bool {
  (every code: Text {
    if @files.row(code) is some(file) { file.is_true_to_text() }
  })
    and (every code: Text {
      if @matters.row(code) is some(matter) { matter.is_true_to_text() }
    })
    and every id: Text {
      if @holds.row(id) is some(hold) { hold.is_true_to_text() }
    }
}

// Whether the run is in the file's title, its subjects, or its matter's code or title.
spec fn State.is_written_of(self, file: File, run: Text) -> Bool {
  file.description.has_run(run)
    or (file.description.matter is some(code)
      and @matters.row(code) is some(matter)
      and has_run(matter.title, run))
}

spec fn are_ascending(ids: [Text]) -> Bool {
  opaque
  ids.strictly_sorted((one, other) => one < other)
}

spec fn have_ascending_ids(holds: [(Text, Hold)]) -> Bool {
  holds.strictly_sorted((one, other) => one.0 < other.0)
}
