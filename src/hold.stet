// Legal holds, and which files they cover.
import json { Json }
import time { Date }
import server/store
import ./file { Description }
import ./keywords { Keywords, is_spelling_of, more_words_mention_more, spellings }
import ./labels { Code, Subject, Title }
import ./person { Stamp }
import ./vocabulary { Vocabulary }

pub type HoldSubjects = List<Subject> where it.size <= 100
pub type HoldDepartments = List<Code> where it.size <= 100

// A file has to match by subject, by department and by date. Whatever is left out matches any file.
pub data Scope {
  subjects: HoldSubjects = [],
  departments: HoldDepartments = [],
  from: Date? = none,
  to: Date? = none,
} where are_in_order(from, to), "from can't be after to"

pub Scope is Json

fn are_in_order(from: Date?, to: Date?) -> Bool { (from else return true) <= (to else return true) }

// In a saved hold, `keywords` has an entry for each spelling of each of the scope's subjects.
pub type Hold {
  pub readonly title: Title,
  pub readonly scope: Scope,
  keywords: List<Keywords>,
  pub readonly placed: Stamp,
  pub readonly released: Stamp?,
}

pub Hold is store.Row {
  version = 5
  fn upgrade(take old: HoldV4) -> Hold {
    claim result.scope == old.scope and result.released == old.released
    claim result.is_true_to_text()

    Hold { ..Hold(old.title, old.scope, old.placed), released: old.released }
  }
}

pub fn Hold.new(title: Title, scope: Scope, placed: Stamp) -> Hold {
  claim result.title == title and result.scope == scope and result.placed == placed
  claim result.released is none and result.is_true_to_text()

  Hold {
    title,
    scope,
    keywords: scope.subjects.flat_map(subject => spellings(subject)),
    placed,
    released: none,
  }
}

// It looks for each spelling of each of its subjects, and for nothing else.
pub spec fn Hold.is_true_to_text(self) -> Bool {
  (@keywords.size == 0) == (@scope.subjects.size == 0)
    and (every sought in @keywords {
      any subject in @scope.subjects { is_spelling_of(subject, sought) }
    })
    and every subject in @scope.subjects {
      spellings(subject) returns _ and every spelling in spellings(subject) {
        any sought in @keywords { identical(sought, spelling) }
      }
    }
}

pub fn Hold.release(self, stamp: Stamp) -> Hold { Hold { ..self, released: stamp } }

pub fn Hold.is_active(self) -> Bool { @released is none }

// Whether a file is in the hold's scope, even if the hold has since been released.
pub fn Hold.covers(self, about: Description, vocabulary: Vocabulary) -> Bool {
  claim result == @has_in_scope(about, vocabulary.keywords)

  @matches_dates_and_department(about)
    and (@keywords.is_empty() or @keywords.any(subject => vocabulary.finds(subject)))
}

pub spec fn Hold.has_in_scope(self, about: Description, keywords: Keywords) -> Bool {
  @scope.shares_a_day_with(about)
    and @scope.takes_in(about.department)
    and (@keywords.size == 0 or any subject in @keywords { keywords.mentions(subject) })
}

pub spec fn Scope.shares_a_day_with(self, about: Description) -> Bool {
  opaque
  any day: Date { about.first_date <= day <= about.last_date and @has_day(day) }
}

pub spec fn Scope.has_day(self, day: Date) -> Bool { (@from else day) <= day <= (@to else day) }

pub spec fn Scope.takes_in(self, department: Str) -> Bool {
  @departments.size == 0 or any listed in @departments { listed == department }
}

fn Hold.matches_dates_and_department(self, about: Description) -> Bool {
  claim result == (@scope.shares_a_day_with(about) and @scope.takes_in(about.department))

  // If the two overlap, they share the file's first day,
  prove if @scope.has_day(about.first_date) { @scope.shares_a_day_with(about) }

  // or else the hold's.
  prove if @scope.from is some(from) and about.first_date <= from <= about.last_date {
    @scope.has_day(from) and @scope.shares_a_day_with(about)
  }

  if @scope.from is some(from) and about.last_date < from { return false }
  if @scope.to is some(to) and to < about.first_date { return false }
  @scope.departments.is_empty() or @scope.departments.has(about.department)
}

// A copy that's quicker to match against the files of a box, since it only looks for the subjects
// that are in the box's vocabulary. Returns none if that leaves nothing to look for.
pub fn Hold.narrowed_to(self, vocabulary: Vocabulary) -> Hold? {
  claim if result is some(narrowed) { narrowed.released == @released }
  claim every about: Description {
    every keywords: Keywords {
      if vocabulary.keywords.runs.has_all(keywords.runs) {
        @has_in_scope(about, keywords)
          == (result is some(narrowed) and narrowed.has_in_scope(about, keywords))
      }
    }
  }

  prove every fewer: Keywords {
    every subject in @keywords {
      if vocabulary.keywords.runs.has_all(fewer.runs) and fewer.mentions(subject) {
        vocabulary.keywords.mentions(subject)
      }
    }
  } by {
    more_words_mention_more(fewer, vocabulary.keywords, subject)
  }

  found = @keywords.filter(subject => vocabulary.finds(subject))
  if found.is_empty() and not @keywords.is_empty() { return none }
  Hold { ..self, keywords: found }
}

// One shared day is enough, as are one of the hold's departments and one of its subjects.
pub proof fn no_file_in_scope_is_missed(
  hold: Hold,
  about: Description,
  keywords: Keywords,
  day: Date,
) {
  require about.first_date <= day <= about.last_date
  require (hold.scope.from else day) <= day <= (hold.scope.to else day)
  require hold.scope.departments.size == 0 or hold.scope.departments.has(about.department)
  require hold.keywords.size == 0 or any subject in hold.keywords { keywords.mentions(subject) }

  claim hold.has_in_scope(about, keywords)
}

// A hold leaves alone what's wholly before or after its dates, or in another department, whatever
// the file is about.
pub proof fn no_file_outside_scope_is_held(hold: Hold, about: Description, keywords: Keywords) {
  require (hold.scope.from is some(from) and about.last_date < from)
    or (hold.scope.to is some(to) and to < about.first_date)
    or (hold.scope.departments.size > 0 and not hold.scope.departments.has(about.department))

  claim not hold.has_in_scope(about, keywords)
}

pub proof fn more_words_stay_in_scope(hold: Hold, fewer: Keywords, more: Keywords) {
  require more.runs.has_all(fewer.runs)
  claim every about: Description {
    if hold.has_in_scope(about, fewer) { hold.has_in_scope(about, more) }
  }

  prove every subject in hold.keywords {
    if fewer.mentions(subject) { more.mentions(subject) }
  } by {
    more_words_mention_more(fewer, more, subject)
  }
}

// The earlier versions split text differently, so their keywords are dropped and made again.
data HoldV4 { title: Title, scope: Scope, placed: Stamp, released: Stamp? }

pub HoldV4 is store.Row {
  version = 4
  removed = ["keywords"]
  fn upgrade(take old: HoldV3) -> HoldV4 {
    HoldV4 { title: old.title, scope: old.scope, placed: old.placed, released: old.released }
  }
}

data HoldV3 { title: Title, scope: Scope, placed: Stamp, released: Stamp? }

pub HoldV3 is store.Row {
  version = 3
  removed = ["keywords"]
  fn upgrade(take old: HoldV2) -> HoldV3 {
    HoldV3 { title: old.title, scope: old.scope, placed: old.placed, released: old.released }
  }
}

data HoldV2 { title: Title, scope: Scope, placed: Stamp, released: Stamp? }

pub HoldV2 is store.Row {
  version = 2
  removed = ["keywords"]
  fn upgrade(take old: HoldV1) -> HoldV2 {
    HoldV2 { title: old.title, scope: old.scope, placed: old.placed, released: old.released }
  }
}

data HoldV1 { title: Title, scope: Scope, placed: Stamp, released: Stamp? }
pub HoldV1 is store.Row { removed = ["keywords"] }
