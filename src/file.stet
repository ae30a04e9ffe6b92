// Files, and the boxes that they're kept in.
import json { Json }
import time { Date }
import server/store
import ./keywords { Keywords, has_run }
import ./labels { Code, Subject, Title }

pub const max_files_in_box = 1_000

// `batch` is the open batch that it's in.
pub data RecordsBox { storeroom: Code, batch: Code? = none }

pub type FileSubjects = List<Subject> where 1 <= it.size <= 20

// What the records officer says a file is. Its papers run from `first_date` to `last_date`.
pub data Description {
  title: Title,
  department: Code,
  subjects: FileSubjects,
  first_date: Date,
  last_date: Date,
  schedule: Code,
  matter: Code? = none,
} where first_date <= last_date, "first_date can't be after last_date"

pub Description is Json

// `keywords` are the description's. Holds go by `State.keywords_of`, which adds the matter's.
pub type File {
  pub box: Code,
  pub readonly description: Description,
  pub readonly keywords: Keywords,
}

pub File is store.Row {
  version = 5
  fn upgrade(take old: FileV4) -> File {
    claim result.box == old.box and result.description == old.description
    claim result.is_true_to_text()

    File(old.box, old.description)
  }
}

pub fn File.new(box: Code, description: Description) -> File {
  claim result.box == box and result.description == description and result.is_true_to_text()

  var keywords = Keywords(description.title)
  for done, subject in description.subjects {
    invariant every run: Text {
      keywords.runs.has(run)
        == (has_run(description.title, run)
          or any earlier in description.subjects[..done] { has_run(earlier, run) })
    }

    keywords.add_all(Keywords(subject))
  }

  if description.matter is some(code) { keywords.add_all(Keywords(code)) }
  File { box, description, keywords }
}

pub spec fn File.is_true_to_text(self) -> Bool {
  every run: Text { @keywords.runs.has(run) == @description.has_run(run) }
}

pub spec fn Description.has_run(self, run: Text) -> Bool {
  has_run(@title, run)
    or (any subject in @subjects { has_run(subject, run) })
    or (@matter is some(code) and has_run(code, run))
}

// Whether the two differ at most in which box they're in.
pub fn File.is_described_as(self, other: File) -> Bool {
  @description == other.description and @keywords == other.keywords
}

// The earlier versions split text differently, so their keywords are dropped and made again.
data FileV4 { box: Code, description: Description }

pub FileV4 is store.Row {
  version = 4
  removed = ["keywords"]
  fn upgrade(take old: FileV3) -> FileV4 { FileV4 { box: old.box, description: old.description } }
}

data FileV3 { box: Code, description: Description }

pub FileV3 is store.Row {
  version = 3
  removed = ["keywords"]
  fn upgrade(take old: FileV2) -> FileV3 { FileV3 { box: old.box, description: old.description } }
}

data FileV2 { box: Code, description: Description }

pub FileV2 is store.Row {
  version = 2
  removed = ["keywords"]
  fn upgrade(take old: FileV1) -> FileV2 { FileV2 { box: old.box, description: old.description } }
}

data FileV1 { box: Code, description: Description }
pub FileV1 is store.Row { removed = ["keywords"] }
