// The contracts and cases that files relate to.
import time { Date }
import server/store
import ./file { File }
import ./keywords { Keywords, has_run }
import ./labels { Title }
import ./retention { MatterKind }

// `keywords` are those of the title.
pub type Matter {
  pub readonly title: Title,
  pub readonly kind: MatterKind,
  pub ended_on: Date?,
  pub readonly keywords: Keywords,
}

pub Matter is store.Row {
  version = 5
  fn upgrade(take old: MatterV4) -> Matter {
    claim result.title == old.title and result.ended_on == old.ended_on
    claim result.is_true_to_text()

    Matter(old.title, old.kind, old.ended_on)
  }
}

pub fn Matter.new(title: Title, kind: MatterKind, ended_on: Date? = none) -> Matter {
  claim result.title == title and result.ended_on == ended_on and result.is_true_to_text()

  Matter { title, kind, ended_on, keywords: Keywords(title) }
}

pub fn Matter.is_titled_as(self, other: Matter) -> Bool {
  @title == other.title and @keywords == other.keywords
}

// All that a file which names this matter is about.
pub fn Matter.keywords_with(self, file: File) -> Keywords {
  claim every run: Text {
    result.runs.has(run) == (file.keywords.runs.has(run) or @keywords.runs.has(run))
  }

  var keywords = file.keywords
  keywords.add_all(@keywords)
  keywords
}

pub spec fn Matter.is_true_to_text(self) -> Bool {
  every run: Text { @keywords.runs.has(run) == has_run(@title, run) }
}

// Versions 2 to 4 split text differently, so their keywords are dropped and made again.
data MatterV4 { title: Title, kind: MatterKind, ended_on: Date? }

pub MatterV4 is store.Row {
  version = 4
  removed = ["keywords"]
  fn upgrade(take old: MatterV3) -> MatterV4 {
    MatterV4 { title: old.title, kind: old.kind, ended_on: old.ended_on }
  }
}

data MatterV3 { title: Title, kind: MatterKind, ended_on: Date? }

pub MatterV3 is store.Row {
  version = 3
  removed = ["keywords"]
  fn upgrade(take old: MatterV2) -> MatterV3 {
    MatterV3 { title: old.title, kind: old.kind, ended_on: old.ended_on }
  }
}

data MatterV2 { title: Title, kind: MatterKind, ended_on: Date? }

pub MatterV2 is store.Row {
  version = 2
  removed = ["keywords"]
  fn upgrade(take old: MatterV1) -> MatterV2 {
    MatterV2 { title: old.title, kind: old.kind, ended_on: old.ended_on }
  }
}

data MatterV1 { title: Title, kind: MatterKind, ended_on: Date? }
pub MatterV1 is store.Row
