// How long a file has to be kept.
import json { Json }
import time { Date }
import ./labels { Title }

pub type Years = Int where 0 <= it <= 1_000
pub type Months = Int where 0 <= it <= 12_000

pub type Period = years(Years) | months(Months) | permanent
pub Period is Json

// What a period is counted from. `last_date` is the date of the file's latest paper.
pub type Start = last_date | contract_end | case_close
pub Start is Json

pub type MatterKind = contract | case
pub MatterKind is Json

// The kind of matter whose end starts the period, if any.
pub fn Start.awaits(self) -> MatterKind? {
  match self {
    :last_date => none
    :contract_end => :contract
    :case_close => :case
  }
}

// The rule for one class of files, such as "seven years from the end of the contract".
pub data Schedule { title: Title, period: Period, start: Start }
pub Schedule is Json

// What a schedule comes to for one file. `through` holds the last day that it has to be kept.
pub type Retention = awaiting_event | through(Date) | permanent
pub Retention is Json

// `ended_on` is when the file's contract ended or its case closed, if it has.
pub fn Schedule.retention(self, last_date: Date, ended_on: Date?) -> Retention {
  months = match @period {
    :years(years) => years * 12
    :months(count) => count
    :permanent => return :permanent
  }

  began = match @start {
    :last_date => last_date
    :contract_end | :case_close => max(last_date, ended_on else return :awaiting_event)
  }

  // A period that outlasts the year 9999 is never over.
  :through(began.plus_months(months) else return :permanent)
}

pub fn Retention.is_over(self, today: Date) -> Bool {
  self is :through(last_day) and last_day < today
}

// The rule in the spec's terms, for claims: the whole period has gone by since the file's latest
// paper, and since its starting event if it has one.
pub spec fn is_old_enough(
  schedule: Schedule,
  last_date: Date,
  ended_on: Date?,
  today: Date,
) -> Bool {
  has_passed(schedule.period, last_date, today)
    and (schedule.start is :last_date
      or (ended_on is some(day) and has_passed(schedule.period, day, today)))
}

spec fn has_passed(period: Period, since: Date, today: Date) -> Bool {
  needed = match period {
    :years(years) => years * 12
    :months(months) => months
    :permanent => return false
  }

  elapsed = (today.year - since.year) * 12 + today.month - since.month
  elapsed > needed or (elapsed == needed and today.day > since.day)
}

pub proof fn is_over_just_when_old_enough(
  schedule: Schedule,
  last_date: Date,
  ended_on: Date?,
  today: Date,
) {
  claim schedule.retention(last_date, ended_on).is_over(today)
    == is_old_enough(schedule, last_date, ended_on, today)
}

// However short the period, nothing goes that's still in use or is meant for the archives.
pub proof fn live_files_are_kept(
  schedule: Schedule,
  last_date: Date,
  ended_on: Date?,
  today: Date,
) {
  claim if schedule.retention(last_date, ended_on).is_over(today) {
    last_date < today
      and schedule.period is not :permanent
      and (schedule.start is :last_date or (ended_on is some(day) and day < today))
  }
}
