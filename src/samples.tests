// Values that several tests start from.
import time { Date }
import ./file { Description }
import ./hold { Hold, Scope }
import ./labels { Code, Subject }
import ./person { Stamp }

pub fn day(text: Str) -> Date { Date.parse(text) else panic("that isn't a date") }

// Invoices are kept for seven years, so these could go from 2018.
pub fn expired() -> Description {
  Description {
    title: "Paid invoices",
    department: "finance",
    subjects: ["Acme Ltd"],
    first_date: day("2010-01-01"),
    last_date: day("2010-12-31"),
    schedule: "invoices",
  }
}

// These are kept through 2031-06-30.
pub fn young() -> Description { Description { ..expired(), last_date: day("2024-06-30") } }

pub fn on_contract(matter: Code) -> Description {
  Description { ..expired(), schedule: "contracts", matter }
}

pub fn about(subject: Subject) -> Description { Description { ..expired(), subjects: [subject] } }

pub fn letters(contract: Code? = none, subjects: List<Subject> = ["Rent"]) -> Description {
  file = if contract is some(code) { on_contract(code) } else { expired() }
  Description { ..file, title: "Letters", subjects }
}

pub fn stamp(name: Str) -> Stamp { Stamp { name, at: day("2027-03-01").start_of_day() } }

pub fn hold_on(scope: Scope) -> Hold { Hold("Lawsuit", scope, stamp("cora")) }
