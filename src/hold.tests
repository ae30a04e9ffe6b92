import ./file { File }
import ./samples { day, expired, hold_on, stamp }

// The file is Finance's "Paid invoices" about Acme Ltd, and runs through 2010.
fn covers(scope: Scope) -> Bool {
  hold_on(scope).covers(expired(), Vocabulary(File("b1", expired()).keywords))
}

test "a hold with no limits covers everything" { expect covers(Scope {}) }

test "any one subject is enough, in the file's subjects or its title" {
  expect covers(Scope { subjects: ["Globex", "ACME"] })
  expect covers(Scope { subjects: ["acme invoices"] })
  expect not covers(Scope { subjects: ["Globex", "Acme Mining"] })
}

test "any one department is enough" {
  expect covers(Scope { departments: ["hr", "finance"] })
  expect not covers(Scope { departments: ["hr"] })
}

test "one shared day is enough" {
  expect covers(Scope { from: day("2010-12-31") }) and not covers(Scope { from: day("2011-01-01") })
  expect covers(Scope { to: day("2010-01-01") }) and not covers(Scope { to: day("2009-12-31") })
  expect covers(Scope { from: day("2010-06-01"), to: day("2010-06-01") })
}

test "subject, department and dates all have to match" {
  scope = Scope { subjects: ["Acme"], departments: ["finance"], from: day("2010-06-01") }
  expect covers(scope)
  expect not covers(Scope { ..scope, subjects: ["Globex"] })
  expect not covers(Scope { ..scope, departments: ["hr"] })
  expect not covers(Scope { ..scope, from: day("2020-01-01") })
}

test "a hold from the first version is still released, or still in force" {
  released: Stamp? = each(none, stamp("carl"))
  scope = Scope { subjects: ["A.C.M.E."] }
  saved = HoldV1 { title: "Lawsuit", scope, placed: stamp("cora"), released }
  expect Hold.upgrade(HoldV4.upgrade(HoldV3.upgrade(HoldV2.upgrade(saved))))
    == Hold { ..hold_on(scope), released }
}
