import server/scenarios
import ../file { Description }
import ../labels { Subject, Title }
import ../samples { about, day, expired, letters, on_contract }
import ../scenes { Office, column, reviewed, sign, with_office }

with scenarios

test "a hold finds its files, even those registered after it" {
  with_office(office => {
    office.pack("b1", [about("Globex Corp."), expired()])
    id = office.place_hold(Scope { subjects: ["globex"] })
    office.pack("b2", [expired(), about("GLOBEX")])
    found = office.officer.get("/holds/{id}/files")
    expect found.int_at("items.size") == 2
    expect found.text_at("items.0.code") == "b1-0" and found.text_at("items.1.code") == "b2-1"
  })
}

test "a hold that names a contract catches the files that relate to it" {
  with_office(office => {
    office.add_contract("k-17", "Harbor Street lease")
    office.pack("b1", [expired(), on_contract("k-17")])
    id = office.place_hold(Scope { subjects: [each("K17", "harbor street")] })
    found = office.officer.get("/holds/{id}/files")
    expect found.int_at("items.size") == 1 and found.text_at("items.0.code") == "b1-1"
  })
}

test "such a file can't be corrected out of the hold by dropping its contract" {
  with_office(office => {
    office.add_contract("lease")
    office.pack("b1", [on_contract("lease")])
    _ = office.place_hold(Scope { subjects: ["A contract"] })
    expect office.correct("b1-0", expired()).text_at("error") == "held"
  })
}

test "only counsel places and releases a hold, and only they and the officer read it" {
  with_office(office => {
    expect office.officer.post("/holds", `{"title":"Audit","scope":{}}`).status() == 403
    id = office.place_hold(Scope {})
    expect office.finance.get("/holds/{id}").status() == 403
    expect office.officer.post("/holds/{id}/release", "").status() == 403

    expect office.release(id).status() == 200
    expect office.release(id).text_at("error") == "released"
    expect office.officer.get("/holds").text_at("items.0.released.name") == "cora"
  })
}

test "a scope that can't be what was meant is refused" {
  with_office(office => {
    for scope in [
      `{"departments":["fnance"]}`,
      `{"subjects":["???"]}`,
      `{"from":"2011-01-01","to":"2010-01-01"}`,
    ] {
      expect office.counsel.post("/holds", `{"title":"Audit","scope":` + scope + "}").status()
        == 400
    }
  })
}

test "a file can't be corrected out of a hold, even while another still covers it" {
  with_office(office => {
    office.pack("b1", [expired()])
    _ = office.place_hold(Scope {})
    id = office.place_hold(Scope {
      subjects: ["Acme"],
      departments: ["finance"],
      from: day("2010-12-01"),
    })

    for evasion in [
      about("Globex"),
      Description { ..expired(), department: "hr" },
      Description { ..expired(), last_date: day("2010-11-30") },
    ] {
      expect office.correct("b1-0", evasion).text_at("error") == "held"
    }

    expect office.correct("b1-0", Description { ..expired(), title: "Bills" }).status() == 200
    expect office.release(id).status() == 200
    expect office.correct("b1-0", about("Globex")).status() == 200
  })
}

fn papers_about(subject: Subject) -> Description {
  Description { ..about(subject), title: "Papers" }
}

// The status of a box that has just this file, while there's just this hold.
fn status_under_hold(office: Office, subject: Subject, file: Description) -> Text {
  office.pack("b1", [file])
  _ = office.place_hold(Scope { subjects: [subject] })
  office.status("b1")
}

test "a hold stops a file whether or not either has punctuation in the name" {
  (held, filed) = each(("U.S. Steel", "US Steel"), ("US Steel", "U.S. Steel"))
  with_office(office => {
    office.pack("b1", [papers_about(filed)])
    id = office.place_hold(Scope { subjects: [held] })
    expect office.status("b1") == "blocked"
    expect office.officer.get("/boxes/b1").json_at("files.0.obstacles")
      == `[{"held":["` + id + `"]}]`

    refused = office.finance.post("/boxes/b1/approve", reviewed(office.finance, "b1"))
    expect refused.status() == 409 and refused.text_at("error") == "blocked"
    expect office.officer.get("/holds/{id}/files").text_at("items.0.code") == "b1-0"
  })
}

test "each punctuation mark may be a break, or not be there" {
  (held, filed) = each(
    ("IBM", "I.B.M."),
    ("Wal-Mart", "Walmart"),
    ("123456789", "123-45-6789"),
    ("I.B.M./Wal-Mart", "Walmart and IBM"),
    ("Mart", "Wal-Mart"),
    ("Wal-Mart", "Wal Mart"),
    ("John Smith", "Smith,John"),
    ("C-1234", "c1234"),
  )
  with_office(office => {
    expect status_under_hold(office, held, papers_about(filed)) == "blocked"
  })
}

test "so may one in a file's title, or in its contract's" {
  title = "O’Brien's claim"
  file =
    each(Description { ..expired(), title }, Description { ..papers_about("Rent"), matter: "k1" })
  with_office(office => {
    office.add_contract("k1", title)
    expect status_under_hold(office, "OBrien", file) == "blocked"
  })
}

test "a space is always a break, and words match whole" {
  (held, filed) =
    each(("Walmart", "Wal Mart"), ("Ann", "Annual report"), ("C-123", "C-1234"), ("IBM", "I.BMX"))
  with_office(office => {
    expect status_under_hold(office, held, papers_about(filed)) == "awaiting_approval"
  })
}

test "a hold that's punctuated differently stops a box between its witnesses" {
  with_office(office => {
    office.pack("b1", [papers_about("Acme SA")])
    _ = office.bring_to_shredder("/boxes/b1")
    _ = office.place_hold(Scope { subjects: ["Acme S.A."] })
    refused = office.witnesses[1].post("/boxes/b1/witness", reviewed(office.witnesses[1], "b1"))
    expect refused.status() == 409 and refused.text_at("error") == "blocked"
    expect office.officer.get("/certificates/b1").status() == 404
  })
}

test "a held file's punctuation may be corrected, and it stays held" {
  with_office(office => {
    expect status_under_hold(office, "IBM", papers_about("IBM")) == "blocked"
    expect office.correct("b1-0", papers_about("I.B.M.")).status() == 200
    expect office.status("b1") == "blocked"
    refused = office.correct("b1-0", papers_about("Globex"))
    expect refused.status() == 409 and refused.text_at("error") == "held"
  })
}

// A zero-width space and a soft hyphen, as text that's pasted from a web page or a PDF often has.
test "an invisible character in a name hides no file from a hold" {
  (held, filed) = each(
    ("Acme", "Acme\u{200b}Corp"),
    ("Acme\u{200b}Corp", "Acme Corp"),
    ("Wal Mart", "Wal\u{ad}Mart"),
    ("Walmart", "Wal\u{ad}Mart"),
  )
  with_office(office => {
    expect status_under_hold(office, held, papers_about(filed)) == "blocked"
  })
}

test "a symbol matches its spelling, whatever is written next to it" {
  (held, filed) = each(
    ("Rocky IV", "Rocky Ⅳ™"),
    ("Rocky IV", "RockyⅣ"),
    ("XboxII", "Xbox™Ⅱ"),
    ("Acme™ RockyⅣ", "Acme RockyIV"),
  )
  with_office(office => {
    expect status_under_hold(office, held, papers_about(filed)) == "blocked"
  })
}

test "a stroke or a hook on a letter is an accent, which doesn't count" {
  (held, filed) = each(("Ruotta", "Ruoŧŧa"), ("Ƙarfi", "Karfi"), ("Moller Maersk", "Møller-Mærsk"))
  with_office(office => {
    expect status_under_hold(office, held, papers_about(filed)) == "blocked"
  })
}

test "a hold finds a number in any script's digits, and a letter with a tail" {
  with_office(office => {
    for index, title in ["Site ૧૨", "Site 13", "Gbaɽa"] {
      office.pack("b{index + 1}", [Description { ..about("Rent"), title }])
    }

    holds: List<(Subject, List<Text>)> = [
      ("Site 21", []),
      ("Site 12", ["b1-0"]),
      ("Site ૧૩", ["b2-0"]),
      ("Gbara", ["b3-0"]),
    ]
    for (subject, files) in holds {
      id = office.place_hold(Scope { subjects: [subject] })
      expect column(office.counsel.get("/holds/{id}/files"), "items", "code") == files
    }

    for box in ["b1", "b2", "b3"] {
      expect office.status(box) == "blocked"
        and sign(office.finance, "approve", box) == "409 blocked"
    }
  })
}

// A hold's subject, a file's title, and whether the one finds the other.
const other_scripts: List<(Subject, Title, Bool)> = [
  // Japanese and Thai go by single characters, in any order, and Hindi's vowel signs are ignored.
  ("ソニー", "パナソニック 請求書", true),
  ("มานะ", "รายงานการประชุมประจำปี", true),
  ("राम", "रोम यात्रा", true),

  // Korean and Arabic join particles to a name, which makes it another word.
  ("삼성", "삼성 계약", true),
  ("삼성", "삼성과의 계약", false),
  ("أرامكو", "عقد أرامكو", true),
  ("أرامكو", "عقد لأرامكو", false),
]

test "other scripts match as README.md says" {
  (subject, title, is_found) = other_scripts[each(0..other_scripts.size)]
  with_office(office => {
    expect status_under_hold(office, subject, Description { ..letters(), title })
      == if is_found { "blocked" } else { "awaiting_approval" }
  })
}
