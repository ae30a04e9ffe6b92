import server/scenarios
import ../file { Description }
import ../samples { about, day, expired, on_contract }
import ../scenes { with_office }

with scenarios

test "a hold finds its files, even those registered after it" {
  with_office(office => {
    office.pack("b1", [about("Globex Corp."), expired()])
    id = office.place_hold(Scope { subjects: ["globex"] })
    office.pack("b2", [expired(), about("GLOBEX")])
    found = office.officer.get("/holds/{id}/files")
    expect found.int_at("items.size") == 2
    expect found.text_at("items.0.code") == "b1-0" and found.text_at("items.1.code") == "b2-1"
  })
}

test "a hold that names a contract catches the files that relate to it" {
  with_office(office => {
    contract = `{"code":"k-17","title":"Harbor Street lease","kind":"contract"}`
    expect office.officer.post("/matters", contract).status() == 201
    office.pack("b1", [expired(), on_contract("k-17")])
    id = office.place_hold(Scope { subjects: [each("K17", "harbor street")] })
    found = office.officer.get("/holds/{id}/files")
    expect found.int_at("items.size") == 1 and found.text_at("items.0.code") == "b1-1"
  })
}

test "only counsel places and releases a hold, and only they and the officer read it" {
  with_office(office => {
    expect office.officer.post("/holds", `{"title":"Audit","scope":{}}`).status() == 403
    id = office.place_hold(Scope {})
    expect office.finance.get("/holds/{id}").status() == 403
    expect office.officer.post("/holds/{id}/release", "").status() == 403

    expect office.release(id).status() == 200
    expect office.release(id).text_at("error") == "released"
    expect office.officer.get("/holds").text_at("items.0.released.name") == "cora"
  })
}

test "a scope that can't be what was meant is refused" {
  with_office(office => {
    for scope in [
      `{"departments":["fnance"]}`,
      `{"subjects":["???"]}`,
      `{"from":"2011-01-01","to":"2010-01-01"}`,
    ] {
      expect office.counsel.post("/holds", `{"title":"Audit","scope":` + scope + "}").status()
        == 400
    }
  })
}

test "a file can't be corrected out of a hold, even while another still covers it" {
  with_office(office => {
    office.pack("b1", [expired()])
    _ = office.place_hold(Scope {})
    id = office.place_hold(Scope {
      subjects: ["Acme"],
      departments: ["finance"],
      from: day("2010-12-01"),
    })

    for evasion in [
      about("Globex"),
      Description { ..expired(), department: "hr" },
      Description { ..expired(), last_date: day("2010-11-30") },
    ] {
      expect office.correct("b1-0", evasion).text_at("error") == "held"
    }

    expect office.correct("b1-0", Description { ..expired(), title: "Bills" }).status() == 200
    expect office.release(id).status() == 200
    expect office.correct("b1-0", about("Globex")).status() == 200
  })
}
