import server/scenarios { wait }
import ../file { Description }
import ../hold { Scope }
import ../samples { about, day, expired, letters, on_contract, young }
import ../scenes { column, reviewed, with_office }

with scenarios

test "a box says what keeps each of its files" {
  with_office(office => {
    office.add_contract("lease")
    office.pack("b1", [expired(), young(), on_contract("lease"), about("Globex")])
    hold_id = office.place_hold(Scope { subjects: ["Globex"] })
    box = office.finance.get("/boxes/b1")
    expect box.json_at("files.0.obstacles") == "[]"
    expect box.json_at("files.0.retention") == `{"through":"2017-12-31"}`
    expect box.json_at("files.1.obstacles") == `[{"too_young":"2031-06-30"}]`
    expect box.json_at("files.2.obstacles") == `["awaiting_event"]`
    expect box.text_at("files.3.obstacles.0.held.0") == hold_id

    office.end_contract("lease", "2022-01-31")
    expect office.finance.get("/boxes/b1").json_at("files.2.obstacles")
      == `[{"too_young":"2028-01-31"}]`
  })
}

test "a file comes of age at midnight" {
  with_office(office => {
    office.pack("b1", [Description { ..expired(), last_date: day("2020-03-01") }])
    wait(14h)
    expect office.officer.get("/boxes/b1").int_at("files.0.obstacles.size") == 1
    wait(1h)
    expect office.officer.get("/boxes/b1").int_at("files.0.obstacles.size") == 0
  })
}

test "a box can be taken to another storeroom" {
  with_office(office => {
    office.pack("b1", [expired()])
    expect office.officer.patch("/boxes/b1", `{"storeroom":"attic"}`).status() == 200
    expect office.officer.get("/boxes/b1").text_at("storeroom") == "attic"
    expect office.officer.patch("/boxes/b2", `{"storeroom":"attic"}`).status() == 404
  })
}

test "it keeps its fingerprint and signatures there, and its certificate says where it went" {
  with_office(office => {
    (olga, wanda) = (office.officer, office.witnesses[1])
    office.pack("b1", [letters()])
    _ = office.bring_to_shredder("/boxes/b1")
    (shown, seen) = (wanda.get("/boxes/b1").body, reviewed(wanda, "b1"))
    expect olga.patch("/boxes/b1", `{"storeroom":"dock"}`).status() == 200
    expect wanda.get("/boxes/b1").body == shown.replace(`"cellar"`, `"dock"`)
    expect column(olga.get("/storerooms/dock/boxes"), "items", "code") == ["b1"]
    expect olga.get("/storerooms/cellar/boxes").json_at("items") == "[]"

    reply = wanda.post("/boxes/b1/witness", seen)
    expect reply.status() == 200 and reply.text_at("status") == "destroyed"
    expect olga.get("/certificates/b1").text_at("storeroom") == "dock"
  })
}
