import server/scenarios
import ../cellar { deeds_schedule }
import ../file { Description }
import ../hold { Scope }
import ../samples { about, expired, letters, on_contract, young }
import ../scenes { column, with_office }

with scenarios

test "moves are suggested only where a few would free a box" {
  with_office(office => {
    office.add_contract("lease")
    _ = office.place_hold(Scope { subjects: ["Globex"] })
    office.pack("all-old", [expired()])
    office.pack("all-young", [young()])
    office.pack("mixed", [young(), expired(), about("Globex"), on_contract("lease")])
    office.pack("mostly-young", [young(), young(), young(), young(), expired()])

    plan = office.officer.get("/storerooms/cellar/suggestions")
    expect plan.int_at("items.size") == 1 and plan.int_at("items.0.files_freed") == 1
    expect plan.int_at("items.0.moves.size") == 3
    expect plan.json_at("items.0.moves.0.pack_with") == `{"due_in":2031}`
    expect plan.text_at("items.0.moves.1.pack_with") == "held"
    expect plan.text_at("items.0.moves.2.pack_with") == "awaiting_event"

    wider = "/storerooms/cellar/suggestions?max_moves=4&limit=1"
    next = office.officer.get(wider).text_at("next")
    expect office.officer.get("{wider}&from={next}").text_at("items.0.box") == "mostly-young"
  })
}

test "a box goes once its held file is moved, and the hold follows that file" {
  with_office(office => {
    _ = office.place_hold(Scope { subjects: ["Globex"] })
    office.pack("b1", [expired(), about("Globex")])
    office.pack("b2", [expired()])
    office.clear("b2")
    held = office.officer.get("/storerooms/cellar/suggestions").text_at("items.0.moves.0.file")
    expect office.move([held], "b2").status() == 204
    office.destroy("b1")

    left = office.officer.get("/storerooms/cellar/boxes")
    expect left.int_at("items.size") == 1
    expect left.text_at("items.0.status") == "blocked" and left.int_at("items.0.files_to_keep") == 1
  })
}

test "a permanent file is packed with its like, or with the held ones once it's held too" {
  with_office(office => {
    expect office.officer.post("/schedules", deeds_schedule).status() == 201
    office.pack("b1", [letters(), Description { ..letters(), title: "Deed", schedule: "deeds" }])
    plan = office.officer.get("/storerooms/cellar/suggestions")
    expect column(plan, "items", "box") == ["b1"] and plan.int_at("items.0.files_freed") == 1
    expect plan.json_at("items.0.moves")
      == `[{"file":"b1-1","title":"Deed","obstacles":["permanent"],"pack_with":"permanent"}]`

    id = office.place_hold(Scope { subjects: ["Deed"] })
    held = office.officer.get("/storerooms/cellar/suggestions")
    expect held.json_at("items.0.moves.0.obstacles") == `[{"held":["` + id + `"]},"permanent"]`
    expect held.text_at("items.0.moves.0.pack_with") == "held"
  })
}

test "suggestions are for 1 to 1,000 moves, and come 1 to 200 at a time" {
  with_office(office => {
    for query in ["max_moves=0", "max_moves=1001", "limit=0", "limit=201"] {
      expect office.officer.get("/storerooms/cellar/suggestions?{query}").status() == 400
    }

    for query in ["max_moves=1000", "limit=200"] {
      expect office.officer.get("/storerooms/cellar/suggestions?{query}").status() == 200
    }
  })
}
