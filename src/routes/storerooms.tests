import server/scenarios
import ../hold { Scope }
import ../samples { about, expired, on_contract, young }
import ../scenes { with_office }

with scenarios

test "moves are suggested only where a few would free a box" {
  with_office(office => {
    office.add_contract("lease")
    _ = office.place_hold(Scope { subjects: ["Globex"] })
    office.pack("all-old", [expired()])
    office.pack("all-young", [young()])
    office.pack("mixed", [young(), expired(), about("Globex"), on_contract("lease")])
    office.pack("mostly-young", [young(), young(), young(), young(), expired()])

    plan = office.officer.get("/storerooms/cellar/suggestions")
    expect plan.int_at("items.size") == 1 and plan.int_at("items.0.files_freed") == 1
    expect plan.int_at("items.0.moves.size") == 3
    expect plan.json_at("items.0.moves.0.pack_with") == `{"due_in":2031}`
    expect plan.text_at("items.0.moves.1.pack_with") == "held"
    expect plan.text_at("items.0.moves.2.pack_with") == "awaiting_event"

    wider = "/storerooms/cellar/suggestions?max_moves=4&limit=1"
    next = office.officer.get(wider).text_at("next")
    expect office.officer.get("{wider}&from={next}").text_at("items.0.box") == "mostly-young"
  })
}

test "a box goes once its held file is moved, and the hold follows that file" {
  with_office(office => {
    _ = office.place_hold(Scope { subjects: ["Globex"] })
    office.pack("b1", [expired(), about("Globex")])
    office.pack("b2", [expired()])
    office.clear("b2")
    held = office.officer.get("/storerooms/cellar/suggestions").text_at("items.0.moves.0.file")
    expect office.move([held], "b2").status() == 204
    office.destroy("b1")

    left = office.officer.get("/storerooms/cellar/boxes")
    expect left.int_at("items.size") == 1
    expect left.text_at("items.0.status") == "blocked" and left.int_at("items.0.files_to_keep") == 1
  })
}
