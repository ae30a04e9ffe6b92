import server/scenarios { Reply }
import ../samples { expired, letters, on_contract, young }
import ../scenes { refusal, with_office }

with scenarios

test "a file is registered once, and can be corrected" {
  with_office(office => {
    office.pack("b1", [expired()])
    expect office.add_file("b1-0", "b1", young()).text_at("error") == "taken"
    expect office.correct("b1-0", young()).status() == 200
    expect office.hr.get("/files/b1-0").json_at("description") == json.encode(young())
  })
}

test "a file names only what's registered" {
  with_office(office => {
    expect office.add_file("f", "b1", expired()).text_at("field") == "box"
    office.pack("b1", [expired()])
    for (field, description) in [
      ("department", Description { ..expired(), department: "fnance" }),
      ("schedule", Description { ..expired(), schedule: "bills" }),
      ("matter", on_contract("lease")),
    ] {
      expect office.add_file("f", "b1", description).text_at("field") == "description.{field}"
      expect office.correct("b1-0", description).text_at("field") == field
    }
  })
}

test "a file's dates are in order" {
  with_office(office => {
    office.pack("b1", [expired()])
    backwards = json.encode(expired()).replace("2010-01-01", "2011-01-01")
    expect office.officer.put("/files/b1-0/description", backwards).status() == 400
  })
}

test "a schedule that waits for an event needs a matter of that kind" {
  with_office(office => {
    office.add_contract("lease")
    office.pack("b1", [on_contract("lease")])
    expect office.correct("b1-0", Description { ..on_contract("lease"), matter: none })
        .text_at("error")
      == "needs_matter"
    expect office.correct("b1-0", Description { ..on_contract("lease"), schedule: "cases" })
        .text_at("error")
      == "wrong_matter"
  })
}

test "a move takes all of its files or none, and only an empty box is discarded" {
  with_office(office => {
    office.pack("b1", [expired(), young()])
    office.pack("b2", [])
    expect office.move(["b1-0"], "b3").text_at("field") == "to"
    expect office.move(["b1-0", "lost"], "b2").text_at("field") == "files[1]"
    expect office.officer.get("/files/b1-0").text_at("box") == "b1"
    expect office.officer.delete("/boxes/b1").text_at("error") == "not_empty"

    expect office.move(["b1-0", "b1-1"], "b2").status() == 204
    expect office.officer.get("/files/b1-0").text_at("box") == "b2"
    expect office.officer.delete("/boxes/b1").status() == 204
  })
}

fn expect_full(reply: Reply) {
  expect refusal(reply) == "409 conflict"
  expect reply.text_at("message") == "a box holds at most 1,000 files"
}

test "a box takes its 1,000th file, and no more" {
  with_office(office => {
    office.pack("b1", List.filled(999, letters()))
    office.pack("b2", [letters(), letters()])
    expect_full(office.move(["b2-0", "b2-1"], "b1"))
    for file in ["b2-0", "b2-1"] {
      expect office.officer.get("/files/{file}").text_at("box") == "b2"
    }

    expect office.move(["b2-0"], "b1").status() == 204
    expect_full(office.add_file("late", "b1", letters()))
    expect office.officer.get("/files/late").status() == 404

    // It's already inside, so it needs no more room.
    expect office.move(["b2-0"], "b1").status() == 204
  })
}
