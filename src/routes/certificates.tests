import server/scenarios { power_loss, start }
import ../hold { Scope }
import ../samples { expired, on_contract, young }
import ../scenes { reviewed, sign, with_office }

with scenarios

test "two different witnesses destroy a cleared box" {
  with_office(office => {
    office.pack("b1", [expired()])
    expect sign(office.witnesses[0], "witness", "b1") == "409 not_cleared"
    office.clear("b1")
    expect sign(office.counsel, "witness", "b1") == "403 wrong_role"
    expect sign(office.witnesses[0], "witness", "b1") == "cleared"
    expect sign(office.witnesses[0], "witness", "b1") == "409 already_signed"
    expect office.officer.get("/certificates/b1").status() == 404
    expect sign(office.witnesses[1], "witness", "b1") == "destroyed"

    certificate = office.hr.get("/certificates/b1")
    names = List.filled_by(4, index => certificate.text_at("signatures.{index}.name"))
    expect names == ["fay", "cora", "walt", "wanda"]
  })
}

test "the certificate lists the files that were inside at the end" {
  with_office(office => {
    office.pack("b1", [expired(), young()])
    office.pack("b2", [expired()])
    expect office.move(["b1-1"], "b2").status() == 204
    expect office.move(["b2-0"], "b1").status() == 204
    office.destroy("b1")

    certificate = office.officer.get("/certificates/b1")
    expect certificate.int_at("files.size") == 2
    expect certificate.text_at("files.0.code") == "b1-0"
    expect certificate.text_at("files.1.code") == "b2-0"
    expect office.officer.get("/certificates").int_at("items.0.file_count") == 2
    expect office.officer.get("/files/b2-0").json_at("is_destroyed") == "true"
    expect office.officer.get("/files/b1-1").json_at("is_destroyed") == "false"
  })
}

test "it says where the box was, and why each file could go" {
  with_office(office => {
    office.add_contract("lease")
    office.end_contract("lease", "2012-01-01")
    office.pack("b1", [on_contract("lease")])
    expect office.officer.patch("/boxes/b1", `{"storeroom":"attic"}`).status() == 200
    office.destroy("b1")

    certificate = office.officer.get("/certificates/b1")
    expect certificate.text_at("box") == "b1" and certificate.text_at("storeroom") == "attic"
    expect certificate.text_at("destroyed_at") == certificate.text_at("signatures.3.at")
    expect certificate.json_at("files.0.schedule")
      == `{"title":"Contracts","period":{"years":6},"start":"contract_end"}`
    expect certificate.text_at("files.0.matter_ended_on") == "2012-01-01"
    expect certificate.text_at("files.0.retention.through") == "2018-01-01"
  })
}

test "a hold, a reopened contract or a longer period stops a box even after its first witness" {
  with_office(office => {
    office.add_contract("lease")
    office.end_contract("lease", "2012-01-01")
    office.pack("b1", [expired(), on_contract("lease")])
    _ = office.bring_to_shredder("/boxes/b1")
    match each(0..3) {
      0 => _ = office.place_hold(Scope { departments: ["finance"] })
      1 => _ = office.officer.delete("/matters/lease/end")
      else => _ = office.officer.patch("/schedules/invoices", `{"period":"permanent"}`)
    }

    expect sign(office.witnesses[1], "witness", "b1") == "409 blocked"
    expect office.officer.get("/certificates/b1").status() == 404
  })
}

test "both witnesses sign after the last approval" {
  with_office(office => {
    office.pack("b1", [expired()])
    _ = office.bring_to_shredder("/boxes/b1")
    expect office.counsel.delete("/boxes/b1/signature").status() == 204
    expect sign(office.witnesses[1], "witness", "b1") == "409 not_cleared"
    expect sign(office.counsel, "approve", "b1") == "cleared"
    expect sign(office.witnesses[1], "witness", "b1") == "cleared"
  })
}

test "nothing that happens later changes a certificate, its box or its files" {
  with_office(office => {
    office.pack("b1", [expired()])
    office.pack("b2", [expired()])
    seen = reviewed(office.witnesses[2], "b1")
    office.destroy("b1")
    certificate = office.officer.get("/certificates/b1").body

    for reply in [
      office.add_file("late", "b1", expired()),
      office.move(["b2-0"], "b1"),
      office.move(["b1-0"], "b2"),
      office.correct("b1-0", young()),
      office.officer.post("/boxes", `{"code":"b1","storeroom":"attic"}`),
      office.officer.patch("/boxes/b1", `{"storeroom":"attic"}`),
      office.officer.delete("/boxes/b1"),
      office.counsel.delete("/boxes/b1/signature"),
      office.witnesses[2].post("/boxes/b1/witness", seen),
    ] {
      expect reply.status() == 410
    }

    expect office.officer.patch("/schedules/invoices", `{"period":"permanent"}`).status() == 200
    hold_id = office.place_hold(Scope {})
    expect office.counsel.get("/holds/{hold_id}/files").json_at("items.0.is_destroyed") == "true"
    power_loss()
    start([])
    expect office.officer.get("/certificates/b1").body == certificate
  })
}
