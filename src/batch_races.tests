// Batches under races and failures.
import tasks
import server/scenarios { power_loss, start }
import ./cellar { make_batch, reviewed_batch, signers, with_cellar }
import ./hold { Scope }
import ./scenes { Office, column }

with scenarios

// Whether the batch has gone. The test fails if only a part of it has.
fn has_gone_whole(office: Office) -> Bool {
  certificate = office.officer.get("/batches/jan/certificate")
  certified = column(office.officer.get("/certificates"), "items", "box")
  left = column(office.officer.get("/storerooms/cellar/boxes"), "items", "code")
  if certificate.status() == 404 {
    expect certified.is_empty() and left == ["b1", "b2", "b3", "b4", "b5"]
    return false
  }

  expect column(certificate, "boxes", "code") == ["b1", "b2", "b3"]
  expect certified == ["b1", "b2", "b3"] and left == ["b4", "b5"]
  true
}

test "of two batches that are made at once, only one gets the boxes" {
  with_cellar((office, _) => {
    statuses = simulate(only: [], () => tasks.map_index(2, racer => {
      make_batch(office.officer, "n{racer}").status()
    }))

    expect statuses.sorted() == [201, 409]
    expect office.officer.get("/batches").int_at("items.size") == 1
  })
}

test "a change to a batch at the last moment either stops all of it or is refused" {
  with_cellar((office, _) => {
    expect make_batch(office.officer, "jan").status() == 201
    seen = office.bring_to_shredder("/batches/jan", has_hr_files: true)
    which = each(0..4)
    statuses = simulate(only: [], () => tasks.map_index(2, racer => {
      if racer == 0 {
        return office.witnesses[1].post("/batches/jan/witness", seen).status()
      }

      match which {
        0 => office.officer.delete("/batches/jan").status()
        1 => office.officer.delete("/batches/jan/boxes/b2").status()
        2 => office.move(["f3"], "keep").status()
        else => office.hr.delete("/boxes/b3/signature").status()
      }
    }))

    refused = if which == 0 { 404 } else { 409 }
    expect statuses == if has_gone_whole(office) { [200, 410] } else { [refused, 204] }
  })
}

test "once counsel has seen a hold catch one file, the last witness destroys none of its batch" {
  with_cellar((office, _) => {
    expect make_batch(office.officer, "jan").status() == 201
    seen = office.bring_to_shredder("/batches/jan", has_hr_files: true)
    outcomes = simulate(only: [], () => tasks.map_index(2, racer => if racer == 0 {
      office.witnesses[1].post("/batches/jan/witness", seen).status() == 200
    } else {
      hold_id = office.place_hold(Scope { subjects: ["Hooli"] })
      office.counsel.get("/holds/{hold_id}/files").json_at("items.0.is_destroyed") == "true"
    }))

    has_gone = has_gone_whole(office)
    expect outcomes == [has_gone, has_gone]
  })
}

test "when two witnesses sign last for a batch at once, one of them is on its certificate" {
  with_cellar((office, _) => {
    expect make_batch(office.officer, "jan").status() == 201
    seen = office.bring_to_shredder("/batches/jan", has_hr_files: true)
    statuses = simulate(only: [], () => tasks.map_index(2, racer => {
      office.witnesses[1 + racer].post("/batches/jan/witness", seen).status()
    }))

    expect statuses.sorted() == [200, 410] and has_gone_whole(office)
    expect column(office.officer.get("/batches/jan/certificate"), "witnesses", "name")
      == ["walt", if statuses[0] == 200 { "wanda" } else { "will" }]
  })
}

test "whatever fails, a batch is destroyed whole or not at all, and a retry is safe" {
  set_time_limit(2m)
  with_cellar((office, _) => {
    expect make_batch(office.officer, "jan").status() == 201
    seen = office.bring_to_shredder("/batches/jan", has_hr_files: true)
    wanda = office.witnesses[1].with_header("idempotency-key", "once")
    reply = simulate(() => wanda.post("/batches/jan/witness", seen))
    expect has_gone_whole(office) or reply.end is not :status(200)

    expect wanda.post("/batches/jan/witness", seen).text_at("status") == "destroyed"
    power_loss()
    start([])
    expect has_gone_whole(office)
  })
}

test "whatever fails, all of a batch's boxes get an approval or none do" {
  set_time_limit(2m)
  with_cellar((office, _) => {
    expect make_batch(office.officer, "jan").status() == 201
    seen = reviewed_batch(office.counsel, "jan")
    reply = simulate(() => office.counsel.post("/batches/jan/approve", seen))
    approved = ["b1", "b2", "b3"].count(box => signers(office, box) == ["cora"])
    expect approved == 3 or (approved == 0 and reply.end is not :status(200))
  })
}
