import server/scenarios { power_loss, start }
import ../cellar {
  clear_jan, make_batch, reviewed_batch, sign_batch, signers, with_cellar, witnesses,
}
import ../hold { Scope }
import ../samples { about }
import ../scenes { column, refusal, sign }

with scenarios

test "an approval of a batch goes to each box that needs it" {
  with_cellar((office, opal) => {
    expect sign(office.finance, "approve", "b1") == "awaiting_approval"
    expect make_batch(office.officer, "jan").status() == 201
    expect sign_batch(opal, "approve", "jan") == "403 not_owner"
    expect sign_batch(office.officer, "approve", "jan") == "403 wrong_role"
    expect sign_batch(office.finance, "approve", "jan") == "awaiting_approval"
    expect sign_batch(office.hr, "approve", "jan") == "awaiting_approval"
    expect sign_batch(office.counsel, "approve", "jan") == "cleared"
    expect sign_batch(office.finance, "approve", "jan") == "409 already_signed"
    expect sign_batch(opal, "approve", "jan") == "403 not_owner"

    // They stay when it leaves.
    if each(false, true) { expect office.officer.delete("/batches/jan").status() == 204 }
    expect signers(office, "b1") == ["fay", "cora"]
    expect signers(office, "b2") == ["fay", "hal", "cora"]
    expect signers(office, "b3") == ["hal", "cora"]
  })
}

test "a stale fingerprint is refused first, and then a blocked batch, and neither saves anything" {
  with_cellar((office, opal) => {
    expect make_batch(office.officer, "jan").status() == 201
    seen = reviewed_batch(office.counsel, "jan")
    if each(false, true) {
      _ = office.place_hold(Scope { subjects: ["Hooli"] })
    } else {
      expect office.move(["f4"], "keep").status() == 204
    }

    for client in [office.counsel, opal] {
      expect refusal(client.post("/batches/jan/approve", seen)) == "409 changed"
      expect sign_batch(client, "approve", "jan") == "409 blocked"
    }

    expect signers(office, "b1").is_empty()
  })
}

test "a change to one box costs the others no approval" {
  with_cellar((office, _) => {
    expect make_batch(office.officer, "jan").status() == 201
    expect sign_batch(office.counsel, "approve", "jan") == "awaiting_approval"
    expect office.correct("f2", about("Umbrella")).status() == 200
    expect signers(office, "b1") == ["cora"] and signers(office, "b2").is_empty()
    expect sign_batch(office.counsel, "approve", "jan") == "awaiting_approval"
    expect signers(office, "b1") == ["cora"] and signers(office, "b2") == ["cora"]
  })
}

test "withdrawing from a batch reaches each of its boxes, and nobody else's signature" {
  with_cellar((office, _) => {
    expect sign(office.finance, "approve", "b1") == "awaiting_approval"
    expect make_batch(office.officer, "jan").status() == 201
    expect office.counsel.delete("/batches/jan/signature").status() == 404
    expect sign_batch(office.counsel, "approve", "jan") == "awaiting_approval"
    expect office.officer.delete("/batches/jan/boxes/b3").status() == 204

    // Her approval of b2 doesn't count as she withdraws it.
    expect office.correct("f2", about("Umbrella")).status() == 200
    expect office.counsel.delete("/batches/jan/signature").status() == 204
    expect office.correct("f2", about("Globex")).status() == 200
    expect signers(office, "b1") == ["fay"] and signers(office, "b2").is_empty()
    expect signers(office, "b3") == ["cora"]
    expect office.counsel.delete("/batches/jan/signature").status() == 404
  })
}

test "two different witnesses destroy all of a cleared batch's boxes at one moment" {
  with_cellar((office, _) => {
    clear_jan(office)
    expect sign_batch(office.counsel, "witness", "jan") == "403 wrong_role"
    expect sign_batch(office.witnesses[0], "witness", "jan") == "cleared"
    expect sign_batch(office.witnesses[0], "witness", "jan") == "409 already_signed"
    expect witnesses(office, "jan") == ["walt"] and signers(office, "b1") == ["fay", "cora"]
    expect office.hr.get("/certificates").int_at("items.size") == 0
    expect sign_batch(office.witnesses[1], "witness", "jan") == "destroyed"

    certificates = office.hr.get("/certificates")
    expect column(certificates, "items", "box") == ["b1", "b2", "b3"]
    at = office.batch("jan").text_at("witnesses.1.at")
    expect column(certificates, "items", "destroyed_at") == [at, at, at]
    b3 = office.hr.get("/certificates/b3")
    expect b3.text_at("batch") == "jan" and b3.text_at("storeroom") == "cellar"
    expect column(b3, "signatures", "name") == ["hal", "cora", "walt", "wanda"]
  })
}

test "a later approval of any of its boxes ends a batch's witness signature, even one given alone" {
  with_cellar((office, _) => {
    clear_jan(office)
    expect sign_batch(office.witnesses[0], "witness", "jan") == "cleared"
    expect office.hr.delete("/boxes/b3/signature").status() == 204
    expect sign_batch(office.witnesses[1], "witness", "jan") == "409 not_cleared"
    expect sign(office.hr, "approve", "b3") == "cleared"
    expect sign_batch(office.witnesses[1], "witness", "jan") == "cleared"
  })
}

test "a batch's witness counts only while its fingerprint and their role are as signed" {
  with_cellar((office, _) => {
    clear_jan(office)
    expect sign_batch(office.witnesses[0], "witness", "jan") == "cleared"
    expect office.correct("f2", about("Umbrella")).status() == 200
    expect witnesses(office, "jan").is_empty()
    expect office.correct("f2", about("Globex")).status() == 200
    expect witnesses(office, "jan") == ["walt"]
    ended = match each(0..3) {
      0 => office.admin.delete("/people/walt")
      1 => office.officer.delete("/batches/jan/boxes/b2")
      else => office.witnesses[0].delete("/batches/jan/signature")
    }

    expect ended.status() == 204
    expect sign_batch(office.witnesses[1], "witness", "jan") == "cleared"
    expect witnesses(office, "jan") == ["wanda"]
  })
}

test "a destroyed batch can still be read, and never changes" {
  with_cellar((office, _) => {
    clear_jan(office)
    (seen, files) = (reviewed_batch(office.hr, "jan"), office.hr.get("/batches/jan/files").body)
    for witness in office.witnesses[..2] { _ = sign_batch(witness, "witness", "jan") }
    destroyed = office.batch("jan")
    certificate = office.hr.get("/batches/jan/certificate")
    expect column(certificate, "boxes", "file_count") == ["1", "2", "1"]
    expect column(destroyed, "boxes", "status") == ["destroyed", "destroyed", "destroyed"]
    expect reviewed_batch(office.hr, "jan") == seen

    for reply in [
      office.counsel.post("/batches/jan/approve", seen),
      office.witnesses[2].post("/batches/jan/witness", seen),
      office.witnesses[0].delete("/batches/jan/signature"),
      office.officer.delete("/batches/jan/boxes/b1"),
      office.officer.delete("/batches/jan"),
    ] {
      expect refusal(reply) == "410 destroyed"
    }

    expect refusal(make_batch(office.officer, "jan")) == "409 taken"
    expect office.officer.patch("/schedules/invoices", `{"period":"permanent"}`).status() == 200
    _ = office.place_hold(Scope {})
    expect office.admin.delete("/people/walt").status() == 204
    power_loss()
    start([])
    expect office.batch("jan").body == destroyed.body
    expect office.hr.get("/batches/jan/files").body == files
    expect office.hr.get("/batches/jan/certificate").body == certificate.body
    expect office.hr.get("/batches").text_at("items.0.status") == "destroyed"
  })
}
