import server/scenarios
import ../cellar { make_batch, reviewed_batch, sign_batch, signers, with_cellar }
import ../hold { Scope }
import ../samples { about }
import ../scenes { refusal, sign }

with scenarios

test "an approval of a batch goes to each box that needs it" {
  with_cellar((office, opal) => {
    expect sign(office.finance, "approve", "b1") == "awaiting_approval"
    expect make_batch(office.officer, "jan").status() == 201
    expect sign_batch(opal, "approve", "jan") == "403 not_owner"
    expect sign_batch(office.officer, "approve", "jan") == "403 wrong_role"
    expect sign_batch(office.finance, "approve", "jan") == "awaiting_approval"
    expect sign_batch(office.hr, "approve", "jan") == "awaiting_approval"
    expect sign_batch(office.counsel, "approve", "jan") == "cleared"
    expect sign_batch(office.finance, "approve", "jan") == "409 already_signed"
    expect sign_batch(opal, "approve", "jan") == "403 not_owner"

    // They stay when it leaves.
    if each(false, true) { expect office.officer.delete("/batches/jan").status() == 204 }
    expect signers(office, "b1") == ["fay", "cora"]
    expect signers(office, "b2") == ["fay", "hal", "cora"]
    expect signers(office, "b3") == ["hal", "cora"]
  })
}

test "a stale fingerprint is refused first, and then a blocked batch, and neither saves anything" {
  with_cellar((office, opal) => {
    expect make_batch(office.officer, "jan").status() == 201
    seen = reviewed_batch(office.counsel, "jan")
    if each(false, true) {
      _ = office.place_hold(Scope { subjects: ["Hooli"] })
    } else {
      expect office.move(["f4"], "keep").status() == 204
    }

    for client in [office.counsel, opal] {
      expect refusal(client.post("/batches/jan/approve", seen)) == "409 changed"
      expect sign_batch(client, "approve", "jan") == "409 blocked"
    }

    expect signers(office, "b1").is_empty()
  })
}

test "a change to one box costs the others no approval" {
  with_cellar((office, _) => {
    expect make_batch(office.officer, "jan").status() == 201
    expect sign_batch(office.counsel, "approve", "jan") == "awaiting_approval"
    expect office.correct("f2", about("Umbrella")).status() == 200
    expect signers(office, "b1") == ["cora"] and signers(office, "b2").is_empty()
    expect sign_batch(office.counsel, "approve", "jan") == "awaiting_approval"
    expect signers(office, "b1") == ["cora"] and signers(office, "b2") == ["cora"]
  })
}

test "withdrawing from a batch reaches each of its boxes, and nobody else's signature" {
  with_cellar((office, _) => {
    expect sign(office.finance, "approve", "b1") == "awaiting_approval"
    expect make_batch(office.officer, "jan").status() == 201
    expect office.counsel.delete("/batches/jan/signature").status() == 404
    expect sign_batch(office.counsel, "approve", "jan") == "awaiting_approval"
    expect office.officer.delete("/batches/jan/boxes/b3").status() == 204

    // Her approval of b2 doesn't count as she withdraws it.
    expect office.correct("f2", about("Umbrella")).status() == 200
    expect office.counsel.delete("/batches/jan/signature").status() == 204
    expect office.correct("f2", about("Globex")).status() == 200
    expect signers(office, "b1") == ["fay"] and signers(office, "b2").is_empty()
    expect signers(office, "b3") == ["cora"]
    expect office.counsel.delete("/batches/jan/signature").status() == 404
  })
}
