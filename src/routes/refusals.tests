import server/scenarios { TestClient }
import ../cellar { make_batch, reviewed_batch, sign_batch, with_cellar }
import ../scenes { refusal, reviewed, sign }

with scenarios

const stale = `{"fingerprint":""}`

// Such as "409 empty: the box is empty".
fn told(client: TestClient, path: Str, body: Str) -> Text {
  reply = client.post(path, body)
  "{refusal(reply)}: {reply.text_at("message")}"
}

test "a box says why it refuses a signature" {
  with_cellar((office, opal) => {
    (fay, walt) = (office.finance, office.witnesses[0])
    for (client, action) in [(opal, "approve"), (walt, "witness")] {
      expect told(client, "/boxes/b5/{action}", stale)
        == "409 changed: the box has changed since you looked at it"
      expect told(client, "/boxes/b5/{action}", reviewed(client, "b5"))
        == "409 empty: the box is empty"
      expect told(client, "/boxes/b4/{action}", reviewed(client, "b4"))
        == "409 blocked: a file in the box has to be kept"
    }

    seen = reviewed(fay, "b1")
    expect told(opal, "/boxes/b1/approve", seen)
      == "403 not_owner: your department owns nothing in the box"
    expect told(walt, "/boxes/b1/witness", seen) == "409 not_cleared: the box lacks an approval"

    office.clear("b1")
    expect sign(walt, "witness", "b1") == "cleared"
    for (client, action) in [(fay, "approve"), (walt, "witness")] {
      expect told(client, "/boxes/b1/{action}", seen)
        == "409 already_signed: that signature has already been given"
    }

    // A missing approval comes before a repeated signature.
    expect fay.delete("/boxes/b1/signature").status() == 204
    expect told(walt, "/boxes/b1/witness", seen) == "409 not_cleared: the box lacks an approval"
  })
}

test "so does a batch, in its own words" {
  with_cellar((office, opal) => {
    (fay, walt) = (office.finance, office.witnesses[0])
    expect make_batch(office.officer, "jan").status() == 201
    seen = reviewed_batch(fay, "jan")
    expect told(opal, "/batches/jan/approve", seen)
      == "403 not_owner: your department owns nothing in the batch"
    expect told(walt, "/batches/jan/witness", seen)
      == "409 not_cleared: a box in the batch lacks an approval"
    expect sign_batch(fay, "approve", "jan") == "awaiting_approval"
    expect told(fay, "/batches/jan/approve", seen)
      == "409 already_signed: that signature has already been given"

    expect office.move(["f4"], "keep").status() == 204
    for (client, action) in [(fay, "approve"), (opal, "approve"), (walt, "witness")] {
      expect told(client, "/batches/jan/{action}", seen)
        == "409 changed: the batch has changed since you looked at it"
      expect told(client, "/batches/jan/{action}", reviewed_batch(client, "jan"))
        == "409 blocked: a box in the batch is blocked or empty"
    }
  })
}
