// Approvers and witnesses may learn which files a hold covers, but not what it's about. Each test
// plays a scene twice, with two holds that cover the same files, and compares all that they're
// sent.
import json
import server/scenarios { Reply }
import server/two_worlds
import ./cellar { make_batch, reviewed_batch, sign_batch }
import ./hold { Scope }
import ./samples { about, day, expired, young }
import ./scenes { Office, log_in_office, reviewed, sign, with_office, with_staffed_server }

with scenarios

fn place(office: Office, title: Str, scope: Scope) -> Reply {
  office.counsel.post("/holds", json.object().put("title", title).put("scope", scope).finish())
}

test "approvers and witnesses can't tell what a hold is about" {
  set_time_limit(5m)
  is_released = each(false, true)
  two_worlds.run(with_staffed_server, worlds => {
    office = log_in_office()
    office.pack("b1", [expired(), about("Globex and Initech")])
    office.pack("b2", [expired(), young()])
    office.clear("b1")
    for box in ["b3", "b4"] { office.pack(box, [about("Globex and Initech")], "annex") }
    expect make_batch(office.officer, "jan", "annex").status() == 201

    outsiders = [office.finance, office.witnesses[0]]
    other_scope = Scope {
      subjects: ["Initech", "Umbrella"],
      departments: ["finance", "hr"],
      from: day("2005-01-01"),
      to: day("2015-01-01"),
    }

    placed = worlds.secretly_either(
      owner: office.counsel,
      outsiders,
      () => place(office, "Lawsuit", Scope { subjects: ["Globex"] }),
      () => place(office, "Fraud inquiry", other_scope),
    )

    id = placed.text_at("id")
    if is_released { expect office.release(id).status() == 200 }

    // `two_worlds` tries the other writes by itself, but can't make up arguments for these.
    for client in outsiders {
      _ = client.post(
        "/password",
        `{"password":"a wrong guess","new_password":"quite another one"}`,
      )
      _ = client.post("/moves", `{"files":["b1-1"],"to":"b2"}`)
      _ = client.delete("/boxes/b1/signature")
      _ = client.delete("/batches/jan/signature")
      _ = client.delete("/batches/jan/boxes/b4")
      for action in ["approve", "witness"] {
        _ = client.post("/boxes/b1/{action}", reviewed(client, "b1"))
        _ = client.post("/batches/jan/{action}", reviewed_batch(client, "jan"))
      }
    }

    if is_released {
      expect sign(office.counsel, "approve", "b1") == "cleared"
      expect sign(office.witnesses[0], "witness", "b1") == "cleared"
      expect sign(office.witnesses[1], "witness", "b1") == "destroyed"
      expect sign_batch(office.counsel, "approve", "jan") == "cleared"
      expect sign_batch(office.witnesses[0], "witness", "jan") == "cleared"
      expect sign_batch(office.witnesses[1], "witness", "jan") == "destroyed"
    }

    worlds.also_get(["/holds/{id}", "/holds/{id}/files", "/storerooms/cellar/suggestions"])
  })
}

test "counsel who becomes a witness can't read a hold by repeating the request that placed it" {
  with_office(office => {
    cora = office.counsel.with_header("idempotency-key", "once")
    hold = `{"title":"Fraud inquiry","scope":{"subjects":["Initech"]}}`
    expect cora.post("/holds", hold).contains("Initech")
    expect office.admin.put("/people/cora", `{"role":"witness"}`).status() == 200
    expect not cora.post("/holds", hold).contains("Initech")
    expect office.officer.get("/holds").int_at("items.size") == 1
  })
}
