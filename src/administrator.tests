// Tests of replacing the administrator, which is done by starting the service with another name.
import server/scenarios { TestClient, anonymous, kill, start }
import ./hold { Scope }
import ./samples { expired }
import ./scenes { Office, log_in, with_office }

with scenarios

fn start_as(name: Str) {
  start(["ADMIN_NAME={name}", "ADMIN_PASSWORD={name} passphrase"])
}

fn expect_shut_out(client: TestClient) {
  expect client.get("/people").status() == 403
  expect client.put("/people/root", `{"role":"counsel"}`).status() == 403
  expect client.delete("/people/cora").status() == 403
}

test "a replaced administrator can't hand out roles or lift a hold" {
  with_office(office => {
    hold_id = office.place_hold(Scope { subjects: ["Acme"] })
    hold = office.counsel.get("/holds/{hold_id}").body

    start_as("ruth")
    people = log_in("ruth").get("/people")
    expect people.contains(`{"name":"olga","role":"officer"}`)
    expect people.contains(`{"name":"cora","role":"counsel"}`)
    expect_shut_out(office.admin)

    root = log_in("root")
    expect_shut_out(root)
    expect root.post("/holds/{hold_id}/release", "").status() == 403
    expect office.counsel.get("/holds/{hold_id}").body == hold
    expect anonymous().post("/join", "name=root&password=another+passphrase", :form).status() == 409
  })
}

test "a start that names no administrator and adds none replaces nobody" {
  with_office(office => {
    start_as("ruth")
    ruth = log_in("ruth")
    for (name, password) in [
      ("", ""),
      ("olga", "olga passphrase"),
      ("root", "root passphrase"),
      ("rex", "x"),
    ] {
      start(["ADMIN_NAME={name}", "ADMIN_PASSWORD={password}"])
      expect ruth.get("/people").status() == 200
      expect_shut_out(office.admin)
      expect_shut_out(office.officer)
    }

    start_as("rex")
    expect log_in("rex").get("/people").status() == 200
  })
}

test "a replaced administrator keeps their own role until it's taken" {
  with_office(office => {
    start_as("ruth")
    expect log_in("ruth").put("/people/ruth", `{"role":"witness"}`).status() == 200

    start_as("rex")
    (ruth, rex) = (log_in("ruth"), log_in("rex"))
    expect ruth.get("/me").body == `{"name":"ruth","role":"witness"}`
    expect_shut_out(ruth)
    expect rex.delete("/people/ruth").status() == 204
    expect ruth.get("/departments").status() == 403

    kill()
    start_as("rex")
    expect rex.get("/people").status() == 200
    expect_shut_out(office.admin)
    expect_shut_out(ruth)
  })
}

test "a replaced administrator gets nothing by repeating a request" {
  with_office(office => {
    root = office.admin.with_header("idempotency-key", "once")
    expect root.put("/people/root", `{"role":"counsel"}`).status() == 200

    start_as("ruth")
    expect log_in("ruth").delete("/people/root").status() == 204
    expect root.put("/people/root", `{"role":"counsel"}`).status() == 403
    expect office.admin.get("/me").text_at("error") == "no_role"
  })
}

test "signatures and certificates outlast the administrator, even their own" {
  with_office(office => {
    expect office.admin.put("/people/root", `{"role":"counsel"}`).status() == 200
    for box in ["gone", "b1"] { office.pack(box, [expired()]) }
    as_counsel = Office { ..office, counsel: office.admin }
    as_counsel.destroy("gone")
    as_counsel.clear("b1")
    paths = ["/certificates/gone", "/boxes/b1"]
    before = paths.map(path => office.officer.get(path).body)

    start_as("ruth")
    expect paths.map(path => office.officer.get(path).body) == before
  })
}

test "an administrator is found however many people joined before them" {
  var tx = saved_state.fake_tx("", Moment.epoch())
  for number in 0..2_001 {
    _ = members.add_account(edit tx, "person-{number}", members.no_password(), database)
  }

  everyone = tx.members.list().items
  ids = [0, 999, 1_000, 2_000].map(place => everyone[place].id)
  for id in ids {
    members.set_role(edit tx, id, administrator_rank, members.allowed_by_app(), database)
  }

  expect administrator_ids(tx.members) == ids
}
