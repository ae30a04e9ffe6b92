import json
import server/scenarios { Reply, anonymous }
import ../samples { expired }
import ../scenes { appointed, column, log_in, refusal, sign, sign_up, with_office, with_server }

with scenarios

test "only the administrator gives roles, and only to those who have joined" {
  with_server(() => {
    admin = log_in("root")
    olga = appointed(admin, "olga", `"officer"`)
    expect olga.put("/people/olga", `{"role":"counsel"}`).status() == 403
    expect admin.put("/people/nobody", `{"role":"counsel"}`).status() == 404
    expect admin.put("/people/olga", `{"role":"queen"}`).status() == 400
    expect admin.put("/people/olga", `{"role":"counsel"}`).text_at("role") == "counsel"
  })
}

test "an approver answers for a registered department" {
  with_server(() => {
    admin = log_in("root")
    (olga, fay) = (appointed(admin, "olga", `"officer"`), sign_up("fay"))
    expect admin.put("/people/fay", `{"role":{"approver":"finance"}}`).text_at("error") == "unknown"

    finance = `{"code":"finance","title":"Finance"}`
    expect olga.post("/departments", finance).status() == 201
    expect olga.post("/departments", finance).text_at("error") == "taken"
    expect olga.post("/departments", `{"code":"Finance","title":"Finance"}`).status() == 400
    expect admin.put("/people/fay", `{"role":{"approver":"finance"}}`).status() == 200
    expect fay.get("/me").body == `{"name":"fay","role":{"approver":"finance"}}`
    expect fay.get("/departments").json_at("items.0") == finance
    expect fay.post("/departments", `{"code":"hr","title":"HR"}`).text_at("error") == "wrong_role"
  })
}

test "someone who is dismissed sees nothing" {
  with_server(() => {
    admin = log_in("root")
    olga = appointed(admin, "olga", `"officer"`)
    expect admin.get("/people").body == `{"items":[{"name":"olga","role":"officer"}],"next":null}`
    expect admin.delete("/people/olga").status() == 204
    expect olga.get("/departments").text_at("error") == "no_role"
  })
}

fn join_as(name: Str) -> Reply {
  body = json.object().put("name", name).put("password", "a long passphrase")
  anonymous().post("/join", body.finish())
}

test "someone who joins under an email address takes and loses a role" {
  (name, path) = each(
    ("frank@example.com", "/people/frank@example.com"),
    ("grace@example.com", "/people/grace%40example.com"),
  )
  with_office(office => {
    (admin, member) = (office.admin, anonymous().with_login(join_as(name)))
    expect admin.put(path, `{"role":{"approver":"finance"}}`).status() == 200
    expect column(admin.get("/people"), "items", "name").has(name)
    office.pack("b1", [expired()])
    expect sign(member, "approve", "b1") == "awaiting_approval"

    expect admin.delete(path).status() == 204
    expect refusal(member.get("/me")) == "403 no_role"
    expect admin.put("/people/nobody@example.com", `{"role":"counsel"}`).status() == 404
  })
}

// Each of these means something in an address or in a path.
type Piece = at | dot | slash | backslash | percent | query | space | letter | domain | other(Char)
type Pieces = List<Piece> where 1 <= it.size <= 6

fn spell(piece: Piece) -> Text {
  match piece {
    :at => "@"
    :dot => "."
    :slash => "/"
    :backslash => `\`
    :percent => "%2F"
    :query => "?"
    :space => " "
    :letter => "K"
    :domain => "@example.com"
    :other(c) => "{c}"
  }
}

test "whoever can join can be given a role, and have it taken away" (pieces: Pieces) {
  name = pieces.map(spell).join("")
  with_server(() => {
    joined = join_as(name)
    if joined.status() == 400 { return }

    (admin, member) = (log_in("root"), anonymous().with_login(joined))
    path = "/people/{name.percent_encode()}"
    expect admin.put(path, `{"role":"counsel"}`).status() == 200
    expect member.get("/me").text_at("role") == "counsel"
    expect admin.delete(path).status() == 204
    expect refusal(member.get("/me")) == "403 no_role"
  })
}

test "a new password ends the old session" {
  with_server(() => {
    admin = log_in("root")
    reply =
      admin.post("/password", `{"password":"root passphrase","new_password":"quite another one"}`)
    expect admin.get("/people").status() == 401
    expect anonymous().with_login(reply).get("/people").status() == 200
  })
}
