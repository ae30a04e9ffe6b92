import server/scenarios
import ../scenes { appointed, log_in, with_server }

with scenarios

test "only the administrator gives roles, and only to those who have joined" {
  with_server(() => {
    admin = log_in("root")
    olga = appointed(admin, "olga", `"officer"`)
    expect olga.put("/people/olga", `{"role":"counsel"}`).status() == 403
    expect admin.put("/people/nobody", `{"role":"counsel"}`).status() == 404
    expect admin.put("/people/olga", `{"role":"queen"}`).status() == 400
    expect admin.put("/people/olga", `{"role":"counsel"}`).text_at("role") == "counsel"
  })
}
