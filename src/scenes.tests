// Helpers for the tests that run the real server on a simulated network, disk and clock. Each of
// those begins on 2027-03-01.
import server/scenarios { TestClient, anonymous, as_user }
import ./main as service

pub fn with_server(scene: fn()) {
  scenarios.run(
    service.main,
    settings: ["ADMIN_NAME=root", "ADMIN_PASSWORD=root passphrase"],
    scene,
  )
}

pub fn sign_up(name: Str) -> TestClient {
  as_user(name)
    .with_login(anonymous().post("/join", "name={name}&password={name}+passphrase", :form))
}

pub fn log_in(name: Str) -> TestClient {
  as_user(name)
    .with_login(anonymous().post("/login", "name={name}&password={name}+passphrase", :form))
}

// `role` is JSON.
pub fn appointed(admin: TestClient, name: Str, role: Str) -> TestClient {
  client = sign_up(name)
  expect admin.put("/people/{name}", `{"role":` + role + "}").status() == 200
  client
}
