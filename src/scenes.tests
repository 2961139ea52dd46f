// Helpers for the tests that run the real server on a simulated network, disk and clock. Each such
// scene begins on Monday 2027-03-01, just after 09:00 UTC.
import json
import server/scenarios { TestClient, anonymous, as_user }
import ./main

pub fn with_server(scene: fn()) {
  scenarios.run(main.main, settings: ["MANAGER_NAME=max", "MANAGER_PASSWORD=max password"], scene)
}

pub fn sign_in_as(name: Str) -> TestClient {
  as_user(name)
    .with_login(anonymous().post("/login", "name={name}&password={name}+password", :form))
}

// Returns the new employee's id.
pub fn make_account(manager: TestClient, name: Str) -> Text {
  body = json.object().put("name", name).put("password", "{name} password").finish()
  manager.post("/employees", body).text_at("id")
}

pub fn hire(manager: TestClient, name: Str) -> TestClient {
  _ = make_account(manager, name)
  sign_in_as(name)
}
