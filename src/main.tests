// These tests run the real server on a simulated network, disk and clock. Each begins on Monday
// 2027-03-01, just after 09:00 UTC.
import server/scenarios { TestClient, anonymous, as_user }

fn with_server(scenario: fn()) {
  scenarios.run(main, settings: ["MANAGER_NAME=max", "MANAGER_PASSWORD=max password"], scenario)
}

fn log_in(name: Str) -> TestClient {
  as_user(name)
    .with_login(anonymous().post("/login", "name={name}&password={name}+password", :form))
}

test "a manager enters a charger" with scenarios {
  with_server(() => {
    manager = log_in("max")
    expect manager.put("/chargers/bay-1", `{"power_w":7000}`).int_at("power_w") == 7_000
    expect manager.put("/chargers/bay-1", `{"power_w":0}`).status() == 400
    expect manager.put("/chargers/bay%201", `{"power_w":7000}`).status() == 404
    expect anonymous().put("/chargers/bay-1", `{"power_w":7000}`).status() == 401
  })
}
