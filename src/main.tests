import server/scenarios { anonymous }
import ./scenes { sign_in_as, with_server }

test "a manager enters a charger" with scenarios {
  with_server(() => {
    manager = sign_in_as("max")
    expect manager.put("/chargers/bay-1", `{"power_w":7000}`).int_at("power_w") == 7_000
    expect manager.put("/chargers/bay-1", `{"power_w":0}`).status() == 400
    expect manager.put("/chargers/bay%201", `{"power_w":7000}`).status() == 404
    expect anonymous().put("/chargers/bay-1", `{"power_w":7000}`).status() == 401
  })
}
