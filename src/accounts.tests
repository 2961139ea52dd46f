import tasks
import server/scenarios { Reply, TestClient, anonymous, start }
import ./scenes {
  book_trip, hire, id_of, look_up, make_account, open_depot, open_office, return_car, sign_in_as,
  take_car, with_server,
}

with scenarios

test "only a manager adds employees" {
  with_server(() => {
    manager = sign_in_as("max")
    ann = hire(manager, "ann")
    bo = `{"name":"bo","password":"a long password"}`
    expect ann.post("/employees", bo).status() == 403
    expect anonymous().post("/employees", bo).status() == 401
    expect manager.post("/employees", bo).status() == 201
    expect manager.post("/employees", bo).status() == 409
    expect manager.get("/employees").int_at("employees.size") == 3
  })
}

// Returns each name on a page, and whether it's a manager's.
fn people(page: Reply) -> List<(Text, Bool)> {
  json.decode<List<EmployeeView>>(page.json_at("employees")).map(it => (it.name, it.is_manager))
}

test "the employees are listed in pages, each of them once" {
  with_server(() => {
    manager = open_office([("red", 40_000)], power_w: 6_000).max
    first = manager.get("/employees?limit=2")
    last = manager.get("/employees?limit=2&from={first.text_at("next").percent_encode()}")
    expect people(first).size == 2 and not last.body.contains(`"next"`)
    expect (people(first) + people(last)).sorted() == [("ann", false), ("bo", false), ("max", true)]
  })
}

test "logging out ends only the session whose token is sent" {
  with_server(() => {
    first = open_office([("red", 40_000)], power_w: 6_000).ann
    second = sign_in_as("ann")
    _ = first.post("/logout", "")
    expect first.get("/plan").status() == 401 and second.get("/plan").status() == 200
  })
}

test "an employee replaces the password that the manager chose" {
  with_server(() => {
    ann = hire(sign_in_as("max"), "ann")
    change = `{"old_password":"ann password","new_password":"only ann knows"}`
    expect ann.post("/password", change).status() == 200
    expect anonymous().post("/login", `{"name":"ann","password":"ann password"}`).status() == 401
    expect anonymous().post("/login", `{"name":"ann","password":"only ann knows"}`).status() == 200
  })
}

test "an employee who is removed is signed out, and their coming trips are canceled" {
  with_server(() => {
    manager = open_depot([("red", 40_000)])
    id = make_account(manager, "ann")
    ann = sign_in_as("ann")
    out = id_of(book_trip(ann, "09:00", "10:00", 10))
    coming = id_of(book_trip(ann, "12:00", "13:00", 10))
    _ = take_car(ann, out)
    expect manager.delete("/employees/{id}").status() == 200
    expect look_up(manager, coming) == "canceled until 13:00"
    expect return_car(manager, out, 39_000).status() == 200
    expect ann.post("/logout", "").status() == 401
  })
}

fn restart_with_manager(name: Str) {
  start(["MANAGER_NAME={name}", "MANAGER_PASSWORD={name} password"])
}

// Returns Max and Mia, who are both managers, and their ids.
fn two_managers() -> (List<TestClient>, List<Text>) {
  restart_with_manager("mia")
  managers: List<TestClient> = [sign_in_as("max"), sign_in_as("mia")]
  listed = managers[0].get("/employees")
  (managers, [listed.text_at("employees.0.id"), listed.text_at("employees.1.id")])
}

test "a manager who is removed loses their access for good, and their coming trips" {
  with_server(() => {
    leaver = open_depot([("red", 40_000)])
    coming = id_of(book_trip(leaver, "12:00", "13:00", 10))
    (managers, ids) = two_managers()
    removed = managers[1].delete("/employees/{ids[0]}")
    expect removed.status() == 200 and removed.json_at("plan.trips_at_risk") == "[]"
    expect look_up(managers[1], coming) == "canceled until 13:00"

    login = `{"name":"max","password":"max password"}`
    expect leaver.get("/trips").status() == 401 and managers[0].get("/trips").status() == 401
    expect anonymous().post("/login", login).status() == 401
    restart_with_manager("max")
    expect anonymous().post("/login", login).status() == 401
    expect managers[1].get("/employees").int_at("employees.size") == 1
  })
}

test "an employee can't remove a manager, and nobody can remove themselves" {
  with_server(() => {
    (managers, ids) = two_managers()
    (mia, ann) = (managers[1], hire(managers[0], "ann"))
    before = mia.get("/employees").body
    expect ann.delete("/employees/{ids[1]}").status() == 403
    refused = mia.delete("/employees/{ids[1]}")
    expect refused.status() == 403 and refused.text_at("error") == "outranked"
    expect mia.delete("/employees/nobody").status() == 404
    expect mia.get("/employees").body == before
  })
}

test "of two managers who remove each other at once, exactly one succeeds and stays" {
  with_server(() => {
    (managers, ids) = two_managers()
    replies = simulate(
      only: [],
      () => tasks.map_index(2, i => managers[i].delete("/employees/{ids[1 - i]}")),
    )
    expect replies.count(reply => reply.status() == 200) == 1
    winner = if replies[0].status() == 200 { 0 } else { 1 }

    // The other is refused as they sign in, or else as their change begins.
    expect replies[1 - winner].status() is 401 | 403
    expect managers[1 - winner].get("/employees").status() == 401
    left = managers[winner].get("/employees")
    expect left.int_at("employees.size") == 1 and left.text_at("employees.0.id") == ids[winner]
  })
}

test "a manager is left after two remove each other at once, whatever fails" {
  with_server(() => {
    (managers, ids) = two_managers()
    replies = simulate(() => tasks.map_index(2, i => managers[i].delete("/employees/{ids[1 - i]}")))
    expect managers.any(manager => manager.get("/employees").status() == 200)
    for i, reply in replies {
      if reply.end is :status(200) { expect managers[1 - i].get("/employees").status() == 401 }
    }
  })
}
