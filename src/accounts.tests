import server/scenarios { anonymous }
import ./scenes {
  book_trip, hire, make_account, open_depot, return_car, sign_in_as, take_car, with_server,
}

with scenarios

test "only a manager adds employees" {
  with_server(() => {
    manager = sign_in_as("max")
    ann = hire(manager, "ann")
    bo = `{"name":"bo","password":"a long password"}`
    expect ann.post("/employees", bo).status() == 403
    expect anonymous().post("/employees", bo).status() == 401
    expect manager.post("/employees", bo).status() == 201
    expect manager.post("/employees", bo).status() == 409
    expect manager.get("/employees").int_at("employees.size") == 3
  })
}

test "an employee replaces the password that the manager chose" {
  with_server(() => {
    ann = hire(sign_in_as("max"), "ann")
    change = `{"old_password":"ann password","new_password":"only ann knows"}`
    expect ann.post("/password", change).status() == 200
    expect anonymous().post("/login", `{"name":"ann","password":"ann password"}`).status() == 401
    expect anonymous().post("/login", `{"name":"ann","password":"only ann knows"}`).status() == 200
  })
}

test "an employee who is removed is signed out, and their coming trips are canceled" {
  with_server(() => {
    manager = open_depot([("red", 40_000)])
    id = make_account(manager, "ann")
    ann = sign_in_as("ann")
    out = book_trip(ann, "09:00", "10:00", 10).text_at("trip.id")
    coming = book_trip(ann, "12:00", "13:00", 10).text_at("trip.id")
    _ = take_car(ann, out)
    expect manager.delete("/employees/{id}").status() == 200
    expect manager.get("/trips/{coming}").text_at("status") == "canceled"
    expect return_car(manager, out, 39_000).status() == 200
    expect ann.post("/logout", "").status() == 401
  })
}
