import server/scenarios { anonymous }
import ./scenes { make_account, hire, sign_in_as, with_server }

with scenarios

test "only a manager adds employees" {
  with_server(() => {
    manager = sign_in_as("max")
    ann = hire(manager, "ann")
    bo = `{"name":"bo","password":"a long password"}`
    expect ann.post("/employees", bo).status() == 403
    expect anonymous().post("/employees", bo).status() == 401
    expect manager.post("/employees", bo).status() == 201
    expect manager.post("/employees", bo).status() == 409
    expect manager.get("/employees").int_at("employees.size") == 3
  })
}

test "an employee replaces the password that the manager chose" {
  with_server(() => {
    ann = hire(sign_in_as("max"), "ann")
    change = `{"old_password":"ann password","new_password":"only ann knows"}`
    expect ann.post("/password", change).status() == 200
    expect anonymous().post("/login", `{"name":"ann","password":"ann password"}`).status() == 401
    expect anonymous().post("/login", `{"name":"ann","password":"only ann knows"}`).status() == 200
  })
}

test "an employee who is removed is signed out" {
  with_server(() => {
    manager = sign_in_as("max")
    id = make_account(manager, "ann")
    ann = sign_in_as("ann")
    expect manager.delete("/employees/{id}").status() == 204
    expect ann.post("/logout", "").status() == 401
  })
}
