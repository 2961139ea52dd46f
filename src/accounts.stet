// Accounts. Nobody can sign up, since the cars are only for the company's own people, so a manager
// adds each employee.
import json { Json }
import server/account
import server/http { Anyone, NoLimit, Request, Response, SignedIn, Staff }
import server/members
import server/verbs { Verbs }
import ./access
import ./leavers
import ./paging { PageQuery }
import ./plan { plan_time }
import ./plan_view { PlanView }
import ./state { database, manager_role }

pub fn add_routes(edit router: http.Router<Text>) {
  router.write("POST /logout", log_out)
  router.read("GET /employees", list_employees)
  router.write("DELETE /employees/:id", remove_employee)

  // These hash a password, so they get a longer time limit.
  router.with(members.slow, group => {
    group.write("POST /login", log_in)
    group.write("POST /password", change_password)
    group.write("POST /employees", add_employee)
  })
}

// server/members limits the rate of logins itself.
fn log_in(_: Anyone<NoLimit>, request: Request) -> Response {
  members.log_in_by_name(request, database)
}

fn log_out(caller: SignedIn<Text>, request: Request) -> Response {
  members.log_out(request, caller, database)
}

data PasswordChange is Json { old_password: account.Password, new_password: account.Password }

fn change_password(caller: SignedIn<Text>, request: Request, body: PasswordChange) -> Response {
  members.new_password(
    request,
    caller,
    body.old_password,
    body.new_password,
    database,
    (_, member) => { member.to_response() },
  )
}

data NewEmployee is Json { name: Text, password: Text }
data EmployeeView is Json { id: Text, name: Text, is_manager: Bool }
data EmployeeList is Json { employees: List<EmployeeView>, next: Text? }

fn employee_view(member: members.Member) -> EmployeeView {
  EmployeeView { id: member.id, name: member.name, is_manager: member.role >= manager_role }
}

fn add_employee(caller: Staff<Text>, request: Request, new: NewEmployee) -> Response {
  hash = members.hash_password(new.password, database)
  database.write(request, caller, (_, tx) => {
    member = members.add_account(edit tx, new.name, hash, database)
    http.json_of(201, employee_view(member.to_member()))
  })
}

fn list_employees(_: Staff<Text>, wanted: PageQuery) -> EmployeeList {
  page = database.members().list(wanted.from, wanted.limit)
  EmployeeList { employees: page.items.map(member => employee_view(member)), next: page.next }
}

data Removed is Json { plan: PlanView }

fn remove_employee(caller: Staff<Text>, request: Request, id: Str) -> Response {
  database.write(request, caller, (state, tx) => {
    access.remove_account(edit tx, id)
    (viewer, now) = (access.writer_for(tx), plan_time(tx.now))
    revised = leavers.cancel_trips_and_lose_driver(edit state, viewer, id, now)
    http.json_of(200, Removed { plan: revised })
  })
}
