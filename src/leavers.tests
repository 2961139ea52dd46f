// Scenes in which a driver is removed while they have a car out.
import server/members
import server/rules
import server/saved_state
import server/scenarios { Reply, kill, start }
import ./main
import ./scenes {
  Office, add_car, book_morning, book_trip, id_of, is_confirmed_on, keep_car, look_up, moves,
  open_office, return_car, skip_to, take_car, usual_hours, with_server,
}
import ./state { database }

with scenarios

data Evening { office: Office, anns: Reply, bos: Reply }

// Ann has red until `returns`, and Bo's trip in the morning needs it charged overnight.
fn lend_red(returns: Str) -> Evening {
  office = open_office()
  expect office.max.put("/hours", usual_hours()).status() == 200
  _ = add_car(office.max, "red", 15_000)
  anns = book_trip(office.ann, "01 09:00", returns, 100)
  _ = take_car(office.ann, id_of(anns))
  bos = book_morning(office.bo, 200)
  expect is_confirmed_on(bos, "red")
  Evening { office, anns, bos }
}

fn Evening.remove_ann(self) -> Reply {
  @office.max.delete("/employees/{@anns.text_at("trip.employee")}")
}

fn Evening.expect_uncharged(self, reply: Reply, path: Str = "plan.") {
  expect moves(reply, "{path}cable_moves") == []
  expect ["trip", "risk", "shortfall_wh"].map(it => reply.text_at("{path}trips_at_risk.0.{it}"))
    == [id_of(@bos), "low_charge", "19001"]
}

test "a driver who is removed isn't counted on to plug in, but a manager who returns the car is" {
  with_server(() => {
    evening = lend_red("01 22:00")
    skip_to("01 17:00")
    evening.expect_uncharged(evening.remove_ann())

    kill()
    start([])
    evening.expect_uncharged(evening.office.max.post("/plan", ""), "")
    skip_to("01 22:00")
    back = return_car(evening.office.max, id_of(evening.anns), 5_000)
    expect back.text_at("plan.plugged_in.bay") == "red"
    expect look_up(evening.office.bo, id_of(evening.bos)) == "confirmed on red until 02 12:00"
    expect evening.office.bo.get("/trips/{id_of(evening.bos)}").int_at("projected.departure_wh")
      == 32_000
  })
}

test "a driver who is removed while overdue isn't counted on to plug in" {
  with_server(() => {
    evening = lend_red("01 22:00")
    skip_to("01 22:10")
    evening.expect_uncharged(evening.remove_ann())
  })
}

test "a trip that relied on a removed driver to plug in moves to a spare" {
  with_server(() => {
    evening = lend_red("01 22:00")
    _ = add_car(evening.office.max, "green", 5_000)
    skip_to("01 17:00")
    expect evening.remove_ann().json_at("plan.trips_at_risk") == "[]"
    expect look_up(evening.office.bo, id_of(evening.bos)) == "confirmed on green until 02 12:00"
  })
}

test "a removed driver's car that's due back by day keeps its night, until it's out past closing" {
  with_server(() => {
    evening = lend_red("01 18:50")
    _ = add_car(evening.office.max, "green", 5_000)
    skip_to("01 17:00")
    expect moves(evening.remove_ann()) == ["01 18:50 +red", "02 07:00 -red"]
    expect keep_car(evening.office.max, id_of(evening.anns), "01 22:00").text_at("error")
      == "car_needed"

    skip_to("01 19:10")
    expect look_up(evening.office.bo, id_of(evening.bos)) == "confirmed on red until 02 12:00"
    evening.expect_uncharged(
      if each(false, true) {
        book_trip(evening.office.bo, "01 20:00", "01 21:00", 1)
      } else {
        add_car(evening.office.max, "white", 0)
      }
    )
  })
}

test "hours that are set after a driver's removal don't count on them to plug in" {
  with_server(() => {
    evening = lend_red("01 22:00")
    _ = evening.office.max.delete("/hours")
    expect evening.remove_ann().json_at("plan.trips_at_risk") == "[]"
    evening.expect_uncharged(evening.office.max.put("/hours", usual_hours()))
  })
}

// Removes an account as earlier releases did, which left a car that was out as it was.
fn remove_quietly(id: Str) {
  with saved_state.Store = database.open() {
    database.change(rules.no_caller(), (_, tx) => {
      members.remove_account(edit tx, id, members.allowed_by_app(), database)
    })

    database.close()
  }
}

fn upgraded_server() -> u8 {
  if Env.get("REMOVED") is some(id) {
    remove_quietly(id) catch _ { return 1 }
  }

  main.main()
}

test "data that still counts on a removed driver gets a new plan at the start, and takes changes" {
  manager: List<Str> = ["MANAGER_NAME=max", "MANAGER_PASSWORD=max password"]
  scenarios.run(upgraded_server, settings: manager, () => {
    evening = lend_red("01 22:00")
    start(["REMOVED={evening.anns.text_at("trip.employee")}"])
    evening.expect_uncharged(evening.office.bo.get("/plan"), "")
    expect is_confirmed_on(book_trip(evening.office.bo, "03 09:00", "03 10:00", 10), "red")
  })
}
