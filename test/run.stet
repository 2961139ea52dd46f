// Checks the built server, for what a simulation can't show: real sockets and files.
// It's run in an empty folder, with the program's path in PROGRAM and its address in URL.
import exec
import json { Json }
import settings
import unix
import web

data Login is Json { name: Text, password: Text }
data Session is Json { token: Text }
data NewTrip is Json { departs: Moment, returns: Moment, distance_km: Int }
data Trip is Json { id: Text, status: Text, car: Text }
data Booked is Json { trip: Trip }
data Trips is Json { trips: List<Trip> }

data NewCar is Json {
  name: Text,
  capacity_wh: Int = 60_000,
  reserve_wh: Int = 6_000,
  wh_per_km: Int = 170,
  max_charge_w: Int = 11_000,
  charge_wh: Int = 6_000,
}

const manager = Login { name: "max", password: "a long password" }

// Starts the server, and waits until it says that it's ready.
fn start() -> exec.Child {
  program = settings.program("PROGRAM") else panic("PROGRAM isn't set")
  options = exec.Start {
    output: :pipe,
    error: :inherit,
    settings: [
      exec.EnvVar { name: "MANAGER_NAME", value: "max" },
      exec.EnvVar { name: "MANAGER_PASSWORD", value: "a long password" },
    ],
    overrides: exec.any_environment(),
  }

  :started(server) = exec.start(program, options) else panic("the server didn't start")
  if Exec.stream(server, :output)?.next() is none { panic("the server didn't start") }
  server
}

// Enters as many chargers and cars as the server allows.
fn add_fleet(api: web.Client) {
  for i in 0..100 {
    _ = api.request("/chargers/bay-{i}", web.Request {
      method: "PUT",
      body: :json(`{"power_w":7000}`),
    })
  }

  for i in 0..300 {
    _ = api.post("/cars", :json(json.encode(NewCar { name: "car-{i}" })))
  }
}

fn main() {
  url = settings.url("URL") else panic("URL isn't set")
  var api = web.Client { site: web.site(url) }, server = start()
  token = api.post_json<Session>("/login", json.encode(manager)).token
  api.auth = web.bearer_from_secret(copy token, url)
  add_fleet(api)

  // Each car is nearly flat, so every trip needs a charger, and there are three cars to each.
  departs = Clock.now() + 12h
  trip = json.encode(NewTrip { departs, returns: departs + 2h, distance_km: 100 })
  for _ in 0..250 { _ = api.post_json<Booked>("/trips", trip) }
  before = api.get_json<Trips>("/trips?limit=200").trips
  if before.size != 200 or before.any(it => it.status != "confirmed") {
    panic("a trip isn't confirmed")
  }

  // The bookings are really on the disk.
  _ = exec.stop(server, :kill, 0s)
  server = start()
  if api.get_json<Trips>("/trips?limit=200").trips != before { panic("the bookings changed") }

  // On Windows, :term is a kill.
  stopped = exec.stop(server, :term, 10s)
  if stopped is not :exited(0) and Process.system() is not :windows {
    panic("the server didn't stop cleanly")
  }
}
