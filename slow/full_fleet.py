#!/usr/bin/env python3
"""Fills the built server to its quotas, and then takes its chargers away and brings some back.
It does that without staffed hours and with them, both while the office is open and while it's shut.
It also plays a morning on which forty hopeless trips come before one that can be helped, a full
book of routine trips that have to give way, and days on which every car wants the chargers.

No request may fail or run out of time, however many trips are at risk. This takes 15 minutes.
Usage: slow/full_fleet.py PROGRAM
"""
import collections, datetime, http.client, json, os, random, socket, subprocess, sys, tempfile, time

PASSWORD = "a long password"
TRIPS = 5_000
EMPLOYEES = 21


class Server:
    def __init__(self, program, folder):
        with socket.create_server(("127.0.0.1", 0)) as probe:
            port = probe.getsockname()[1]
        settings = dict(PORT=str(port), MANAGER_NAME="max", MANAGER_PASSWORD=PASSWORD)
        self.process = subprocess.Popen(
            [program], cwd=folder, env=settings, stdout=subprocess.PIPE, stderr=subprocess.DEVNULL
        )
        self.process.stdout.readline()
        self.connection = http.client.HTTPConnection("127.0.0.1", port, timeout=30)
        self.slowest = collections.defaultdict(float)

    def call(self, token, method, path, body=None):
        """Returns the reply. The only failure that's allowed is a trip that can't be fitted in."""
        headers = {"content-type": "application/json"}
        if token:
            headers["authorization"] = f"Bearer {token}"
        started = time.monotonic()
        self.connection.request(method, path, json.dumps(body) if body else None, headers)
        response = self.connection.getresponse()
        reply = json.load(response)
        parts = path.split("?")[0].split("/")
        route = f"{method} /{parts[1]} {' '.join(parts[3:])}".strip()
        self.slowest[route] = max(self.slowest[route], time.monotonic() - started)
        is_full = reply.get("error") in ("no_car_free", "no_charging_time", "car_needed")
        assert response.status < 300 or is_full, (method, path, reply)
        return reply

    def log_in(self, name):
        return self.call(None, "POST", "/login", dict(name=name, password=PASSWORD))["token"]


def book_any(server, token, days):
    now = datetime.datetime.now(datetime.timezone.utc)
    departs = now + datetime.timedelta(minutes=random.randrange(days * 24 * 60))
    returns = departs + datetime.timedelta(minutes=random.randrange(30, 300))
    trip = dict(departs=departs.isoformat(), returns=returns.isoformat())
    return server.call(token, "POST", "/trips", trip | dict(distance_km=random.randrange(5, 200)))


def hire_all(server, manager):
    for i in range(EMPLOYEES):
        server.call(manager, "POST", "/employees", dict(name=f"driver{i}", password=PASSWORD))
    return [server.log_in(f"driver{i}") for i in range(EMPLOYEES)]


def office_hours(is_open):
    """Returns twelve hours a day, in a zone where it's now about noon or about midnight."""
    now = datetime.datetime.now(datetime.timezone.utc)
    ahead = ((12 if is_open else 0) - now.hour + 12) % 24 - 12
    week = {day: ["07:00", "19:00"] for day in "mon tue wed thu fri sat sun".split()}
    holidays = [str(now.date() + datetime.timedelta(days=7 * n + 3)) for n in range(100)]
    return dict(zone=f"Etc/GMT{-ahead:+}", week=week, holidays=holidays)


def extend_some(server, manager):
    """Has trips take all the time until their car's next one, and each car's last take a year."""
    # The limit is 366 days by the server's clock, which may be a little behind this one.
    now = datetime.datetime.now(datetime.timezone.utc)
    in_a_year = now + datetime.timedelta(days=366, hours=-1)
    for i in random.sample(range(5, 22), 2):
        steps = server.call(manager, "GET", f"/cars/car-{i}")["schedule"]
        trips = [step for step in steps if "trip" in step]
        limits = [step["starts"] for step in trips[1:]] + [in_a_year.isoformat()]
        wishes = [(step, limit) for step, limit in zip(trips, limits) if step["ends"] < limit]
        for step, limit in wishes[1:-1][:5] + wishes[-1:]:
            server.call(manager, "POST", f"/trips/{step['trip']}/extend", dict(returns=limit))


def drive_some(server, manager, token):
    """Takes cars that are wanted at once, keeps them for longer, and brings them back empty."""
    now = datetime.datetime.now(datetime.timezone.utc)
    times = dict(departs=now.isoformat(), returns=(now + datetime.timedelta(minutes=5)).isoformat())
    for _ in range(5):
        if trip := server.call(token, "POST", "/trips", times | dict(distance_km=1)).get("trip"):
            server.call(manager, "POST", f"/cars/{trip['car']}/readings", dict(charge_wh=0))
            server.call(token, "POST", f"/trips/{trip['id']}/depart?accept_low_charge=true")
            later = (now + datetime.timedelta(minutes=30)).isoformat()
            server.call(token, "POST", f"/trips/{trip['id']}/extend", dict(returns=later))
            server.call(token, "POST", f"/trips/{trip['id']}/return", dict(charge_wh=0))


def exercise(server, cars, chargers, days, hours):
    manager = server.log_in("max")
    if hours:
        server.call(manager, "PUT", "/hours", hours)
    employees = hire_all(server, manager)
    for i in range(chargers):
        power_w = random.choice([7_000, 7_000, 11_000, 50_000])
        server.call(manager, "PUT", f"/chargers/bay-{i}", dict(power_w=power_w))
    for i in range(cars):
        battery = dict(capacity_wh=random.choice([40_000, 60_000]), reserve_wh=5_000, wh_per_km=170)
        charging = dict(max_charge_w=random.choice([7_000, 11_000, 50_000]), charge_wh=20_000)
        server.call(manager, "POST", "/cars", dict(name=f"car-{i}") | battery | charging)

    # This stops one short of the quota, so that the planner still has to think about the last.
    booked = 0
    for _ in range(2 * TRIPS):
        booked += "trip" in book_any(server, employees[booked % EMPLOYEES], days)
        if booked == TRIPS - 1:
            break
    assert booked == TRIPS - 1, booked
    assert server.call(manager, "GET", "/plan")["trips_at_risk"] == []
    extend_some(server, manager)
    assert server.call(manager, "GET", "/plan")["trips_at_risk"] == []

    one_minute = dict(zone="UTC", week=dict(mon=["07:00", "07:01"]))
    for other in [office_hours(False), office_hours(True), one_minute]:
        server.call(manager, "PUT", "/hours", other)
        drive_some(server, manager, employees[-1])
    server.call(manager, *(("PUT", "/hours", hours) if hours else ("DELETE", "/hours")))

    for i in range(5):
        server.call(manager, "POST", f"/cars/car-{i}/readings", dict(charge_wh=0))
        server.call(manager, "PATCH", f"/cars/car-{i}", dict(in_service=False))
    for i in range(chargers):
        server.call(manager, "DELETE", f"/chargers/bay-{i}")
    for i in range(8):
        server.call(manager, "PUT", f"/chargers/bay-{i}", dict(power_w=7_000))
    for _ in range(20):
        server.call(manager, "POST", "/plan")
    drive_some(server, manager, employees[-1])
    extend_some(server, manager)
    driver = server.call(manager, "GET", "/employees")["employees"][1]
    server.call(manager, "DELETE", f"/employees/{driver['id']}")
    for path in ["/plan", "/cars", "/cars/car-9", "/trips?limit=200"]:
        server.call(manager, "GET", path)
    book_any(server, employees[-1], days)


def hopeless_morning(server):
    manager = server.log_in("max")
    employees = hire_all(server, manager)
    now = datetime.datetime.now(datetime.timezone.utc).replace(second=0, microsecond=0)

    def add_car(name, charge_wh):
        battery = dict(capacity_wh=40_000, reserve_wh=4_000, wh_per_km=100, max_charge_w=12_000)
        server.call(manager, "POST", "/cars", dict(name=name, charge_wh=charge_wh) | battery)

    def book(token, starts, ends, distance_km):
        departs, returns = [(now + datetime.timedelta(hours=n)).isoformat() for n in (starts, ends)]
        trip = dict(departs=departs, returns=returns, distance_km=distance_km)
        return server.call(token, "POST", "/trips", trip)["trip"]["id"]

    for i in range(20):
        add_car(f"free{i:02}", 30_000)
        for hour in range(24, 224):
            book(employees[i], hour, hour + 1, 1)
    flat = [f"flat{i:02}" for i in range(40)]
    hopeless = []
    for name in flat:
        add_car(name, 40_000)
        hopeless.append(book(employees[-1], 1, 9, 300))
    add_car("anns", 40_000)
    short = book(employees[-1], 3, 4, 10)

    for name in flat + ["anns"]:
        server.call(manager, "POST", f"/cars/{name}/readings", dict(charge_wh=0))
    plans = [server.call(manager, "POST", "/plan") for _ in range(5)]
    assert [listed["trip"] for listed in plans[-1]["trips_at_risk"]] == hopeless
    trip = server.call(manager, "GET", f"/trips/{short}")
    assert trip["status"] == "confirmed" and trip["car"].startswith("free"), trip


def at(now, **later):
    return (now + datetime.timedelta(**later)).isoformat()


def routine_trips(server, cars, days):
    """Has each car make a trip a day, from one charger, and then books an urgent one."""
    manager = server.log_in("max")
    employees = hire_all(server, manager)
    server.call(manager, "PUT", "/chargers/bay", dict(power_w=22_000))
    for i in range(cars):
        battery = dict(capacity_wh=40_000, reserve_wh=4_000, wh_per_km=100, max_charge_w=22_000)
        server.call(manager, "POST", "/cars", dict(name=f"car-{i}", charge_wh=4_001) | battery)

    now = datetime.datetime.now(datetime.timezone.utc)
    for day in range(1, days + 1):
        trip = dict(departs=at(now, days=day), returns=at(now, days=day, hours=2), distance_km=60)
        for token in employees[:cars]:
            assert "trip" in server.call(token, "POST", "/trips", trip)

    now = datetime.datetime.now(datetime.timezone.utc)
    for minutes in [32, 120]:
        times = dict(departs=at(now, minutes=minutes), returns=at(now, minutes=minutes + 90))
        trip = times | dict(distance_km=minutes * 5 // 2)
        reply = server.call(employees[-1], "POST", "/trips", trip)
        assert "trip" in reply and reply["plan"]["trips_at_risk"] == [], reply


def crowded_chargers(server, cars, chargers, hours):
    """Books trips until the chargers are full for days, and then slows them and drains cars."""
    manager = server.log_in("max")
    employees = hire_all(server, manager)
    if hours:
        server.call(manager, "PUT", "/hours", hours)
    for i in range(chargers):
        power_w = random.randrange(2_000, 12_000)
        server.call(manager, "PUT", f"/chargers/bay-{i}", dict(power_w=power_w))
    for i in range(cars):
        battery = dict(capacity_wh=60_000, reserve_wh=5_000, wh_per_km=250, charge_wh=6_000)
        power = dict(max_charge_w=random.choice([3_000, 7_000, 11_000]))
        server.call(manager, "POST", "/cars", dict(name=f"car-{i}") | battery | power)

    for i in range(min(5 * cars, 1_000)):
        book_any(server, employees[i % EMPLOYEES], 2)
    for i in range(chargers):
        power_w = random.randrange(1_000, 6_000)
        server.call(manager, "PUT", f"/chargers/bay-{i}", dict(power_w=power_w))
        server.call(manager, "POST", f"/cars/car-{i}/readings", dict(charge_wh=0))
        book_any(server, employees[-1], 2)
    drive_some(server, manager, employees[-1])
    extend_some(server, manager)

    # A driver is removed with a car out.
    battery = dict(capacity_wh=9_000, reserve_wh=0, wh_per_km=100, max_charge_w=3_000)
    server.call(manager, "PATCH", "/cars/car-0", battery)
    server.call(manager, "POST", "/cars/car-0/readings", dict(charge_wh=9_000))
    now = datetime.datetime.now(datetime.timezone.utc)
    times = dict(departs=at(now), returns=at(now, minutes=1), distance_km=1)
    if trip := server.call(employees[0], "POST", "/trips", times).get("trip"):
        server.call(employees[0], "POST", f"/trips/{trip['id']}/depart")
        server.call(manager, "DELETE", f"/employees/{trip['employee']}")


def run(title, play, *sizes):
    with tempfile.TemporaryDirectory() as folder:
        server = Server(os.path.abspath(sys.argv[1]), folder)
        try:
            play(server, *sizes)
        finally:
            server.process.terminate()
            server.process.wait()
    print(f"The slowest requests, {title}:")
    for route, seconds in server.slowest.items():
        print(f"  {route}: {seconds * 1000:.0f} ms")


random.seed(1)
for cars, chargers, days in [(300, 100, 10), (22, 8, 130)]:
    for when, is_open in [("always", None), ("now", True), ("later", False)]:
        hours = None if is_open is None else office_hours(is_open)
        title = f"with {cars} cars and {chargers} chargers, staffed {when}"
        run(title, exercise, cars, chargers, days, hours)
run("on the hopeless morning", hopeless_morning)
for cars, days in [(5, 240), (20, 249)]:
    run(f"with {cars * days} routine trips", routine_trips, cars, days)
for cars, chargers in [(300, 40), (22, 3)]:
    for hours in [None, office_hours(True)]:
        title = f"with {cars} cars on {chargers} full chargers, {'with' if hours else 'no'} hours"
        run(title, crowded_chargers, cars, chargers, hours)
