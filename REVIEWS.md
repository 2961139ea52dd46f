# Reviews

## 2027-01-07, at f0453b4: no bug found

### For the owner to decide
Each of these was seen in the built program. NOTES.md allows them all, but they could hurt a driver.
The examples begin on a Monday at 09:00 UTC, with one charger of 3,000 W. A car holds 40,000 Wh, has
a reserve of 4,000 Wh and uses 100 Wh a kilometer.

1. **A trip that can't be fully charged gets nothing from a car that could wait a week.** `red` is
   out, and has 100 km booked for 13:00. `blue` (60,000 Wh, empty) is booked for 400 km next Monday,
   and charges from 09:00 to 23:41 today. `red` returns at 10:00 with 3,000 Wh. The plan leaves
   `blue` on the charger, so `red` would run flat after 30 km. Three hours on the charger would
   bring it home with 2,000 Wh, and cost `blue` nothing. Should other cars' charging move for a trip
   that stays at risk?
2. **Earlier closing can put at risk a trip that needed no staff.** Hours are 07:00 to 19:00. `red`
   is out until 22:00, when its driver is to plug it in for a confirmed trip at 07:00. `blue`
   charges from 17:00 until it leaves at 18:30. At 17:00 the manager moves closing to 18:00. The
   morning trip is at risk, 19,001 Wh short, until `blue`'s departure is reported. README.md's
   "Staffed hours" says that new hours only do that if they rule out the moment of plugging in, and
   22:00 was unstaffed all along. Is this exception wanted?
3. **A trip is confirmed on a car that's expected to be stranded.** `red` has 5,000 Wh, and leaves
   on 300 km with `accept_low_charge`, due back at 12:00. A booking of 50 km at 16:00 is then
   confirmed on it, since it's taken to come back empty and on time.
4. **A driver who is late at night is told that a charged car is low.** Hours are 07:00 to 19:00.
   `red` is plugged in empty at 18:00, for 100 km from 20:00 to noon. The driver comes at 06:00,
   when it's still in `plugged_in` and has had 36,000 Wh. They get 409 `low_charge`, and a
   `departure_wh` of 6,000.
5. **An overdue driver can be refused an extension that only tells the truth.** This is NOTES.md's
   open question. `red` is due at 11:00, and its 14:00 trip is short of charge. At 11:40, extending
   to 11:45 gets `car_needed`.
6. **A trip at risk can be refused an extension while a car is free all day.** Its 12:00 to 13:00 is
   on the overdue `red`. `blue` has a trip at 13:00, and the larger `green` has none. Extending to
   15:00 gets `car_needed`, since it's judged as if it had moved to `blue`. It stays at risk on
   `red`.

### What I tried
All of it was on the built program, with its wall clock set from outside where time had to pass.
- About 650 random runs of 160 steps, against my own simulation of the cables and batteries.
  They mixed bookings, extensions, late and missing drivers, readings, changes of cars, chargers and
  hours, summer time, and kills with restarts. No request got an unexpected refusal, no charge was
  overstated, no move needed someone who wasn't there, and no refusal changed anything. No confirmed
  trip moved or became at risk, except by bad news of its car, a slower or deleted charger, or hours
  that weren't just wider.
- 200 more in which the clock also went back, looking only for failed requests.
- Strangers and other employees on each route that changes a trip, an idempotency key repeated
  across callers and a restart, extensions that race bookings, and bookings that race their
  employee's removal.
- Odd times, zones, hours, holidays, names, patches and page cursors, and an employee's 251st trip.
- Data from the build before extensions, saved at night with a car out. It opened unchanged.
- Three fleets with 5,000 trips over a year, of 20 or 300 cars and 4 to 100 chargers, made worse
  until nearly every trip was at risk. The slowest request took 0.34 s.

I didn't try damaged data files, or a build with other clock rules.
