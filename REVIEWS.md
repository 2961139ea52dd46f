# Reviews

The owner has since decided all the cases below. README.md and NOTES.md say what holds today.

## 2027-01-07, at 802a2c3: no bug found

This looked where the review below didn't. That one's six cases still wait for the owner.

### For the owner to decide
Each of these was seen in the built program, and could hurt a driver. The first three aren't counted
as bugs only because README.md calls the planner a heuristic. In them, no hours are set, and there's
charger time to spare. The examples begin on Monday 1 March 2027 at 09:00 UTC, with one charger of
3,000 W. `red` holds 40,000 Wh and `blue` 60,000 Wh. Each has a reserve of 4,000 Wh, and uses 100 Wh
a kilometer.

1. **With just two cars, a trip is refused or left to run flat while the other car could wait.**
   `blue` is empty, and has 400 km from Wednesday 09:00 to Thursday 17:00. It charges from 09:00 to
   23:41 today. `red` has 10,000 Wh, and 50 km from 13:00 today until Thursday 09:00.
   - Booking 100 km for Thursday 09:00 to 11:00 gets `no_charging_time`. It only needs `red` on the
     charger until 12:01 today, and `blue` would still be ready 30 hours early. If `blue`'s trip is
     booked last, all three are confirmed.
   - If `red`'s first trip ends on Wednesday at 09:00, all three are confirmed. Extending it to
     Thursday 09:00 then gets `car_needed`.
   - If `red` has 20,000 Wh, all three are confirmed. A reading of 10,000 Wh then puts both of its
     trips at risk, and `POST /plan` doesn't help. It gets no charging, so Thursday's trip would run
     flat halfway.

   With hours of 07:00 to 19:00, which allow fewer moves, that booking and that extension are
   granted. Should the planner have to find these?
2. **Bookings for June can get an easy one for today refused.** `red` has 10,000 Wh. `blue` is empty,
   and charges today for 400 km next Monday, 09:00 to 11:00. Booking 100 km for 13:00 to 15:00 today
   is confirmed, and `blue` waits 81 minutes. But it gets `no_charging_time` if these are booked
   first, in this order:
   - 350 km, and then 550 km, both on 31 May from 09:00 to 11:00
   - 50 km from 1 June 03:00 to 5 June 09:00, and 300 km from then to 11:00
   - 500 km from 3 June 09:00 to 6 June 09:00

   Cancel the last, book today's, and book the last again, and they're all confirmed.
3. **The search gives up sooner than NOTES.md suggests.** That says "thousands of trips and busy
   chargers". Take five cars like `red`, with 4,001 Wh, that charge at the 22,000 W of one charger.
   Each has 60 km from 09:00 to 11:00 on each of the next 240 days. That's 1,200 trips, and the
   charger is in use for under an hour and a half a day. Booking 100 km for 09:30 to 11:00 today gets
   `no_charging_time`. With 200 days booked, or with hours set, it's confirmed.
4. **A plan goes on counting on a driver who has been removed.** Hours are 07:00 to 19:00. `red`
   leaves with 15,000 Wh on 100 km, and `ann` is to plug it in at 22:00 for 200 km at 07:00. She's
   removed at 17:00, so she can't report the return or see the plan. The morning trip is still
   confirmed at 22:00. If nobody plugs the car in, it's 19,001 Wh short when a manager closes her
   trip at 07:00.
5. **A wrong clock loses bookings for good.** A trip is confirmed for Tuesday. The machine's clock
   jumps to Wednesday, one plan is made, and the clock is put right. The trip is then `missed`, a
   day before it leaves, and its car can be booked by someone else. It isn't listed as at risk.

### What I tried
All of it was on the built program, with its wall clock set from outside.
- **Other clock rules.** In 400 random runs, the server was killed and restarted nearly 3,000 times,
  by turns as this build and as a scratch one whose zones had other rules. It always started.
- **Long and odd plans.** 400 more runs had waits of days, uneven weeks, holidays, powers from 1 W to
  1,000,000 W and batteries from 400 Wh to 1,000,000 Wh. In both sets, no request got an unexpected
  refusal, no charge was overstated, no cable moved with nobody there, and `GET /plan` agreed with
  each reply.
- **Older data.** In 200 runs, this build took over from one of four earlier releases, with trips
  booked and under way. Every trip kept its times, its car and its projection.
- **Damaged data.** I removed, emptied, cut, zeroed, doubled and flipped bits in each file, after a
  kill and after a clean stop. The server had every booking or refused to start, with one exception.
  A journal that loses its end after a kill opens without its last changes, and the log reports the
  torn line. That's the server library's way.
- **A disk that takes no more, and a second server on the same folder.** Writes got 507, and just
  the accepted bookings were there after a restart. The second server refused to start.
- **Growth.** Two fleets of 100 cars and 5,000 trips, with 50 or 100 chargers that were all slowed
  to different powers, got 1,500 plans each. The schedules leveled off, and no request took more than
  0.21 s. Sixty plans that were asked for at once, with 2,600 trips, all succeeded.
- **The rest.** Every IANA zone, the quotas on cars and chargers, README.md's first example, a
  password change with two sessions, and `MANAGER_NAME` set to an employee's, a removed or a
  differently cased name. A retry of a write whose reply was over 1 MiB, as with 5,000 trips at risk,
  gets the library's 409 in place of that reply.

I didn't check README.md's part on what's proved, which the issue left out.

## 2027-01-07, at f0453b4: no bug found

### For the owner to decide
Each of these was seen in the built program. NOTES.md allows them all, but they could hurt a driver.
The examples begin on a Monday at 09:00 UTC, with one charger of 3,000 W. A car holds 40,000 Wh, has
a reserve of 4,000 Wh and uses 100 Wh a kilometer.

1. **A trip that can't be fully charged gets nothing from a car that could wait a week.** `red` is
   out, and has 100 km booked for 13:00. `blue` (60,000 Wh, empty) is booked for 400 km next Monday,
   and charges from 09:00 to 23:41 today. `red` returns at 10:00 with 3,000 Wh. The plan leaves
   `blue` on the charger, so `red` would run flat after 30 km. Three hours on the charger would
   bring it home with 2,000 Wh, and cost `blue` nothing. Should other cars' charging move for a trip
   that stays at risk?
2. **Earlier closing can put at risk a trip that needed no staff.** Hours are 07:00 to 19:00. `red`
   is out until 22:00, when its driver is to plug it in for a confirmed trip at 07:00. `blue`
   charges from 17:00 until it leaves at 18:30. At 17:00 the manager moves closing to 18:00. The
   morning trip is at risk, 19,001 Wh short, until `blue`'s departure is reported. README.md's
   "Staffed hours" says that new hours only do that if they rule out the moment of plugging in, and
   22:00 was unstaffed all along. Is this exception wanted?
3. **A trip is confirmed on a car that's expected to be stranded.** `red` has 5,000 Wh, and leaves
   on 300 km with `accept_low_charge`, due back at 12:00. A booking of 50 km at 16:00 is then
   confirmed on it, since it's taken to come back empty and on time.
4. **A driver who is late at night is told that a charged car is low.** Hours are 07:00 to 19:00.
   `red` is plugged in empty at 18:00, for 100 km from 20:00 to noon. The driver comes at 06:00,
   when it's still in `plugged_in` and has had 36,000 Wh. They get 409 `low_charge`, and a
   `departure_wh` of 6,000.
5. **An overdue driver can be refused an extension that only tells the truth.** This is NOTES.md's
   open question. `red` is due at 11:00, and its 14:00 trip is short of charge. At 11:40, extending
   to 11:45 gets `car_needed`.
6. **A trip at risk can be refused an extension while a car is free all day.** Its 12:00 to 13:00 is
   on the overdue `red`. `blue` has a trip at 13:00, and the larger `green` has none. Extending to
   15:00 gets `car_needed`, since it's judged as if it had moved to `blue`. It stays at risk on
   `red`.

### What I tried
All of it was on the built program, with its wall clock set from outside where time had to pass.
- About 650 random runs of 160 steps, against my own simulation of the cables and batteries.
  They mixed bookings, extensions, late and missing drivers, readings, changes of cars, chargers and
  hours, summer time, and kills with restarts. No request got an unexpected refusal, no charge was
  overstated, no move needed someone who wasn't there, and no refusal changed anything. No confirmed
  trip moved or became at risk, except by bad news of its car, a slower or deleted charger, or hours
  that weren't just wider.
- 200 more in which the clock also went back, looking only for failed requests.
- Strangers and other employees on each route that changes a trip, an idempotency key repeated
  across callers and a restart, extensions that race bookings, and bookings that race their
  employee's removal.
- Odd times, zones, hours, holidays, names, patches and page cursors, and an employee's 251st trip.
- Data from the build before extensions, saved at night with a car out. It opened unchanged.
- Three fleets with 5,000 trips over a year, of 20 or 300 cars and 4 to 100 chargers, made worse
  until nearly every trip was at risk. The slowest request took 0.34 s.

I didn't try damaged data files, or a build with other clock rules.
