# Notes

There are no open questions about the spec.

## Rules that must always hold
1. My trip is confirmed only if it, and all that car's later trips, end above the reserve charge.
2. A charger serves one car at a time. Out of hours, it's never promised to one car while another
   may still be on it.
3. A car is in one place at a time: on one trip, at one charger, or parked.
4. A car's charge only comes from its readings and from the charger time that it had. It's projected
   in whole watt-hours, and is never more than the battery holds.
5. Somebody else's booking never puts my confirmed trip at risk, and nor does any other change, with
   just these exceptions:
   - It's a reading of my trip's car, or a manager changes that car or a charger that it was to use.
   - New hours rule out a moment at which the car was to be plugged in, or may leave another car on
     the charger that its driver was to plug it into at night. A change in the zone's own clock
     rules counts as new hours. Wider hours put no trip at risk, and unchanged hours are no excuse.
   - A driver who was to plug the car in out of hours has been removed. If the car is due back by
     day, it keeps its night until a plan finds it still out after closing, even a booking's plan.
6. My booking is never dropped. If it can't be covered any more, it's listed as at risk.
7. Only I and a fleet manager can see, extend or otherwise change my booking, and only a manager can
   change the fleet or the hours.
8. The plan has my trip with the times and the distance that I booked. An extension changes nothing
   in my booking but its return time, which only gets later, and a refused one changes nothing.
9. A trip that has left keeps its car, and only ends by a return. A booking's outcome is final.
10. If my trip is confirmed and its time has come, I get a car.
11. No trip that leaves in less than 24 hours is called confirmed on a car that's 30 minutes overdue
    or more.
12. Only a manager removes an account, and no removal leaves the service without a manager, even if
    two try to remove each other at once.
13. No plan lists or counts on a cable move out of hours, except that a driver unplugs their car as
    they leave, a driver plugs theirs into an empty charger as they return it, and a manager unplugs
    a car as they delete it or its charger, or take it out of service. No plan counts on someone who
    has been removed.
14. Cars give way: unless the search runs out, my trip isn't refused or left short for staffed
    charger time that another car could make up in free staffed time. Giving way leaves no trip
    shorter of charge. The owner accepts one limit: a trip that stays at risk keeps the free time
    that it finds on a charger that's faster than its car, even where a car that gave way could have
    made up more with it.

## Other rules that a user would notice
### Requests
- A trip's `status` is `confirmed`, `at_risk`, `under_way`, `overdue`, `returned`, `canceled` or
  `missed`. Its `risk` is `low_charge`, `later_trip_short`, `car_not_back` or `car_out_of_service`,
  and the last comes first.
- A booking is refused with 409 `beyond_range`, `no_car_free` or `no_charging_time`. A departure is
  refused with 409 `too_early`, `car_not_back`, `car_out_of_service` or `low_charge`, and
  `?accept_low_charge=true` overrides just the last.
- A `plan` has the next 24 hours' `cable_moves`, the car that should be `plugged_in` at each charger
  now, the `trips_at_risk` and the `overdue_cars`.
- The trips and the employees come in pages, and a reply's `next` is passed as `?from=`. A write can
  be retried safely with an `idempotency-key` header.
- The names of cars and chargers are case-sensitive, so `PUT /chargers/Bay` adds one beside `bay`.
- The quotas are 300 cars, 100 chargers and 5,000 open trips, with 250 on one car. An employee may
  have 250 coming trips, and 100,000 bookings in all, since past bookings are kept. Within those
  they may hold anything, even the whole fleet, since a manager can cancel it.

### Trips
- Booked times are widened to whole minutes. A departure may be up to 5 minutes past, and a return
  up to 366 days ahead. One person may hold trips that overlap, as for a visitor.
- A trip gets the free car that lacks least charge, then the smallest battery, then the first name.
- "Confirmed" has to stay true after the booking. If a reading leaves one trip short, that car's
  earlier trips are at risk too, until one of them can be moved.
- A booking or an extension may move any car's charging, but moves no confirmed trip to another car.
- A new plan moves a trip at risk to any car on which it's confirmed, so the car is only final at
  departure. If there's none, it keeps its car and gets as much charge as the free chargers can give
  and the other cars can spare before its departure time, even in sessions of a minute.
- A trip that gets a car after its departure time only holds it from then on, and `trips_at_risk`
  shows that later time.
- The driver reports the departure, and can't leave early. A trip that hasn't left holds its car
  until its return time. It's then missed, and uses no charge.
- A trip can be extended before or after it leaves, any number of times, right up to its car's next
  departure. The new return has to be in the future, and within the 366 days. An overdue trip is
  then `under_way` again, and one that's returned, canceled or missed gets `wrong_status`.
- An extension gets 409 `car_needed` if the car's next trip leaves before then, or any trip would be
  left shorter of charge, even one that's already at risk. It's judged after a new plan, as a
  booking is, so a trip at risk may first move to a spare, which can free the car or take it. If the
  extension is refused, that plan isn't kept.
- A car that's out is overdue from its return time on. It gets no new trips, and loses the charger
  time that it misses. Its trips that leave in less than an hour are at risk with `car_not_back`,
  and after 30 minutes so are those in less than 24 hours. One that no spare can take is judged as
  usual once the car is back.
- However late a car is, a trip that stays on it keeps the charger time that it would need if the
  car came back at once. A manager can free that by taking the car out of service.

### Charging and cables
- A trip that ends exactly on the reserve isn't above it. It needs one more watt-hour. One that's
  projected to run the battery flat is taken to bring it back empty.
- A car charges at a steady rate, the lower of its own and the charger's, rounded down to whole
  watt-hours for each session. There's no taper and no loss, so enter rates that allow for those. A
  change of power only applies from then on.
- Only the charge that booked trips need is reserved, plus the rest of any night that a car is left
  plugged in for. An idle car isn't plugged in to fill it up.
- Charger time is first come, first served, apart from giving way. The earliest trip at risk gets
  all that it can before a later one gets any free time, even if it stays at risk and the later one
  could have been confirmed. It can't take what another trip relies on and can't make up.
- A car gives way to a booking, an extension or a trip at risk, even one that stays at risk. It
  gives whole minutes, and may make them up earlier, later, or on another charger, even the slower
  one that the other car leaves. No car gives way for a trip that a spare can make on free time.
- Cables are taken to be moved at once, when the plan says. If they aren't, the projection is too
  high until the car's next reading.
- In staffed hours, a car is unplugged at its departure time, even if it's short. The driver can
  accept the low charge, or cancel and book for later.
- A plan replaces an earlier one's cable moves from its `as_of` on, including that very second. It
  takes those before then as made, and `plugged_in` says where each cable should be regardless. But
  out of hours, a move that a driver or a manager has made stands, and that second's plans repeat
  it.
- A car that's still out when its charging should have begun has no cable moves for that session,
  and isn't in `plugged_in`. The charger is kept for it, and its return says to plug it in.

### Staffed hours
- `week` has one to seven of `mon` to `sun`. Times run from 00:00 to 23:59, and each day opens
  before it closes. `holidays` is optional, with 100 dates at most. A null in them gets 400. Replies
  show the `hours` as they were sent, unless none are set.
- A moment is staffed if, in that IANA zone, its date isn't a holiday and its time is within that
  day's hours. Both ends are staffed to the second, so 19:00:00 is and 19:00:01 isn't. When the
  clocks change, a time that's shown twice is staffed twice, and one that's skipped never is.
- Out of hours, a car that's on a charger stays there, whatever is canceled or replanned. It goes on
  charging up to its capacity, and the projection counts that.
- A driver may be late at night, or never come. Their car stays in `plugged_in` until the departure
  is reported, and the plan lists its unplugging at opening, or at its next departure if that's
  sooner. It shows as `parked`, and its charge is counted up to the booked departure time. It isn't
  counted again until a plan is made after that trip is canceled, moved or missed.
- A plan only counts on a driver to plug in once their trip has left. So a booking that gets
  `no_charging_time` may be taken after someone's departure.
- A car takes a night that's free even if the next day would do, and gives it up if a booking needs
  it before it's plugged in for that night. Cables may be swapped at closing time. A car that's back
  early keeps the night that it was to have, from closing time or from its return.
- New hours that leave the office shut find the cables where they were as that second began. If they
  leave several cars planned on a charger in one night, it goes to the one that's on it at closing,
  or else the first that a driver brings back, or else the first that staff can plug in.
- The server makes a new plan as it starts if its build has other clock rules for the zone, or if
  data from an earlier release has a car out with a removed driver.

### When a search gives up
- A plan's search is bounded, and starts with the earliest trips at risk. With thousands of trips
  booked it may only try about 30. It then tries up to half as many again, going on from where the
  last plan stopped, so repeated plans get round to every trip. A later trip may then get a spare
  before an earlier one. The plan for a booking, an extension or a departure leaves that second part
  out, and a driver who would be held up at departure always gets a search of their own. An
  extension's plan searches half as far before it, and as far again after it. With hours set, so
  does a departure's.
- When a search gives up, a booking gets `no_charging_time`, an extension gets `car_needed`, and a
  trip at risk keeps what it has. That depends on the work, and not on how busy the chargers are:
  - Giving way only looks at the cars in the way. One search tries about 30 stretches of charger
    time between cars with 250 trips each, or some hundreds between cars with a dozen. All the cars
    that could take a trip share that, as do all of a plan's trips at risk.
  - If one car has taken the free time that another needs to give way, it's asked to move again.
    That goes on for four cars in a row at most, and for 200 tries at most, which a few cars can use
    up.
  - Moving a night, or planning every car afresh, is only tried after that, and only kept if it gets
    the trip confirmed. Planning afresh can fail over any trip in the year, and runs out at about
    1,000 trips on five cars, or 2,000 on twenty.

### Accounts
- `MANAGER_NAME` and `MANAGER_PASSWORD` add a manager, the first time that each name is seen. So
  they don't bring back one who was removed.
- A manager may remove any account but their own, which gets 403. Its tokens and password stop
  working at once, and its trips that haven't left are canceled. A manager returns one that has, and
  can still plug that car in. A trip that relied on the removed driver to plug in is at risk in the
  removal's reply, or moves to a spare.
- There's no password reset. A manager removes the account and adds it again, which makes an
  employee. A manager who loses their password needs a new `MANAGER_NAME`.
