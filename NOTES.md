# Notes

## Open questions about the spec
- **Does "confirmed" have to stay true after the booking?** We take it that it does. If a reading
  leaves one trip short, that car's earlier trips are at risk too, until one of them can be moved.
- **Is a trip that ends exactly on the reserve above it?** We say no. It needs one more watt-hour.
- **Who moves the cables, and when?** The plan assumes that someone does, at any hour and at once.
  If they don't, the projection is too high until the car's next reading.
- **How does the service know that a car has left?** The spec only has returns. We have the driver
  report the departure too, so that a late car can be told from a trip that nobody took.

## Rules that must always hold
1. My trip is confirmed only if it, and all that car's later trips, end above the reserve charge.
2. A charger serves one car at a time.
3. A car is in one place at a time: on one trip, at one charger, or parked.
4. Projected charge is whole watt-hours, and never more than the battery holds.
5. Somebody else's booking never puts my confirmed trip at risk.
6. My booking is never dropped. If it can't be covered any more, it's listed as at risk.
7. Only I and a fleet manager can see or change my booking, and only a manager can change the fleet.
