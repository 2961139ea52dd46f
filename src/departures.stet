// Hands a driver a car, or says why none can go.
part of planner

pub type Holdup = too_early | car_not_back | car_out_of_service | low_charge

spec fn is_early_or_unconfirmed(car: Car, id: Str, now: Moment) -> Bool {
  car.find_trip(id) is some(at)
    and (car.steps.entries[at].span.starts > now
      or standing_of(car, at, now) is not some(:confirmed))
}

// Starts a trip, in another car if its own won't do. One that would end at or below the reserve
// only leaves if the driver accepts that, since it may have been confirmed when they last looked.
pub fn Fleet.depart(edit self, id: Str, accepts_low_charge: Bool) {
  claim if succeeds {
    any _, car in @cars {
      car.steps.entries.first() is some(step)
        and step.what is :trip(trip)
        and trip.id == id
        and trip.has_left
        and car.in_service
        and step.span.starts <= @now
        and (accepts_low_charge or projected_wh(car, 1) > car.battery.reserve_wh)
    }
  }

  // Nobody is turned away from a confirmed trip whose time has come.
  claim if fails {
    any _, was in old @cars {
      is_early_or_unconfirmed(was.advanced(old @now), id, old @now)
    }
  }

  @hand_over(id, false) catch holdup {
    if holdup is :too_early { fail holdup }

    // The last plan may have spent all its effort on earlier trips, so this one gets its own.
    var budget = Budget(search_effort)
    @rebook(@car_for(id), id, edit budget)
    @hand_over(id, accepts_low_charge)
  }
}

// Hands a driver the car that their trip has.
fn Fleet.hand_over(edit self, id: Str, accepts_low_charge: Bool) {
  claim if succeeds {
    any name, car in @cars {
      (old @cars).get(name) is some(was)
        and has_set_off(was.advanced(@now), car, id)
        and car.in_service
        and car.steps.entries[0].span.starts <= @now
        and (accepts_low_charge or projected_wh(car, 1) > car.battery.reserve_wh)
    }
  }

  claim if fails {
    any _, was in old @cars { is_early_or_unconfirmed(was.advanced(@now), id, @now) }
  }

  claim if fails { identical(self, old self) }

  name = @car_for(id)
  var car = @car(name).advanced(@now)
  spec waiting = car
  outlook = outlook_of(car, id, @now) else panic("the car has that trip")
  if outlook.span.starts > @now { fail Holdup.too_early }
  if not car.in_service { fail Holdup.car_out_of_service }
  if not car.depart(id) { fail Holdup.car_not_back }
  if outlook.shortfall_wh > 0 and not accepts_low_charge { fail Holdup.low_charge }
  prove outlook.step == 0
  prove projected_wh(car, 1) == projected_wh(waiting, 1)
  @put(name, car)
}
