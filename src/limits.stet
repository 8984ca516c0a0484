// The limits on a whole trip, in a planner's terms, and a proof that the running allowances agree
// with them. The program doesn't call anything here.
import ./allowance { Allowance }
import ./rules { Rules }
import ./timetable { Flight }

pub type Duty = List<Flight> where it.size > 0

spec fn report_to_release(rules: Rules, first: Flight, last: Flight) -> Int {
  (last.arrives + rules.release) - (first.departs - rules.report)
}

spec fn flying(flights: [Flight]) -> Int { flights.sum(flight => flight.arrives - flight.departs) }

// `first` is the first flight of the trip.
spec fn is_legal_duty(rules: Rules, first: Flight, duty: [Flight]) -> Bool {
  duty.size <= rules.max_duty_flights
    and flying(duty) <= rules.max_duty_flying
    and every flight in duty {
      report_to_release(rules, duty[0], flight) <= rules.max_duty
        and report_to_release(rules, first, flight) <= rules.max_trip
    }
}

// Takes a trip through the allowances a flight at a time, as the search does.
pub fn allowances_accept(rules: Rules, trip: [Duty]) -> Bool {
  require trip.size > 0
  claim result
    == (trip.size <= rules.max_duties
      and every duty in trip { is_legal_duty(rules, trip[0][0], duty) })

  first = trip[0][0]
  var left = Allowance.for_trip(rules, first.departs)
  for done, duty in trip {
    invariant left.trip_deadline == Allowance.for_trip(rules, first.departs).trip_deadline
    invariant if done == 0 {
      left == Allowance.for_trip(rules, first.departs)
    } else {
      left.rests == rules.max_duties - done
    }

    if done > 0 { left = left.after_rest(rules, duty[0].departs) }
    left = after_duty(left, duty) else return false
  }

  true
}

fn after_duty(fresh: Allowance, duty: Duty) -> Allowance? {
  claim (result is not none)
    == (fresh.rests >= 0
      and duty.size <= fresh.flights
      and flying(duty) <= fresh.flying
      and every flight in duty { flight.arrives <= fresh.duty_deadline })
  claim if result is some(tired) {
    tired.rests == fresh.rests and tired.trip_deadline == fresh.trip_deadline
  }

  var left = fresh
  for done, flight in duty {
    invariant done == 0 or (left.rests >= 0 and left.flights >= 0 and left.flying >= 0)

    if not left.covers(flight.departs, flight.arrives) { return none }
    left = left.after_flight(flight.departs, flight.arrives)
  }

  left
}
