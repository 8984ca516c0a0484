// The limits on a trip and its duties, kept as running allowances so that the search can test one
// more leg without looking back at the others.
import ./deadlines
import ./rules { Count, Rules }
import ./timetable { Time }

// What a crew has left.
pub data Allowance {
  trip_deadline: Int,  // The trip's last leg has to land by then,
  duty_deadline: Int,  // and this duty's last leg by then. It's never the later of the two.
  flying: Int,         // These are minutes to fly in this duty.
  flights: Int,        // These are flights to fly in this duty.
  rests: Int,
  rides: Int,
  has_flown: Bool,  // Until it has, getting home doesn't make a trip.
}

// What a crew has as it reports for a trip whose first leg leaves at `departs`.
pub inline fn Allowance.for_trip(rules: Rules, departs: Time) -> Allowance {
  trip_deadline = deadlines.unrounded(rules, departs)
  for_duty(rules, departs, trip_deadline, rules.max_duties - 1, rules.max_deadheads, false)
}

// What it has as it reports again after a rest.
pub inline fn Allowance.after_rest(self, rules: Rules, departs: Time) -> Allowance {
  for_duty(rules, departs, @trip_deadline, @rests - 1, @rides, @has_flown)
}

inline fn for_duty(
  rules: Rules,
  departs: Time,
  trip_deadline: Int,
  rests: Int,
  rides: Int,
  has_flown: Bool,
) -> Allowance {
  Allowance {
    trip_deadline,
    duty_deadline: min(departs - rules.report + rules.max_duty - rules.release, trip_deadline),
    flying: rules.max_duty_flying,
    flights: rules.max_duty_flights,
    rests,
    rides,
    has_flown,
  }
}

pub inline fn Allowance.after_leg(
  self,
  departs: Time,
  arrives: Time,
  is_ridden: Bool = false,
) -> Allowance {
  if is_ridden { return Allowance { ..self, rides: @rides - 1 } }
  Allowance {
    ..self,
    flying: @flying - (arrives - departs),
    flights: @flights - 1,
    has_flown: true,
  }
}

// Tests whether one more leg fits.
pub inline fn Allowance.covers(
  self,
  departs: Time,
  arrives: Time,
  is_ridden: Bool = false,
) -> Bool {
  (flying, legs_left) = if is_ridden { (0, @rides) } else { (arrives - departs, @flights) }
  arrives <= @duty_deadline and flying <= @flying and legs_left > 0 and @rests >= 0
}

// The lengths that a gap between two legs may have, in minutes. It's empty if longest is less.
pub data Window { shortest: Int, longest: Int }

// A gap is a rest whenever it's long enough to be one, so the two windows never overlap.
pub fn connection_window(rules: Rules) -> Window {
  Window {
    shortest: rules.min_connection,
    longest: min(rules.max_connection, rules.release + rules.min_rest + rules.report - 1),
  }
}

pub fn rest_window(rules: Rules) -> Window {
  Window {
    shortest: max(rules.min_connection, rules.release + rules.min_rest + rules.report),
    longest: rules.release + rules.max_rest + rules.report,
  }
}

pub spec fn Window.has(self, gap: Int) -> Bool { @shortest <= gap <= @longest }
