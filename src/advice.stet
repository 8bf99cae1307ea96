// One line of coaching on what to try next.
import ./flight { Flight }
import ./mission { Fleet, Mission }
import ./planet { Motion }
import ./rocket { Rocket, State }

// Climbing or falling faster than this many meters a second is the first thing to mend.
const steep_speed = 300.0

pub fn advise(mission: Mission, fleet: Fleet) -> Text {
  if mission.score(fleet) is some(fuel) { return praise(mission, fuel) }

  // A lost rocket comes first, since mending an early row changes all that follows.
  for rocket in Rocket.all {
    if fleet.of(rocket).end().is_lost() { return "{rocket.title} {loss(fleet.of(rocket))}" }
  }

  // Advice for either of these alone would make the other worse.
  if mission.verdict(fleet.light.end()) is :too_high
      and mission.verdict(fleet.underpowered.end()) is :falls_back | :too_low {
    floor = mission.floor / 1000
    return "One is too high, one too low. Have Underpowered end level, just over {floor} km."
  }

  rocket = Rocket.all.first_where(each => mission.verdict(fleet.of(each).end()) is not :in_orbit)
    else panic("a table with no score has failed some rocket")
  "{rocket.title} {miss(mission, fleet.of(rocket).end())}"
}

fn praise(mission: Mission, fuel: Size) -> Text {
  standing = if fuel >= mission.par { "That makes par!" } else { "Par is {mission.par}." }
  onward = if mission == Mission.all.last() { "" } else { " Press n to go on." }
  "All in orbit, with {fuel} kg left at worst. {standing}{onward}"
}

fn loss(flight: Flight) -> Text {
  row = 1 + flight.legs.count(leg => not leg.end.is_lost())
  if flight.end().phase is :crashed {
    "crashes in row {row}. Use more throttle or less tilt."
  } else if flight.end().motion.up_speed < 0.0 {
    "falls into thick air in row {row}. Climb higher, or burn sooner."
  } else {
    "breaks up in row {row}. Go slower in thick air, or tilt gradually."
  }
}

// Explains why a rocket that's still whole isn't in the mission's orbit.
fn miss(mission: Mission, end: State) -> Text {
  if end.phase is :on_pad { return "can't lift off. Use more throttle or less tilt." }
  if end.motion.height < F64(mission.floor) {
    return "ends below {mission.floor / 1000} km. Climb more steeply, or for longer."
  }

  if end.motion.height > F64(mission.ceiling) {
    return "ends above {mission.ceiling / 1000} km. Tilt over sooner."
  }

  if end.motion.up_speed.abs() > steep_speed { return leveling(end.motion) }

  // If leveling off would be enough, the sideways speed isn't to blame.
  leveled = State { ..end, motion: Motion { ..end.motion, up_speed: 0.0 } }
  match mission.verdict(leveled) {
    :in_orbit => leveling(end.motion)
    :too_high | :escapes => "ends too fast. Shorten or soften the last burn."
    _ if end.fuel_grams == 0 => "runs dry short of orbit. Spend less fuel going upward."
    else => "needs more sideways speed. Burn more at about 90°."
  }
}

fn leveling(motion: Motion) -> Text {
  if motion.up_speed > 0.0 {
    "ends still climbing. Burn later, or tilt further."
  } else {
    "ends falling. Burn sooner, or tilt less."
  }
}
