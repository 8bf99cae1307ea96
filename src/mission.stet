// The missions, and how a table is judged and scored.
import ./flight { Flight, fly }
import ./planet
import ./rocket { Rocket, State }
import ./timetable { Row, RowLimit }

// The whole orbit has to lie between the floor and the ceiling, which are in meters. Par is a good
// score, in kilograms, and a little short of the best that's known.
pub table Mission | title: Str         | floor: Int | ceiling: Int | max_rows: RowLimit | par: Size {
  first_light     | "First Light"      | 70_000     | 600_000      | 7                  | 800
  cloud_atlas     | "Cloud Atlas"      | 120_000    | 500_000      | 6                  | 750
  storm_watch     | "Storm Watch"      | 140_000    | 450_000      | 5                  | 650
  jet_stream      | "Jet Stream"       | 160_000    | 420_000      | 4                  | 500
  the_eye         | "Eye of the Storm" | 170_000    | 400_000      | 3                  | 300
}

// Later missions narrow the orbit and allow fewer rows.
claim every earlier: Mission {
  every later: Mission {
    if Int(earlier) < Int(later) {
      earlier.floor < later.floor < later.ceiling < earlier.ceiling
        and later.max_rows < earlier.max_rows
    }
  }
}

pub table Verdict | title: Str {
  in_orbit        | "in orbit"
  never_left      | "never lifts off"
  broke_up        | "breaks up"
  crashed         | "crashes"
  falls_back      | "falls back"
  too_low         | "orbit too low"
  too_high        | "orbit too high"
  escapes         | "escapes"
}

// Judges a rocket by its state at the end of the table.
pub fn Mission.verdict(self, end: State) -> Verdict {
  claim (result is :in_orbit)
    == (end.phase is :flying
      and end.motion.orbit().lowest >= @floor
      and end.motion.orbit().highest is some(top)
      and top <= @ceiling)
  claim if result is :in_orbit { end.motion.orbit().lowest >= planet.atmosphere_top }

  orbit = end.motion.orbit()
  match end.phase {
    :on_pad => :never_left
    :broke_up => :broke_up
    :crashed => :crashed
    :flying => match orbit.highest {
      // Even at escape speed, a rocket that's headed down may meet the air first.
      none if end.motion.up_speed < 0.0 and orbit.lowest < planet.atmosphere_top => :falls_back
      none => :escapes
      _ if orbit.lowest < planet.atmosphere_top => :falls_back
      _ if orbit.lowest < @floor => :too_low
      some(highest) => if highest > @ceiling { :too_high } else { :in_orbit }
    }
  }
}

// The flights that one table gives.
pub data Fleet { light: Flight, normal: Flight, underpowered: Flight }

pub fn Fleet.of(self, rocket: Rocket) -> read Flight {
  match rocket {
    :light => @light
    :normal => @normal
    :underpowered => @underpowered
  }
}

pub fn fly_all(rows: [Row]) -> Fleet {
  claim every rocket: Rocket { identical(result.of(rocket), fly(rocket, rows)) }

  Fleet {
    light: fly(:light, rows),
    normal: fly(:normal, rows),
    underpowered: fly(:underpowered, rows),
  }
}

// Returns the kilograms of fuel left in the worst case, or none unless every rocket is in orbit.
pub fn Mission.score(self, fleet: Fleet) -> Size? {
  claim (result is not none)
    == every rocket: Rocket { @verdict(fleet.of(rocket).end()) is :in_orbit }
  claim if result is some(fuel) {
    (every rocket: Rocket { fuel * 1000 <= fleet.of(rocket).end().fuel_grams })
      and (any rocket: Rocket { fleet.of(rocket).end().fuel_grams < (fuel + 1) * 1000 })
  }

  ends = [fleet.light.end(), fleet.normal.end(), fleet.underpowered.end()]
  if ends.any(end => @verdict(end) is not :in_orbit) { return none }
  min(ends[0].fuel(), min(ends[1].fuel(), ends[2].fuel()))
}

// A table never scores if it overstresses a rocket or leaves one to come back into the air, and it
// never scores more fuel than some rocket has.
pub proof fn no_score_for_a_failed_launch(mission: Mission, rows: [Row], rocket: Rocket) {
  claim if fly_all(rows) returns fleet {
    if mission.score(fleet) is some(fuel) {
      fleet.of(rocket).end().motion.orbit().lowest >= 70_000
        and fuel * 1000 <= fleet.of(rocket).end().fuel_grams
        and every leg in fleet.of(rocket).legs { leg.peak_stress <= 40_000 }
    }
  }
}
