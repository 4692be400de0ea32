// Plans for the tests of several modules.
import ./engine { Engine }
import ./plan { Angles, Arc, Degree, Interval, Micros, Task, Times, Version, Versions }

pub const truck = Engine { places: 60, limit: 1000 }

pub fn without_teeth(engine: Engine, places: [Int]) -> Engine {
  last = places.max() else return engine
  Engine { ..engine, is_missing: List.filled_by(last + 1, place => places.has(place)) }
}

pub fn two_versions() -> Versions {
  [
    Version { name: "full", cost: 900, from_rpm: 0 },
    Version { name: "cheap", cost: 300, from_rpm: 1500 },
  ]
}

pub fn angle_task(period: Arc, offset: Degree, deadline: Arc) -> Task {
  Task {
    name: "angle",
    trigger: :angular(Angles { period, offset, deadline }),
    versions: two_versions(),
  }
}

pub fn timed_task(period: Interval, offset: Micros, deadline: Interval) -> Task {
  Task {
    name: "timed",
    trigger: :timed(Times { period, offset, deadline }),
    versions: two_versions(),
  }
}
