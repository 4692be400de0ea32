// Chooses a task's version. The bands' speeds are turned into tooth periods beforehand, so that an
// interrupt only compares.
import /src/engine { Teeth }
import /src/plan { Rpm, Versions }
import ./predictor { Period }

const ticks_per_minute = 60_000_000

// This is slower than 1 rpm on any wheel.
const period_at_rest = 2 * ticks_per_minute

// Returns the longest period that the timer can measure at a steady speed.
pub fn period_at(rpm: Rpm, teeth: Teeth) -> Period {
  if rpm == 0 { period_at_rest } else { ticks_per_minute.ceil_div(rpm * teeth) }
}

// There's an edge for each version after the first, which is the longest period that selects it.
pub type Bands { edges: List<Period> }

pub fn Bands.new(versions: Versions, teeth: Teeth) -> Bands {
  Bands { edges: versions[1..].map(version => period_at(version.from_rpm, teeth)) }
}

// Returns the version's position. If the timer's rounding leaves the band in doubt, this takes the
// faster one, so that a routine never runs at a speed that's too high for it because of rounding.
pub fn Bands.version_for(self, period: Period) -> Size { @edges.count(edge => period <= edge) }
