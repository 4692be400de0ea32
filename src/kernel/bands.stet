// Chooses a task's version. The bands' speeds are turned into tooth periods beforehand, so that an
// interrupt only compares.
import /src/engine { Teeth }
import /src/plan { Rpm, Versions }
import ./predictor { Period }

const ticks_per_minute = 60_000_000

// This is slower than 1 rpm on any wheel.
const period_at_rest = 2 * ticks_per_minute

// Returns the longest period that the timer can measure at a steady speed.
pub fn period_at(rpm: Rpm, teeth: Teeth) -> Period {
  if rpm == 0 { period_at_rest } else { ticks_per_minute.ceil_div(rpm * teeth) }
}

// There's an edge for each version after the first, which is the longest period that selects it.
pub type Bands { edges: List<Period> }

pub spec fn Bands.is_for(self, versions: Versions, teeth: Teeth) -> Bool {
  @edges.size == versions.size - 1
    and every at, edge in @edges { edge == period_at(versions[at + 1].from_rpm, teeth) }
}

pub fn Bands.new(versions: Versions, teeth: Teeth) -> Bands {
  claim result.is_for(versions, teeth)

  Bands { edges: versions[1..].map(version => period_at(version.from_rpm, teeth)) }
}

// Returns the version's position. If the timer's rounding leaves the band in doubt, this takes the
// faster one, so that a routine never runs at a speed that's too high for it because of rounding.
pub fn Bands.version_for(self, period: Period) -> Size { @edges.count(edge => period <= edge) }

// A tooth that's timed at `period` took longer than a tick less, since timestamps are rounded down.
spec fn may_have_reached(rpm: Int, teeth: Int, period: Int) -> Bool {
  rpm * teeth * (period - 1) < 60 * 1_000_000
}

// This is the fastest version whose band the engine may have reached.
pub spec fn is_version_for(version: Int, versions: Versions, teeth: Int, period: Int) -> Bool {
  0 <= version < versions.size and every at, each in versions {
    may_have_reached(each.from_rpm, teeth, period) == (at <= version)
  }
}

pub proof fn version_suits_period(bands: Bands, versions: Versions, teeth: Teeth, period: Period) {
  require bands.is_for(versions, teeth)
  claim is_version_for(bands.version_for(period), versions, teeth, period)

  long_edges_come_first(bands.edges, period)
}

proof fn long_edges_come_first(edges: [Period], period: Period) {
  require every at in 1..edges.size { edges[at - 1] >= edges[at] }
  claim every at, edge in edges {
    (period <= edge) == (at < edges.count(each => period <= each))
  }

  if edges.size > 0 { long_edges_come_first(edges[..edges.size - 1], period) }
}
