// Chooses a task's version. An interrupt only multiplies and compares, whatever the span.
import /src/engine { Span, Places }
import /src/plan { Rpm, Versions }
import ./predictor { Period }

const ticks_per_minute = 60_000_000

// This is slower than 1 rpm on any wheel, even if a span is a whole turn.
const period_at_rest = 2 * ticks_per_minute

// The shaft has spent `period` ticks on `span` places.
pub data Timing { period: Size, span: Span }

// Returns the timing that has the slower band, whatever the bands are.
pub fn slower(a: Timing, b: Timing) -> Timing {
  claim every rpm: Rpm {
    every places: Places {
      reaches(result, rpm, places) == (reaches(a, rpm, places) and reaches(b, rpm, places))
    }
  } by {
    faster_reaches_too(a, b, rpm, places)
    faster_reaches_too(b, a, rpm, places)  // Either may be the slower.
  }

  // The general test gives the same answer. Skipping its wide products saves 3% of the instructions
  // in a run that's mostly timed jobs.
  if a.span == b.span { return Timing { ..a, period: max(a.period, b.period) } }
  if i128(a.period - 1) * b.span >= i128(b.period - 1) * a.span { a } else { b }
}

// Returns the longest period that the timer can measure at a steady speed.
pub fn period_at(rpm: Rpm, places: Places, span: Span) -> Period {
  if rpm == 0 { period_at_rest } else { (ticks_per_minute * span).ceil_div(rpm * places) }
}

// Each version after the first has its speed in places a minute, and an edge, which is the longest
// period that selects it over one place.
//
// The speeds alone would give the same answers, but most pulses have no gap before them, and an
// edge needs no multiplying. Searching the speeds at every pulse took 3% more instructions for the
// example truck, and 2% more time for a task of three versions at every tooth. Counting through the
// speeds was as quick for those, but took 2.5 times the instructions with 2,000 versions.
pub type Bands { speeds: List<u32>, edges: List<Period> }

pub spec fn Bands.is_for(self, versions: Versions, places: Places) -> Bool {
  @speeds.size == @edges.size == versions.size - 1
    and every at, speed in @speeds { speed == versions[at + 1].from_rpm * places }
    and every at, edge in @edges { edge == period_at(versions[at + 1].from_rpm, places, 1) }
}

pub fn Bands.new(versions: Versions, places: Places) -> Bands {
  claim result.is_for(versions, places)

  Bands {
    speeds: versions[1..].map(version => u32(version.from_rpm * places)),
    edges: versions[1..].map(version => period_at(version.from_rpm, places, 1)),
  }
}

// Returns the version's position. If the timer's rounding leaves the band in doubt, this takes the
// faster one, so that a routine never runs at a speed that's too high for it because of rounding.
pub fn Bands.version_for(self, timing: Timing) -> Size {
  if timing.span == 1 { return @edges.count(edge => timing.period <= edge) }

  // Timestamps are rounded down, so the span took longer than a tick less than its period. A period
  // that's longer than the one at rest has the same band, and could overflow.
  ticks = min(timing.period, period_at_rest) - 1
  @speeds.partition_point(speed => Int(speed) * ticks < ticks_per_minute * timing.span)
}

// Returns, for each band, the position of the cheapest version from that band up. A tie goes to the
// last.
pub fn cheapest_by_band(versions: Versions) -> List<Size> {
  claim is_cheapest_by_band(result, versions)

  var cheapest: Size = versions.size - 1, by_band = List.filled(versions.size, cheapest)
  for band, version in reverse versions {
    invariant is_cheapest_from(cheapest, min(band, versions.size - 1), versions)

    if version.cost < versions[cheapest].cost { cheapest = band }
    by_band[band] = cheapest
  }

  by_band
}

pub spec fn reaches(timing: Timing, rpm: Rpm, places: Places) -> Bool {
  rpm == 0 or timing.period <= (60_000_000 * timing.span).ceil_div(rpm * places)
}

// A band has the same position as its version.
pub spec fn is_fastest_band_reached(
  band: Int,
  versions: Versions,
  places: Places,
  timing: Timing,
) -> Bool {
  0 <= band < versions.size
    and every at, each in versions { (at <= band) == reaches(timing, each.from_rpm, places) }
}

// Of the versions from this band up, none is cheaper, and no later one is as cheap.
pub spec fn is_cheapest_from(version: Int, band: Int, versions: Versions) -> Bool {
  0 <= band <= version < versions.size
    and every at in band..version { versions[version].cost <= versions[at].cost }
    and every at in version + 1..versions.size { versions[version].cost < versions[at].cost }
}

pub spec fn is_cheapest_by_band(by_band: [Size], versions: Versions) -> Bool {
  by_band.size == versions.size
    and every band, version in by_band { is_cheapest_from(version, band, versions) }
}

pub proof fn version_suits_timing(
  bands: Bands,
  versions: Versions,
  places: Places,
  timing: Timing,
) {
  require bands.is_for(versions, places), timing.span <= places
  claim is_fastest_band_reached(bands.version_for(timing), versions, places, timing)

  if timing.span == 1 {
    long_edges_come_first(bands.edges, timing.period)
    return
  }

  ticks = min(timing.period, period_at_rest) - 1
  low_speeds_come_first(bands.speeds, ticks, timing.span)
  prove every each in versions {
    reaches(timing, each.from_rpm, places)
      == (each.from_rpm * places * ticks < ticks_per_minute * timing.span)
  }
}

pub proof fn reaching_needs_no_division(timing: Timing, rpm: Rpm, places: Places) {
  claim reaches(timing, rpm, places)
    == (rpm * places * (timing.period - 1) < ticks_per_minute * timing.span)
  claim if rpm > 0 and timing.span <= places and timing.period >= period_at_rest {
    not reaches(timing, rpm, places)
  }
}

pub proof fn steady_period_reaches(band: Rpm, rpm: Rpm, places: Places, span: Span) {
  claim if band <= rpm {
    reaches(Timing { period: period_at(rpm, places, span), span }, band, places)
  }
}

proof fn long_edges_come_first(edges: [Period], period: Int) {
  require every at in 1..edges.size { edges[at - 1] >= edges[at] }
  claim every at, edge in edges {
    (period <= edge) == (at < edges.count(each => period <= each))
  }

  if edges.size > 0 { long_edges_come_first(edges[..edges.size - 1], period) }
}

proof fn low_speeds_come_first(speeds: [u32], ticks: Int, span: Span) {
  require every at in 1..speeds.size { speeds[at - 1] <= speeds[at] }
  claim every at, speed in speeds {
    (Int(speed) * ticks < ticks_per_minute * span)
      == (at < speeds.partition_point(each => Int(each) * ticks < ticks_per_minute * span))
  }
}

proof fn faster_reaches_too(slow: Timing, fast: Timing, rpm: Rpm, places: Places) {
  claim if (slow.period - 1) * fast.span >= (fast.period - 1) * slow.span
      and reaches(slow, rpm, places) {
    reaches(fast, rpm, places)
  }

  reaching_needs_no_division(slow, rpm, places)
  reaching_needs_no_division(fast, rpm, places)
}
