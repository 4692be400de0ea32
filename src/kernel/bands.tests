import /src/plan { Version, longest_run }

fn bands_from(speeds: [Rpm], places: Places) -> Bands {
  Bands(speeds.map(from_rpm => Version { name: "v", cost: 1, from_rpm }), places)
}

test "each band begins at its own speed" {
  bands = bands_from([0, 1000, 2000], 60)
  expect [1001, 1000, 501, 500, 1].map(period => bands.version_for(Timing { period, span: 1 }))
    == [0, 1, 1, 2, 2]
}

test "an engine at rest gets the first version" {
  span = each(1, 1000)
  expect bands_from([0, 1], span).version_for(Timing { period: period_at(0, span, span), span })
    == 0
}

test "a steady speed on a band's edge doesn't flicker between versions" {
  // A tooth takes 555.6 us at 1,800 rpm, so the timer reads either neighbor.
  expect bands_from([0, 1800], 60).version_for(Timing { period: each(555, 556), span: 1 }) == 1
}

test "an edge is rounded once for a whole span, and not for each place" {
  // Three places take 1,666.7 us at 1,800 rpm.
  bands = bands_from([0, 1800], 60)
  expect [1667, 1668].map(period => bands.version_for(Timing { period, span: 3 })) == [1, 0]
}

test "the longest stall gets the first version, on the finest wheel" {
  expect bands_from([0, 20_000], 1000).version_for(Timing { period: longest_run, span: 1000 }) == 0
}

test "the version is the fastest one whose speed the engine may have reached" (
  edges: List<Rpm>,
  places: Places,
  ticks: u16,
  long_span: Span,
) {
  var speeds = (edges + [0]).sorted()
  speeds.dedup()
  for span in [1, long_span] {
    expected = speeds.find_last_where(rpm => rpm * places * ticks < 60_000_000 * span)
    expect bands_from(speeds, places).version_for(Timing { period: Int(ticks) + 1, span })
      == expected
  }
}

test "the cheapest version goes by cost, is the last of a tie, and isn't of a slower band" {
  versions = [(0, 2), (1000, 1), (2000, 1), (3000, 4), (4000, 3), (5000, 5)].map(
    ((from_rpm, cost)) => Version { name: "v", cost, from_rpm }
  )
  expect cheapest_by_band(versions) == [2, 2, 2, 4, 4, 5]
}
