import /src/plan { Version }

fn bands_from(speeds: [Rpm], teeth: Teeth) -> Bands {
  Bands(speeds.map(from_rpm => Version { name: "v", cost: 1, from_rpm }), teeth)
}

test "each band begins at its own speed" {
  bands = bands_from([0, 1000, 2000], 60)
  expect [1001, 1000, 501, 500, 1].map(period => bands.version_for(period)) == [0, 1, 1, 2, 2]
}

test "an engine at rest gets the first version" {
  expect bands_from([0, 1], 1).version_for(period_at(0, 1)) == 0
}

test "a steady speed on a band's edge doesn't flicker between versions" {
  // A tooth takes 555.6 us at 1,800 rpm, so the timer reads either neighbor.
  expect bands_from([0, 1800], 60).version_for(each(555, 556)) == 1
}

test "the version is the fastest one whose speed the engine may have reached" (
  edges: List<Rpm>,
  teeth: Teeth,
  ticks: u16,
) {
  var speeds = (edges + [0]).sorted()
  speeds.dedup()
  expected = speeds.find_last_where(rpm => rpm * teeth * ticks < 60_000_000)
  expect bands_from(speeds, teeth).version_for(Int(ticks) + 1) == expected
}
