const truck = Engine { places: 60, limit: 1000 }

// The textbook answer, in microseconds, for a shaft that accelerates at the limit all along.
fn earliest_arrival(engine: Engine, span: Int, distance: Int, period: Int) -> F64 {
  acceleration = F64(engine.limit) * 6.0 / 1e12
  spanned = 360.0 * F64(span) / F64(engine.places)
  degrees = F64(distance) / F64(engine.places)
  moving = min(F64(period), (2.0 * spanned / acceleration).sqrt())
  speed = spanned / moving + acceleration * moving / 2.0
  2.0 * degrees / (speed + (speed * speed + 2.0 * acceleration * degrees).sqrt())
}

test "a quarter turn at 1,000 rpm is given a little less than its steady 15 ms" {
  expect Predictor(truck, 1, 90 * 60).safe_time(1000) == 14_867
}

test "after a stall, the shaft is taken to be accelerating from the tooth before" {
  predictor = Predictor(truck, 1, 90 * 60)

  // From rest, 1,000 rpm/s covers 6 degrees in 44,721 us, and 96 degrees in 178,885 us.
  expect predictor.safe_time(each(50_000, longest_time, Int.max_value())) == 134_164
}

test "after a stall in a gap, the shaft is taken to be accelerating across all of it" {
  // From rest, 1,000 rpm/s covers 18 degrees in 77,460 us, and 108 degrees in 189,737 us.
  expect Predictor(truck, 3, 90 * 60).safe_time(each(80_000, Int.max_value())) == 112_276
}

test "each bucket starts where the one before it ends" {
  for bucket in 1..bucket_count {
    expect bucket_of(shortest_period(bucket)) == bucket
    expect bucket_of(shortest_period(bucket) - 1) == bucket - 1
  }

  expect bucket_of(longest_time) == bucket_count - 1
}

test "a prediction is early, but only by a bucket's width and the timer's rounding" (
  engine: Engine,
  steps: Distance,
  period: Period,
) {
  expect_close_prediction(engine, 1, steps, period)
}

test "a prediction after a gap is just as close" (
  engine: Engine,
  places: Span,
  steps: Distance,
  period: Period,
) {
  expect_close_prediction(engine, (places - 1) % engine.places + 1, steps, period)
}

fn expect_close_prediction(engine: Engine, span: Span, steps: Distance, period: Period) {
  distance = (steps - 1) % (720 * engine.places) + 1  // A deadline is at most a cycle away.
  predicted = F64(Predictor(engine, span, distance).safe_time(period))
  exact = earliest_arrival(engine, span, distance, period)
  expect predicted <= exact
  expect predicted >= exact * (1.0 - 1.0 / 128.0 - 1.0 / F64(period)) - 1.0
}
