// The engine's fixed facts, and the units that the whole program counts in.
//
// Time is in microseconds, which are the ticks of the kernel's timer.
//
// The wheel has evenly spaced *places*, each with or without a tooth. They're numbered from 0 at
// the start of the run, and on through every turn. In a name, `place` is any such number, and
// `tooth` is the number of a place that has a tooth.
//
// A task's or a job's angle is in degrees. The shaft's is in *steps*, of which there are 360 from
// one place to the next. A degree is then as many steps as the wheel has places, so places and
// degrees both fall on whole steps, whatever the wheel.

pub const steps_per_place = 360
pub const degrees_per_cycle = 720  // A four-stroke engine repeats every two turns.

// The claims share this constant with the code. With any other, a turn wouldn't be 360 degrees.
claim steps_per_place == 360

// These ranges are far beyond any truck, and keep the exact arithmetic within 128 bits.
pub type Places = Int where 1 <= it <= 1000
pub type AccelerationLimit = Int where 1 <= it <= 1_000_000

// The number of places from one real tooth to the next.
pub type Span = Int where 1 <= it <= 1000

pub data Engine {
  places: Places,               // This counts those in a turn. The input calls it `teeth`.
  limit: AccelerationLimit,     // This is the most rpm that the engine should gain in a second.
  is_missing: List<Bool> = [],  // This goes by place, as far as the last gap in a turn.
} where is_missing.size <= places and is_missing.first() != true  // There's a tooth at 0 degrees.

pub fn Engine.has_gap(self) -> Bool { @is_missing.has(true) }

// Returns the first place at or after an angle, which is in steps.
pub fn place_for(steps: Int) -> Int { steps.ceil_div(steps_per_place) }

pub fn Engine.has_tooth(self, place: Int) -> Bool { @places_to_tooth(place) == 0 }

// Returns how far it is to the first tooth at or after this place.
pub fn Engine.places_to_tooth(self, place: Int) -> Size {
  claim place + result == first_tooth_from(self, place), result < @places

  // The reader leaves a whole wheel's list empty, so this saves it a division for each pulse.
  if @is_missing.is_empty() { return 0 }
  start = place.floor_mod(@places)
  var at = start
  while @is_missing.get(at) == true {
    invariant start <= at <= @places
    invariant first_tooth_from(self, place + at - start) == first_tooth_from(self, place)

    at += 1
  }

  at - start
}

// Returns the number of places since the tooth before this place.
pub fn Engine.span_at(self, place: Int) -> Span {
  claim place - result == last_tooth_before(self, place), result <= @places

  start = (place.floor_mod(@places) - 1).floor_mod(@places)
  var at = start
  while @is_missing.get(at) == true {
    invariant 0 <= at <= start
    invariant last_tooth_before(self, place + at - start) == last_tooth_before(self, place)

    at -= 1
  }

  start - at + 1
}

pub spec fn is_tooth(engine: Engine, place: Int) -> Bool {
  opaque

  in_turn = place.floor_mod(engine.places)
  not (in_turn < engine.is_missing.size and engine.is_missing[in_turn])
}

pub spec fn first_tooth_from(engine: Engine, place: Int) -> Int {
  decreases (-place).floor_mod(engine.places)
  claim place <= result, is_tooth(engine, result)
  claim every skipped in place..result { not is_tooth(engine, skipped) }

  if is_tooth(engine, place) { place } else { first_tooth_from(engine, place + 1) }
}

pub spec fn last_tooth_before(engine: Engine, place: Int) -> Int {
  decreases (place - 1).floor_mod(engine.places)
  claim result < place, is_tooth(engine, result)
  claim every skipped in result + 1..place { not is_tooth(engine, skipped) }

  if is_tooth(engine, place - 1) { place - 1 } else { last_tooth_before(engine, place - 1) }
}

// Returns the first place at or after an angle, which is in degrees.
pub spec fn first_place_from(engine: Engine, angle: Int) -> Int {
  (angle * engine.places).ceil_div(steps_per_place)
}

pub spec fn is_held_back(engine: Engine, angle: Int) -> Bool {
  not is_tooth(engine, first_place_from(engine, angle))
}

pub spec fn releasing_tooth(engine: Engine, angle: Int) -> Int {
  first_tooth_from(engine, first_place_from(engine, angle))
}

pub spec fn tooth_before_release(engine: Engine, angle: Int) -> Int {
  last_tooth_before(engine, releasing_tooth(engine, angle))
}

pub proof fn each_turn_is_alike(engine: Engine, place: Int, turns: Int) {
  spec shift = turns * engine.places
  claim is_tooth(engine, place + shift) == is_tooth(engine, place)
  claim first_tooth_from(engine, place + shift) == first_tooth_from(engine, place) + shift
  claim last_tooth_before(engine, place + shift) == last_tooth_before(engine, place) + shift

  tooth_comes_round(engine, first_tooth_from(engine, place), turns)
  tooth_comes_round(engine, first_tooth_from(engine, place + shift) - shift, turns)
  tooth_comes_round(engine, last_tooth_before(engine, place), turns)
  tooth_comes_round(engine, last_tooth_before(engine, place + shift) - shift, turns)
}

proof fn tooth_comes_round(engine: Engine, place: Int, turns: Int) {
  claim is_tooth(engine, place + turns * engine.places) == is_tooth(engine, place)
}

pub proof fn next_tooth_looks_back(engine: Engine, tooth: Int) {
  require is_tooth(engine, tooth)
  claim last_tooth_before(engine, first_tooth_from(engine, tooth + 1)) == tooth
}
