// The engine's fixed facts, and the units that the whole program counts in.
//
// Time is in microseconds, which are the ticks of the kernel's timer. Angles are in *steps*, of
// which there are 360 from one tooth to the next. A degree is then as many steps as the wheel has
// teeth, so teeth and degrees both fall on whole steps, whatever the wheel.

pub const steps_per_tooth = 360
pub const degrees_per_cycle = 720  // A four-stroke engine repeats every two turns.

// These ranges are far beyond any truck, and keep the exact arithmetic within 128 bits.
pub type Teeth = Int where 1 <= it <= 1000
pub type AccelerationLimit = Int where 1 <= it <= 1_000_000

pub data Engine {
  teeth: Teeth,              // These are evenly spaced, and one is at 0 degrees.
  limit: AccelerationLimit,  // This is the most rpm that the engine should gain in a second.
}
