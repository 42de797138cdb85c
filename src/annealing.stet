// Placing, repairing and spreading all escape dead ends by accepting setbacks, large ones at first
// and then smaller.
import random { Rng }

// Falls by the same factor at each step, from `first` toward `last`.
pub fn temperature(first: F64, last: F64, step: Int, steps: Int) -> F64 {
  first * (last / first).pow(F64(step) / F64(steps))
}

// The largest setback to accept for one move. On average, it's the temperature.
pub fn tolerance(temperature: F64, edit rng: Rng) -> F64 { -temperature * (1.0 - rng.float()).ln() }
