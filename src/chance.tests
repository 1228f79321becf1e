// What the generated tests share for making their choices.
import random { Rng }

// A sun that's above the horizon, in whole degrees.
pub type SunDegrees = Int where 1 <= it <= 179

pub fn pick<T: Copy>(edit rng: Rng, choices: [T]) -> T {
  rng.choice(choices) else panic("there are choices")
}
