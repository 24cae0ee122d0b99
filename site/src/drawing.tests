// Random choices, for the tests that draw files and requests.
import random { Rng }

pub fn pick<T: Copy + Owned>(edit rng: Rng, choices: [T]) -> T { choices[rng.below(choices.size)] }

pub fn seldom<T: Copy + Owned>(edit rng: Rng, choices: [T]) -> T? {
  if rng.chance(0.25) { pick(edit rng, choices) } else { none }
}
