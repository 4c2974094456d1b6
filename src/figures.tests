// Helpers for tests that draw and compare floats.
import random { Rng }

pub fn between(low: F64, high: F64, edit rng: Rng) -> F64 { low + (high - low) * rng.float() }

pub fn is_near(actual: F64, expected: F64, within: F64 = 1e-9) -> Bool {
  (actual - expected).abs() <= within
}

pub fn is_within_percent(actual: F64, expected: F64, percent: F64) -> Bool {
  is_near(actual, expected, expected * percent / 100.0)
}
