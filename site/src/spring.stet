// A damped spring, by which the picture rolls to a new angle. It's only for show.

pub data Spring { value: F64, speed: F64 = 0.0 }

// `rate` is in radians a second, and a `damping` of 1 is just enough not to overshoot.
pub fn Spring.pull(edit self, target: F64, seconds: F64, rate: F64, damping: F64) {
  @speed += (rate * rate * (target - @value) - 2.0 * damping * rate * @speed) * seconds
  @value += @speed * seconds
}

pub fn Spring.is_at(self, target: F64) -> Bool {
  @value.is_near(target, 0.01) and @speed.abs() < 0.02
}
