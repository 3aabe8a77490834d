import ./instrument { Attenuation, Sample }

fn brightness_of(strength: u16, attenuation: Attenuation, internal: u16) -> Brightness {
  sample = Sample { lag: 0, strength, time: 0, millidegrees: 0 }
  of(Echo { sample, attenuation }, Sample { ..sample, strength: internal })
}

test "attenuation and the detector's sensitivity are divided out" {
  expect brightness_of(2_000, 3, 3_000).overlap(brightness_of(750, 4, 2_250)) is not none
}

test "a strong echo may vary by 3%, and not by 4%" {
  expect brightness_of(2_000, 0, 3_000).overlap(brightness_of(2_060, 0, 3_000)) is not none
  expect brightness_of(2_000, 0, 3_000).overlap(brightness_of(2_080, 0, 3_000)) is none
}

test "a faint echo may vary by the noise" {
  expect brightness_of(110, 0, 3_000).overlap(brightness_of(130, 0, 3_000)) is not none
  expect brightness_of(110, 0, 3_000).overlap(brightness_of(0, 0, 3_000)) is none
}

type Strength = u16 where 100 <= it < 4_095

// This starts from the light that really arrived, and not from the formula in `of`.
test "the worst noise and gain leave the true brightness at the very end of the range" (
  strength: Strength,
  attenuation: Attenuation,
  internal: Strength,
) {
  sign = each(1.0, -1.0)
  light = (F64(strength) + sign * 10.0) * F64(1 << attenuation)
  gain = 1.0 - sign * 0.01
  truth = 1e6 * light / gain / (F64(internal) - sign * 10.0)

  // The end is rounded outward to a whole number, and 0.001 covers the floats' own rounding.
  found = brightness_of(strength, attenuation, internal)
  room = if sign > 0.0 { F64(found.most) - truth } else { truth - F64(found.least) }
  expect -0.001 < room < 1.001
}
