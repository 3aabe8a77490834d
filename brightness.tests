import ./instrument { Attenuation, Sample }

fn brightness_of(strength: u16, attenuation: Attenuation, internal: u16) -> Brightness {
  sample = Sample { lag: 0, strength, time: 0, millidegrees: 0 }
  of(Echo { sample, attenuation }, Sample { ..sample, strength: internal })
}

test "attenuation and the detector's sensitivity are divided out" {
  expect brightness_of(2_000, 3, 3_000).overlap(brightness_of(750, 4, 2_250)) is not none
}

test "a strong echo may vary by 3%, and not by 4%" {
  expect brightness_of(2_000, 0, 3_000).overlap(brightness_of(2_060, 0, 3_000)) is not none
  expect brightness_of(2_000, 0, 3_000).overlap(brightness_of(2_080, 0, 3_000)) is none
}

test "a faint echo may vary by the noise" {
  expect brightness_of(110, 0, 3_000).overlap(brightness_of(130, 0, 3_000)) is not none
  expect brightness_of(110, 0, 3_000).overlap(brightness_of(0, 0, 3_000)) is none
}
