import math { tau }

fn sample(lag: u16, strength: u16 = 2_000) -> Sample {
  Sample { lag, strength, time: 100_000, millidegrees: 20_000 }
}

test "a quarter of a turn is a quarter of the period, whatever the electronics add" {
  delay = each(u16(0), 1_000, 60_000)
  found = window(:mhz_10, sample(delay +% 16_384), sample(delay))

  // It's 3,675 mm, give or take 269 steps, which are 60.338 mm. The ends are rounded by the rest.
  expect found == Window {
    period: 14_700,
    start: 3_614,
    width: 122,
    start_rounding: 43_396,
    end_rounding: 43_396,
  }
}

test "a window around zero starts at the end of the period" {
  expect window(:mhz_678, sample(7), sample(7))
    == Window { period: 221, start: 220, width: 2, start_rounding: 6_087, end_rounding: 6_087 }
}

test "a fainter echo has a wider window" {
  // The tolerance is 163 + 1,049 + 53 steps, which is just under 284 mm on each side.
  expect window(:mhz_10, sample(0, strength: 100), sample(0)).width == 568
}

test "a reference lasts for 30 seconds and half a degree, in either direction" {
  reference = sample(0)
  sign = each(1, -1)
  expect is_fresh(reference, Sample { ..reference, time: 100_000 + sign * 30_000 })
  expect not is_fresh(reference, Sample { ..reference, time: 100_000 + sign * 30_001 })
  expect is_fresh(reference, Sample { ..reference, millidegrees: i32(20_000 + sign * 500) })
  expect not is_fresh(reference, Sample { ..reference, millidegrees: i32(20_000 + sign * 501) })
}

test "a reference doesn't outlast its start, whichever way the count differs" {
  reference = Sample { ..sample(0), starts: 7 }
  expect is_fresh(reference, reference)
  expect not is_fresh(reference, Sample { ..reference, starts: each(0, 6, 8) })
}

type Strength = u16 where 100 <= it < 4_095

// The proof of `window` has no arcsine, so it takes this limit as given.
test "noise turns a usable sample by at most 104,500 steps over its strength" {
  for strength in 100..4_095 {
    steps = (10.0 / F64(strength)).asin() / tau * 65_536.0
    expect steps * F64(strength) <= 104_500.0
  }
}

test "the worst noise and drift leave the true distance in the window" (
  tone: Tone,
  distance: unwrap.Position,
  delay: u16,
  strength: Strength,
  internal: Strength,
) {
  sign = each(1.0, -1.0)
  noise = (10.0 / F64(strength)).asin() + (10.0 / F64(internal)).asin()
  drift = each(0.0, 163.0 / 65_536.0)
  turns = F64(distance) / F64(tone.period) + sign * (noise / tau + drift)
  lag = u16.wrap((turns * 65_536.0).round().to_int() else panic("it's finite"))

  found = window(tone, sample(lag +% delay, strength), sample(delay, internal))
  expect (distance - found.start).floor_mod(found.period) <= found.width
}
