import math { tau }
import random
import ./harsh { Harsh, Light, any_internal, any_pair }
import ./instrument { Tone }

fn observe(edit device: Harsh) -> Observations { observation.of_each(device.read_all()) }

fn search_of(take scene: List<Light>) -> Search {
  var device = Harsh { scene, rng: random.new(1), share: 0.2 }
  Search(observe(edit device))
}

fn is_inside(span: Span, millimeters: F64, margin: F64) -> Bool {
  millimeters - margin <= span.first and span.last <= millimeters + margin
}

test "a leaf and a wall are found, and no other pair is" {
  var search = search_of([Light(6_480.0, 570.0), Light(42_137.0, 990.0)])
  :pair(pair) = search.find((_, _) => false) else panic("no pair was found")
  expect pair.brighter.millimeters.is_near(42_137.0, 3.0)
  expect pair.fainter.millimeters.is_near(6_480.0, 3.0)
  expect search.find((brighter, fainter) => {
    is_inside(brighter, 42_137.0, 3.0) and is_inside(fainter, 6_480.0, 3.0)
  }) is :nothing

  // What one call expected is still there for the next.
  expect search.find((_, _) => false) is :pair(_)
}

test "a search that runs out of time doesn't say that nothing fits" {
  var search = search_of([Light(6_480.0, 570.0), Light(42_137.0, 990.0)])
  search.work_left = 20
  expect search.find((_, _) => false) is :unsure
  expect search.find((_, _) => false) is :unsure
}

test "a lone wall fits with a second surface anywhere" {
  var search = search_of([Light(42_137.0, 990.0)])
  expect search.find((_, fainter) => fainter.first > 500.0) is :pair(_)
  expect search.find((brighter, _) => is_inside(brighter, 42_137.0, 25.0)) is :nothing
}

test "no pair fits three surfaces, or one past 120 m" {
  three: List<Light> = [Light(6_480.0, 1e3), Light(18_300.0, 1e3), Light(42_137.0, 1e3)]
  var search = search_of(each(three, [Light(120_030.0, 1e3)], [Light(868_526.0, 1e3)]))
  expect search.find((_, _) => false) is :nothing
}

// Whatever the fainter one's brightness, the sum is at least the brighter's times the sine of the
// angle between them, or times 1 if they're within a quarter turn. Between two of these gaps, that
// changes by less than 0.02.
test "two surfaces never cancel to half of the brighter one at every tone" {
  for gap in 0..=120_000 {
    expect Tone.all.any(tone => {
      radians = tau * F64(gap) / F64(tone.period)
      radians.cos() >= 0.0 or radians.sin().abs() > 1.0 / max_cancellation + 0.02
    })
  }
}

fn Patch.holds(self, brighter: Light, fainter: Light) -> Bool {
  @brighter.first <= brighter.millimeters <= @brighter.last
    and @fainter.first <= fainter.millimeters <= @fainter.last
}

test "the true pair is never dropped, at the limits of noise, drift and gain" (seed: u32) {
  var rng = random.new(seed)
  scene = any_pair(edit rng)
  var device = Harsh { scene, internal: any_internal(edit rng), rng }
  observations = observe(edit device)
  [fainter, brighter] = scene.sorted_by(each => each.strength) else panic("it's a pair")

  var patch = Search(observations).patches[0]
  for _ in 0..60 {
    _ = patch.narrow(observations)
    expect not patch.mixes.is_empty()
    (one, other) = patch.halves()
    patch = if one.holds(brighter, fainter) { one } else { other }
    expect patch.holds(brighter, fainter)
  }
}

test "a pair is found at the limits of noise, drift and gain, and it fits" (seed: u32) {
  var rng = random.new(seed)
  var device = Harsh { scene: any_pair(edit rng), internal: any_internal(edit rng), rng }
  observations = observe(edit device)
  var search = Search(observations)
  :pair(pair) = search.find((_, _) => false) else panic("no pair was found")
  for observed in observations {
    wave = observed.wave_from(pair.brighter.millimeters) * pair.brighter.brightness
      + observed.wave_from(pair.fainter.millimeters) * pair.fainter.brightness
    expect observed.misfit(wave) is none
  }
}
