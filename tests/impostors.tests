// Looks for something that passes for a lone wall in range, and isn't one.
import ../helpers { Rig, glowing, is_near, wall }
import ../instrument { Tone }

type Inside = Int where 0 <= it <= 100_000

// These stay weak at the coarsest tone, and usable at the finest. A reference only does from 360.
type Weak = u16 where 160 <= it <= 490
type Usable = u16 where 160 <= it <= 4_000

// This stays strong at the finest tone.
type Strong = u16 where 750 <= it <= 4_000

// Returns a rig whose scene is a perfect wall at these tones, and half a turn out at the others.
// It stands for any set of surfaces whose echoes happen to add up that way.
fn mimic(tones: [Tone], distance: Int, echo: u16, internal: u16, seed: Int) -> Rig {
  var rig = Rig([glowing(distance, F64(echo))], seed)
  rig.simulator.internal_strength = internal
  for tone in Tone.all {
    if not tones.has(tone) { rig.simulator.slips[tone] = 32_768 }
  }

  rig
}

test "what's only a wall at the main tones is refused, if the echo or the reference is weak" (
  distance: Inside,
  weak: Weak,
  other: Usable,
  seed: u16,
) {
  (echo, internal) = each((weak, other), (other, weak))
  var rig = mimic(Tone.all.filter(tone => tone.is_main), distance, echo, internal, seed)
  expect rig.measure() fails _
}

test "no four tones are enough for a distance, and no five if a sample is weak" (
  distance: Inside,
  weak: Weak,
  strong: Strong,
  seed: u16,
) {
  var believed = List<List<Tone>>()
  for (count, echo, internal) in [(4, strong, strong), (5, weak, strong), (5, strong, weak)] {
    for choice in 0..1 << Tone.all.size {
      tones = Tone.all.filter(tone => (choice >> Int(tone)) & 1 == 1)
      if tones.size != count { continue }
      var rig = mimic(tones, distance, echo, internal, seed)
      found = rig.measure() catch _ { continue }
      if is_near(found, distance, 25) { believed.push(tones) }
    }
  }

  expect believed == []
}

// A false distance shows up along 100 m at a time, so these steps can't miss one.
test "no prism beyond the search gives a distance, however far its echo carries" {
  var rig = Rig([]), believed = List<Int>()
  rig.simulator.internal_strength = each(u16(150), 360, 3_000)
  reflectance = each(500.0, 1_000.0, 1_500.0, 2_500.0)
  for distance in 120_100..9_000_000 by 997 {
    rig.simulator.scene = [wall(distance, reflectance)]
    _ = rig.measure() catch _ { continue }
    believed.push(distance)
  }

  expect believed == []
}

test "the main tones alone refuse a strong echo from beyond the search, out to 9 km" {
  var rig = Rig([])
  for distance in 120_100..9_000_000 by 997 {
    rig.simulator.scene = [glowing(distance, 700.0)]
    expect rig.measure() fails _
  }
}
