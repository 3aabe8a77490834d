// Surveys a ruin in a forest with the simulated instrument.
import rangefinder { Range, Rangefinder, RoundCount, Series, Sighting }
import ../instrument { Instrument }
import ../simulator { Simulator, Surface }

type Way = ordinary(Range) | past_leaf | series(RoundCount)

// Measures once, and prints a line of the field book.
fn sight(
  label: Str,
  edit driver: Rangefinder,
  edit device: Simulator,
  way: Way = :ordinary(Range {}),
) {
  shots_before = device.shots
  outcome = with Instrument = edit device {
    measure(edit driver, way) catch refusal { "refused: {refusal}" }
  }

  shots = (device.shots - shots_before).with_noun("shot", "shots")
  Console.print("{label.pad_end(30)} {shots.pad_start(8)}  {outcome}")
}

fn measure(edit driver: Rangefinder, way: Way) -> Text {
  match way {
    :ordinary(range) => "{driver.measure(range)} mm"
    :past_leaf => describe_sighting(driver.measure_past_leaf())
    :series(round_count) => describe_series(driver.measure_series(round_count))
  }
}

fn describe_sighting(sighting: Sighting) -> Text {
  match sighting {
    :lone(distance) => "{distance} mm"
    :behind_leaf(target, leaf) => "{target} mm, behind a leaf at {leaf} mm"
    :shared(distance) => "{distance} mm, which may be the leaf"
  }
}

fn describe_series(series: Series) -> Text {
  distances = series.count.with_noun("distance", "distances")
  "{series.mean} mm from {distances}, with a spread of {series.spread} mm"
}

fn main() {
  wall = Surface { millimeters: 42_137.0 }
  leaf = Surface { millimeters: 6_480.0, reflectance: 0.2 }
  var driver = Rangefinder(), device = Simulator([wall])

  sight("The temple wall", edit driver, edit device)
  sight("Again", edit driver, edit device)

  device.scene = [Surface { ..wall, share: 0.98 }, Surface { ..leaf, share: 0.02 }]
  sight("A leaf's edge in the beam", edit driver, edit device)
  sight("Measured past the leaf", edit driver, edit device, :past_leaf)

  device.scene = [Surface { ..wall, share: 0.65 }, Surface { ..leaf, share: 0.35 }]
  sight("Past a much brighter leaf", edit driver, edit device, :past_leaf)

  device.scene = [leaf]
  sight("The leaf hides the wall", edit driver, edit device, :ordinary(Range { nearest: 20_000 }))

  device.scene = [wall]
  device.slips[:mhz_84] = 20_000
  sight("One frequency slips", edit driver, edit device)

  device.slips.clear()
  device.wait(45m)
  device.millidegrees += 12_000
  sight("After lunch, in the sun", edit driver, edit device)

  device.scene = []
  sight("A gap in the canopy", edit driver, edit device)

  device.scene = [Surface { millimeters: 80_000.5 }]
  sight("A control distance, 10 rounds", edit driver, edit device, :series(10))
}
