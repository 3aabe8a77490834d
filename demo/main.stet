// Surveys a ruin in a forest with the simulated instrument.
import rangefinder { Range, Rangefinder, RoundCount, Series, Sighting }
import ../instrument { Instrument }
import ../simulator { Simulator, Surface }

fn sight(label: Str, edit driver: Rangefinder, edit device: Simulator, range: Range = Range {}) {
  shots_before = device.shots
  outcome = with Instrument = edit device {
    ("{driver.measure(range)} mm") catch refusal { "refused: {refusal}" }
  }

  report(label, device.shots - shots_before, outcome)
}

fn sight_past_leaf(label: Str, edit driver: Rangefinder, edit device: Simulator) {
  shots_before = device.shots
  outcome = with Instrument = edit device {
    describe(driver.measure_past_leaf()) catch refusal { "refused: {refusal}" }
  }

  report(label, device.shots - shots_before, outcome)
}

fn describe(sighting: Sighting) -> Text {
  match sighting {
    :lone(distance) => "{distance} mm"
    :behind_leaf(target, leaf) => "{target} mm, behind a leaf at {leaf} mm"
    :shared(distance) => "{distance} mm, which may be the leaf"
  }
}

fn sight_series(label: Str, edit driver: Rangefinder, edit device: Simulator, rounds: RoundCount) {
  shots_before = device.shots
  outcome = with Instrument = edit device {
    field_book_entry(driver.measure_series(rounds)) catch refusal { "refused: {refusal}" }
  }

  report(label, device.shots - shots_before, outcome)
}

fn field_book_entry(series: Series) -> Text {
  distances = series.count.with_noun("distance", "distances")
  "{series.mean} mm from {distances}, with a spread of {series.spread} mm"
}

fn report(label: Str, shot_count: Int, outcome: Str) {
  shots = shot_count.with_noun("shot", "shots")
  Console.print("{label.pad_end(30)} {shots.pad_start(8)}  {outcome}")
}

fn main() {
  wall = Surface { millimeters: 42_137.0 }
  leaf = Surface { millimeters: 6_480.0, reflectance: 0.2 }
  var driver = Rangefinder(), device = Simulator([wall])

  sight("The temple wall", edit driver, edit device)
  sight("Again", edit driver, edit device)

  device.scene = [Surface { ..wall, share: 0.98 }, Surface { ..leaf, share: 0.02 }]
  sight("A leaf's edge in the beam", edit driver, edit device)
  sight_past_leaf("Measured past the leaf", edit driver, edit device)

  device.scene = [Surface { ..wall, share: 0.65 }, Surface { ..leaf, share: 0.35 }]
  sight_past_leaf("Past a much brighter leaf", edit driver, edit device)

  device.scene = [leaf]
  sight("The leaf hides the wall", edit driver, edit device, Range { nearest: 20_000 })

  device.scene = [wall]
  device.slips[:mhz_84] = 20_000
  sight("One frequency slips", edit driver, edit device)

  device.slips.clear()
  device.wait(45m)
  device.millidegrees += 12_000
  sight("After lunch, in the sun", edit driver, edit device)

  device.scene = []
  sight("A gap in the canopy", edit driver, edit device)

  device.scene = [Surface { millimeters: 80_000.5 }]
  sight_series("A control distance, 10 rounds", edit driver, edit device, rounds: 10)
}
