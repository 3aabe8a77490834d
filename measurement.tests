import ./attenuator { Echo }
import ./instrument { Sample }

// Reads the tones from coarse to fine, with echoes of these strengths.
fn measured(strengths: [u16], internal: u16 = 3_000) -> Measurement {
  var measurement = Measurement()
  for slot, strength in strengths {
    sample = Sample { lag: 0, strength, time: 0, millidegrees: 0 }
    echo = Echo { sample, attenuation: 0 }
    measurement.add(Tone.all[slot], Reading {
      echo,
      internal: Sample { ..sample, strength: internal },
    })
  }

  measurement
}

test "a measurement stays uneven, and keeps every reading for the search for a pair" {
  expect not measured([2_000, 2_000]).is_uneven()
  uneven = measured([2_000, 1_000, 2_000])
  expect uneven.is_uneven() and Tone.all[..3].all(tone => uneven.has_read(tone))
}

test "an echo under 100 is read, but gives no window" {
  faint = measured([100, 99])
  expect faint.has_read(:mhz_4) and faint.windows.count(window => window is not none) == 1
}

test "a reading is weak if its echo or its reference is under 512" {
  expect not measured([512, 512], internal: 512).has_weak_reading
  expect measured([511, 512], internal: 512).has_weak_reading
  expect measured([512, 512], internal: 511).has_weak_reading
}
