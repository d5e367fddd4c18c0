import ./audio { decibels }

// A tenth of a second of a sine wave whose power is -20 dB.
fn tone(hz: F64, rate: SampleRate) -> List<i16> {
  List.filled_by(rate / 10, at => {
    i16((4_634.0 * (tau * hz * F64(at) / F64(rate)).sin()).to_int_clamped(-32_768, 32_767))
  })
}

fn settled_db(samples: [i16], rate: SampleRate) -> Powers {
  powers = mean(measure(samples, rate)[10..])
  per_band(band => decibels(powers[band]))
}

test "a tone shows in its own band, at any sample rate" {
  rate = each(8_000, 44_100, 384_000)
  (hz, band) = each((300.0, 0), (1_400.0, 1), (3_300.0, 2))
  levels = settled_db(tone(hz, rate), rate)
  expect levels[band].is_near(-20.0, 2.0)
  for other in 0..band_count {
    if other != band { expect levels[other] < levels[band] - 4.0 }
  }
}

test "mains hum doesn't reach the consonants' bands" {
  levels = settled_db(tone(60.0, 16_000), 16_000)
  expect levels[1] < -60.0 and levels[2] < -80.0
}

test "a DC offset isn't a sound" {
  frames = measure(List.filled(800, i16(each(-9_000, 0, 9_000))), 8_000)
  expect frames.all(frame => decibels(total(frame)) < -100.0)
}

test "a short last frame is measured too" {
  expect measure([], 8_000).size == 0
  expect measure(List.filled(80, i16(1)), 8_000).size == 2
  expect measure(List.filled(81, i16(1)), 8_000).size == 3
}

test "no band decays toward the subnormal numbers in digital silence" (
  rate: SampleRate,
  offset: i16,
) {
  frames = measure(tone(300.0, rate) + List.filled(rate / 2, offset), rate)
  expect quietest(frames).all(power => power > 1e-100)
}
