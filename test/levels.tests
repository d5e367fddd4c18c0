// Measuring a take's level and its clipping, and bringing it to the level that's asked for.

import wordtrim { Settings, trim }
import ../demo/studio { Studio }
import ./helpers { mean_square_db, rate, stretch, takes_in }

test "the level is that of the vowels, whatever lies between them" {
  var studio = Studio(rate)
  _ = studio.read("a", [-20.0], lead_ms: 900, pause_ms: 900)
  _ = studio.read("llaqt'a", [-20.0], lead_ms: 0, pause_ms: 900)
  _ = studio.read("a", [-30.0], lead_ms: 0, pause_ms: 900)
  studio.add_room()
  [plain, broken, soft] = takes_in(studio.samples()) else panic("three takes")
  expect plain.level_db.is_near(-21.0, 1.0)
  expect broken.level_db.is_near(plain.level_db, 1.5)
  expect soft.level_db.is_near(plain.level_db - 10.0, 0.2)
  expect soft.signal_to_noise_db.is_near(plain.signal_to_noise_db - 10.0, 2.0)
}

test "a soft word or a loud one reaches whatever level is asked for" {
  var studio = Studio(rate)
  said = studio.read("tanta", [each(-48.0, -30.0, -10.0)])
  studio.add_quiet_room()
  level_db = each(-60.0, -35.0, -12.0)
  var samples = studio.samples()
  _ = trim(edit samples, rate, 1, Settings { level_db })

  // This vowel is 1.2 dB above the word's level, which counts the softer "n" too.
  expect mean_square_db(samples, stretch(said[0].end, -160, 160)).is_near(level_db + 1.2, 0.3)
}

test "a word that can't reach the level is raised until its peak is at -1 dB" {
  var studio = Studio(rate)
  _ = studio.read("tanta", [each(-48.0, -10.0)])
  studio.add_quiet_room()
  var samples = studio.samples()
  _ = trim(edit samples, rate, 1, Settings { level_db: 0.0 })
  expect samples.map(sample => Int(sample).abs()).max() == 29_204
}

test "one clipped sample counts, of either sign, even in the padding" {
  var studio = Studio(rate)
  said = studio.read("mama", [-20.0; 2], lead_ms: 900, pause_ms: 900)
  studio.add_room()
  var samples = studio.samples()
  (value, count) = each((32_699, 0), (32_700, 1), (-32_700, 1), (-32_768, 1))
  samples[said[0].start + each(2_000, -800)] = i16(value)
  expect takes_in(samples).map(found => found.clipped_samples) == [count, 0]
}
