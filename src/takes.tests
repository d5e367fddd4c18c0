import ../demo/studio { Studio }

const rate = 16_000

fn takes_in(samples: [i16]) -> List<Take> { find(samples, rate, 1_600, 0, 32_700) }

// Says each word at its level in an ordinary room, and returns where each lies.
fn read(edit studio: Studio, words: [(Str, F64)]) -> List<Span> {
  var said = List<Span>()
  for (word, db) in words {
    _ = studio.pause(900)
    said.push(studio.say(word, db))
  }

  _ = studio.pause(900)
  studio.add_room()
  said
}

test "the level is that of the vowels, whatever lies between them" {
  var studio = Studio(rate)
  _ = read(edit studio, [("a", -20.0), ("llaqt'a", -20.0), ("a", -30.0)])
  [plain, broken, soft] = takes_in(studio.samples()) else panic("three takes")
  expect plain.level_db.is_near(-21.0, 1.0)
  expect broken.level_db.is_near(plain.level_db, 1.5)
  expect soft.level_db.is_near(plain.level_db - 10.0, 0.2)
  expect soft.signal_to_noise_db.is_near(plain.signal_to_noise_db - 10.0, 2.0)
}

test "one clipped sample counts, of either sign, even in the padding" {
  var studio = Studio(rate)
  said = read(edit studio, [("mama", -20.0), ("mama", -20.0)])
  var samples = studio.samples()
  (value, count) = each((32_699, 0), (32_700, 1), (-32_700, 1), (-32_768, 1))
  samples[said[0].start + each(2_000, -800)] = i16(value)
  expect takes_in(samples).map(found => found.clipped_samples) == [count, 0]
}
