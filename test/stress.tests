// A stressed vowel is no knock, and doesn't hide one.

import random
import wordtrim { Settings, Span, survey, trim }
import ../demo/studio { Manner, Studio }
import ./helpers {
  clatter_hz, everyday_words, mean_square_db, only_take, plain_level_db, rate, stretch, thump_hz,
}

test "a quick or a stressed vowel is no knock" {
  (ms, syllables, stress_db) = each((80, 1, 0.0), (60, 2, 0.0), (80, 2, 3.0), (160, 3, 10.0))
  var studio = Studio(rate)
  _ = studio.pause(each(900..905))
  for syllable in 0..syllables {
    _ = studio.say("sk", -24.0)
    studio.add_voice(studio.pause(ms), if syllable == 0 { -24.0 + stress_db } else { -24.0 })
  }

  _ = studio.pause(900)
  studio.add_room()
  expect not only_take(studio.samples()).has_knock
}

type VowelMs = Int where 80 <= it <= 200
type DropDb = Int where 0 <= it <= 10

test "no stress makes a take count as knocked, or changes how it's leveled" (
  vowel_ms: VowelMs,
  drop_db: DropDb,
  has_echo: Bool,
  seed: u64,
) {
  var rng = random.new(seed)
  sample_rate = [8_000, 16_000, 44_100][rng.below(3)]
  manner = Manner {
    vowel_ms,
    stressed: rng.below(3),
    drop_db: F64(drop_db),
    pitch_hz: F64(80 + rng.below(200)),
    ramp_ms: F64(1 + rng.below(25)),
  }

  var studio = Studio(sample_rate, seed)
  lead_ms = 500 + rng.below(5)
  word = everyday_words[rng.below(everyday_words.size)]
  _ = studio.read(word, [-20.0], manner, lead_ms, pause_ms: 900)
  if has_echo { studio.add_echo(600.0) }
  studio.add_room()

  found = only_take(studio.samples(), sample_rate)
  expect not found.has_knock
  expect found.level_db.is_near(plain_level_db(studio.samples(), sample_rate, found.voiced), 0.01)
}

// Reads "tata" three times with the stress on its first vowel, with a thump in some takes. Only
// those may have a knock, and the first take has to win, with that vowel at `wanted_db`.
fn expect_stressed(vowel_ms: Size, drop_db: F64, thumped: [Int], wanted_db: F64) {
  var studio = Studio(rate)
  said = studio.read("tata", [-23.0, -24.0, -25.0], Manner { vowel_ms, drop_db })
  studio.add_quiet_room()
  for number in thumped {
    studio.add_knock(stretch(said[number].start, 30, 120), thump_hz)
  }

  var samples = studio.samples()
  expect survey(samples, rate, Settings {}).takes.map(reading => reading.has_knock)
    == List.filled_by(3, number => thumped.has(number))

  [word] = trim(edit samples, rate, 1, Settings {}) else panic("one word")
  expect word.take_number == 0
  expect mean_square_db(samples, stretch(said[0].start, 10, vowel_ms)).is_near(wanted_db, 0.1)
}

test "a brisk word with a stressed vowel has no knock, and reaches its level" {
  (vowel_ms, drop_db, wanted_db) =
    each((120, 7.0, -20.1), (80, 10.0, -19.9), (140, 5.0, -20.5), (120, 4.0, -20.7))
  expect_stressed(vowel_ms, drop_db, [], wanted_db)
}

test "a thump in a stressed vowel spoils only its own take" {
  (vowel_ms, wanted_db) = each((120, -20.1), (160, -20.2))
  expect_stressed(vowel_ms, 7.0, [1], wanted_db)
}

test "a knock in a word's only vowel, or its stressed one, is found and doesn't set its level" {
  var studio = Studio(rate)
  _ = studio.pause(900)
  stressed = studio.say("ta", -24.0)
  _ = studio.say(each("", "nta"), -30.0)
  _ = studio.pause(900)
  studio.add_room()
  without = only_take(studio.samples())

  start = stressed.start + rate * each(0, 30, 80, 150) / 1_000
  studio.add_knock(Span { start, end: start + rate * 120 / 1_000 }, each(150.0, 2_000.0))
  knocked = only_take(studio.samples())
  expect knocked.has_knock
  expect knocked.level_db.is_near(without.level_db, 1.5)
}

test "a thump or a clatter loses, however the word is stressed" (
  vowel_ms: VowelMs,
  drop_db: DropDb,
  seed: u64,
) {
  var rng = random.new(seed)
  word = ["tata", "wasi", "yaku", "qhari"][rng.below(4)]
  manner = Manner { vowel_ms, stressed: rng.below(2), drop_db: F64(drop_db) }
  var studio = Studio(rate, seed)
  said = studio.read(word, [-24.0, -27.0, -27.0], manner)
  studio.add_quiet_room()
  start = said[0].start + rng.below(said[0].size())
  studio.add_knock(stretch(start, 0, 120), if rng.below(2) == 0 { thump_hz } else { clatter_hz })

  found = survey(studio.samples(), rate, Settings { word_pause_ms: 1_000 })
  [group] = found.groups else panic("one word")
  expect found.takes.any(reading => reading.has_knock)
  expect found.takes.last_items(2).all(reading => not reading.has_knock)
  expect found.takes[group.best].speech.start > said[0].end
}
