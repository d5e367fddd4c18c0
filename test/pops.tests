// A consonant's strong pop is no knock, and a very strong one doesn't turn its word down.

import random
import wordtrim { Settings, Span, Word, survey, trim }
import ../demo/studio { Band, Manner, Studio }
import ../src/audio { decibels }
import ./helpers { mean_square_db, only_take, plain_level_db, rate, stretch }

test "a word with a strong pop keeps its loudest take, and the pop" {
  levels = [-27.0, -24.0, -27.0]
  var studio = Studio(rate)
  said = studio.read("t'anta", levels)
  studio.add_quiet_room()
  for at, db in levels { studio.add_hiss(stretch(said[at].start, 0, 10), db + 6.0) }

  found = survey(studio.samples(), rate, Settings {})
  expect found.groups.map(group => group.best) == [1]
  expect found.takes[1].speech.start <= said[1].start
}

test "a strong pop is no knock, and doesn't lower its take's score" (seed: u64) {
  var rng = random.new(seed)
  sample_rate = [8_000, 16_000, 44_100][rng.below(3)]
  (before, after) = [("", "anta"), ("", "'anta"), ("", "ha"), ("", "a"), ("la", "'a")][rng.below(5)]
  var studio = Studio(sample_rate, seed)
  _ = studio.pause(500 + rng.below(5))
  _ = studio.say(before, -30.0)
  _ = studio.pause(90)
  pop = studio.say("t", -30.0)
  _ = studio.say(after, -30.0)
  _ = studio.pause(500)
  studio.add_hiss(studio.whole(), -74.0)
  weak = only_take(studio.samples(), sample_rate)

  pop_db = F64(rng.below(9))
  studio.add_hiss(pop, -30.0 + pop_db)
  strong = only_take(studio.samples(), sample_rate)
  expect not strong.has_knock
  expect strong.signal_to_noise_db > weak.signal_to_noise_db - 0.5

  // A pop counts toward the level as far as it counts toward the score. At a higher rate, the hiss
  // is wider and so stronger.
  rise_db = strong.level_db - weak.level_db
  expect rise_db.is_near(strong.signal_to_noise_db - weak.signal_to_noise_db, 0.3)
  may_be_left_out = pop_db + decibels(F64(sample_rate) / 16_000.0) > 5.0
  expect strong.level_db.is_near(plain_level_db(studio.samples(), sample_rate, strong.voiced), 0.01)
    or (may_be_left_out and rise_db.abs() <= 1.0)
}

test "a brisk word is leveled with a strong pop, but without a very strong one" {
  var studio = Studio(rate)
  manner = Manner { vowel_ms: 80, drop_db: 10.0 }
  said = studio.read("tata", [-24.0], manner, lead_ms: 900, pause_ms: 900)[0]
  studio.add_room()
  weak = only_take(studio.samples())
  (pop_db, is_left_out) = each((-18.0, false), (-15.0, true))
  studio.add_hiss(Span { start: said.start, end: said.start + rate / 100 }, pop_db)

  found = only_take(studio.samples())
  expect not found.has_knock
  if is_left_out {
    expect found.level_db.is_near(weak.level_db, 0.5)
  } else {
    expect found.level_db.is_near(plain_level_db(studio.samples(), rate, found.voiced), 0.01)
  }
}

test "a very strong pop doesn't bring a weaker one at the word's edge into the level" {
  var studio = Studio(rate)
  _ = studio.pause(900)
  opening = studio.pause(10)
  _ = studio.say("'a", -30.0, Manner { vowel_ms: 80 })
  _ = studio.pause(90)
  middle = studio.pause(10)
  _ = studio.say("'a", -40.0, Manner { vowel_ms: 80 })
  _ = studio.pause(90)
  closing = studio.pause(10)
  _ = studio.pause(900)
  studio.add_hiss(studio.whole(), -74.0)
  low_pop = studio.noise_in(Band { center_hz: 400.0, octaves: 1.0 }, opening.size())
  studio.add_sound(each(opening, closing).start, low_pop, -24.0)
  without = only_take(studio.samples())

  studio.add_hiss(middle, -18.0)
  expect only_take(studio.samples()).level_db.is_near(without.level_db, 1.0)
}

test "a click that passes for a pop barely moves its take's score or its level" {
  var studio = Studio(rate)
  manner = Manner { vowel_ms: 80, drop_db: each(0.0, 10.0) }
  said = studio.read("tata", [-24.0], manner, lead_ms: 900, pause_ms: 900)[0]
  studio.add_room()
  without = only_take(studio.samples())

  start = said.start + rate * 130 / 1_000  // The mouth is closed here.
  studio.add_knock(Span { start, end: start + rate / 50 }, 2_000.0, height: 0.8, decay_ms: 4.0)
  clicked = only_take(studio.samples())
  expect not clicked.has_knock
  expect clicked.signal_to_noise_db.is_near(without.signal_to_noise_db, 1.5)
  expect clicked.level_db.is_near(without.level_db, 1.5)
}

// Trims one brisk word with a pop between its vowels, the first of which is at -30 dB. Returns the
// samples, the word, and the level that its first vowel is saved at.
fn trim_popped(pop_db: F64, level_db: F64) -> (List<i16>, Word, F64) {
  var studio = Studio(rate)
  _ = studio.pause(1_000)
  vowel = studio.say("a", -30.0, Manner { vowel_ms: 80 })
  _ = studio.pause(90)
  studio.add_hiss(studio.pause(10), pop_db)
  _ = studio.pause(90)
  _ = studio.say("a", -40.0, Manner { vowel_ms: 80 })
  _ = studio.pause(1_000)
  studio.add_hiss(studio.whole(), -74.0)

  var samples = studio.samples()
  [word] = trim(edit samples, rate, 1, Settings { level_db }) else panic("one word")
  vowel_db = mean_square_db(samples, vowel)
  (samples, word, vowel_db)
}

test "a brisk word with a very strong pop is saved as loud as with a weak one" {
  (_, weak, weak_db) = trim_popped(-40.0, level_db: -30.0)
  (_, strong, strong_db) = trim_popped(-18.0, level_db: -30.0)
  expect not weak.chosen.has_knock and not strong.chosen.has_knock
  expect strong_db.is_near(weak_db, 1.5)
}

test "a very strong pop's peak still stops at -1 dB" {
  (samples, _, _) = trim_popped(-18.0, level_db: -16.0)
  expect samples.map(sample => Int(sample).abs()).max() == 29_204
}

// The sounds before a pop and after it.
const popped_words = [
  ("ta", "'a"),
  ("mis", "'i"),
  ("warmi", "'una"),
  ("la", "a"),
  ("a", "ha"),
  ("", "'anta"),
  ("", "ata"),
  ("ana", ""),
]

// Trims a drawn word in a quiet room, to a level that leaves room for any peak. Its pop is `pop_db`
// above its loudest vowel, and lies in a drawn band or is white. Returns none if it isn't heard.
fn trim_drawn_pop(pop_db: F64, seed: u64) -> Word? {
  var rng = random.new(seed), studio = Studio(rate, seed)
  (before, after) = popped_words[rng.below(popped_words.size)]
  manner = Manner { ..Manner.draw(edit rng), stressed: 0 }
  is_stress_after = before == "" or (after != "" and rng.chance(0.5))
  soft_db = -30.0 - manner.drop_db

  _ = studio.pause(500 + rng.below(5))
  _ = studio.say(before, if is_stress_after { soft_db } else { -30.0 }, manner)
  _ = studio.pause(90)
  pop = studio.pause(10)
  _ = studio.say(after, if is_stress_after { -30.0 } else { soft_db }, manner)
  _ = studio.pause(700)
  studio.add_hiss(studio.whole(), -74.0)
  if rng.chance(0.25) {
    studio.add_hiss(pop, -30.0 + pop_db)
  } else {
    noise = studio.noise_in(Band.draw(edit rng, 200.0, 4_000.0), pop.size())
    studio.add_sound(pop.start, noise, -30.0 + pop_db)
  }

  var samples = studio.samples()
  words = trim(edit samples, rate, 1, Settings { level_db: -40.0 }) catch :wrong_group_count(0) {
    return none
  }

  words[0]
}

type StrongPopDb = Int where 10 <= it <= 18

test "no very strong pop turns its word down, wherever it is and whatever its pitch" (
  pop_db: StrongPopDb,
  seed: u64,
) {
  weak = try trim_drawn_pop(-10.0, seed)
  strong = trim_drawn_pop(F64(pop_db), seed) else return  // The next test bounds how often.
  change_db = 2.0 * decibels(F64(strong.gain) / F64(weak.gain))
  expect change_db >= -1.5

  // README.md gives a knock wider limits, since it can hide a vowel.
  expect strong.chosen.has_knock or change_db <= 2.0
}

test "a very strong pop seldom hides its whole word" {
  // This one is low, and runs straight into a brisk vowel. README.md gives that limit.
  expect List.filled_by(1_000, seed => u64(seed)).filter(seed => trim_drawn_pop(14.0, seed) is none)
    == [445]
}
