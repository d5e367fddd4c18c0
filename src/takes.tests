import random
import ../demo/studio { Band, Manner, Studio }
import ../test/helpers { everyday_words }

const rate = 16_000

fn takes_in(samples: [i16]) -> List<Take> { find(samples, rate, 1_600, 0, 32_700) }

// Says each word at its level in an ordinary room, and returns where each lies.
fn read(edit studio: Studio, words: [(Str, F64)]) -> List<Span> {
  var said = List<Span>()
  for (word, db) in words {
    _ = studio.pause(900)
    said.push(studio.say(word, db))
  }

  _ = studio.pause(900)
  studio.add_room()
  said
}

test "the level is that of the vowels, whatever lies between them" {
  var studio = Studio(rate)
  _ = read(edit studio, [("a", -20.0), ("llaqt'a", -20.0), ("a", -30.0)])
  [plain, broken, soft] = takes_in(studio.samples()) else panic("three takes")
  expect plain.level_db.is_near(-21.0, 1.0)
  expect broken.level_db.is_near(plain.level_db, 1.5)
  expect soft.level_db.is_near(plain.level_db - 10.0, 0.2)
  expect soft.signal_to_noise_db.is_near(plain.signal_to_noise_db - 10.0, 2.0)
}

test "one clipped sample counts, of either sign, even in the padding" {
  var studio = Studio(rate)
  said = read(edit studio, [("mama", -20.0), ("mama", -20.0)])
  var samples = studio.samples()
  (value, count) = each((32_699, 0), (32_700, 1), (-32_700, 1), (-32_768, 1))
  samples[said[0].start + each(2_000, -800)] = i16(value)
  expect takes_in(samples).map(found => found.clipped_samples) == [count, 0]
}

fn only_take(studio: Studio, sample_rate: SampleRate = rate) -> Take {
  [found] = find(studio.samples(), sample_rate, 1_600, 0, 32_700) else panic("one take")
  found
}

test "a breath that's louder than the vowels is no knock" {
  var studio = Studio(rate)
  said = read(edit studio, [("hanta", -24.0)])
  studio.add_hiss(Span { start: said[0].start, end: said[0].start + rate * 130 / 1_000 }, -21.0)
  expect not only_take(studio).has_knock
}

test "a knock in each vowel is found, whatever the recorder's DC offset" {
  var studio = Studio(rate)
  said = read(edit studio, [("tanta", -24.0)])
  without = only_take(studio)
  for ms in [30, 350] {
    start = said[0].start + rate * ms / 1_000
    studio.add_knock(Span { start, end: start + rate * 120 / 1_000 }, 150.0)
  }

  offset = i16(each(0, 9_000))
  [knocked] = takes_in(studio.samples().map(sample => sample + offset)) else panic("one take")
  expect knocked.has_knock
  expect knocked.signal_to_noise_db.is_near(without.signal_to_noise_db - 20.0, 1.5)
  expect knocked.level_db.is_near(without.level_db, 1.5)
}

test "a knock that drowns a soft word's only vowel lowers its score" {
  var studio = Studio(rate)
  said = read(edit studio, [("a", -36.0)])
  without = only_take(studio)
  start = said[0].start - rate * each(0, 60) / 1_000
  studio.add_knock(Span { start, end: start + rate * each(50, 120) / 1_000 }, 150.0)
  knocked = only_take(studio)
  expect knocked.has_knock and knocked.level_db.is_finite()
  expect knocked.signal_to_noise_db < without.signal_to_noise_db - 3.0
}

test "the tail of a knock that sinks into a vowel doesn't pass for a steady sound" {
  var studio = Studio(rate)
  said = read(edit studio, [("tata", -24.0)])
  start = said[0].start + rate * each(30, 60, 300) / 1_000
  studio.add_knock(Span { start, end: start + rate * 120 / 1_000 }, 2_000.0, 0.2, decay_ms: 60.0)
  expect only_take(studio).has_knock
}

// Whether a knock of low noise is missed, if it starts inside a word and falls by `fall_db` every
// 40 ms. Its loudest 20 ms are 12 dB above the stressed vowel.
fn is_noisy_knock_missed(fall_db: F64, seed: u64) -> Bool {
  var rng = random.new(seed), studio = Studio(8_000, rng.next())
  _ = studio.pause(300)
  said = studio.say(everyday_words[rng.below(everyday_words.size)], -30.0, Manner.draw(edit rng))
  _ = studio.pause(400)
  studio.add_hiss(studio.whole(), -68.0)

  per_ms = 8
  band = Band { center_hz: [80.0, 150.0, 400.0][rng.below(3)], octaves: 0.5 + 1.5 * rng.float() }
  var knock = studio.noise_in(band, 120 * per_ms), loudest = 0.0
  for at in 0..knock.size {
    knock[at] *= audio.amplitude(-fall_db * F64(at) / F64(40 * per_ms))
  }

  for ms in 0..=100 {
    window = knock[ms * per_ms..(ms + 20) * per_ms]
    loudest = max(loudest, window.sum(value => value * value) / F64(window.size))
  }

  studio.add_sound(said.start + rng.below(said.size()), knock, -18.0 - decibels(loudest))
  not find(studio.samples(), 8_000, 800, 0, 32_700).any(found => found.has_knock)
}

test "knocks of low noise are missed no more often than README.md says" {
  set_time_limit(120s)
  (fall_db, most_percent) = each((6.0, 20), (8.0, 10), (12.0, 3), (16.0, 2), (24.0, 2))
  missed = List.filled_by(1_000, seed => is_noisy_knock_missed(fall_db, u64(seed)))
  expect missed.count(is_missed => is_missed) <= 10 * most_percent
}

test "the echo of a loud take is no knock in the soft one after it" {
  var studio = Studio(rate)
  word = each("tanta", "t'anta", "sisas")
  for db in [-8.0, -30.0] {
    _ = studio.pause(500)
    _ = studio.say(word, db)
  }

  _ = studio.pause(1_500)
  studio.add_echo(each(300.0, 600.0))
  studio.add_room()
  expect takes_in(studio.samples()).map(found => found.has_knock) == [false, false]
}
