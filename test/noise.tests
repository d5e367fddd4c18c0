// Noise lowers a take's score, and the word's own consonants don't.

import random
import wordtrim { Settings, Span, Survey, survey, trim }
import ../demo/studio { Band, Manner, Studio }
import ./helpers { each_seed, everyday_words, only_take, rate, takes_in }

test "a take that's simply spoken louder is cleaner" {
  var studio = Studio(rate)
  _ = studio.read("tanta", [-30.0, -20.0, -30.0])
  studio.add_quiet_room()
  var samples = studio.samples()
  [word] = trim(edit samples, rate, 1, Settings {}) else panic("one word")
  expect (word.take_number, word.take_count) == (1, 3)
  expect samples.all(sample => sample.abs() <= 29_204)
}

test "a passing noise lowers its take's score, whether it's brief or long" {
  var studio = Studio(rate)
  said = studio.read("t'ika", [-20.0; 3], lead_ms: 900, pause_ms: 900)
  studio.add_room()
  overhang = rate * each(200, 450, 800) / 1_000
  studio.add_hiss(Span { start: said[0].start - overhang, end: said[0].end + overhang }, -46.0)
  [noisy, next, clean] = takes_in(studio.samples()) else panic("three takes")
  expect noisy.signal_to_noise_db < clean.signal_to_noise_db - 6.0

  // The longest noise fills the pause, so some of it is saved with the next take too.
  is_shared = next.speech.start < said[0].end + overhang
  expect noisy.signal_to_noise_db < next.signal_to_noise_db - (if is_shared { 3.0 } else { 6.0 })
}

test "a take with a rustle on both sides isn't the cleanest" {
  var studio = Studio(rate)
  said = studio.read("mama", [-20.0; 4], lead_ms: 900, pause_ms: 900)
  studio.add_room()
  for at in 0..2 {
    studio.add_hiss(
      Span { start: said[at].end + rate / 10, end: said[at + 1].start - rate / 10 },
      -40.0,
    )
  }

  expect takes_in(studio.samples()).find_max_by(found => found.signal_to_noise_db) == 3
}

test "noise that fills a pause counts against the takes on both sides" (
  fills_both: Bool,
  seed: u64,
) {
  var rng = random.new(seed), studio = Studio(rate, seed)
  word = everyday_words[rng.below(everyday_words.size)]
  said = studio.read(word, [-20.0; 3], lead_ms: 900, pause_ms: 900)
  studio.add_room()
  clean = takes_in(studio.samples())

  filled_count = if fills_both { 2 } else { 1 }
  for at in 0..filled_count {
    span = Span {
      start: said[at].end + rng.below(rate / 5),
      end: said[at + 1].start - rng.below(rate / 5),
    }

    noise =
      studio.noise_in(Band { center_hz: F64(rng.between(3_000, 5_000)), octaves: 1.0 }, span.size())
    studio.add_sound(span.start, noise, F64(rng.between(-40, -30)))
  }

  noisy = takes_in(studio.samples())
  expect noisy.size == 3
  for at in 0..=filled_count {
    expect noisy[at].signal_to_noise_db < clean[at].signal_to_noise_db - 3.0
  }
}

// How far a hiss that outlasts a drawn reading by these times lowers its score.
fn rustle_cost_db(word: Str, before_ms: Size, after_ms: Size, hiss_db: F64, seed: u64) -> F64 {
  var rng = random.new(seed)
  var studio = Studio(rate, seed)
  said = studio.read(word, [-20.0], Manner.draw(edit rng), pause_ms: 1_000)[0]
  studio.add_room()
  clean = only_take(studio.samples())
  span = Span {
    start: said.start - rate * before_ms / 1_000,
    end: said.end + rate * after_ms / 1_000,
  }

  studio.add_hiss(span, hiss_db)
  clean.signal_to_noise_db - only_take(studio.samples()).signal_to_noise_db
}

test "a rustle that's as short as consonants counts if it fills the closures" {
  word = each("tanta", "t'ika", "misk'i", "sapas", "hatun")
  expect rustle_cost_db(word, 200, 200, each(-42.0, -32.0), u64(each(0..20))) > 6.0
}

test "a rustle over a word with no closures counts if it's too long for a consonant at either end" {
  (before_ms, after_ms) = each((170, 350), (350, 170), (350, 350))
  expect rustle_cost_db(each("mama", "wasi", "saras"), before_ms, after_ms, -42.0, u64(each(0..10)))
    > 6.0
}

test "strong consonants aren't noise" {
  var studio = Studio(rate)
  _ = studio.read("ana", [-20.0], lead_ms: 900, pause_ms: 900)
  _ = studio.read("sanah", [-20.0], lead_ms: 0, pause_ms: 900)
  studio.add_room()
  [without, hissed] = takes_in(studio.samples()) else panic("two takes")
  expect hissed.signal_to_noise_db.is_near(without.signal_to_noise_db, 2.0)
}

// Reads a word carefully twice, and then hurriedly and 12 dB softer.
fn careful_then_hurried(take studio: Studio, word: Str, consonant_ms: Size) -> Survey {
  _ = studio.read(word, [-12.0, -12.0], Manner { consonant_ms }, pause_ms: 750)
  _ = studio.read(word, [-24.0], Manner { consonant_ms: 130 }, lead_ms: 0, pause_ms: 750)
  studio.add_room()
  survey(studio.samples(), rate, Settings {})
}

test "a careful reading, with a long hiss at each end, isn't scored as noisy" {
  studio = Studio(rate, each_seed())
  consonant_ms = each(180, 240)
  hissed = careful_then_hurried(studio, "saras", consonant_ms)
  plain = careful_then_hurried(studio, "sara", consonant_ms)
  expect hissed.groups.size == 1 and hissed.groups[0].best is 0 | 1
  for at in 0..3 {
    expect hissed.takes[at].signal_to_noise_db.is_near(plain.takes[at].signal_to_noise_db, 3.0)
  }
}

// Each has a hiss or a breath at both ends. Some have a closure too, and some have a third hiss.
const hissed_words = [
  "saras", "sumah", "hamuh", "qharis", "chas", "sapas", "hatus", "sisas", "hasah", "hahah",
]

type ConsonantMs = Int where 80 <= it <= 250

test "drawing out a word's consonants doesn't lower its score" (
  consonant_ms: ConsonantMs,
  has_rumble: Bool,
  seed: u64,
) {
  var rng = random.new(seed)
  sample_rate = [8_000, 16_000, 44_100][rng.below(3)]
  word = hissed_words[rng.below(hissed_words.size)]
  manner = Manner.draw(edit rng)
  scores = [80, consonant_ms].map(ms => {
    var studio = Studio(sample_rate, seed)
    _ = studio.read(word, [-12.0], Manner { ..manner, consonant_ms: ms }, pause_ms: 1_000)
    if has_rumble { studio.add_room() } else { studio.add_hiss(studio.whole(), -80.0) }
    only_take(studio.samples(), sample_rate).signal_to_noise_db
  })

  expect scores[1] > scores[0] - 3.0
}

// The score of a drawn "ara" or "apa" that has a strong breath or hiss of this length at each end.
fn score_with_strong_ends(ms: Size, seed: u64) -> F64 {
  var rng = random.new(seed)
  word = ["ara", "apa"][rng.below(2)]
  var studio = Studio(rate, seed)
  said = studio.read(word, [-12.0], Manner.draw(edit rng), pause_ms: 1_000)[0]
  band = Band { center_hz: [800.0, 1_500.0, 4_000.0][rng.below(3)], octaves: 1.0 }
  db = F64(rng.between(-40, -22))
  size = rate * ms / 1_000
  for start in [said.start - size, said.end] {
    studio.add_sound(start, studio.noise_in(band, size), db)
  }

  studio.add_room()
  only_take(studio.samples()).signal_to_noise_db
}

test "drawing out consonants that are strong enough to pass for vowels doesn't lower the score" {
  seed = u64(each(0..150))
  expect score_with_strong_ends(250, seed) > score_with_strong_ends(80, seed) - 2.0
}
