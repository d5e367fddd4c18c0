// A take keeps its pops, its breaths and its soft syllables.

import random
import wordtrim { Settings, Span }
import ../demo/studio { Band, Manner, Studio }
import ./helpers {
  each_seed, expect_whole_words, faint_words, fits, is_saved_whole, is_trimmed_closely, only_take,
  only_word, rate, takes_in,
}

test "breaths and pops are kept, though the room's rumble is louder" {
  sample_rate = each(8_000, 44_100)
  var studio = Studio(sample_rate)
  word = each("tanta", "thanta", "t'anta", "hampiq", "ah", "sisas")
  said = studio.read(word, [-20.0], lead_ms: 400, pause_ms: 400)[0]
  studio.add_room()
  found = takes_in(studio.samples(), sample_rate)
  expect found.size == 1 and fits(found[0], said, sample_rate)
}

test "a pop and a breath are kept whatever the room's noise happens to do" (seed: u64) {
  var studio = Studio(rate, seed)
  said = studio.read("q'ah", [-20.0], lead_ms: 400, pause_ms: 400)[0]
  studio.add_room()
  found = takes_in(studio.samples())
  expect found.size == 1 and found[0].speech.start <= said.start and said.end <= found[0].speech.end
}

test "a long run of consonants doesn't split a word" {
  var studio = Studio(rate)
  said = studio.read(each("misk'i", "lap'a", "wasqha"), [-20.0], lead_ms: 400, pause_ms: 400)[0]
  studio.add_room()
  found = takes_in(studio.samples())
  expect found.size == 1 and fits(found[0], said)
}

test "a pop is kept across a closure of 240 ms, but not one of 300 ms" {
  (closure_ms, start_ms, is_whole) = each((240, 990, true), (300, 1_300, false))
  var studio = Studio(rate, each_seed())
  said = studio.read("t'anta", [-20.0], Manner { consonant_ms: closure_ms }, pause_ms: 1_000)[0]
  studio.add_room()
  found = only_take(studio.samples())
  expect found.speech.start == start_ms * rate / 1_000
  expect is_saved_whole(found, said) == is_whole
}

test "a pop goes with the take that follows it, after only 300 ms of pause" {
  var studio = Studio(rate)
  said = studio.read("p'aq", [-20.0; 3], lead_ms: 300, pause_ms: 300)
  studio.add_room()
  found = takes_in(studio.samples())
  expect found.size == 3 and every at in 0..3 { fits(found[at], said[at]) }
}

test "a pop isn't given to the take before it, when noise fills the pause" (seed: u64) {
  var studio = Studio(rate, seed)
  first = studio.read("ah", [-20.0], lead_ms: 700, pause_ms: 400)[0]
  second = studio.read("t'a", [-20.0], lead_ms: 0, pause_ms: 700)[0]
  studio.add_room()
  studio.add_hiss(Span { start: first.start, end: second.end }, -55.0)
  found = takes_in(studio.samples())
  expect found.size == 2
    and first.end <= found[0].speech.end
    and found[1].speech.start <= second.start
}

test "an echo doesn't join two takes, or steal a pop" {
  var studio = Studio(rate)
  word = each("t'anta", "qhapaq", "misk'i")
  said = studio.read(word, [-14.0; 3], lead_ms: 450, pause_ms: 450)
  _ = studio.pause(1_050)
  studio.add_echo(each(300.0, 600.0))
  studio.add_room()
  found = takes_in(studio.samples())
  expect found.size == 3
  for at in 0..3 {
    expect 0 <= said[at].start - found[at].speech.start <= 480
      and said[at].end <= found[at].speech.end
  }
}

// These lie in the vowels' own band.
const low_consonants = Manner { consonant_band: Band { center_hz: 500.0, octaves: 0.5 } }

test "a low pop or breath doesn't pass for the echo of a vowel, in a room that has none" {
  // The pops hold the first word together, and the breath of the second follows the take before it.
  var studio = Studio(rate)
  (word, pause_ms) = (each("ruqt'u", "hatun"), each(350, 500))
  said = studio.read(word, [-20.0; 3], low_consonants, lead_ms: pause_ms, pause_ms: pause_ms)
  studio.add_quiet_room()
  found = takes_in(studio.samples())
  expect found.size == 3 and every at in 0..3 { fits(found[at], said[at]) }
}

test "pops and breaths in any band are kept, at any pace, pitch and stress" (
  has_rumble: Bool,
  seed: u64,
) {
  var rng = random.new(seed)
  sample_rate = [8_000, 16_000, 44_100][rng.below(3)]

  // The rumble is louder than a breath, and drowns one in the lowest band.
  lowest_hz = if has_rumble { 1_400.0 } else { 300.0 }
  band = Band.draw(edit rng, lowest_hz, min(0.3 * F64(sample_rate), 6_000.0))
  manner = Manner { ..Manner.draw(edit rng), consonant_band: band }
  word = faint_words[rng.below(faint_words.size)]

  var studio = Studio(sample_rate, seed)
  pause_ms = rng.between(400, 700)
  said = studio.read(word, [-14.0; 3], manner, lead_ms: pause_ms, pause_ms: pause_ms)
  if has_rumble { studio.add_room() } else { studio.add_quiet_room() }

  found = takes_in(studio.samples(), sample_rate)
  expect found.size == 3 and every at in 0..3 { is_saved_whole(found[at], said[at]) }
}

// A consonant is found in each kind of noise if it's `margin_db` above the whole of it.
table Noise | db: F64 | margin_db: F64 {
  hiss      | -68.0   | 6.0
  rumble    | -49.0   | 6.0
  fan       | -62.0   | 12.0
}

fn Noise.add_to(self, edit studio: Studio) {
  match self {
    :hiss => studio.add_hiss(studio.whole(), @db)
    :rumble => studio.add_room()
    :fan => {
      drone = studio.noise_in(Band { center_hz: 400.0, octaves: 2.0 }, studio.whole().size())
      studio.add_sound(0, drone, @db)
    }
  }
}

test "a pop or a breath that's only a little louder than the room is kept" (
  noise: Noise,
  is_pop: Bool,
  seed: u64,
) {
  var rng = random.new(seed), studio = Studio(rate, seed)
  (sound_ms, closure_ms) = if is_pop { (10, 130) } else { (130, 0) }
  _ = studio.pause(rng.between(500, 504))
  opening = studio.pause(sound_ms)
  _ = studio.pause(closure_ms)
  _ = studio.say("a", -14.0, Manner.draw(edit rng))
  _ = studio.pause(closure_ms)
  closing = studio.pause(sound_ms)
  _ = studio.pause(500)

  noise.add_to(edit studio)
  for consonant in [opening, closing] {
    sound = studio.noise_in(Band.draw(edit rng, 300.0, 4_800.0), consonant.size())
    studio.add_sound(consonant.start, sound, noise.db + noise.margin_db)
  }

  found = takes_in(studio.samples())
  expect found.size == 1
    and is_saved_whole(found[0], Span { start: opening.start, end: closing.end })
}

test "a strong closing pop doesn't take the opening breath off the next take" {
  var studio = Studio(rate)
  said = studio.read("hampiq", [-22.0; 3], lead_ms: 400, pause_ms: 400)
  for reading in said {
    studio.add_hiss(Span { start: reading.end - 160, end: reading.end }, -16.0)
  }

  studio.add_hiss(studio.whole(), -74.0)
  found = takes_in(studio.samples())
  expect found.size == 3 and every at in 0..3 { fits(found[at], said[at]) }
}

// Each is at most `most_db` above the vowels, which is too little for a knock.
table MouthSound | ms: Size | most_db: F64 {
  lip_smack      | 5        | 0.0
  pop            | 10       | 6.0
  hiss           | 130      | -3.0
}

test "no sound short of a knock hides the pop or breath after it" (sound: MouthSound, seed: u64) {
  var rng = random.new(seed), studio = Studio(rate, seed)
  _ = studio.pause(rng.between(700, 704))
  studio.add_hiss(studio.pause(sound.ms), -22.0 + sound.most_db - 10.0 * rng.float())
  lead_ms = rng.between(80, 500)
  word = faint_words[rng.below(faint_words.size)]
  manner = Manner { ..Manner.draw(edit rng), stressed: 0 }
  said = studio.read(word, [-22.0], manner, lead_ms, pause_ms: 700)[0]
  studio.add_hiss(studio.whole(), -74.0)
  expect takes_in(studio.samples()).any(found => is_saved_whole(found, said))
}

test "long words keep their opening breath" {
  var studio = Studio(rate), said = List<Span>()
  for _ in 0..2 {
    said += studio.read("hamp'atukunamantapas", [-20.0; 3], lead_ms: 400, pause_ms: 400)
  }

  studio.add_room()
  found = takes_in(studio.samples())
  expect found.size == 6 and every at in 0..6 { is_saved_whole(found[at], said[at]) }
}

const late_stress = Manner { stressed: 4, drop_db: 10.0 }

test "a long, soft word keeps its first syllable, and its cleanest take wins" {
  var studio = Studio(rate, each_seed())
  said = studio.read("t'antakunamanta", [-30.0, -36.0, -36.0], late_stress, pause_ms: 750)
  studio.add_room()
  expect_whole_words(studio, said)
  expect only_word(studio.samples(), Settings {}).take_number == 0
}

test "a long, soft word keeps its first syllable after a louder speaker" {
  var studio = Studio(rate, each_seed()), said = List<Span>()
  _ = studio.pause(1_000)
  for _ in 0..3 {
    said += studio.read("tanta", [-12.0; 3], lead_ms: 0, pause_ms: 750)
    _ = studio.pause(2_250)
  }

  said += studio.read("t'antakunamanta", [-34.0; 3], late_stress, lead_ms: 0, pause_ms: 750)
  studio.add_hiss(studio.whole(), -80.0)
  expect_whole_words(studio, said)
}

const long_words = [
  "t'antakunamantaq", "hamp'atukunamantapas", "qhawachikunanchik", "hamuranallamanqh",
]

type Softness = near_the_room | after_a_louder_speaker

test "a take keeps its soft syllables and their consonants, wherever its stress is" (
  softness: Softness,
  seed: u64,
) {
  var rng = random.new(seed), studio = Studio(rate, seed), said = List<Span>()
  word = long_words[rng.below(long_words.size)]
  manner = Manner {
    ..Manner.draw(edit rng),
    vowel_ms: rng.between(80, 170),
    stressed: rng.below(6),
    drop_db: F64(rng.between(7, 10)),
  }

  match softness {
    :near_the_room => {
      // The soft syllables have just their margin. The consonants need a boost to have theirs.
      db = Noise.rumble.db + Noise.rumble.margin_db + manner.drop_db
      boosted = Manner { ..manner, consonant_boost_db: 8.0 }
      said += studio.read(word, [db; 3], boosted, lead_ms: 600, pause_ms: 600)
      studio.add_rumble(studio.whole(), -52.0)
    }
    :after_a_louder_speaker => {
      for _ in 0..4 {
        said += studio.read("tanta", [-12.0; 3], lead_ms: 600, pause_ms: 600)
      }

      db = F64(rng.between(-35, -31))
      said += studio.read(word, [db; 3], manner, lead_ms: 600, pause_ms: 600)
    }
  }

  studio.add_hiss(studio.whole(), -80.0)
  found = takes_in(studio.samples())
  expect found.size == said.size
  for at, reading in said {
    expect is_saved_whole(found[at], reading) and is_trimmed_closely(found[at], reading)
  }
}
