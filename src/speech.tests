import random
import ../demo/studio { Band, Manner, Studio }
import ../test/helpers { faint_words }

// Returns the speech that's found, in samples.
fn speech_in(studio: Studio, rate: Int = 16_000) -> List<Span> {
  samples = studio.samples()
  frames = bands.measure(samples, rate)
  size = bands.frame_size(rate)
  find(samples, rate, bands.smooth(frames), Room.estimate(frames)).map(found => {
    Span { start: found.whole.start * size, end: found.whole.end * size }
  })
}

// All that was said is found, with no more than 30 ms to spare at either end.
fn fits(found: Span, said: Span, rate: Int = 16_000) -> Bool {
  spare = rate * 30 / 1_000
  0 <= said.start - found.start <= spare and 0 <= found.end - said.end <= spare
}

fn say_between_pauses(edit studio: Studio, word: Str, db: F64 = -20.0) -> Span {
  _ = studio.pause(400)
  said = studio.say(word, db)
  _ = studio.pause(400)
  said
}

test "breaths and pops are kept, though the room's rumble is louder" {
  rate = each(8_000, 44_100)
  var studio = Studio(rate)
  said = say_between_pauses(edit studio, each("tanta", "thanta", "t'anta", "hampiq", "ah", "sisas"))
  studio.add_room()
  found = speech_in(studio, rate)
  expect found.size == 1 and fits(found[0], said, rate)
}

test "they're kept whatever the noise happens to do" (seed: u64) {
  var studio = Studio(16_000, seed)
  said = say_between_pauses(edit studio, "q'ah")
  studio.add_room()
  found = speech_in(studio)
  expect found.size == 1 and found[0].start <= said.start and said.end <= found[0].end
}

test "a long run of consonants doesn't split a word" {
  var studio = Studio(16_000)
  said = say_between_pauses(edit studio, each("misk'i", "lap'a", "wasqha"))
  studio.add_room()
  found = speech_in(studio)
  expect found.size == 1 and fits(found[0], said)
}

test "a pop goes with the take that follows it, after only 300 ms of pause" {
  var studio = Studio(16_000), said = List<Span>()
  for _ in 0..3 {
    _ = studio.pause(300)
    said.push(studio.say("p'aq"))
  }

  _ = studio.pause(300)
  studio.add_room()
  found = speech_in(studio)
  expect found.size == 3 and every at in 0..3 { fits(found[at], said[at]) }
}

test "a click or a breath by itself isn't a take" {
  var studio = Studio(16_000)
  _ = say_between_pauses(edit studio, "p", 10.0)
  _ = say_between_pauses(edit studio, "hhh", -10.0)
  said = say_between_pauses(edit studio, "mama")
  if each(true, false) { studio.add_room() }
  found = speech_in(studio)
  expect found.size == 1 and fits(found[0], said)
}

// Whether a noise by itself, of any loudness, passes for a take. It's an octave wide, or else
// white.
fn is_noise_a_take(center_hz: F64?, seed: u64) -> Bool {
  var rng = random.new(seed)
  rate = [8_000, 11_025, 16_000][rng.below(3)]
  var studio = Studio(rate, seed)
  _ = studio.pause(400)
  span = studio.pause(rng.between(80, 600))
  _ = studio.pause(400)
  db = F64(rng.between(-40, -15))
  if center_hz is some(hz) {
    studio.add_sound(
      span.start,
      studio.noise_in(Band { center_hz: hz, octaves: 1.0 }, span.size()),
      db,
    )
  } else {
    studio.add_hiss(span, db)
  }

  // This room's hum has a pitch.
  studio.add_room()
  studio.add_voice(studio.whole(), -58.0, Manner { pitch_hz: 120.0 })
  not speech_in(studio, rate).is_empty()
}

test "a noise is a take no more often than README.md says" {
  set_time_limit(120s)
  limits: List<(F64?, Int)> = [(none, 0), (1_600.0, 1), (800.0, 1), (400.0, 50)]
  (center_hz, most_percent) = limits[each(0..limits.size)]
  taken = List.filled_by(300, seed => is_noise_a_take(center_hz, u64(seed)))
  expect taken.count(is_taken => is_taken) <= 3 * most_percent
}

test "a voice is a take at any pitch, even under a breath that's as loud" (seed: u64) {
  var rng = random.new(seed)
  rate = [8_000, 11_025, 16_000, 44_100][rng.below(4)]
  manner = Manner { ..Manner.draw(edit rng), stressed: 0, pitch_hz: F64(rng.between(55, 650)) }
  var studio = Studio(rate, seed)
  _ = studio.pause(400)
  said = studio.say(["a", "huk", "tanta", "mama"][rng.below(4)], -20.0, manner)
  _ = studio.pause(400)
  if manner.pitch_hz <= 380.0 { studio.add_breath(said, F64(rng.between(-40, -20))) }
  studio.add_room()
  expect speech_in(studio, rate).size == 1
}

test "a soft take is found beside a loud one" {
  var studio = Studio(16_000)
  _ = say_between_pauses(edit studio, "mama", -8.0)
  _ = say_between_pauses(edit studio, "mama", -32.0)
  studio.add_room()
  expect speech_in(studio).size == 2
}

test "in a quiet room, a voice is a take if it's within 30 dB of the loud ones" {
  var studio = Studio(16_000)
  (db, take_count) = each((-37.0, 2), (-41.0, 1))
  _ = say_between_pauses(edit studio, "mama", -8.0)
  _ = say_between_pauses(edit studio, "mama", db)
  studio.add_hiss(studio.whole(), -68.0)
  expect speech_in(studio).size == take_count
}

test "noise that fills a pause doesn't join two takes" {
  var studio = Studio(16_000)
  first = say_between_pauses(edit studio, "mama")
  second = say_between_pauses(edit studio, "mama")
  studio.add_room()
  studio.add_hiss(Span { start: first.end, end: second.start }, -55.0)
  found = speech_in(studio)
  expect found.size == 2 and found[0].end == found[1].start
  expect first.end <= found[0].end <= second.start
}

test "a pop isn't given to the take before it, when noise fills the pause" (seed: u64) {
  var studio = Studio(16_000, seed)
  _ = studio.pause(700)
  first = studio.say("ah")
  _ = studio.pause(400)
  second = studio.say("t'a")
  _ = studio.pause(700)
  studio.add_room()
  studio.add_hiss(Span { start: first.start, end: second.end }, -55.0)
  found = speech_in(studio)
  expect found.size == 2 and first.end <= found[0].end and found[1].start <= second.start
}

test "an echo doesn't join two takes, or steal a pop" {
  var studio = Studio(16_000), said = List<Span>()
  word = each("t'anta", "qhapaq", "misk'i")
  for _ in 0..3 {
    _ = studio.pause(450)
    said.push(studio.say(word, -14.0))
  }

  _ = studio.pause(1_500)
  studio.add_echo(each(300.0, 600.0))
  studio.add_room()
  found = speech_in(studio)
  expect found.size == 3
  for at in 0..3 {
    expect 0 <= said[at].start - found[at].start <= 480 and said[at].end <= found[at].end
  }
}

// Says a word three times, and returns where each take lies.
fn read_thrice(
  edit studio: Studio,
  word: Str,
  db: F64,
  manner: Manner,
  pause_ms: Size,
) -> List<Span> {
  var said = List<Span>()
  _ = studio.pause(pause_ms)
  for _ in 0..3 {
    said.push(studio.say(word, db, manner))
    _ = studio.pause(pause_ms)
  }

  said
}

// These lie in the vowels' own band.
const low_consonants = Manner { consonant_band: Band { center_hz: 500.0, octaves: 0.5 } }

test "a low pop or breath doesn't pass for the echo of a vowel, in a room that has none" {
  // The pops hold the first word together, and the breath of the second follows the take before it.
  var studio = Studio(16_000)
  said = read_thrice(edit studio, each("ruqt'u", "hatun"), -20.0, low_consonants, each(350, 500))
  studio.add_hiss(studio.whole(), -68.0)
  found = speech_in(studio)
  expect found.size == 3 and every at in 0..3 { fits(found[at], said[at]) }
}

// Noise in a narrow band has lulls, so a breath's very edge can be missed. It's still saved, if
// it's in the 50 ms of the default padding that isn't faded. A missed pop would be further out than
// that.
fn keeps(found: Span, said: Span, rate: Int = 16_000) -> Bool {
  unfaded = rate * 50 / 1_000
  found.start - unfaded <= said.start and said.end <= found.end + unfaded
}

test "pops and breaths in any band are kept, at any pace, pitch and stress" (
  has_rumble: Bool,
  seed: u64,
) {
  var rng = random.new(seed)
  rate = [8_000, 16_000, 44_100][rng.below(3)]

  // The rumble is louder than a breath, and drowns one in the lowest band.
  band =
    Band.draw(edit rng, if has_rumble { 1_400.0 } else { 300.0 }, min(0.3 * F64(rate), 6_000.0))
  manner = Manner { ..Manner.draw(edit rng), consonant_band: band }
  word = faint_words[rng.below(faint_words.size)]

  var studio = Studio(rate, seed)
  said = read_thrice(edit studio, word, -14.0, manner, rng.between(400, 700))
  if has_rumble { studio.add_room() } else { studio.add_hiss(studio.whole(), -68.0) }

  found = speech_in(studio, rate)
  expect found.size == 3 and every at in 0..3 { keeps(found[at], said[at], rate) }
}

// A consonant is found in each kind of noise if it's `margin_db` above the whole of it.
table Noise | db: F64 | margin_db: F64 {
  hiss      | -68.0   | 6.0
  rumble    | -49.0   | 6.0
  fan       | -62.0   | 12.0
}

fn Noise.add_to(self, edit studio: Studio) {
  match self {
    :hiss => studio.add_hiss(studio.whole(), @db)
    :rumble => studio.add_room()
    :fan => {
      drone = studio.noise_in(Band { center_hz: 400.0, octaves: 2.0 }, studio.whole().size())
      studio.add_sound(0, drone, @db)
    }
  }
}

test "a pop or a breath that's only a little louder than the room is kept" (
  noise: Noise,
  is_pop: Bool,
  seed: u64,
) {
  var rng = random.new(seed), studio = Studio(16_000, seed)
  (sound_ms, closure_ms) = if is_pop { (10, 130) } else { (130, 0) }
  _ = studio.pause(rng.between(500, 504))
  opening = studio.pause(sound_ms)
  _ = studio.pause(closure_ms)
  _ = studio.say("a", -14.0, Manner.draw(edit rng))
  _ = studio.pause(closure_ms)
  closing = studio.pause(sound_ms)
  _ = studio.pause(500)

  noise.add_to(edit studio)
  for consonant in [opening, closing] {
    sound = studio.noise_in(Band.draw(edit rng, 300.0, 4_800.0), consonant.size())
    studio.add_sound(consonant.start, sound, noise.db + noise.margin_db)
  }

  found = speech_in(studio)
  expect found.size == 1 and keeps(found[0], Span { start: opening.start, end: closing.end })
}

test "a strong closing pop doesn't take the opening breath off the next take" {
  var studio = Studio(16_000)
  said = read_thrice(edit studio, "hampiq", -22.0, Manner {}, 400)
  for reading in said {
    studio.add_hiss(Span { start: reading.end - 160, end: reading.end }, -16.0)
  }

  studio.add_hiss(studio.whole(), -74.0)
  found = speech_in(studio)
  expect found.size == 3 and every at in 0..3 { fits(found[at], said[at]) }
}

// Each is at most `most_db` above the vowels, which is too little for a knock.
table MouthSound | ms: Size | most_db: F64 {
  lip_smack      | 5        | 0.0
  pop            | 10       | 6.0
  hiss           | 130      | -3.0
}

test "no sound short of a knock hides the pop or breath after it" (sound: MouthSound, seed: u64) {
  var rng = random.new(seed), studio = Studio(16_000, seed)
  _ = studio.pause(rng.between(700, 704))
  studio.add_hiss(studio.pause(sound.ms), -22.0 + sound.most_db - 10.0 * rng.float())
  _ = studio.pause(rng.between(80, 500))
  said = studio.say(faint_words[rng.below(faint_words.size)], -22.0, Manner {
    ..Manner.draw(edit rng),
    stressed: 0,
  })

  _ = studio.pause(700)
  studio.add_hiss(studio.whole(), -74.0)
  expect speech_in(studio).any(found => keeps(found, said))
}

test "a take's start doesn't move to save a pop from a knock" {
  var studio = Studio(16_000)
  _ = studio.pause(700)
  studio.add_knock(studio.pause(40), 2_000.0)
  _ = studio.pause(150)
  _ = studio.say("t'", -27.0)
  said = studio.say("anta", -27.0)
  _ = studio.pause(700)
  studio.add_hiss(studio.whole(), -68.0)
  found = speech_in(studio)
  expect found.size == 1 and fits(found[0], said)
}

test "long words keep their opening breath" {
  var studio = Studio(16_000), said = List<Span>()
  for _ in 0..2 {
    said += read_thrice(edit studio, "hamp'atukunamantapas", -20.0, Manner {}, 400)
  }

  studio.add_room()
  found = speech_in(studio)
  expect found.size == 6 and every at in 0..6 { keeps(found[at], said[at]) }
}

const long_words = [
  "t'antakunamantaq", "hamp'atukunamantapas", "qhawachikunanchik", "hamuranallamanqh",
]

type Softness = near_the_room | after_a_louder_speaker

test "a take keeps its soft syllables and their consonants, wherever its stress is" (
  softness: Softness,
  seed: u64,
) {
  var rng = random.new(seed), studio = Studio(16_000, seed), said = List<Span>()
  word = long_words[rng.below(long_words.size)]
  manner = Manner {
    ..Manner.draw(edit rng),
    vowel_ms: rng.between(80, 170),
    stressed: rng.below(6),
    drop_db: F64(rng.between(7, 10)),
  }

  match softness {
    :near_the_room => {
      // The soft syllables have just their margin. The consonants need a boost to have theirs.
      db = Noise.rumble.db + Noise.rumble.margin_db + manner.drop_db
      said += read_thrice(edit studio, word, db, Manner { ..manner, consonant_boost_db: 8.0 }, 600)
      studio.add_rumble(studio.whole(), -52.0)
    }
    :after_a_louder_speaker => {
      for _ in 0..4 {
        said += read_thrice(edit studio, "tanta", -12.0, Manner {}, 600)
      }

      said += read_thrice(edit studio, word, F64(rng.between(-35, -31)), manner, 600)
    }
  }

  studio.add_hiss(studio.whole(), -80.0)
  found = speech_in(studio)
  expect found.size == said.size
  for at, reading in said {
    expect keeps(found[at], reading) and keeps(reading, found[at])
  }
}

test "a faint breath in a pause isn't a soft syllable that joins two takes" {
  var studio = Studio(16_000, u64(each(1..=20)))
  said = read_thrice(edit studio, "mama", -36.0, Manner {}, 750)
  studio.add_breath(Span { start: said[0].end + 3_600, end: said[1].start - 3_600 }, -48.0)
  studio.add_room()
  expect speech_in(studio).size == 3
}

test "an empty room has no takes" {
  var studio = Studio(16_000)
  _ = studio.pause(each(0, 1, 5_000))
  if each(true, false) { studio.add_room() }
  expect speech_in(studio).is_empty()
}
