import random
import ../demo/studio { Band, Manner, Studio }

// Returns the speech that's found, in samples.
fn speech_in(studio: Studio, rate: Int = 16_000) -> List<Span> {
  samples = studio.samples()
  frames = bands.measure(samples, rate)
  size = bands.frame_size(rate)
  find(samples, rate, bands.smooth(frames), Room.estimate(frames)).map(found => {
    Span { start: found.whole.start * size, end: found.whole.end * size }
  })
}

// All that was said is found, with no more than 30 ms to spare at either end.
fn fits(found: Span, said: Span, rate: Int = 16_000) -> Bool {
  spare = rate * 30 / 1_000
  0 <= said.start - found.start <= spare and 0 <= found.end - said.end <= spare
}

fn say_between_pauses(edit studio: Studio, word: Str, db: F64 = -20.0) -> Span {
  _ = studio.pause(400)
  said = studio.say(word, db)
  _ = studio.pause(400)
  said
}

test "a click or a breath by itself isn't a take" {
  var studio = Studio(16_000)
  _ = say_between_pauses(edit studio, "p", 10.0)
  _ = say_between_pauses(edit studio, "hhh", -10.0)
  said = say_between_pauses(edit studio, "mama")
  if each(true, false) { studio.add_room() }
  found = speech_in(studio)
  expect found.size == 1 and fits(found[0], said)
}

// Whether a noise by itself, of any loudness, passes for a take. It's an octave wide, or else
// white.
fn is_noise_a_take(center_hz: F64?, seed: u64) -> Bool {
  var rng = random.new(seed)
  rate = [8_000, 11_025, 16_000][rng.below(3)]
  var studio = Studio(rate, seed)
  _ = studio.pause(400)
  span = studio.pause(rng.between(80, 600))
  _ = studio.pause(400)
  db = F64(rng.between(-40, -15))
  if center_hz is some(hz) {
    studio.add_sound(
      span.start,
      studio.noise_in(Band { center_hz: hz, octaves: 1.0 }, span.size()),
      db,
    )
  } else {
    studio.add_hiss(span, db)
  }

  // This room's hum has a pitch.
  studio.add_room()
  studio.add_voice(studio.whole(), -58.0, Manner { pitch_hz: 120.0 })
  not speech_in(studio, rate).is_empty()
}

test "a noise is a take no more often than README.md says" {
  set_time_limit(120s)
  limits: List<(F64?, Int)> = [(none, 0), (1_600.0, 1), (800.0, 1), (400.0, 50)]
  (center_hz, most_percent) = limits[each(0..limits.size)]
  taken = List.filled_by(300, seed => is_noise_a_take(center_hz, u64(seed)))
  expect taken.count(is_taken => is_taken) <= 3 * most_percent
}

test "a voice is a take at any pitch, even under a breath that's as loud" (seed: u64) {
  var rng = random.new(seed)
  rate = [8_000, 11_025, 16_000, 44_100][rng.below(4)]
  manner = Manner { ..Manner.draw(edit rng), stressed: 0, pitch_hz: F64(rng.between(55, 650)) }
  var studio = Studio(rate, seed)
  _ = studio.pause(400)
  said = studio.say(["a", "huk", "tanta", "mama"][rng.below(4)], -20.0, manner)
  _ = studio.pause(400)
  if manner.pitch_hz <= 380.0 { studio.add_breath(said, F64(rng.between(-40, -20))) }
  studio.add_room()
  expect speech_in(studio, rate).size == 1
}

test "a soft take is found beside a loud one" {
  var studio = Studio(16_000)
  _ = say_between_pauses(edit studio, "mama", -8.0)
  _ = say_between_pauses(edit studio, "mama", -32.0)
  studio.add_room()
  expect speech_in(studio).size == 2
}

test "in a quiet room, a voice is a take if it's within 30 dB of the loud ones" {
  var studio = Studio(16_000)
  (db, take_count) = each((-37.0, 2), (-41.0, 1))
  _ = say_between_pauses(edit studio, "mama", -8.0)
  _ = say_between_pauses(edit studio, "mama", db)
  studio.add_hiss(studio.whole(), -68.0)
  expect speech_in(studio).size == take_count
}

test "noise that fills a pause doesn't join two takes" {
  var studio = Studio(16_000)
  first = say_between_pauses(edit studio, "mama")
  second = say_between_pauses(edit studio, "mama")
  studio.add_room()
  studio.add_hiss(Span { start: first.end, end: second.start }, -55.0)
  found = speech_in(studio)
  expect found.size == 2 and found[0].end == found[1].start
  expect first.end <= found[0].end <= second.start
}

// Says a word three times, and returns where each take lies.
fn read_thrice(
  edit studio: Studio,
  word: Str,
  db: F64,
  manner: Manner,
  pause_ms: Size,
) -> List<Span> {
  var said = List<Span>()
  _ = studio.pause(pause_ms)
  for _ in 0..3 {
    said.push(studio.say(word, db, manner))
    _ = studio.pause(pause_ms)
  }

  said
}

test "a take's start doesn't move to save a pop from a knock" {
  var studio = Studio(16_000)
  _ = studio.pause(700)
  studio.add_knock(studio.pause(40), 2_000.0)
  _ = studio.pause(150)
  _ = studio.say("t'", -27.0)
  said = studio.say("anta", -27.0)
  _ = studio.pause(700)
  studio.add_hiss(studio.whole(), -68.0)
  found = speech_in(studio)
  expect found.size == 1 and fits(found[0], said)
}

test "a faint breath in a pause isn't a soft syllable that joins two takes" {
  var studio = Studio(16_000, u64(each(1..=20)))
  said = read_thrice(edit studio, "mama", -36.0, Manner {}, 750)
  studio.add_breath(Span { start: said[0].end + 3_600, end: said[1].start - 3_600 }, -48.0)
  studio.add_room()
  expect speech_in(studio).size == 3
}

test "an empty room has no takes" {
  var studio = Studio(16_000)
  _ = studio.pause(each(0, 1, 5_000))
  if each(true, false) { studio.add_room() }
  expect speech_in(studio).is_empty()
}
