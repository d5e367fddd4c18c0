// What counts as a take: a voice does, and a breath, a click or a noise doesn't.

import random
import wordtrim { Settings, Span, survey }
import ../demo/studio { Band, Manner, Studio }
import ./helpers { each_seed, fits, is_saved_whole, only_take, only_word, rate, takes_in }

test "an empty room has no takes" {
  var studio = Studio(rate)
  _ = studio.pause(each(0, 1, 5_000))
  if each(true, false) { studio.add_room() }
  expect takes_in(studio.samples()).is_empty()
}

test "silence has no groups" {
  expect survey(List.filled(each(0, 1, rate), i16(0)), rate, Settings {}).groups.is_empty()
}

test "a soft take is found beside a loud one" {
  var studio = Studio(rate)
  _ = studio.read("mama", [-8.0], lead_ms: 400, pause_ms: 400)
  _ = studio.read("mama", [-32.0], lead_ms: 400, pause_ms: 400)
  studio.add_room()
  expect takes_in(studio.samples()).size == 2
}

test "in a quiet room, a voice is a take if it's within 30 dB of the loud ones" {
  var studio = Studio(rate)
  (db, take_count) = each((-37.0, 2), (-41.0, 1))
  _ = studio.read("mama", [-8.0], lead_ms: 400, pause_ms: 400)
  _ = studio.read("mama", [db], lead_ms: 400, pause_ms: 400)
  studio.add_quiet_room()
  expect takes_in(studio.samples()).size == take_count
}

test "a voice is a take at any pitch, even under a breath that's as loud" (seed: u64) {
  var rng = random.new(seed)
  sample_rate = [8_000, 11_025, 16_000, 44_100][rng.below(4)]
  manner = Manner { ..Manner.draw(edit rng), stressed: 0, pitch_hz: F64(rng.between(55, 650)) }
  var studio = Studio(sample_rate, seed)
  word = ["a", "huk", "tanta", "mama"][rng.below(4)]
  said = studio.read(word, [-20.0], manner, lead_ms: 400, pause_ms: 400)[0]
  if manner.pitch_hz <= 380.0 { studio.add_breath(said, F64(rng.between(-40, -20))) }
  studio.add_room()
  expect takes_in(studio.samples(), sample_rate).size == 1
}

test "a hoarse speaker, with a breath over each take, loses no reading" {
  var studio = Studio(rate, each_seed())
  said =
    studio.read("tanta", [-20.0; 3], Manner { pitch_hz: each(70.0, 140.0, 380.0) }, pause_ms: 750)
  for reading in said { studio.add_breath(reading, -28.0) }
  studio.add_room()
  word = only_word(studio.samples(), Settings {})
  expect word.take_count == 3 and is_saved_whole(word.chosen, said[word.take_number])
}

test "a click or a breath by itself isn't a take" {
  var studio = Studio(rate)
  _ = studio.read("p", [10.0], lead_ms: 400, pause_ms: 400)
  _ = studio.read("hhh", [-10.0], lead_ms: 400, pause_ms: 400)
  said = studio.read("mama", [-20.0], lead_ms: 400, pause_ms: 400)[0]
  if each(true, false) { studio.add_room() }
  found = takes_in(studio.samples())
  expect found.size == 1 and fits(found[0], said)
}

test "a breath after a word is no take, even if every reading is clipped" {
  (word_db, breath_db) = each((-2.0, -22.0), (-20.0, -40.0))
  var studio = Studio(rate, each_seed())
  said = studio.read("tanta", [word_db; 3], pause_ms: 750)
  studio.add_breath(studio.pause(300), breath_db)
  _ = studio.pause(1_500)
  studio.add_room()

  word = only_word(studio.samples(), Settings {})
  expect word.take_count == 3 and is_saved_whole(word.chosen, said[word.take_number])
  found = survey(studio.samples(), rate, Settings {})
  expect found.takes.map(reading => reading.clipped_samples).min() == word.chosen.clipped_samples
}

test "a breath 150 ms after a word stays with it, and one 400 ms after it is trimmed off" {
  (gap_ms, earliest_ms, latest_ms) = each((150, 1_850, 1_855), (400, 1_500, 1_500))
  var studio = Studio(rate, each_seed())
  _ = studio.read("tanta", [-20.0], pause_ms: gap_ms)  // It ends at 1,490 ms.
  studio.add_breath(studio.pause(200), -40.0)
  _ = studio.pause(1_000)
  studio.add_room()
  end = only_take(studio.samples()).speech.end
  expect end == earliest_ms * rate / 1_000 or end == latest_ms * rate / 1_000
}

// Whether a noise by itself, of any loudness, passes for a take. It's an octave wide, or else
// white.
fn is_noise_a_take(center_hz: F64?, seed: u64) -> Bool {
  var rng = random.new(seed)
  sample_rate = [8_000, 11_025, 16_000][rng.below(3)]
  var studio = Studio(sample_rate, seed)
  _ = studio.pause(400)
  span = studio.pause(rng.between(80, 600))
  _ = studio.pause(400)
  db = F64(rng.between(-40, -15))
  if center_hz is some(hz) {
    studio.add_sound(
      span.start,
      studio.noise_in(Band { center_hz: hz, octaves: 1.0 }, span.size()),
      db,
    )
  } else {
    studio.add_hiss(span, db)
  }

  // This room's hum has a pitch.
  studio.add_room()
  studio.add_voice(studio.whole(), -58.0, Manner { pitch_hz: 120.0 })
  not takes_in(studio.samples(), sample_rate).is_empty()
}

test "a noise is a take no more often than README.md says" {
  set_time_limit(120s)
  limits: List<(F64?, Int)> = [(none, 0), (1_600.0, 1), (800.0, 1), (400.0, 50)]
  (center_hz, most_percent) = limits[each(0..limits.size)]
  taken = List.filled_by(300, seed => is_noise_a_take(center_hz, u64(seed)))
  expect taken.count(is_taken => is_taken) <= 3 * most_percent
}

test "noise that fills a pause doesn't join two takes" {
  var studio = Studio(rate)
  first = studio.read("mama", [-20.0], lead_ms: 400, pause_ms: 400)[0]
  second = studio.read("mama", [-20.0], lead_ms: 400, pause_ms: 400)[0]
  studio.add_room()
  studio.add_hiss(Span { start: first.end, end: second.start }, -55.0)
  found = takes_in(studio.samples())
  expect found.size == 2 and found[0].speech.end == found[1].speech.start
  expect first.end <= found[0].speech.end <= second.start
}

test "a faint breath in a pause isn't a soft syllable that joins two takes" {
  var studio = Studio(rate, u64(each(1..=20)))
  said = studio.read("mama", [-36.0; 3], lead_ms: 750, pause_ms: 750)
  studio.add_breath(Span { start: said[0].end + 3_600, end: said[1].start - 3_600 }, -48.0)
  studio.add_room()
  expect takes_in(studio.samples()).size == 3
}
