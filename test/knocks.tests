// A knock spoils its take, and doesn't set the take's level. Knocks inside a word come first, then
// those in a pause, and then those that change a take's length.

import random
import wordtrim { Settings, Span, survey, trim }
import ../demo/studio { Band, Manner, Studio }
import ../src/audio { amplitude, decibels }
import ./helpers {
  clatter_hz, everyday_words, fits, is_saved_whole, mean_square_db, only_take, rate, stretch,
  takes_in, thump_hz,
}

// Reads "tanta" at each level, with a knock 20 ms into the first vowel of some takes, and trims it.
// Returns the chosen take's number, and the level that its last vowel ends up at.
fn trim_knocked(levels: [F64], hz: F64, knocked: [Int]) -> (Size, F64) {
  var studio = Studio(rate)
  said = studio.read("tanta", levels)
  studio.add_quiet_room()
  for number in knocked { studio.add_knock(stretch(said[number].start, 30, 120), hz) }

  var samples = studio.samples()
  [word] = trim(edit samples, rate, 1, Settings {}) else panic("one word")
  saved = samples[word.chosen.bounds.start..word.chosen.bounds.end]
  expect word.take_count == 3 and saved.all(sample => sample.abs() <= 29_204)

  (word.take_number, mean_square_db(samples, stretch(said[word.take_number].end, -160, 160)))
}

test "a take with a thump or a clatter isn't chosen" {
  levels = [-23.0, -24.0, -25.0]
  (hz, knocked) = each((thump_hz, 1), (clatter_hz, 2))
  (number, vowel_db) = trim_knocked(levels, hz, [knocked])
  expect number == 0
  expect vowel_db.is_near(-21.8, 0.1)
}

test "the softest take wins if both of the others have a knock" {
  expect trim_knocked([-23.0, -24.0, -25.0], thump_hz, [0, 1]).0 == 2
}

test "a knocked take beats clipped ones, and its vowels reach their level" {
  (number, vowel_db) = trim_knocked([-3.0, -24.0, -3.0], thump_hz, [1])
  expect number == 1
  expect vowel_db.is_near(-21.8, 1.5)
}

test "the vowels reach their level when every take has a knock" {
  (_, vowel_db) = trim_knocked([-24.0, -24.0, -24.0], thump_hz, [0, 1, 2])
  expect vowel_db.is_near(-21.8, 1.5)
}

test "a knock in each vowel is found, whatever the recorder's DC offset" {
  var studio = Studio(rate)
  said = studio.read("tanta", [-24.0], lead_ms: 900, pause_ms: 900)
  studio.add_room()
  without = only_take(studio.samples())
  for ms in [30, 350] {
    start = said[0].start + rate * ms / 1_000
    studio.add_knock(Span { start, end: start + rate * 120 / 1_000 }, 150.0)
  }

  offset = i16(each(0, 9_000))
  [knocked] = takes_in(studio.samples().map(sample => sample + offset)) else panic("one take")
  expect knocked.has_knock
  expect knocked.signal_to_noise_db.is_near(without.signal_to_noise_db - 20.0, 1.5)
  expect knocked.level_db.is_near(without.level_db, 1.5)
}

test "a knock that drowns a soft word's only vowel lowers its score" {
  var studio = Studio(rate)
  said = studio.read("a", [-36.0], lead_ms: 900, pause_ms: 900)
  studio.add_room()
  without = only_take(studio.samples())
  start = said[0].start - rate * each(0, 60) / 1_000
  studio.add_knock(Span { start, end: start + rate * each(50, 120) / 1_000 }, 150.0)
  knocked = only_take(studio.samples())
  expect knocked.has_knock and knocked.level_db.is_finite()
  expect knocked.signal_to_noise_db < without.signal_to_noise_db - 3.0
}

test "the tail of a knock that sinks into a vowel doesn't pass for a steady sound" {
  var studio = Studio(rate)
  said = studio.read("tata", [-24.0], lead_ms: 900, pause_ms: 900)
  studio.add_room()
  start = said[0].start + rate * each(30, 60, 300) / 1_000
  studio.add_knock(Span { start, end: start + rate * 120 / 1_000 }, 2_000.0, 0.2, decay_ms: 60.0)
  expect only_take(studio.samples()).has_knock
}

test "a knock that rings for longer than a thump still loses" {
  manner = Manner { vowel_ms: each(80, 160), drop_db: 7.0 }
  var studio = Studio(rate)
  said = studio.read("tata", [-23.0, -24.0, -25.0], manner)
  studio.add_quiet_room()
  knock = stretch(said[0].start, each(30, 200), 120)
  studio.add_knock(knock, each(thump_hz, clatter_hz), decay_ms: 60.0)
  found = survey(studio.samples(), rate, Settings {})
  expect found.takes.map(reading => reading.has_knock) == [true, false, false]
  expect found.groups.map(group => group.best) == [1]
}

// Whether a knock of low noise is missed, if it starts inside a word and falls by `fall_db` every
// 40 ms. Its loudest 20 ms are 12 dB above the stressed vowel.
fn is_noisy_knock_missed(fall_db: F64, seed: u64) -> Bool {
  var rng = random.new(seed), studio = Studio(8_000, rng.next())
  word = everyday_words[rng.below(everyday_words.size)]
  said = studio.read(word, [-30.0], Manner.draw(edit rng), lead_ms: 300, pause_ms: 400)[0]
  studio.add_quiet_room()

  per_ms = 8
  band = Band { center_hz: [80.0, 150.0, 400.0][rng.below(3)], octaves: 0.5 + 1.5 * rng.float() }
  var knock = studio.noise_in(band, 120 * per_ms), loudest = 0.0
  for at in 0..knock.size {
    knock[at] *= amplitude(-fall_db * F64(at) / F64(40 * per_ms))
  }

  for ms in 0..=100 {
    window = knock[ms * per_ms..(ms + 20) * per_ms]
    loudest = max(loudest, window.sum(value => value * value) / F64(window.size))
  }

  studio.add_sound(said.start + rng.below(said.size()), knock, -18.0 - decibels(loudest))
  not takes_in(studio.samples(), 8_000).any(found => found.has_knock)
}

test "knocks of low noise are missed no more often than README.md says" {
  set_time_limit(120s)
  (fall_db, most_percent) = each((6.0, 20), (8.0, 10), (12.0, 3), (16.0, 2), (24.0, 2))
  missed = List.filled_by(1_000, seed => is_noisy_knock_missed(fall_db, u64(seed)))
  expect missed.count(is_missed => is_missed) <= 10 * most_percent
}

test "a breath that's louder than the vowels is no knock" {
  var studio = Studio(rate)
  said = studio.read("hanta", [-24.0], lead_ms: 900, pause_ms: 900)
  studio.add_room()
  studio.add_hiss(Span { start: said[0].start, end: said[0].start + rate * 130 / 1_000 }, -21.0)
  expect not only_take(studio.samples()).has_knock
}

test "the echo of a loud take is no knock in the soft one after it" {
  var studio = Studio(rate)
  word = each("tanta", "t'anta", "sisas")
  _ = studio.read(word, [-8.0, -30.0], lead_ms: 500, pause_ms: 500)
  _ = studio.pause(1_000)
  studio.add_echo(each(300.0, 600.0))
  studio.add_room()
  expect takes_in(studio.samples()).map(found => found.has_knock) == [false, false]
}

const some_words = ["tanta", "thanta", "t'anta", "mama", "qhapaq", "sisas"]

// Each kind is clearly louder than the vowels if it starts `least_db` above them.
table KnockShape | ms: Size | decay_ms: F64 | least_db: F64 {
  thud           | 120      | 30.0          | 11.0
  tap            | 40       | 10.0          | 15.0
  rattle         | 30       | 1e9           | 8.0
}

data Knock {
  shape: KnockShape,
  // Its pitch is this many half octaves above 50 Hz.
  pitch: Int where 0 <= it <= 14,
  extra_db: Int where 0 <= it <= 8,
}

// Adds the knock to a take whose vowels are at `vowel_db`, starting at the sample `start`.
fn Knock.add_to(self, edit studio: Studio, start: Size, vowel_db: F64) {
  hz = 50.0 * F64(2).pow(F64(@pitch) / 2.0)
  height = F64(2).sqrt() * amplitude(vowel_db + @shape.least_db + F64(@extra_db))
  studio.add_knock(stretch(start, 0, @shape.ms), hz, height, @shape.decay_ms)
}

test "no knock makes its take seem cleaner or louder" (knock: Knock, seed: u64) {
  var rng = random.new(seed)
  var studio = Studio(rate, seed)
  said = studio.read(some_words[rng.below(some_words.size)], [-30.0, -33.0])
  studio.add_quiet_room()
  without = survey(studio.samples(), rate, Settings {}).takes[0]
  knock.add_to(edit studio, said[0].start + rng.below(said[0].size()), -30.0)

  found = survey(studio.samples(), rate, Settings {})
  expect found.takes.map(reading => reading.clipped_samples) == [0, 0]
  expect found.takes[0].signal_to_noise_db <= without.signal_to_noise_db
  expect found.takes[0].level_db.is_near(without.level_db, 1.5)

  // The other take wins, unless the knock cost it its opening, as in the next test.
  lacks_opening = not is_saved_whole(found.takes[1], said[1])
  expect found.takes.map(reading => reading.has_knock) == [true, lacks_opening]
  expect found.groups.size == 1 and (lacks_opening or found.groups[0].best == 1)
}

test "a knock at the end of one take is flagged in the next too, if it hid its opening" {
  var studio = Studio(rate, 6)
  said = studio.read("qhapaq", [-30.0, -33.0])
  studio.add_quiet_room()
  knock = Knock { shape: :thud, pitch: 12, extra_db: 7 }
  knock.add_to(edit studio, stretch(said[0].start, 620, 0).start, -30.0)
  found = survey(studio.samples(), rate, Settings {}).takes
  expect not is_saved_whole(found[1], said[1])
  expect found.map(reading => reading.has_knock) == [true, true]
}

test "a take's start doesn't move to save a pop from a knock" {
  var studio = Studio(rate)
  _ = studio.pause(700)
  studio.add_knock(studio.pause(40), 2_000.0)
  _ = studio.pause(150)
  _ = studio.say("t'", -27.0)
  said = studio.say("anta", -27.0)
  _ = studio.pause(700)
  studio.add_quiet_room()
  found = takes_in(studio.samples())
  expect found.size == 1 and fits(found[0], said)
}

test "a take whose pop or breath is lost behind a knock isn't chosen" {
  var studio = Studio(rate)
  said = studio.read(each("t'anta", "thanta"), [-27.0, -27.0, -30.0])
  studio.add_quiet_room()
  for number in 0..2 {
    studio.add_knock(stretch(said[number].start, -190, 40), clatter_hz)
  }

  expect survey(studio.samples(), rate, Settings {}).groups.map(group => group.best) == [2]
}

test "a take has a knock if one far back in the pause cost it its breath" {
  var studio = Studio(rate)
  said = studio.read("hatun", [-22.0])
  studio.add_quiet_room()
  studio.add_knock(stretch(said[0].start, -400, 40), clatter_hz)
  [reading] = survey(studio.samples(), rate, Settings {}).takes else panic("one take")
  expect reading.speech.start > stretch(said[0].start, 0, 100).end
  expect reading.has_knock
}

test "no knock costs a word its opening without a warning" (knock: Knock, seed: u64) {
  var rng = random.new(seed)
  word = ["thanta", "t'anta", "hatun", "q'ah"][rng.below(4)]
  var studio = Studio(rate, seed)
  said = studio.read(word, [-26.0], Manner { ..Manner.draw(edit rng), stressed: 0 })
  studio.add_quiet_room()
  knock.add_to(edit studio, stretch(said[0].start, -rng.between(30, 1_000), 0).start, -26.0)

  // The first 50 ms of padding aren't faded, and a knock that passes for a take shows in the count.
  found = survey(studio.samples(), rate, Settings {}).takes
  is_whole = found[0].speech.start <= stretch(said[0].start, 0, 50).end
  expect found.size == 2 or (found.size == 1 and (is_whole or found[0].has_knock))
}

test "a knock in the middle of a pause spoils neither take" {
  var studio = Studio(rate)
  said = studio.read("tanta", [-24.0, -24.0])
  studio.add_quiet_room()
  studio.add_knock(stretch(said[0].end, 290, 20), clatter_hz)
  found = survey(studio.samples(), rate, Settings {})
  expect found.takes.map(reading => reading.has_knock) == [false, false]
}

test "a knock that the boundary between two takes cuts in two spoils both" {
  var studio = Studio(rate)
  said = studio.read("sisas", [-30.0, -30.0, -33.0])
  studio.add_quiet_room()
  for delay_ms in [190, 491] {
    studio.add_knock(stretch(said[0].end, delay_ms, 30), 50.0, height: 0.11, decay_ms: 1e9)
  }

  found = survey(studio.samples(), rate, Settings {})
  expect found.takes[0].speech.end == stretch(said[0].end, 190, 15).end
  expect found.takes.map(reading => reading.has_knock) == [true, true, false]
}

test "a knock that dies away inside a vowel doesn't split its take" {
  var studio = Studio(rate)
  said = studio.read("misk'i", [-23.0, -24.0, -25.0])
  studio.add_quiet_room()
  studio.add_knock(stretch(said[0].start, 80, 120), clatter_hz)
  found = survey(studio.samples(), rate, Settings { word_pause_ms: 1_000 })
  expect found.takes.map(reading => reading.has_knock) == [true, false, false]
  expect found.groups.map(group => group.best) == [1]
}

test "half of a take that a knock has split isn't chosen" {
  var studio = Studio(rate)
  said = studio.read("misk'i", [-23.0, -24.0, -25.0])
  studio.add_quiet_room()
  studio.add_knock(stretch(said[0].start, 180, 240), clatter_hz, decay_ms: 50.0)
  found = survey(studio.samples(), rate, Settings { word_pause_ms: 1_000 })
  expect found.takes.size == 4
  expect found.groups.map(group => group.best) == [2]
}

test "knocks that lengthen or shorten two takes don't make the third seem odd" {
  // A thump after a word passes for a vowel, and a soft vowel after a thump passes for its echo.
  (word, db, delay_ms) = each(("tanta", -24.0, 700), ("ta", -24.0, 250), ("ta", -32.0, 20))
  var studio = Studio(rate)
  said = studio.read(word, [db, db, db - 3.0])
  studio.add_quiet_room()
  for number in 0..2 {
    studio.add_knock(stretch(said[number].start, delay_ms, 120), thump_hz)
  }

  expect survey(studio.samples(), rate, Settings {}).groups.map(group => group.best) == [2]
}

type LastTake = wins | loses | lacks_its_opening | among_other_takes

// Reads a word twice with a knock in or near each take, and then either once more or as a false
// start. Returns what becomes of that last take.
fn last_take_after(knock: Knock, is_whole: Bool, seed: u64) -> LastTake {
  var rng = random.new(seed)
  word = some_words[rng.below(some_words.size)]
  var studio = Studio(rate, seed)
  said = studio.read(word, [-30.0, -30.0])
  studio.add_quiet_room()
  for spoken in said {
    knock.add_to(
      edit studio,
      spoken.start - rate / 5 + rng.below(spoken.size() + 2 * rate / 5),
      -30.0,
    )
  }

  last = studio.say(if is_whole { word } else { "ta" }, -33.0)
  studio.add_hiss(Span { start: last.start, end: studio.pause(600).end }, -68.0)
  found = survey(studio.samples(), rate, Settings { word_pause_ms: 1_000 })
  [group] = found.groups else panic("one word")

  // A knock in a pause can pass for a take, or join the start of one take to the take before it.
  if found.takes.size != 3 or found.takes[0].speech.end > said[1].start {
    return :among_other_takes
  }

  // The second knock can also cost the last take its opening, and then it's spoiled like the
  // others. It has to be flagged if it lost more than the unfaded padding, and may be from half of
  // that.
  lost_ms = (found.takes[2].speech.start - last.start) * 1_000 / rate
  if lost_ms > 50 { expect found.takes[2].has_knock }
  if lost_ms > 25 and found.takes[2].has_knock { return :lacks_its_opening }

  if found.takes[group.best].speech.end >= last.end { :wins } else { :loses }
}

test "a take that loses 40 ms of its opening to a knock is flagged" {
  knock = Knock { shape: :rattle, pitch: 10, extra_db: 8 }
  expect last_take_after(knock, true, 4_616_368_059_780_800_896) == :lacks_its_opening
}

test "two knocked takes lose to a whole reading, and beat a false start" (
  knock: Knock,
  is_whole: Bool,
  seed: u64,
) {
  // The next test bounds how many sessions this leaves out.
  outcome = last_take_after(knock, is_whole, seed)
  if outcome is :wins | :loses { expect (outcome is :wins) == is_whole }
}

test "knocks in or near two takes seldom change which takes there are" {
  set_time_limit(120s)
  (shape, most_in_1_000) = each((KnockShape.thud, 20), (KnockShape.tap, 3), (KnockShape.rattle, 3))
  var rng = random.new(1), changed = 0, spoiled = 0
  for _ in 0..1_000 {
    knock = Knock { shape, pitch: rng.between(0, 14), extra_db: rng.between(0, 8) }
    is_whole = rng.chance(0.5)
    match last_take_after(knock, is_whole, rng.next()) {
      :wins => expect is_whole
      :loses => expect not is_whole
      :lacks_its_opening => spoiled += 1
      :among_other_takes => changed += 1
    }
  }

  expect changed <= most_in_1_000 and spoiled <= 10
}
