import random
import ./demo/studio { Manner, Studio }
import ./test/helpers { clatter_hz, is_saved_whole, mean_square_db, rate, stretch, thump_hz }

// Reads a word once at each level, and returns where each take lies.
fn read(edit studio: Studio, word: Str, levels: [F64]) -> List<Span> {
  _ = studio.pause(700)
  var said = List<Span>()
  for db in levels {
    said.push(studio.say(word, db))
    _ = studio.pause(500)
  }

  said
}

// Three words that differ only in their first consonant. The best takes are numbers 1, 5 and 6.
fn session() -> (List<i16>, List<Span>) {
  var studio = Studio(rate)
  var said = read(edit studio, "tanta", [-22.0, -14.0, -20.0])
  said += read(edit studio, "thanta", [-3.0, -22.0, -16.0])  // The first is clipped.
  said += read(edit studio, "t'anta", [-24.0, -16.0, -16.0])
  studio.add_hiss(Span { start: said[7].start - rate / 5, end: said[8].end + rate / 5 }, -40.0)
  studio.add_room()
  (studio.samples(), said)
}

test "a survey finds each word's takes, and the best of them" {
  (samples, _) = session()
  found = survey(samples, rate, Settings {})
  expect found.groups.map(group => (group.takes.start, group.takes.end)) == [(0, 3), (3, 6), (6, 9)]
  expect found.groups.map(group => group.best) == [1, 5, 6]
  expect found.takes.find_where(reading => reading.clipped_samples > 0) == 3
  expect found.takes[3].signal_to_noise_db > found.takes[5].signal_to_noise_db
  expect survey(samples, rate, Settings { word_pause_ms: found.word_pause_ms }) == found
}

test "a given word pause replaces the learned one" {
  (samples, _) = session()
  expect survey(samples, rate, Settings { word_pause_ms: 5_000 }).groups.size == 1
}

test "a bad rate or setting is refused" {
  expect survey([], each(-1, 0, 7_999, 384_001), Settings {}) fails :bad_sample_rate
  for settings in [
    Settings { word_pause_ms: 0 },
    Settings { padding_ms: -1 },
    Settings { padding_ms: 10_001 },
    Settings { level_db: 0.1 },
    Settings { level_db: -60.1 },
    Settings { level_db: F64.nan() },
    Settings { clip_level: 0 },
    Settings { clip_level: 32_768 },
  ] {
    expect survey([], rate, settings) fails :bad_settings
  }
}

test "a setting at either end of its range is accepted" {
  for settings in [
    Settings { word_pause_ms: 1, padding_ms: 0, level_db: -60.0, clip_level: 1 },
    Settings {
      word_pause_ms: Int.max_value(),
      padding_ms: 10_000,
      level_db: 0.0,
      clip_level: 32_767,
    },
  ] {
    // Noise leaves no pause at all between the last two of the nine takes.
    word_count = if settings.word_pause_ms == 1 { 8 } else { 1 }
    var samples = session().0
    expect trim(edit samples, rate, word_count, settings).size == word_count
  }
}

expect default_settings() == Settings {
  word_pause_ms: none,
  padding_ms: 100,
  level_db: -23.0,
  clip_level: 32_700,
  accept_uneven: false,
  min_length_ms: 0,
}

test "the chosen takes come out whole, at the same level, and nothing else changes" {
  (before, said) = session()
  var samples = copy before
  words = trim(edit samples, rate, 3, Settings {})
  expect words.map(word => (word.take_number, word.take_count)) == [(1, 3), (2, 3), (0, 3)]

  after = survey(samples, rate, Settings {})
  for at, number in [1, 5, 6] {
    Take { bounds, speech, .. } = words[at].chosen
    expect speech.start <= said[number].start and said[number].end <= speech.end
    expect speech.start - bounds.start == rate / 10 and bounds.end - speech.end == rate / 10
    expect samples[bounds.start] == 0 and samples[bounds.end - 1] == 0
    expect after.takes[number].level_db.is_near(-23.0, 0.1)
  }

  expect every at in 0..samples.size {
    samples[at] == before[at]
      or words.any(word => word.chosen.bounds.start <= at < word.chosen.bounds.end)
  }
}

test "the wrong number of words changes nothing" {
  (before, _) = session()
  var samples = copy before
  expect trim(edit samples, rate, each(-1, 0, 2, 4, 9), Settings {}) fails :wrong_group_count(3)
  expect samples == before
}

test "an empty recording matches an empty word list" {
  var samples = List<i16>()
  expect trim(edit samples, rate, 0, Settings {}).is_empty()
  expect trim(edit samples, rate, 1, Settings {}) fails :wrong_group_count(0)
}

// A square wave, or a constant if it's longer than its half period.
data Burst { value: i16, half_period: u8, length: u8 }

test "any odd signal is trimmed without a panic" (bursts: List<Burst>, padding_ms: u8) {
  var samples = List<i16>()
  for burst in bursts {
    for at in 0..Int(burst.length) * 13 {
      samples.push(if at / (Int(burst.half_period) + 1) % 2 == 0 { burst.value } else { 0 })
    }

    samples.grow_by(Int(burst.half_period) * 20, 0)
  }

  settings = Settings { padding_ms: Int(padding_ms), level_db: 0.0, accept_uneven: true }
  count = survey(samples, 8_000, settings).groups.size
  words = trim(edit samples, 8_000, count, settings)
  expect words.size == count
  expect words.all(
    word => word.chosen.level_db.is_finite() and word.chosen.signal_to_noise_db.is_finite()
  )
}

// A session of one word, read once at each level in a quiet room, and where each take lies.
fn one_word(
  word: Str,
  levels: [F64],
  seed: u64 = 1,
  manner: Manner = Manner {},
) -> (Studio, List<Span>) {
  var studio = Studio(rate, seed), said = List<Span>()
  _ = studio.pause(1_000)
  for db in levels {
    said.push(studio.say(word, db, manner))
    _ = studio.pause(600)
  }

  studio.add_hiss(studio.whole(), -68.0)
  (studio, said)
}

// Reads "tanta" at each level, with a knock 20 ms into the first vowel of some takes, and trims it.
// Returns the chosen take's number, and the level that its last vowel ends up at.
fn trim_knocked(levels: [F64], hz: F64, knocked: [Int]) -> (Size, F64) {
  var (studio, said) = one_word("tanta", levels)
  for number in knocked { studio.add_knock(stretch(said[number].start, 30, 120), hz) }

  var samples = studio.samples()
  [word] = trim(edit samples, rate, 1, Settings {}) else panic("one word")
  saved = samples[word.chosen.bounds.start..word.chosen.bounds.end]
  expect word.take_count == 3 and saved.all(sample => sample.abs() <= 29_204)

  (word.take_number, mean_square_db(samples, stretch(said[word.take_number].end, -160, 160)))
}

test "a soft word or a loud one reaches whatever level is asked for" {
  (studio, said) = one_word("tanta", [each(-48.0, -30.0, -10.0)])
  level_db = each(-60.0, -35.0, -12.0)
  var samples = studio.samples()
  _ = trim(edit samples, rate, 1, Settings { level_db })

  // This vowel is 1.2 dB above the word's level, which counts the softer "n" too.
  expect mean_square_db(samples, stretch(said[0].end, -160, 160)).is_near(level_db + 1.2, 0.3)
}

test "a word that can't reach the level is raised until its peak is at -1 dB" {
  var samples = one_word("tanta", [each(-48.0, -10.0)]).0.samples()
  _ = trim(edit samples, rate, 1, Settings { level_db: 0.0 })
  expect samples.map(sample => Int(sample).abs()).max() == 29_204
}

test "a take with a thump or a clatter isn't chosen" {
  levels = [-23.0, -24.0, -25.0]
  (hz, knocked) = each((thump_hz, 1), (clatter_hz, 2))
  (number, vowel_db) = trim_knocked(levels, hz, [knocked])
  expect number == 0
  expect vowel_db.is_near(-21.8, 0.1)
}

test "the softest take wins if both of the others have a knock" {
  expect trim_knocked([-23.0, -24.0, -25.0], thump_hz, [0, 1]).0 == 2
}

test "a knocked take beats clipped ones, and its vowels reach their level" {
  (number, vowel_db) = trim_knocked([-3.0, -24.0, -3.0], thump_hz, [1])
  expect number == 1
  expect vowel_db.is_near(-21.8, 1.5)
}

test "the vowels reach their level when every take has a knock" {
  (_, vowel_db) = trim_knocked([-24.0, -24.0, -24.0], thump_hz, [0, 1, 2])
  expect vowel_db.is_near(-21.8, 1.5)
}

const some_words = ["tanta", "thanta", "t'anta", "mama", "qhapaq", "sisas"]

// Each kind is clearly louder than the vowels if it starts `least_db` above them.
table KnockShape | ms: Size | decay_ms: F64 | least_db: F64 {
  thud           | 120      | 30.0          | 11.0
  tap            | 40       | 10.0          | 15.0
  rattle         | 30       | 1e9           | 8.0
}

data Knock {
  shape: KnockShape,
  // Its pitch is this many half octaves above 50 Hz.
  pitch: Int where 0 <= it <= 14,
  extra_db: Int where 0 <= it <= 8,
}

// Adds the knock to a take whose vowels are at `vowel_db`, starting at the sample `start`.
fn Knock.add_to(self, edit studio: Studio, start: Size, vowel_db: F64) {
  hz = 50.0 * F64(2).pow(F64(@pitch) / 2.0)
  height = F64(2).sqrt() * audio.amplitude(vowel_db + @shape.least_db + F64(@extra_db))
  studio.add_knock(stretch(start, 0, @shape.ms), hz, height, @shape.decay_ms)
}

test "no knock makes its take seem cleaner or louder" (knock: Knock, seed: u64) {
  var rng = random.new(seed)
  var (studio, said) = one_word(some_words[rng.below(some_words.size)], [-30.0, -33.0], seed)
  without = survey(studio.samples(), rate, Settings {}).takes[0]
  knock.add_to(edit studio, said[0].start + rng.below(said[0].size()), -30.0)

  found = survey(studio.samples(), rate, Settings {})
  expect found.takes.map(reading => reading.clipped_samples) == [0, 0]
  expect found.takes[0].signal_to_noise_db <= without.signal_to_noise_db
  expect found.takes[0].level_db.is_near(without.level_db, 1.5)

  // The other take wins, unless the knock cost it its opening, as in the next test.
  lacks_opening = not is_saved_whole(found.takes[1], said[1])
  expect found.takes.map(reading => reading.has_knock) == [true, lacks_opening]
  expect found.groups.size == 1 and (lacks_opening or found.groups[0].best == 1)
}

test "a knock at the end of one take is flagged in the next too, if it hid its opening" {
  var (studio, said) = one_word("qhapaq", [-30.0, -33.0], seed: 6)
  knock = Knock { shape: :thud, pitch: 12, extra_db: 7 }
  knock.add_to(edit studio, stretch(said[0].start, 620, 0).start, -30.0)
  found = survey(studio.samples(), rate, Settings {}).takes
  expect not is_saved_whole(found[1], said[1])
  expect found.map(reading => reading.has_knock) == [true, true]
}

test "a knock that rings for longer than a thump still loses" {
  manner = Manner { vowel_ms: each(80, 160), drop_db: 7.0 }
  var (studio, said) = one_word("tata", [-23.0, -24.0, -25.0], manner: manner)
  knock = stretch(said[0].start, each(30, 200), 120)
  studio.add_knock(knock, each(thump_hz, clatter_hz), decay_ms: 60.0)
  found = survey(studio.samples(), rate, Settings {})
  expect found.takes.map(reading => reading.has_knock) == [true, false, false]
  expect found.groups.map(group => group.best) == [1]
}

test "knocks that lengthen or shorten two takes don't make the third seem odd" {
  // A thump after a word passes for a vowel, and a soft vowel after a thump passes for its echo.
  (word, db, delay_ms) = each(("tanta", -24.0, 700), ("ta", -24.0, 250), ("ta", -32.0, 20))
  var (studio, said) = one_word(word, [db, db, db - 3.0])
  for number in 0..2 {
    studio.add_knock(stretch(said[number].start, delay_ms, 120), thump_hz)
  }

  expect survey(studio.samples(), rate, Settings {}).groups.map(group => group.best) == [2]
}

test "a knock that dies away inside a vowel doesn't split its take" {
  var (studio, said) = one_word("misk'i", [-23.0, -24.0, -25.0])
  studio.add_knock(stretch(said[0].start, 80, 120), clatter_hz)
  found = survey(studio.samples(), rate, Settings { word_pause_ms: 1_000 })
  expect found.takes.map(reading => reading.has_knock) == [true, false, false]
  expect found.groups.map(group => group.best) == [1]
}

test "half of a take that a knock has split isn't chosen" {
  var (studio, said) = one_word("misk'i", [-23.0, -24.0, -25.0])
  studio.add_knock(stretch(said[0].start, 180, 240), clatter_hz, decay_ms: 50.0)
  found = survey(studio.samples(), rate, Settings { word_pause_ms: 1_000 })
  expect found.takes.size == 4
  expect found.groups.map(group => group.best) == [2]
}

test "a take whose pop or breath is lost behind a knock isn't chosen" {
  var (studio, said) = one_word(each("t'anta", "thanta"), [-27.0, -27.0, -30.0])
  for number in 0..2 {
    studio.add_knock(stretch(said[number].start, -190, 40), clatter_hz)
  }

  expect survey(studio.samples(), rate, Settings {}).groups.map(group => group.best) == [2]
}

test "a take has a knock if one far back in the pause cost it its breath" {
  var (studio, said) = one_word("hatun", [-22.0])
  studio.add_knock(stretch(said[0].start, -400, 40), clatter_hz)
  [reading] = survey(studio.samples(), rate, Settings {}).takes else panic("one take")
  expect reading.speech.start > stretch(said[0].start, 0, 100).end
  expect reading.has_knock
}

test "no knock costs a word its opening without a warning" (knock: Knock, seed: u64) {
  var rng = random.new(seed)
  word = ["thanta", "t'anta", "hatun", "q'ah"][rng.below(4)]
  var (studio, said) =
    one_word(word, [-26.0], seed, Manner { ..Manner.draw(edit rng), stressed: 0 })
  knock.add_to(edit studio, stretch(said[0].start, -rng.between(30, 1_000), 0).start, -26.0)

  // The first 50 ms of padding aren't faded, and a knock that passes for a take shows in the count.
  found = survey(studio.samples(), rate, Settings {}).takes
  is_whole = found[0].speech.start <= stretch(said[0].start, 0, 50).end
  expect found.size == 2 or (found.size == 1 and (is_whole or found[0].has_knock))
}

test "a knock in the middle of a pause spoils neither take" {
  var (studio, said) = one_word("tanta", [-24.0, -24.0])
  studio.add_knock(stretch(said[0].end, 290, 20), clatter_hz)
  found = survey(studio.samples(), rate, Settings {})
  expect found.takes.map(reading => reading.has_knock) == [false, false]
}

test "a knock that the boundary between two takes cuts in two spoils both" {
  var (studio, said) = one_word("sisas", [-30.0, -30.0, -33.0])
  for delay_ms in [190, 491] {
    studio.add_knock(stretch(said[0].end, delay_ms, 30), 50.0, height: 0.11, decay_ms: 1e9)
  }

  found = survey(studio.samples(), rate, Settings {})
  expect found.takes[0].speech.end == stretch(said[0].end, 190, 15).end
  expect found.takes.map(reading => reading.has_knock) == [true, true, false]
}

type LastTake = wins | loses | lacks_its_opening | among_other_takes

// Reads a word twice with a knock in or near each take, and then either once more or as a false
// start. Returns what becomes of that last take.
fn last_take_after(knock: Knock, is_whole: Bool, seed: u64) -> LastTake {
  var rng = random.new(seed)
  word = some_words[rng.below(some_words.size)]
  var (studio, said) = one_word(word, [-30.0, -30.0], seed)
  for spoken in said {
    knock.add_to(
      edit studio,
      spoken.start - rate / 5 + rng.below(spoken.size() + 2 * rate / 5),
      -30.0,
    )
  }

  last = studio.say(if is_whole { word } else { "ta" }, -33.0)
  studio.add_hiss(Span { start: last.start, end: studio.pause(600).end }, -68.0)
  found = survey(studio.samples(), rate, Settings { word_pause_ms: 1_000 })
  [group] = found.groups else panic("one word")

  // A knock in a pause can pass for a take, or join the start of one take to the take before it.
  if found.takes.size != 3 or found.takes[0].speech.end > said[1].start {
    return :among_other_takes
  }

  // The second knock can also cost the last take its opening, and then it's spoiled like the
  // others.
  // It has to be flagged if it lost more than the unfaded padding, and may be from half of that.
  lost_ms = (found.takes[2].speech.start - last.start) * 1_000 / rate
  if lost_ms > 50 { expect found.takes[2].has_knock }
  if lost_ms > 25 and found.takes[2].has_knock { return :lacks_its_opening }

  if found.takes[group.best].speech.end >= last.end { :wins } else { :loses }
}

test "a take that loses 40 ms of its opening to a knock is flagged" {
  knock = Knock { shape: :rattle, pitch: 10, extra_db: 8 }
  expect last_take_after(knock, true, 4_616_368_059_780_800_896) == :lacks_its_opening
}

test "two knocked takes lose to a whole reading, and beat a false start" (
  knock: Knock,
  is_whole: Bool,
  seed: u64,
) {
  // The next test bounds how many sessions this leaves out.
  outcome = last_take_after(knock, is_whole, seed)
  if outcome is :wins | :loses { expect (outcome is :wins) == is_whole }
}

test "knocks in or near two takes seldom change which takes there are" {
  set_time_limit(120s)
  (shape, most_in_1_000) = each((KnockShape.thud, 20), (KnockShape.tap, 3), (KnockShape.rattle, 3))
  var rng = random.new(1), changed = 0, spoiled = 0
  for _ in 0..1_000 {
    knock = Knock { shape, pitch: rng.between(0, 14), extra_db: rng.between(0, 8) }
    is_whole = rng.chance(0.5)
    match last_take_after(knock, is_whole, rng.next()) {
      :wins => expect is_whole
      :loses => expect not is_whole
      :lacks_its_opening => spoiled += 1
      :among_other_takes => changed += 1
    }
  }

  expect changed <= most_in_1_000 and spoiled <= 10
}
