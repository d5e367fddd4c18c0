// The minimum length of a saved word. src/padding.tests tries the arithmetic by itself.

import wordtrim { BadCorrection, Settings, Span, Take, Word, survey, trim, unity_gain }
import ../demo/studio { Studio }
import ../src/audio { SampleRate }
import ./helpers { correct, only_word, rate, stretch, takes_by_group }

const short_word = "huk"
const long_word = "yachachiq"

fn at_least(min_length_ms: Int) -> Settings { Settings { word_pause_ms: 3_000, min_length_ms } }

// Three takes of the short word, with plenty of pause to lengthen them into.
fn short_session(sample_rate: SampleRate = rate) -> List<i16> {
  var studio = Studio(sample_rate)
  _ = studio.read(short_word, [-20.0; 3], lead_ms: 2_000, pause_ms: 2_000)
  studio.add_quiet_room()
  studio.samples()
}

// How much longer a take's padding is at its end than at its start.
fn padding_difference(reading: Take) -> Int {
  (reading.bounds.end - reading.speech.end) - (reading.speech.start - reading.bounds.start)
}

test "a short word reaches the minimum length, with the same take, speech and gain" {
  samples = short_session()
  plain = only_word(samples, at_least(0))
  expect 500 <= plain.chosen.bounds.size() * 1_000 / rate <= 800

  word = only_word(samples, at_least(1_000))
  expect word.chosen.bounds.size() == 16_000
  expect word == Word { ..plain, chosen: Take { ..plain.chosen, bounds: word.chosen.bounds } }
  expect padding_difference(word.chosen) is 0 | 1
}

test "a word that's over the minimum length is saved as it would be without one" {
  var studio = Studio(rate)
  _ = studio.read(short_word, [-20.0; 3], lead_ms: 2_000, pause_ms: 2_000)
  _ = studio.read(long_word, [-20.0; 3], lead_ms: 2_000, pause_ms: 2_000)
  studio.add_quiet_room()

  var samples = studio.samples(), plain_samples = copy samples
  plain = trim(edit plain_samples, rate, 2, at_least(0))
  words = trim(edit samples, rate, 2, at_least(1_000))
  expect words[0].chosen.bounds.size() == 16_000
  expect words[1] == plain[1]

  Span { start, end } = words[1].chosen.bounds
  expect end - start > 16_000 and samples[start..end] == plain_samples[start..end]
}

test "the minimum length is rounded up to a whole sample, and an odd one goes at the end" {
  samples = short_session(11_025)
  saved = [1_000, 1_002].map(ms => only_word(samples, at_least(ms), 11_025).chosen)
  expect saved.map(reading => reading.bounds.size()) == [11_025, 11_048]
  expect saved.map(padding_difference).sorted() == [0, 1]
}

test "at an end of the recording, the other side makes up the minimum length" {
  (lead_ms, pause_ms) = each((150, 2_000), (2_000, 150))
  var studio = Studio(rate)
  _ = studio.read(short_word, [-20.0], lead_ms: lead_ms, pause_ms: pause_ms)
  studio.add_quiet_room()

  samples = studio.samples()
  start = if lead_ms < pause_ms { 0 } else { samples.size - 24_000 }
  expect only_word(samples, at_least(1_500)).chosen.bounds == Span { start, end: start + 24_000 }
}

test "a word that can't reach the minimum length is as long as it can be" {
  var studio = Studio(rate)
  _ = studio.read(short_word, [-20.0], pause_ms: 1_000)
  studio.add_quiet_room()
  samples = studio.samples()
  expect only_word(samples, at_least(10_000)).chosen.bounds == Span { start: 0, end: samples.size }
}

test "only the outer half of what the minimum length adds is faded" {
  before = short_session()
  var samples = copy before
  settings = Settings { ..at_least(1_000), padding_ms: 0 }
  [word] = trim(edit samples, rate, 1, settings) else panic("one word")
  Take { bounds, speech, .. } = word.chosen
  expect bounds.size() == 16_000
  expect samples[bounds.start] == 0 and samples[bounds.end - 1] == 0
  expect every at in (bounds.start + speech.start).ceil_div(2)..(speech.end + bounds.end) / 2 {
    F64(samples[at]).is_near(F64(before[at]) * F64(word.gain) / F64(unity_gain), 0.5)
  }
}

test "a minimum length that's out of range is a bad setting" {
  before = short_session()
  var samples = copy before
  settings = at_least(each(-1, 10_001, Int.min_value(), Int.max_value()))
  expect survey(samples, rate, settings) fails :bad_settings
  expect trim(edit samples, rate, 1, settings) fails :bad_settings
  expect samples == before
}

test "the minimum length stops halfway to the next take, even a dropped one" {
  var samples = short_session()
  found = survey(samples, rate, at_least(0)).takes
  corrections = correct(samples, [(:drop, 0), (:pick, 1)])
  [word] = trim(edit samples, rate, 1, at_least(10_000), corrections) else panic("one word")
  expect word.chosen.bounds.start == (found[0].speech.end + found[1].speech.start) / 2
  expect word.chosen.bounds.end == (found[1].speech.end + found[2].speech.start) / 2
}

// Two takes of the short word. The first is the cleaner, but has a click 700 ms before it.
fn clicked_pause(click: i16) -> List<i16> {
  var studio = Studio(rate)
  said = studio.read(short_word, [-30.0, -33.0])
  studio.add_quiet_room()
  var samples = studio.samples()
  samples[stretch(said[0].start, -700, 0).start] = click
  samples
}

test "a take is clipped if the minimum length takes in a clipped sample" {
  samples = clicked_pause(32_767)
  expect only_word(samples, at_least(0)).take_number == 0
  expect only_word(samples, at_least(2_000)).take_number == 1
  expect survey(
    samples,
    rate,
    at_least(2_000),
    correct(samples, [(:pick, 0)]),
  ) fails :bad_correction(BadCorrection { reason: :clipped_pick, position: 0 })
}

test "a click that the minimum length takes in isn't raised past -1 dB" {
  var samples = clicked_pause(20_000)
  expect only_word(samples, at_least(0)).gain > 2 * unity_gain

  [word] = trim(edit samples, rate, 1, at_least(2_000)) else panic("one word")
  expect word.take_number == 0 and word.gain == 29_204 * unity_gain / 20_000
}

type PauseMs = Int where 0 <= it <= 2_000
type FewPauses = List<PauseMs> where it.size <= 6
type MinLengthMs = Int where 0 <= it <= 10_000

test "a minimum length only widens the takes, and by no more than it needs" (
  pauses_ms: FewPauses,
  padding_ms: u8,
  min_length_ms: MinLengthMs,
) {
  var studio = Studio(rate)
  for at, ms in pauses_ms {
    word = if at % 2 == 0 { short_word } else { long_word }
    _ = studio.read(word, [-20.0], lead_ms: ms, pause_ms: 0)
  }

  studio.add_room()
  samples = studio.samples()
  plain = survey(samples, rate, Settings { padding_ms })
  found = survey(samples, rate, Settings { padding_ms, min_length_ms })
  expect takes_by_group(found) == takes_by_group(plain)
    and found.word_pause_ms == plain.word_pause_ms
  for at, reading in found.takes {
    padded = plain.takes[at].bounds
    expect Take { ..reading, bounds: padded } == plain.takes[at]
    expect reading.bounds.start <= padded.start and padded.end <= reading.bounds.end
    expect reading.bounds.size() <= max(padded.size(), min_length_ms * rate / 1_000)
  }
}
