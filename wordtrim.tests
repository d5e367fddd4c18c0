// The two calls as a whole: an ordinary session, the settings and the refusals. Every other subject
// has a file in test/, and test/helpers.tests shows how to build a session.

import ./demo/studio { Studio }
import ./test/helpers { rate }

// Three words that differ only in their first consonant. Take 3 is clipped, and 7 and 8 are noisy,
// so the best are 1, 5 and 6.
fn session() -> (List<i16>, List<Span>) {
  var studio = Studio(rate)
  var said = studio.read("tanta", [-22.0, -14.0, -20.0], lead_ms: 700, pause_ms: 500)
  said += studio.read("thanta", [-3.0, -22.0, -16.0], lead_ms: 700, pause_ms: 500)
  said += studio.read("t'anta", [-24.0, -16.0, -16.0], lead_ms: 700, pause_ms: 500)
  studio.add_hiss(Span { start: said[7].start - rate / 5, end: said[8].end + rate / 5 }, -40.0)
  studio.add_room()
  (studio.samples(), said)
}

test "a survey finds each word's takes, and the best of them" {
  (samples, _) = session()
  found = survey(samples, rate, Settings {})
  expect found.groups.map(group => (group.takes.start, group.takes.end)) == [(0, 3), (3, 6), (6, 9)]
  expect found.groups.map(group => group.best) == [1, 5, 6]
  expect found.takes.find_where(reading => reading.clipped_samples > 0) == 3
  expect found.takes[3].signal_to_noise_db > found.takes[5].signal_to_noise_db
  expect survey(samples, rate, Settings { word_pause_ms: found.word_pause_ms }) == found
}

test "a given word pause replaces the learned one" {
  (samples, _) = session()
  expect survey(samples, rate, Settings { word_pause_ms: 5_000 }).groups.size == 1
}

test "a bad rate or setting is refused" {
  expect survey([], each(-1, 0, 7_999, 384_001), Settings {}) fails :bad_sample_rate
  for settings in [
    Settings { word_pause_ms: 0 },
    Settings { padding_ms: -1 },
    Settings { padding_ms: 10_001 },
    Settings { level_db: 0.1 },
    Settings { level_db: -60.1 },
    Settings { level_db: F64.nan() },
    Settings { clip_level: 0 },
    Settings { clip_level: 32_768 },
  ] {
    expect survey([], rate, settings) fails :bad_settings
  }
}

test "a setting at either end of its range is accepted" {
  for settings in [
    Settings { word_pause_ms: 1, padding_ms: 0, level_db: -60.0, clip_level: 1 },
    Settings {
      word_pause_ms: Int.max_value(),
      padding_ms: 10_000,
      level_db: 0.0,
      clip_level: 32_767,
    },
  ] {
    // Noise leaves no pause at all between the last two of the nine takes.
    word_count = if settings.word_pause_ms == 1 { 8 } else { 1 }
    var samples = session().0
    expect trim(edit samples, rate, word_count, settings).size == word_count
  }
}

expect default_settings() == Settings {
  word_pause_ms: none,
  padding_ms: 100,
  level_db: -23.0,
  clip_level: 32_700,
  accept_uneven: false,
  min_length_ms: 0,
}

test "the chosen takes come out whole, at the same level, and nothing else changes" {
  (before, said) = session()
  var samples = copy before
  words = trim(edit samples, rate, 3, Settings {})
  expect words.map(word => (word.take_number, word.take_count)) == [(1, 3), (2, 3), (0, 3)]

  after = survey(samples, rate, Settings {})
  for at, number in [1, 5, 6] {
    Take { bounds, speech, .. } = words[at].chosen
    expect speech.start <= said[number].start and said[number].end <= speech.end
    expect speech.start - bounds.start == rate / 10 and bounds.end - speech.end == rate / 10
    expect samples[bounds.start] == 0 and samples[bounds.end - 1] == 0
    expect after.takes[number].level_db.is_near(-23.0, 0.1)
  }

  expect every at in 0..samples.size {
    samples[at] == before[at]
      or words.any(word => word.chosen.bounds.start <= at < word.chosen.bounds.end)
  }
}

test "the wrong number of words changes nothing" {
  (before, _) = session()
  var samples = copy before
  expect trim(edit samples, rate, each(-1, 0, 2, 4, 9), Settings {}) fails :wrong_group_count(3)
  expect samples == before
}

test "an empty recording matches an empty word list" {
  var samples = List<i16>()
  expect trim(edit samples, rate, 0, Settings {}).is_empty()
  expect trim(edit samples, rate, 1, Settings {}) fails :wrong_group_count(0)
}

// A square wave, or a constant if it's longer than its half period.
data Burst { value: i16, half_period: u8, length: u8 }

test "any odd signal is trimmed without a panic" (bursts: List<Burst>, padding_ms: u8) {
  var samples = List<i16>()
  for burst in bursts {
    for at in 0..Int(burst.length) * 13 {
      samples.push(if at / (Int(burst.half_period) + 1) % 2 == 0 { burst.value } else { 0 })
    }

    samples.grow_by(Int(burst.half_period) * 20, 0)
  }

  settings = Settings { padding_ms: Int(padding_ms), level_db: 0.0, accept_uneven: true }
  count = survey(samples, 8_000, settings).groups.size
  words = trim(edit samples, 8_000, count, settings)
  expect words.size == count
  expect words.all(
    word => word.chosen.level_db.is_finite() and word.chosen.signal_to_noise_db.is_finite()
  )
}
