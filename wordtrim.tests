import ./demo/studio { Studio }

const rate = 16_000

// Reads a word once at each level, and returns where each take lies.
fn read(edit studio: Studio, word: Str, levels: [F64]) -> List<Span> {
  _ = studio.pause(700)
  var said = List<Span>()
  for db in levels {
    said.push(studio.say(word, db))
    _ = studio.pause(500)
  }

  said
}

// Three words that differ only in their first consonant. The best takes are numbers 1, 5 and 6.
fn session() -> (List<i16>, List<Span>) {
  var studio = Studio(rate)
  var said = read(edit studio, "tanta", [-22.0, -14.0, -20.0])
  said += read(edit studio, "thanta", [-3.0, -22.0, -16.0])  // The first is clipped.
  said += read(edit studio, "t'anta", [-24.0, -16.0, -16.0])
  studio.add_hiss(Span { start: said[7].start - rate / 5, end: said[8].end + rate / 5 }, -40.0)
  studio.add_room()
  (studio.samples(), said)
}

test "a survey finds each word's takes, and the best of them" {
  (samples, _) = session()
  found = survey(samples, rate, Settings {})
  expect found.groups.map(group => (group.takes.start, group.takes.end)) == [(0, 3), (3, 6), (6, 9)]
  expect found.groups.map(group => group.best) == [1, 5, 6]
  expect found.takes.find_where(reading => reading.clipped_samples > 0) == 3
  expect found.takes[3].signal_to_noise_db > found.takes[5].signal_to_noise_db
  expect survey(samples, rate, Settings { word_pause_ms: found.word_pause_ms }) == found
}

test "a given word pause replaces the learned one" {
  (samples, _) = session()
  expect survey(samples, rate, Settings { word_pause_ms: 5_000 }).groups.size == 1
}

test "silence has no groups" {
  expect survey(List.filled(each(0, 1, rate), i16(0)), rate, Settings {}).groups.is_empty()
}

test "a bad rate or setting is refused" {
  expect survey([], each(-1, 0, 7_999, 384_001), Settings {}) fails :bad_sample_rate
  for settings in [
    Settings { word_pause_ms: 0 },
    Settings { padding_ms: -1 },
    Settings { padding_ms: 10_001 },
    Settings { level_db: 0.1 },
    Settings { level_db: -60.1 },
    Settings { level_db: F64.nan() },
    Settings { clip_level: 0 },
    Settings { clip_level: 32_768 },
  ] {
    expect survey([], rate, settings) fails :bad_settings
  }
}
