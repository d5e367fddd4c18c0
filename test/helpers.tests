// What the tests of whole sessions share. Each subject has a file of its own in this folder.
//
// A test builds its session in a `Studio`. It reads the words, adds a room and any mishap, and
// hands the samples to the library:
//
//   var studio = Studio(rate)
//   said = studio.read("tanta", [-20.0, -24.0, -22.0])
//   studio.add_room()
//   studio.add_knock(stretch(said[0].start, 30, 120), thump_hz)
//   found = takes_in(studio.samples())
//
// Takes count from 0, as they do in the library.

import wordtrim { Action, Correction, Settings, Span, Survey, Take, Word, survey, trim }
import ../demo/studio { Studio }
import ../src/audio { SampleRate, decibels }
import ../src/bands

pub const rate = 16_000

// The pitches of a low knock and a high one.
pub const thump_hz = 150.0
pub const clatter_hz = 2_000.0

// Runs the test once with each of five seeds.
pub fn each_seed() -> u64 { u64(each(1..=5)) }

// The `ms` that start `delay_ms` after the sample at `origin`.
pub fn stretch(origin: Size, delay_ms: Int, ms: Size) -> Span {
  start = origin + delay_ms * rate / 1_000
  Span { start, end: start + ms * rate / 1_000 }
}

pub const everyday_words = ["wasi", "yaku", "qhari", "t'anta", "mama", "allin", "warmikuna", "ta"]

// Each has a pop or a breath at one end, or is held together by its pops.
pub const faint_words = [
  "thanta", "t'anta", "hampiq", "q'ah", "qhapaq", "misk'i", "ruqt'u", "wasqha",
]

const entries = ["tanta", "thanta", "t'anta", "misk'i", "yaku"]

// Reads each entry that many times, with 750 ms between takes and 1,800 ms between groups.
pub fn session_of(take_counts: [Int], spoken: [Str] = entries) -> List<i16> {
  var studio = Studio(rate)
  _ = studio.pause(750)
  for at, count in take_counts {
    _ = studio.read(spoken[at], List.filled(count, -20.0), lead_ms: 1_050, pause_ms: 750)
  }

  studio.add_room()
  studio.samples()
}

// Divides a `session_of` into its groups, whatever their sizes.
pub const paced = Settings { word_pause_ms: 1_200 }

pub fn takes_in(samples: [i16], sample_rate: Int = rate) -> List<Take> {
  survey(samples, sample_rate, Settings {}).takes
}

pub fn only_take(samples: [i16], sample_rate: Int = rate) -> Take {
  [found] = takes_in(samples, sample_rate) else panic("one take")
  found
}

// Trims a copy of a session that has one word.
pub fn only_word(before: [i16], settings: Settings, sample_rate: Int = rate) -> Word {
  var samples = copy before
  trim(edit samples, sample_rate, 1, settings)[0]
}

// Makes each correction at the middle of a take's speech.
pub fn correct(samples: [i16], asked: [(Action, Int)]) -> List<Correction> {
  found = takes_in(samples)
  asked.map(((action, at)) => {
    Span { start, end } = found[at].speech
    Correction { action, sample: (start + end) / 2 }
  })
}

// The positions of each group's kept takes.
pub fn takes_by_group(found: Survey) -> List<List<Int>> {
  found.groups.map(group => {
    List
      .filled_by(group.takes.size(), at => group.takes.start + at)
      .filter(at => not found.is_dropped[at])
  })
}

// All of a reading is saved with this take, and none of it is faded. This allows for the very edge
// of a breath, which can be missed but is then in the padding. A missed pop would be further out.
pub fn is_saved_whole(reading: Take, said: Span) -> Bool {
  Take { bounds, speech, .. } = reading
  bounds.start + speech.start <= 2 * said.start and 2 * said.end <= speech.end + bounds.end
}

// Expects a group for every three readings, and each word to be saved whole.
pub fn expect_whole_words(studio: Studio, said: [Span]) {
  var samples = studio.samples()
  for at, word in trim(edit samples, rate, said.size / 3, Settings {}) {
    expect word.take_count == 3 and is_saved_whole(word.chosen, said[3 * at + word.take_number])
  }
}

// The take's speech runs no more than 50 ms past either end of the reading.
pub fn is_trimmed_closely(reading: Take, said: Span) -> Bool {
  spare = rate * 50 / 1_000
  said.start - spare <= reading.speech.start and reading.speech.end <= said.end + spare
}

// The take's speech has all of the reading, with no more than 30 ms to spare at either end.
pub fn fits(reading: Take, said: Span, sample_rate: Int = rate) -> Bool {
  spare = sample_rate * 30 / 1_000
  0 <= said.start - reading.speech.start <= spare and 0 <= reading.speech.end - said.end <= spare
}

// The level of the samples in a span, measured without the library.
pub fn mean_square_db(samples: [i16], span: Span) -> F64 {
  energy = samples[span.start..span.end].sum(sample => (F64(sample) / 32_768.0).powi(2))
  decibels(energy / F64(span.size()))
}

// The level of a take with no burst: the mean of its voiced frames within 15 dB of the loudest.
pub fn plain_level_db(samples: [i16], sample_rate: SampleRate, voiced: Span) -> F64 {
  size = bands.frame_size(sample_rate)
  frames = bands.smooth(bands.measure(samples, sample_rate))
  powers = frames[voiced.start / size..voiced.end / size].map(frame => bands.total(frame))
  vowels = powers.filter(power => powers.all(other => other <= 32.0 * power))
  decibels(vowels.sum() / F64(vowels.size))
}
