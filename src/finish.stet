// Levels and fades a chosen take. This is the only module that changes samples.

import ./audio { Span, amplitude }

// A gain counts 65,536ths, so that a sample's new value is exact and the same on every machine.
pub const unity = 65_536

// No sample is raised past -1 dB, which leaves room for a later resampling or MP3 encoding.
pub const ceiling = 29_204

// The largest is the gain that takes a sample of 1 to the ceiling.
pub type Gain = Int where 1 <= it <= ceiling * unity

// `after` is `before` times the gain, rounded to a nearest whole number.
pub spec fn is_scaled(after: Int, before: Int, gain: Int) -> Bool {
  -unity <= 2 * (after * unity - before * gain) <= unity
}

// `after` is a sample of padding that's `size` long, and lies `depth` samples from its outer edge.
// The inner half is leveled as speech is. The outer half rises to that in a straight line from
// zero, give or take the 1.5 that rounding twice can cost.
spec fn is_padding(after: Int, before: Int, gain: Int, depth: Int, size: Int) -> Bool {
  if 2 * depth >= size { return is_scaled(after, before, gain) }
  if depth == 0 { return after == 0 }

  ramp = (size + 1) / 2
  -3 * unity * ramp <= 2 * (after * unity * ramp - before * gain * depth) <= 3 * unity * ramp
}

// `after` is what leveling and fading should make of a take's sample, which lies at `at`.
pub spec fn is_finished(
  after: Int,
  before: Int,
  gain: Int,
  at: Int,
  bounds: Span,
  speech: Span,
) -> Bool {
  if at < speech.start {
    is_padding(after, before, gain, at - bounds.start, speech.start - bounds.start)
  } else if at >= speech.end {
    is_padding(after, before, gain, bounds.end - 1 - at, bounds.end - speech.end)
  } else {
    is_scaled(after, before, gain)
  }
}

// Changes the take by `wanted_db`, or by as much as its peak allows, and fades its padding. Returns
// the gain.
pub fn level_and_fade(edit samples: [i16], bounds: Span, speech: Span, wanted_db: F64) -> Gain {
  require bounds.start <= speech.start, speech.end <= bounds.end <= samples.size
  claim every at in 0..samples.size { bounds.has(at) or samples[at] == (old samples)[at] }
  claim every at in speech.start..speech.end { is_scaled(samples[at], (old samples)[at], result) }
  claim every at in bounds.start..bounds.end { -ceiling <= samples[at] <= ceiling }
  claim every at in bounds.start..bounds.end {
    is_finished(samples[at], (old samples)[at], result, at, bounds, speech)
  }

  wanted = (amplitude(wanted_db) * F64(unity)).round()
  gain = wanted.to_int_clamped(1, most_gain(samples[bounds.start..bounds.end]))
  for at in bounds.start..bounds.end {
    samples[at] = i16(finished(samples[at], gain, at, bounds, speech))
  }

  gain
}

fn most_gain(samples: [i16]) -> Gain {
  claim every sample in samples { -ceiling * unity <= Int(sample) * result <= ceiling * unity }

  var peak = 1
  for sample in samples { peak = max(peak, Int(sample).abs()) }
  ceiling * unity / peak
}

fn scaled(sample: i16, gain: Gain) -> Int { (Int(sample) * gain + unity / 2).floor_div(unity) }

// Only the outer half of the padding fades. The inner half may hold the start of a breath that was
// too faint to detect.
fn finished(sample: i16, gain: Gain, at: Size, bounds: Span, speech: Span) -> Int {
  proved require bounds.holds(speech) and bounds.has(at)
  claim is_finished(result, sample, gain, at, bounds, speech)

  value = scaled(sample, gain)
  fade_in = (speech.start - bounds.start).ceil_div(2)
  fade_out = (bounds.end - speech.end).ceil_div(2)
  from_start = at - bounds.start
  from_end = bounds.end - 1 - at
  if from_start < fade_in { return value * from_start / fade_in }
  if from_end < fade_out { return value * from_end / fade_out }
  value
}
