// Finds a recording's takes, and scores each for noise, knocks and clipping.

import ./audio { SampleRate, Span, decibels }
import ./bands { Powers, frame_ms, low_band }
import ./knocks { Bursts }
import ./padding
import ./rustle
import ./speech { Utterance }
import ./track { Track }

// One reading of a word. Positions count samples from the start of the recording.
pub data Take {
  // The speech and its padding. This is the part to save.
  bounds: Span,
  // The speech, with its faint consonants.
  speech: Span,
  // The part of the speech from its first vowel to its last.
  voiced: Span,
  // How loud its vowels were as recorded, leaving out any knock or very strong pop. A full-scale
  // square wave is 0 dB.
  level_db: F64,
  // How far its vowels are above the noise, leaving out any very strong pop, and less 20 if it has
  // a knock. Higher is cleaner.
  signal_to_noise_db: F64,
  // How many samples in its bounds were clipped as recorded.
  clipped_samples: Size,
  // Whether a brief sound in or just before its speech is clearly louder than its vowels. A
  // consonant's pop doesn't count.
  has_knock: Bool,
  // The size of `voiced`. A knock can lengthen or shorten that, and then this runs from the first
  // vowel to the last that's clear of the knock.
  least_voiced_size: Size,
}

// The magnitude at which a sample counts as clipped.
pub type ClipLevel = Int where 1 <= it <= 32_767

// The takes are in order without overlapping, inside the recording, and each holds its speech.
pub spec fn are_apart(found: [Take], recording_size: Int) -> Bool {
  every i in 0..found.size {
    found[i].bounds.holds(found[i].speech)
      and found[i].bounds.end <= recording_size
      and every j in i + 1..found.size { found[i].bounds.end <= found[j].bounds.start }
  }
}

// Each take has `size` samples of padding on either side, unless that would pass the middle of a
// pause or an end of the recording, and then its padding stops there. A take that this leaves under
// `min_size` has just enough more to reach that, or else all that it can have.
pub spec fn are_padded(found: [Take], size: Int, min_size: Int, recording_size: Int) -> Bool {
  every at in 0..found.size {
    Span { start, end } = found[at].speech
    earliest = if at == 0 { 0 } else { (found[at - 1].speech.end + start) / 2 }
    latest = if at == found.size - 1 {
      recording_size
    } else {
      (end + found[at + 1].speech.start) / 2
    }

    bounds = found[at].bounds
    extra_before = max(start - size, earliest) - bounds.start
    extra_after = bounds.end - min(end + size, latest)

    // Apart from an odd sample at the end, a side only gets less of the extra if it has run out.
    earliest <= bounds.start
      and bounds.end <= latest
      and extra_before >= 0
      and extra_after >= 0
      and bounds.size() >= min(min_size, latest - earliest)
      and (bounds.size() <= min_size or extra_before + extra_after == 0)
      and (extra_before + 1 >= extra_after or bounds.start == earliest)
      and (extra_after >= extra_before or bounds.end == latest)
  }
}

pub spec fn is_clipped(samples: [i16], span: Span, clip_level: Int) -> Bool {
  any at in span.start..min(span.end, samples.size) { not -clip_level < samples[at] < clip_level }
}

pub spec fn clipped_count(samples: [i16], span: Span, clip_level: Int) -> Int {
  inside = samples[min(span.start, samples.size)..min(span.end, samples.size)]
  inside.count(sample => not -clip_level < sample < clip_level)
}

// Noise is measured for this long before and after the speech.
const surrounding_frames = 200 / frame_ms

// Where two takes meet, it's measured for only this long, to stay clear of their consonants.
const seam_frames = 50 / frame_ms

// A loud consonant is told from a vowel over 60 ms, which is tried every 15 ms.
const consonant_window = 60 / frame_ms
const consonant_step = 15 / frame_ms

// A consonant has no pitch. Nor may a rough vowel, so it has to be 6 dB below the peak too.
const consonant_margin = 4.0

// A sound is low, as a vowel is, if the low band has over half of its power.
const low_share = 0.5

// The vowel that a burst may hide is a little under the vowels' peak.
const hidden_vowel_share = 0.7

// A take's vowels are within 15 dB of each other.
const vowel_spread = 32.0

// Every knock costs the same, so that noise still decides between takes that all have one.
const knock_penalty_db = 20.0

// Returns the takes in order, each with up to `padding_size` samples on either side, or more if it
// needs them to reach `min_size`.
pub fn find(
  samples: [i16],
  rate: SampleRate,
  padding_size: Size,
  min_size: Size,
  clip_level: ClipLevel,
) -> List<Take> {
  claim are_apart(result, samples.size)
  claim are_padded(result, padding_size, min_size, samples.size)
  claim every found in result { found.speech.holds(found.voiced) }
  claim every found in result {
    (found.clipped_samples > 0) == is_clipped(samples, found.bounds, clip_level)
  }

  claim every found in result {
    found.clipped_samples == clipped_count(samples, found.bounds, clip_level)
  }

  track = Track.measure(samples, rate)
  frames = track.frames
  utterances = speech.find(track)

  frame_size = bands.frame_size(rate)
  spoken = utterances.map(utterance => in_samples(utterance.whole, frame_size, samples.size))
  padded = padding.pad(spoken, padding_size, min_size, samples.size)

  List.filled_by(utterances.size, at => {
    bounds = padded[at]
    Utterance { whole, voiced, heard_from } = utterances[at]

    // A knock just before the speech spoils it too, if a pop or a breath was lost in its echo.
    heard = Span { start: heard_from, end: whole.end }
    bursts = knocks.find(track, heard, track.room.noise_at(voiced.start))
    voice = voice_frames(frames, utterances[at], _ => bursts.has_knock)
    vowels = vowel_power(frames, voice, bursts)

    has_strong_pop = not bursts.has_knock and not bursts.spans.is_empty()
    level = if has_strong_pop {
      popped_level(frames, utterances[at], bursts, vowels)
    } else {
      vowels
    }

    surely_voiced = if bursts.has_knock {
      clear_vowels(frames, voice, bursts, vowels)
    } else {
      voiced
    }

    core = without_consonants(track, voiced)
    signal = if bursts.has_knock {
      vowels
    } else {
      vowel_power(frames, voice.filter(frame => core.start <= frame < core.end), bursts)
    }

    around = noise_around(track, utterances, at)
    noise = bands.total(rustle.noise_under(track, core, around))
    penalty_db = if bursts.has_knock { knock_penalty_db } else { 0.0 }
    Take {
      bounds,
      speech: spoken[at],
      voiced: in_samples(voiced, frame_size, samples.size),
      level_db: decibels(level),
      signal_to_noise_db: decibels(signal / noise) - penalty_db,
      clipped_samples: samples[bounds.start..bounds.end].count(
        sample => sample.abs() >= clip_level
      ),
      has_knock: bursts.has_knock,
      least_voiced_size: in_samples(surely_voiced, frame_size, samples.size).size(),
    }
  })
}

// The last frame may be short, so a span can't go past the last sample.
fn in_samples(frames: Span, frame_size: bands.FrameSize, sample_count: Size) -> Span {
  Span {
    start: min(frames.start * frame_size, sample_count),
    end: min(frames.end * frame_size, sample_count),
  }
}

// Returns the positions of the frames that a take's vowels may be in. A vowel that passed for a
// burst's echo is missing from `voiced`, so any low sound counts where one may have been missed.
fn voice_frames(
  frames: [Powers],
  utterance: Utterance,
  may_be_missed: fn(Size) -> Bool,
) -> List<Size> {
  Utterance { whole, voiced, .. } = utterance
  var voice = List<Size>()
  for at in whole.start..whole.end {
    is_low = frames[at][low_band] > low_share * bands.total(frames[at])
    if voiced.start <= at < voiced.end or (is_low and may_be_missed(at)) { voice.push(at) }
  }

  voice
}

// A hiss or a breath at either end of a word is part of `voiced` if it's loud enough for a vowel.
// This leaves it out, or drawing it out would lower the score.
fn without_consonants(track: Track, voiced: Span) -> Span {
  peak = bands.peak(track.frames[voiced.start..voiced.end])
  var start = voiced.start, end = voiced.end
  for depth in consonant_window / 2..=voiced.size() - consonant_window by consonant_step {
    if not is_consonant_at(track, voiced.start + depth, peak) { break }
    start = voiced.start + depth
  }

  for depth in consonant_window / 2..=voiced.end - start - consonant_window by consonant_step {
    if not is_consonant_at(track, voiced.end - depth, peak) { break }
    end = voiced.end - depth
  }

  Span { start, end }
}

fn is_consonant_at(track: Track, at: Size, peak: F64) -> Bool {
  window = Span { start: at - consonant_window / 2, end: at + consonant_window / 2 }
  power = bands.total(bands.mean(track.frames[window.start..window.end]))
  consonant_margin * power < peak and not track.has_pitch(window)
}

// Averages only the frames near the loudest, so that a word with many closures doesn't seem soft.
fn vowel_power(frames: [Powers], voice: [Size], bursts: Bursts) -> F64 {
  clear = voice.filter(at => not bursts.covers(at)).map(at => bands.total(frames[at]))
  covered = voice.filter(at => bursts.covers(at)).map(at => bands.total(frames[at]))

  // A burst counts as no more than the vowel that it may hide. That goes for a pop too, since it
  // could be a brief knock.
  hidden = hidden_vowel_share * (clear.max_by(power => power) else F64.infinity())
  powers = clear + covered.map(power => min(power, hidden))
  loudest = powers.max_by(power => power) else panic("a take has a vowel")
  vowels = powers.filter(power => power * vowel_spread >= loudest)
  vowels.sum() / F64(vowels.size)
}

// A very strong pop adds to neither the score nor the level. But a vowel can pass for its echo, and
// be missing from the score's `vowels`. That vowel is a soft one, or comes straight after the pop.
fn popped_level(frames: [Powers], utterance: Utterance, bursts: Bursts, vowels: F64) -> F64 {
  voice = voice_frames(frames, utterance, at => {
    not bursts.covers(at) and (bands.total(frames[at]) < vowels or bursts.may_ring_at(at))
  })

  vowel_power(frames, voice, bursts)
}

// Returns the frames from the first vowel to the last that can't be part of a knock.
fn clear_vowels(frames: [Powers], voice: [Size], bursts: Bursts, level: F64) -> Span {
  vowels = voice.filter(
    at => bands.total(frames[at]) * vowel_spread >= level and not bursts.may_ring_at(at)
  )
  if vowels.is_empty() { return Span { start: 0, end: 0 } }
  Span { start: vowels[0], end: vowels[vowels.size - 1] + 1 }
}

// The consonants are never averaged in, or the take with the weakest ones would seem the cleanest.
fn noise_around(track: Track, utterances: [Utterance], at: Size) -> Powers {
  before = pause_before(track.frames, utterances, at).last_items(surrounding_frames)
  after = pause_before(track.frames, utterances, at + 1).first_items(surrounding_frames)

  // The room is still heard under the word if its pauses were silenced or cut off.
  under = track.room.noise_under_speech_at(utterances[at].voiced.start)
  bands.louder_of(bands.mean(before + after), under)
}

// Returns the pause before an utterance, or after the last. If noise filled it, and was kept as the
// speech on either side, this is the noise where the two meet.
fn pause_before(frames: [Powers], utterances: [Utterance], at: Size) -> [Powers] {
  start = utterances.get(at - 1)?.whole.end else 0
  end = utterances.get(at)?.whole.start else frames.size
  is_filled = start == end and 0 < at < utterances.size
  if is_filled { frames[..end].last_items(seam_frames) } else { frames[start..end] }
}
