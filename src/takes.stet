// Finds a recording's takes, and proves what holds of their boundaries and their clipping. Their
// levels and scores come from score.stet, and are only tested.

import ./audio { SampleRate, Span }
import ./bands
import ./padding
import ./score
import ./speech
import ./track { Track }

// One reading of a word. Positions count samples from the start of the recording.
pub data Take {
  // The speech and its padding. This is the part to save.
  bounds: Span,
  // The speech, with its faint consonants.
  speech: Span,
  // The part of the speech from its first vowel to its last.
  voiced: Span,
  // How loud its vowels were as recorded, leaving out any knock or very strong pop. A full-scale
  // square wave is 0 dB.
  level_db: F64,
  // How far its vowels are above the noise, leaving out any very strong pop, and less 20 if it has
  // a knock. Higher is cleaner.
  signal_to_noise_db: F64,
  // How many samples in its bounds were clipped as recorded.
  clipped_samples: Size,
  // Whether a brief sound in or just before its speech is clearly louder than its vowels. A
  // consonant's pop doesn't count.
  has_knock: Bool,
  // The size of `voiced`. A knock can lengthen or shorten that, and then this runs from the first
  // vowel to the last that's clear of the knock.
  least_voiced_size: Size,
}

// The magnitude at which a sample counts as clipped.
pub type ClipLevel = Int where 1 <= it <= 32_767

// The takes are in order without overlapping, inside the recording, and each holds its speech.
pub spec fn are_apart(found: [Take], recording_size: Int) -> Bool {
  every i in 0..found.size {
    found[i].bounds.holds(found[i].speech)
      and found[i].bounds.end <= recording_size
      and every j in i + 1..found.size { found[i].bounds.end <= found[j].bounds.start }
  }
}

// Each take has `size` samples of padding on either side, unless that would pass the middle of a
// pause or an end of the recording, and then its padding stops there. A take that this leaves under
// `min_size` has just enough more to reach that, or else all that it can have.
pub spec fn are_padded(found: [Take], size: Int, min_size: Int, recording_size: Int) -> Bool {
  every at in 0..found.size {
    Span { start, end } = found[at].speech
    earliest = if at == 0 { 0 } else { (found[at - 1].speech.end + start) / 2 }
    latest = if at == found.size - 1 {
      recording_size
    } else {
      (end + found[at + 1].speech.start) / 2
    }

    bounds = found[at].bounds
    extra_before = max(start - size, earliest) - bounds.start
    extra_after = bounds.end - min(end + size, latest)

    // Apart from an odd sample at the end, a side only gets less of the extra if it has run out.
    earliest <= bounds.start
      and bounds.end <= latest
      and extra_before >= 0
      and extra_after >= 0
      and bounds.size() >= min(min_size, latest - earliest)
      and (bounds.size() <= min_size or extra_before + extra_after == 0)
      and (extra_before + 1 >= extra_after or bounds.start == earliest)
      and (extra_after >= extra_before or bounds.end == latest)
  }
}

pub spec fn is_clipped(samples: [i16], span: Span, clip_level: Int) -> Bool {
  any at in span.start..min(span.end, samples.size) { not -clip_level < samples[at] < clip_level }
}

pub spec fn clipped_count(samples: [i16], span: Span, clip_level: Int) -> Int {
  inside = samples[min(span.start, samples.size)..min(span.end, samples.size)]
  inside.count(sample => not -clip_level < sample < clip_level)
}

// Returns the takes in order, each with up to `padding_size` samples on either side, or more if it
// needs them to reach `min_size`.
pub fn find(
  samples: [i16],
  rate: SampleRate,
  padding_size: Size,
  min_size: Size,
  clip_level: ClipLevel,
) -> List<Take> {
  claim are_apart(result, samples.size)
  claim are_padded(result, padding_size, min_size, samples.size)
  claim every found in result { found.speech.holds(found.voiced) }
  claim every found in result {
    (found.clipped_samples > 0) == is_clipped(samples, found.bounds, clip_level)
  }

  claim every found in result {
    found.clipped_samples == clipped_count(samples, found.bounds, clip_level)
  }

  track = Track.measure(samples, rate)
  utterances = speech.find(track)

  frame_size = bands.frame_size(rate)
  spoken = utterances.map(utterance => in_samples(utterance.whole, frame_size, samples.size))
  padded = padding.pad(spoken, padding_size, min_size, samples.size)

  List.filled_by(utterances.size, at => {
    bounds = padded[at]
    scored = score.measure(track, utterances, at)
    Take {
      bounds,
      speech: spoken[at],
      voiced: in_samples(utterances[at].voiced, frame_size, samples.size),
      level_db: scored.level_db,
      signal_to_noise_db: scored.signal_to_noise_db,
      clipped_samples: samples[bounds.start..bounds.end].count(
        sample => sample.abs() >= clip_level
      ),
      has_knock: scored.has_knock,
      least_voiced_size: in_samples(scored.sure_span, frame_size, samples.size).size(),
    }
  })
}

// The last frame may be short, so a span can't go past the last sample.
fn in_samples(frames: Span, frame_size: bands.FrameSize, sample_count: Size) -> Span {
  Span {
    start: min(frames.start * frame_size, sample_count),
    end: min(frames.end * frame_size, sample_count),
  }
}
