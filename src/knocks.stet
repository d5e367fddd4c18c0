// Finds a take's bursts, which are the brief sounds that are louder than its vowels. A burst is a
// knock unless it's a consonant's pop. Positions here count frames.

import ./audio { Span, full_scale }
import ./bands { FrameSize, Powers, frame_ms, low_band }
import ./thresholds { is_loud_as_vowel, knock_margin }
import ./track { Track }

// Power is averaged over windows this long, which evens out the pulses of a low voice.
const window = 20 / frame_ms

// How many windows a knock of 120 ms shows in.
const longest_knock = 120 / frame_ms + window - 1

// A sound that stays within 3 dB for 55 ms is a vowel, however loud. One of 80 ms has time for
// that, and to start and stop.
const steady_windows = 55 / frame_ms - window + 1
const steady_range = 2.0

// A steady sound has begun when it's within 6 dB of its peak.
const onset_range = 4.0

// A flat vowel's windows still differ by about 1 dB, as the voice's pulses fall in or out of them.
const vowel_ripple = 1.3

// A take's voice is within 30 dB of its loudest.
const voice_range = 1_000.0

// A knock includes at least all that's within 3 dB of its peak.
const knock_range = 2.0

// Smoothing spreads a burst a little earlier, and it takes a while to die away below the vowels.
const burst_lead = 10 / frame_ms
const burst_tail = 30 / frame_ms

// No pop puts a window 12 dB above the vowels, and some frame of that window is 3 dB below them.
const loudest_pop = 16.0
const pop_dip = 2.0

// The spans are in order, and each includes its lead and its tail.
pub data Bursts { spans: List<Span> = [], has_knock: Bool = false }

pub fn Bursts.covers(self, frame: Size) -> Bool {
  @latest_at(frame) is some(span) and frame < span.end
}

// A knock can still be heard after its span, when it's softer than the vowels.
pub fn Bursts.may_ring_at(self, frame: Size) -> Bool {
  @latest_at(frame) is some(span) and frame < max(span.end, span.start + longest_knock + burst_tail)
}

fn Bursts.latest_at(self, frame: Size) -> Span? {
  @spans.get(@spans.partition_point(span => span.start <= frame) - 1)
}

// Finds the bursts in the frames where a take is heard, given the room's noise there.
pub fn find(track: Track, heard: Span, noise: Powers) -> Bursts {
  require heard.size() >= 2 * window

  powers = unfiltered_powers(track.samples_in(heard), bands.frame_size(track.rate))
  windows = List.filled_by(powers.size - window + 1, at => mean(powers[at..at + window]))

  // Vowels keep up their power for longer than a knock can. A quick word may not have that much
  // vowel, so two fifths of its voice will do.
  held_for = min(longest_knock, voice_length(track.frames[heard.start..heard.end], noise) * 2 / 5)
  loudest_first = windows.sorted_by(power => -power)
  held_power = loudest_first[held_for]

  // A brisk word's stressed vowel is briefer and louder than that, but it doesn't die away.
  steady_power = loudest_steady_power(powers, windows)
  vowel_power = max(held_power, steady_power)

  threshold = knock_margin * vowel_power
  has_knock = any at in 0..windows.size {
    // A sound that's still loud where the take ends may only seem as short as a pop.
    is_cut_off = at == windows.size - 1 and powers[powers.size - 1] > threshold
    windows[at] > threshold and (is_cut_off or not is_pop(powers[at..at + window], vowel_power))
  }

  // What seems steady may be a vowel with the knock's tail in it, so that gets no margin but its
  // ripple.
  knock_edge = min(knock_margin * held_power, loudest_first[0] / knock_range)
  edge = if has_knock { max(knock_edge, vowel_ripple * steady_power) } else { threshold }
  var spans = List<Span>()
  for at, power in windows {
    if power <= edge { continue }

    start = max(heard.start + at - burst_lead, 0)
    end = heard.start + at + window + burst_tail
    if spans.last() is some(last) and start <= last.end {
      spans[spans.size - 1] = Span { start: last.start, end }
    } else {
      spans.push(Span { start, end })
    }
  }

  Bursts { spans, has_knock }
}

// Returns each frame's power, less any DC offset. The bands won't do, since a bump of the
// microphone can be lower than all of them.
fn unfiltered_powers(samples: [i16], frame_size: FrameSize) -> List<F64> {
  offset = samples.sum(sample => Int(sample)) / samples.size
  samples.chunks(frame_size).map(frame => {
    energy = frame.sum(sample => (Int(sample) - offset) * (Int(sample) - offset))
    F64(energy) / (full_scale * full_scale * F64(frame_size))
  })
}

// Counts the frames whose low band is loud for the room, and for the take.
fn voice_length(frames: [Powers], noise: Powers) -> Size {
  loudest = bands.loudest(frames)[low_band]
  frames.count(frame => is_loud_as_vowel(frame, noise) and frame[low_band] * voice_range >= loudest)
}

// Returns the most power that a steady sound keeps up, or zero if no sound is steady.
fn loudest_steady_power(powers: [F64], windows: [F64]) -> F64 {
  var loudest = 0.0
  for at in 0..=windows.size - steady_windows {
    var least = F64.infinity(), most = 0.0
    for power in windows[at..at + steady_windows] {
      least = min(least, power)
      most = max(most, power)
    }

    // A knock seems steadier than it is in the windows that open just before it, and in its tail.
    // So it has to have begun by the first frame, and nothing louder may lead up to it.
    has_begun = onset_range * powers[at] >= most
    is_tail = at > 0 and windows[at - 1] > most
    if most <= steady_range * least and has_begun and not is_tail { loudest = max(loudest, least) }
  }

  loudest
}

// A pop lies between two quieter moments, and is too short to fill a window.
fn is_pop(powers: [F64], vowel_power: F64) -> Bool {
  powers.any(power => power < vowel_power / pop_dip) and mean(powers) < loudest_pop * vowel_power
}

fn mean(powers: [F64]) -> F64 { powers.sum() / F64(powers.size) }
