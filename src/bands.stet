// Measures a recording's power in three bands of frequency, every 5 ms.
//
// A breathy consonant can be far weaker than a room's hum and rumble, so it doesn't show in the
// total power. It does stand out in its own band.

import math { tau }
import ./audio { SampleRate, full_scale }

// Vowels are strongest in the low band, the breath of "qh" in the middle one, and "s" in the high.
const edges_hz = [100.0, 800.0, 2_500.0, 8_000.0]
pub const band_count = 3
pub const low_band = 0

// The mean square of the signal in each band, where full scale is 1.
pub type Powers = [F64; band_count]

inline fn per_band<T: Plain>(make: fn(Int) -> T) -> [T; band_count] { [make(0), make(1), make(2)] }

// A frame is the stretch of samples that one measurement covers.
pub const frame_ms = 5
pub type FrameSize = Int where 40 <= it <= 1_920

pub fn frame_size(rate: SampleRate) -> FrameSize { rate * frame_ms / 1_000 }

// A second-order Butterworth filter. Its numerator is `scale` times (1, middle, 1).
type Filter { scale: F64, middle: F64, a1: F64, a2: F64, state1: F64 = 0.0, state2: F64 = 0.0 }
pub type Side = above | below

// Makes a filter that keeps one side of `edge_hz`.
fn Filter.new(keep: Side, edge_hz: F64, rate: SampleRate) -> Filter {
  // A recording has nothing above half of its rate, and a filter there would be unstable.
  angle = tau * min(edge_hz / F64(rate), 0.45)
  damping = angle.sin() / F64(2).sqrt()
  sign = match keep {
    :above => -1.0
    :below => 1.0
  }

  Filter {
    scale: (1.0 - sign * angle.cos()) / 2.0 / (1.0 + damping),
    middle: 2.0 * sign,
    a1: -2.0 * angle.cos() / (1.0 + damping),
    a2: (1.0 - damping) / (1.0 + damping),
  }
}

inline fn Filter.step(edit self, input: F64) -> F64 {
  scaled = @scale * input
  output = scaled + @state1
  @state1 = @middle * scaled + @state2 - @a1 * output
  @state2 = scaled - @a2 * output
  output
}

// Keeps one side of `edge_hz`, and cuts the other by 12 dB an octave.
pub fn filter(edit signal: [F64], keep: Side, edge_hz: F64, rate: SampleRate) {
  var cut = Filter(keep, edge_hz, rate)

  // The bias keeps digital silence from decaying into subnormal numbers, which are slow.
  for edit value in signal { value = cut.step(value + 1e-20) }
}

// Returns the powers of each frame. The last frame may be short.
pub fn measure(samples: [i16], rate: SampleRate) -> List<Powers> {
  size = frame_size(rate)
  var frames = List<Powers>()
  first = samples.first() else return frames

  // Starting from the first sample keeps a recorder's DC offset from looking like a click. In
  // digital silence the filters would decay into subnormal numbers, which are slow. The half keeps
  // the low cuts from that, and the bias does the same for the high cuts.
  origin = F64(first) + 0.5
  bias = 1e-20
  var low_cuts = per_band(band => Filter(:above, edges_hz[band], rate))
  var high_cuts = per_band(band => Filter(:below, edges_hz[band + 1], rate))

  for start in 0..samples.size by size {
    var sums = [0.0; band_count]
    for sample in samples[start..min(start + size, samples.size)] {
      input = (F64(sample) - origin) / full_scale
      for band in 0..band_count {
        output = high_cuts[band].step(low_cuts[band].step(input) + bias)
        sums[band] += output * output
      }
    }

    frames.push(per_band(band => sums[band] / F64(size)))
  }

  frames
}

pub fn total(powers: Powers) -> F64 { powers[0] + powers[1] + powers[2] }

// Returns each band's mean power, which is zero if there are no frames.
pub fn mean(frames: [Powers]) -> Powers {
  var sums = [0.0; band_count]
  for frame in frames {
    for band in 0..band_count { sums[band] += frame[band] }
  }

  per_band(band => sums[band] / F64(max(frames.size, 1)))
}

// Averages each frame with two on either side, since noise varies too much from one to the next.
pub fn smooth(frames: [Powers]) -> List<Powers> {
  List.filled_by(frames.size, at => mean(frames[max(at - 2, 0)..min(at + 3, frames.size)]))
}

// Whether a sound has more than `range` times the floor's power in some band.
pub fn rises_above(sound: Powers, floor: Powers, range: F64) -> Bool {
  any band in 0..band_count { sound[band] > range * floor[band] }
}

pub fn louder_of(a: Powers, b: Powers) -> Powers { per_band(band => max(a[band], b[band])) }

// Returns each band's least power, which is infinite if there are no frames.
pub fn quietest(frames: [Powers]) -> Powers {
  var least = [F64.infinity(); band_count]
  for frame in frames {
    for band in 0..band_count { least[band] = min(least[band], frame[band]) }
  }

  least
}

// Returns each band's greatest power, which is zero if there are no frames.
pub fn loudest(frames: [Powers]) -> Powers {
  var most = [0.0; band_count]
  for frame in frames { most = louder_of(most, frame) }
  most
}

// Returns the total power of the loudest frame, which is zero if there are none.
pub fn peak(frames: [Powers]) -> F64 {
  var most = 0.0
  for frame in frames { most = max(most, total(frame)) }
  most
}
