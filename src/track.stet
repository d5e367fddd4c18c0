// A recording, with the measurements that finding and scoring its takes both start from.

import ./audio { SampleRate, Span }
import ./bands { Powers, low_band }
import ./pitch
import ./room { Room }

pub data Track {
  samples: [i16],
  rate: SampleRate,
  // Each frame's powers, smoothed.
  frames: List<Powers>,
  room: Room,
}

// This is inline so that `min_length_only_widens` can see that two surveys measure the same track.
pub inline fn Track.measure(samples: [i16], rate: SampleRate) -> Track {
  raw_frames = bands.measure(samples, rate)
  Track { samples, rate, frames: bands.smooth(raw_frames), room: Room.estimate(raw_frames) }
}

// Returns the samples that a span of frames covers.
pub fn Track.samples_in(self, span: Span) -> [i16] {
  frame_size = bands.frame_size(@rate)
  @samples[span.start * frame_size..].first_items(span.size() * frame_size)
}

// Whether a span of frames has a pitch anywhere in it, other than the room's hum.
pub fn Track.has_pitch(self, span: Span) -> Bool {
  pitch.is_heard_in(@samples_in(span), @rate, @room.noise_at(span.start)[low_band])
}
