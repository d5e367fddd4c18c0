// Synthesizes a recording session, for the tests and the demo. It has the timing and the spectrum
// of speech, and we know exactly where each sound lies.

import math { tau }
import random
import ../src/audio { SampleRate, Span, amplitude, full_scale }

pub type Studio { rate: SampleRate, rng: random.Rng, signal: List<F64> = [] }

pub fn Studio.new(rate: SampleRate, seed: u64 = 1) -> Studio {
  Studio { rate, rng: random.new(seed) }
}

// The span of all that's been recorded so far.
pub fn Studio.whole(self) -> Span { Span { start: 0, end: @signal.size } }

pub fn Studio.pause(edit self, ms: Size) -> Span {
  start = @signal.size
  @signal.grow_by(@rate * ms / 1_000, 0.0)
  Span { start, end: @signal.size }
}

// How a word is spoken.
pub data Manner {
  vowel_ms: Size = 160,
  // How long a breath or an "s" lasts, and the silence after an ejective's pop.
  consonant_ms: Size = 130,
  // Which vowel is stressed, from 0, and how much softer the others are.
  stressed: Size = 0,
  drop_db: F64 = 0.0,
  pitch_hz: F64 = 140.0,
  // How long the voice takes to start, and to stop.
  ramp_ms: F64 = 15.0,
  // Where its pops and breaths lie. If it's none, they're white hiss.
  consonant_band: Band? = none,
  // How much stronger than usual they are.
  consonant_boost_db: F64 = 0.0,
}

// Draws a pace, a stress and a pitch.
pub fn Manner.draw(edit rng: random.Rng) -> Manner {
  Manner {
    vowel_ms: rng.between(80, 250),
    consonant_ms: rng.between(60, 220),
    stressed: rng.below(2),
    drop_db: F64(rng.between(0, 10)),
    pitch_hz: F64(rng.between(80, 280)),
    ramp_ms: F64(rng.between(1, 25)),
  }
}

// A range of frequencies that's `octaves` wide.
pub data Band { center_hz: F64, octaves: F64 }

// Draws a band that's from a third of an octave to an octave wide, with its center in this range.
pub fn Band.draw(edit rng: random.Rng, lowest_hz: F64, highest_hz: F64) -> Band {
  Band {
    center_hz: lowest_hz * (highest_hz / lowest_hz).pow(rng.float()),
    octaves: (1.0 + 2.0 * rng.float()) / 3.0,
  }
}

// Waits for `lead_ms`, and then says a word once at each level, with `pause_ms` after each. Returns
// where each reading lies.
pub fn Studio.read(
  edit self,
  word: Str,
  levels_db: [F64],
  manner: Manner = Manner {},
  lead_ms: Size = 1_000,
  pause_ms: Size = 600,
) -> List<Span> {
  _ = @pause(lead_ms)
  var said = List<Span>()
  for db in levels_db {
    said.push(@say(word, db, manner))
    _ = @pause(pause_ms)
  }

  said
}

// Says a word in Quechua's spelling, with its stressed vowel at `db`, and returns where it lies.
pub fn Studio.say(edit self, word: Str, db: F64 = -20.0, manner: Manner = Manner {}) -> Span {
  start = @signal.size
  var syllable = 0
  for at, letter in word.bytes {
    match letter {
      'a' | 'i' | 'u' => {
        vowel_db = if syllable == manner.stressed { db } else { db - manner.drop_db }
        @add_voice(@pause(manner.vowel_ms), vowel_db, manner)
        syllable += 1
      }
      'p' | 't' | 'k' | 'q' | 'c' => {
        if at > 0 { _ = @pause(90) }  // The mouth is closed.
        @add_consonant(@pause(10), db - 28.0, manner)
      }
      '\'' => _ = @pause(manner.consonant_ms)  // The throat is still closed.
      'h' => @add_consonant(@pause(manner.consonant_ms), db - 38.0, manner)
      's' => @add_hiss(@pause(manner.consonant_ms), db - 25.0)
      else => @add_voice(@pause(60), db - 8.0, manner)
    }
  }

  Span { start, end: @signal.size }
}

fn Studio.add_consonant(edit self, span: Span, usual_db: F64, manner: Manner) {
  db = usual_db + manner.consonant_boost_db
  if manner.consonant_band is some(band) {
    @add_sound(span.start, @noise_in(band, span.size()), db)
  } else {
    @add_hiss(span, db)
  }
}

// Adds a steady voice, with the manner's pitch and ramps.
pub fn Studio.add_voice(edit self, span: Span, db: F64, manner: Manner = Manner {}) {
  peak = amplitude(db)
  for at in span.start..span.end {
    phase = tau * manner.pitch_hz * F64(at) / F64(@rate)
    wave = phase.sin() + 0.8 * (3.0 * phase).sin() + 0.6 * (5.0 * phase).sin()
    edge_ms = 1_000.0 * F64(min(at - span.start, span.end - at)) / F64(@rate)
    @signal[at] += peak * wave * min(edge_ms / manner.ramp_ms, 1.0)
  }
}

// Adds white noise that has a power of `db` below 8 kHz.
pub fn Studio.add_hiss(edit self, span: Span, db: F64) {
  deviation = amplitude(db) * (F64(@rate) / 16_000.0).sqrt()
  for at in span.start..span.end { @signal[at] += deviation * @rng.normal() }
}

// Returns `size` samples of noise in the band, with a power of 1.
pub fn Studio.noise_in(edit self, band: Band, size: Size) -> List<F64> {
  // A sum of random sines has nothing outside the band, where a filter would leak.
  var noise = List.filled(size, 0.0)
  for _ in 0..24 {
    hz = band.center_hz * F64(2).pow(band.octaves * (@rng.float() - 0.5))
    phase = tau * @rng.float()
    for at in 0..size { noise[at] += (phase + tau * hz * F64(at) / F64(@rate)).sin() }
  }

  deviation = (noise.sum(value => value * value) / F64(size)).sqrt()
  noise.map(value => value / deviation)
}

// Adds a sound from the sample `start` on, changed by `db`.
pub fn Studio.add_sound(edit self, start: Size, sound: [F64], db: F64) {
  gain = amplitude(db)
  for at, value in sound { @signal[start + at] += gain * value }
}

// Adds a breath, which is low enough to pass for a vowel but has no pitch.
pub fn Studio.add_breath(edit self, span: Span, db: F64) {
  @add_sound(span.start, @noise_in(Band { center_hz: 800.0, octaves: 1.0 }, span.size()), db)
}

// Adds a sine that starts at `height` of full scale, and falls by a factor of e every `decay_ms`.
pub fn Studio.add_knock(edit self, span: Span, hz: F64, height: F64 = 0.5, decay_ms: F64 = 30.0) {
  for at in span.start..span.end {
    seconds = F64(at - span.start) / F64(@rate)
    @signal[at] += height * (-1_000.0 * seconds / decay_ms).exp() * (tau * hz * seconds).sin()
  }
}

// Adds mains hum and the rumble of traffic, each at `db`.
pub fn Studio.add_rumble(edit self, span: Span, db: F64) {
  deviation = amplitude(db)
  decay = (-tau * 40.0 / F64(@rate)).exp()
  var rumble = 0.0
  for at in span.start..span.end {
    rumble = decay * rumble + (1.0 - decay * decay).sqrt() * @rng.normal()
    hum = F64(2).sqrt() * (tau * 60.0 * F64(at) / F64(@rate)).sin()
    @signal[at] += deviation * (rumble + hum)
  }
}

// Adds the echo of bare walls, which starts about 12 dB down and falls by 60 dB in `decay_ms`.
pub fn Studio.add_echo(edit self, decay_ms: F64) {
  dry = copy @signal
  for delay_ms in [23, 29, 37, 43] {
    delay = @rate * delay_ms / 1_000
    feedback = amplitude(-60.0 * F64(delay_ms) / decay_ms)
    var echo = List.filled(dry.size, 0.0)
    for at in delay..dry.size {
      echo[at] = feedback * (0.15 * dry[at - delay] + echo[at - delay])
      @signal[at] += echo[at]
    }
  }
}

// Adds a faint hiss to the whole session.
pub fn Studio.add_quiet_room(edit self) { @add_hiss(@whole(), -68.0) }

// Adds an ordinary room to the whole session. Its rumble is louder than a speaker's breath.
pub fn Studio.add_room(edit self) {
  @add_quiet_room()
  @add_rumble(@whole(), -52.0)
}

// Leaves only digital silence in the span, as an editor or a noise gate would.
pub fn Studio.mute(edit self, span: Span) { @signal[span.start..span.end].fill(0.0) }

// Returns the samples, clipped as a recorder would.
pub fn Studio.samples(self) -> List<i16> {
  @signal.map(value => i16((value * full_scale).round().to_int_clamped(-32_768, 32_767)))
}
