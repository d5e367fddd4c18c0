import math { tau }
import random
import ./audio { Span }
import ./track { Track }
import ../demo/studio { Manner, Studio }

fn has_pitch(studio: Studio, rate: SampleRate, sound: Span) -> Bool {
  size = bands.frame_size(rate)
  track = Track.measure(studio.samples(), rate)
  track.has_pitch(Span { start: sound.start / size, end: sound.end / size })
}

test "a voice has a pitch and a breath has none, at any sample rate" {
  rate = each(8_000, 15_999, 44_100, 384_000)
  var studio = Studio(rate)
  voice = studio.say("a", -30.0)
  _ = studio.pause(600)
  breath = studio.pause(200)
  studio.add_breath(breath, -30.0)
  studio.add_room()
  expect has_pitch(studio, rate, voice) and not has_pitch(studio, rate, breath)
}

test "the room's hum isn't a voice" {
  var studio = Studio(16_000)
  studio.add_voice(studio.pause(1_000), -50.0, Manner { pitch_hz: each(50.0, 60.0, 100.0, 120.0) })
  studio.add_room()
  expect not has_pitch(studio, 16_000, studio.whole())
}

// Returns 200 ms of a vowel at 16 kHz. Its pitch glides by up to a fifth, and each of its periods
// is off by about 3%.
fn rough_vowel(edit rng: random.Rng) -> List<F64> {
  start_hz = F64(rng.between(70, 380))
  glide = 0.4 * rng.float() - 0.2
  var phase = 0.0, jitter = 1.0
  List.filled_by(3_200, at => {
    hz = start_hz * jitter * (1.0 + glide * F64(at) / 3_200.0)
    phase += hz / 16_000.0
    if phase >= 1.0 {
      phase -= 1.0
      jitter = 1.0 + 0.03 * rng.normal()
    }

    // Each pulse rings at 700 Hz, which is most of the sound.
    seconds = phase / hz
    0.1 * (tau * phase).sin() + (-300.0 * seconds).exp() * (tau * 700.0 * seconds).sin()
  })
}

test "a rough voice that glides has a pitch" {
  var rng = random.new(each(0..200)), studio = Studio(16_000)
  _ = studio.pause(500)
  vowel = studio.pause(200)
  studio.add_sound(vowel.start, rough_vowel(edit rng), -15.0)
  studio.add_room()
  expect has_pitch(studio, 16_000, vowel)
}
