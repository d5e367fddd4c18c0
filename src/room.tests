import random
import ./audio { Span, decibels }
import ../demo/studio { Studio }

const rate = 16_000

// The estimate for the high band at a sample.
fn hiss_db(samples: [i16], at: Size) -> F64 {
  room = Room.estimate(bands.measure(samples, rate))
  decibels(room.noise_at(at / bands.frame_size(rate))[2])
}

// The true power of the high band, with nobody speaking.
fn empty_room_db(fan_db: F64? = none) -> F64 {
  var studio = Studio(rate)
  span = studio.pause(1_000)
  studio.add_room()
  if fan_db is some(db) { studio.add_hiss(span, db) }
  decibels(bands.mean(bands.measure(studio.samples(), rate))[2])
}

test "speech isn't counted as noise" {
  var studio = Studio(rate)
  _ = studio.read("sisa", [-20.0; 8], lead_ms: 0, pause_ms: 350)
  studio.add_room()
  expect hiss_db(studio.samples(), each(0, 3 * rate, 7 * rate)).is_near(empty_room_db(), 1.0)
}

test "speech isn't counted as noise anywhere, in words of up to 3 s" (seed: u64) {
  var rng = random.new(seed), studio = Studio(rate, seed)
  syllables = rng.between(1, 10)
  while studio.whole().size() < 12 * rate {
    _ = studio.pause(rng.between(400, 700))
    for _ in 0..syllables { _ = studio.say(["ma", "ha", "si", "ku"][rng.below(4)]) }
  }

  studio.add_room()
  frames = bands.measure(studio.samples(), rate)
  room = Room.estimate(frames)
  true_db = empty_room_db()
  for at in 0..frames.size { expect decibels(room.noise_at(at)[2]).is_near(true_db, 3.0) }
}

test "a recording that fades in and out doesn't make the room seem quieter" {
  var studio = Studio(rate)
  _ = studio.read("sisa", [-20.0; 3], lead_ms: 700, pause_ms: 350)
  _ = studio.pause(1_000)
  studio.add_room()
  samples = studio.samples()
  fade = rate * 3 / 10
  faded = List.filled_by(
    samples.size,
    at => i16(Int(samples[at]) * min(min(at, samples.size - at), fade) / fade),
  )
  expect hiss_db(faded, 2 * rate).is_near(empty_room_db(), 2.0)
}

test "a brief dip in the noise doesn't make the room seem quieter" {
  var studio = Studio(rate)
  _ = studio.pause(4_000)
  studio.add_room()
  var samples = studio.samples()
  for edit sample in samples[2 * rate..2 * rate + rate / 5] { sample /= 8 }
  expect hiss_db(samples, 2 * rate).is_near(empty_room_db(), 1.0)
}

test "the estimate follows a fan that starts" {
  var studio = Studio(rate)
  _ = studio.read("sisa", [-20.0; 16], lead_ms: 0, pause_ms: 350)
  studio.add_room()
  studio.add_hiss(Span { start: 8 * rate, end: studio.whole().end }, -50.0)
  samples = studio.samples()
  expect hiss_db(samples, 5 * rate).is_near(empty_room_db(), 1.0)
  expect hiss_db(samples, 8 * rate).is_near(empty_room_db(-50.0), 1.0)
}

test "a recorder's leading zeros aren't the room" {
  var studio = Studio(rate)
  _ = studio.read("sisa", [-20.0; 6], lead_ms: 0, pause_ms: 350)
  studio.add_room()
  expect hiss_db(List.filled(rate, i16(0)) + studio.samples(), 2 * rate)
    .is_near(empty_room_db(), 1.0)
}

test "a noise gate's zeros are the room" {
  var studio = Studio(rate)
  _ = studio.read("sisa", [-20.0; 6], lead_ms: 0, pause_ms: 350)
  _ = studio.pause(1_500)
  expect hiss_db(studio.samples(), rate) < -95.0
}
