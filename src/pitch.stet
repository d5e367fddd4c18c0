// Tells a voice from a noise. A voice has a pitch, so it nearly repeats itself a period later.

import ./audio { SampleRate, full_scale }
import ./bands

// Noise can repeat by chance for less than this long, and a voice's pitch drifts over more.
const window_ms = 60
const hop_ms = 10

// A higher pitch is found too, since it also repeats after two periods.
const lowest_hz = 55
const highest_hz = 500

// A voice's strong harmonics lie between a room's rumble and its hiss.
const rumble_hz = 100.0
const hiss_hz = 2_500.0

// A rough voice may repeat only in its lowest harmonics, so those are tried by themselves too. If
// they're 24 dB below the rest, they're only what the filter lets through.
const low_harmonics_hz = 300.0
const low_harmonics_range = 250.0

// A room's hum has a pitch, so a voice has to have this many times the room's power.
const room_margin = 1.5

// Whether any 60 ms of a sound has a pitch, given the power of the room's low band.
pub fn is_heard_in(sound: [i16], rate: SampleRate, room_power: F64) -> Bool {
  least_power = room_margin * room_power
  size = min(rate * window_ms / 1_000, sound.size)
  for start in 0..=sound.size - size by rate * hop_ms / 1_000 {
    if is_pitched(sound[start..start + size], rate, least_power) { return true }
  }

  false
}

fn is_pitched(window: [i16], rate: SampleRate, least_power: F64) -> Bool {
  // About 8 kHz is enough, and far quicker than the full rate.
  step = rate / 8_000
  slow_rate = rate / step
  offset = F64(window.sum(sample => Int(sample))) / F64(window.size)
  var signal = List.filled_by(window.size / step, at => {
    sum = window[at * step..(at + 1) * step].sum(sample => Int(sample))
    (F64(sum) / F64(step) - offset) / full_scale
  })

  for _ in 0..2 { bands.filter(edit signal, :above, rumble_hz, slow_rate) }
  bands.filter(edit signal, :below, hiss_hz, slow_rate)
  whole_power = power(signal)
  if whole_power <= least_power { return false }
  if repeats(signal, slow_rate) { return true }

  for _ in 0..2 {
    bands.filter(edit signal, :below, low_harmonics_hz, slow_rate)
  }

  power(signal) > max(least_power, whole_power / low_harmonics_range) and repeats(signal, slow_rate)
}

fn repeats(signal: [F64], rate: SampleRate) -> Bool {
  // This is the energy of the two parts that are compared, which shrink as the period grows.
  var energy = 2.0 * power(signal) * F64(signal.size)
  for period in 1..=min(rate / lowest_hz, signal.size / 2) {
    energy -= signal[period - 1].powi(2) + signal[signal.size - period].powi(2)
    if period < rate / highest_hz { continue }

    limit = energy * (1.0 - least_correlation(1_000.0 * F64(period) / F64(rate)))
    if changes_less_than(signal, period, limit) { return true }
  }

  false
}

// A breath seldom reaches this. Noise is more like itself a moment later, so a period of under 9 ms
// needs more.
fn least_correlation(period_ms: F64) -> F64 { 0.78 + 0.011 * max(9.0 - period_ms, 0.0) }

// Whether the signal's change over a period has less energy than `limit`.
fn changes_less_than(signal: [F64], period: Size, limit: F64) -> Bool {
  (earlier, later) = (signal[..signal.size - period], signal[period..])
  var energy = 0.0

  // Short sums that don't depend on each other are several times quicker than one long one.
  for start in 0..later.size by 16 {
    var part = 0.0
    for at in start..min(start + 16, later.size) {
      change = later[at] - earlier[at]
      part += change * change
    }

    energy += part
    if energy >= limit { return false }
  }

  true
}

fn power(signal: [F64]) -> F64 { signal.sum(value => value * value) / F64(signal.size) }
