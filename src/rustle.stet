// Finds a rustle, which is a noise that lasts little longer than a word. It's kept as part of the
// word, so it isn't in the pauses, but it shows as a floor that the word never drops below. A word
// with a hissed or breathed consonant at each end has such a floor too. Positions here count
// frames.

import ./audio { SampleRate, Span }
import ./bands { Powers, frame_ms, rises_above }
import ./track { Track }

// A rustle is heard for at least this long before the vowels, and after them.
const shortest_overhang = 150 / frame_ms

// A consonant of 250 ms is over by this far from the vowels, even with a pop and after smoothing.
const past_consonant = 300 / frame_ms

// Sounds are compared over this long, which fits inside a closure.
const moment = 40 / frame_ms

// A sound is clearly louder than another if it's 3 dB above it. A rustle that would add under 1 dB
// isn't worth looking for.
const clearly_louder = 2.0
const barely_louder = 1.26

// A rustle stays within 6 dB of itself, in every band.
const rustle_range = 4.0

// A hiss or a breath is clearly louder than the voice above one of these.
const treble_edges_hz = [1_500.0, 2_400.0, 3_500.0]

// Returns the noise under a word, which is the noise `around` it unless a rustle is louder.
pub fn noise_under(track: Track, voiced: Span, around: Powers) -> Powers {
  frames = track.frames
  most = bands.louder_of(around, floor(frames, voiced, shortest_overhang))
  var noise = bands.louder_of(around, floor(frames, voiced, past_consonant))
  if bands.total(most) < barely_louder * bands.total(noise) { return noise }

  moments = rustling_moments(track, voiced)
  if moments.is_empty() or stops_for_voice(track, voiced) { return noise }

  for at in moments {
    noise = bands.louder_of(noise, bands.quietest([most, sound_at(frames, at)]))
  }

  noise
}

fn floor(frames: [Powers], voiced: Span, overhang: Size) -> Powers {
  Span { start, end } = widen(voiced, overhang, frames.size)
  bands.quietest(frames[start..end])
}

fn widen(span: Span, overhang: Size, frame_count: Size) -> Span {
  Span { start: max(span.start - overhang, 0), end: min(span.end + overhang, frame_count) }
}

// The sound at a word's ends is a rustle if it's also heard where no consonant would be. Returns
// the start of each moment that shows that.
fn rustling_moments(track: Track, voiced: Span) -> List<Size> {
  frames = track.frames
  near = widen(voiced, shortest_overhang, frames.size)
  opening = bands.mean(frames[near.start..voiced.start])
  closing = bands.mean(frames[voiced.end..near.end])
  ends = bands.quietest([opening, closing])

  // A weak "m" or a vowel's echo can look like a filled closure, but it has a pitch that the
  // opening lacks.
  var moments = filled_closures(frames, voiced, ends).filter(at => {
    not track.has_pitch(Span { start: at, end: at + moment })
      or track.has_pitch(Span { start: near.start, end: voiced.start })
  })

  // No consonant reaches this far out.
  for middle in [voiced.start - past_consonant, voiced.end + past_consonant] {
    at = middle - moment / 2
    if 0 <= at <= frames.size - moment
        and not rises_above(ends, sound_at(frames, at), rustle_range) {
      moments.push(at)
    }
  }

  moments
}

// Returns the start of each of the quietest moments between the vowels that has just the sound of
// the word's `ends`.
fn filled_closures(frames: [Powers], voiced: Span, ends: Powers) -> List<Size> {
  powers = List.filled_by(
    voiced.size() - moment + 1,
    at => bands.total(sound_at(frames, voiced.start + at)),
  )
  first = powers.find_where(power => power > clearly_louder * bands.total(ends)) else return []
  last = powers.find_last_where(power => power > clearly_louder * bands.total(ends)) else first
  least = powers[first..last].min_by(power => power) else return []

  var closures = List<Size>()
  for at in voiced.start + first..voiced.start + last {
    sound = sound_at(frames, at)
    is_like_ends =
      not rises_above(sound, ends, rustle_range) and not rises_above(ends, sound, rustle_range)
    if is_like_ends and bands.total(sound) <= clearly_louder * least { closures.push(at) }
  }

  closures
}

fn sound_at(frames: [Powers], at: Size) -> Powers { bands.mean(frames[at..at + moment]) }

// A rustle goes on all through the word, but the hiss of "sisas" stops for each vowel.
fn stops_for_voice(track: Track, voiced: Span) -> Bool {
  near = widen(voiced, shortest_overhang, track.frames.size)
  treble_edges_hz.any(edge_hz => {
    var at_ends = F64.infinity(), in_word = F64.infinity()
    for offset, energy in treble_by_moment(track.samples_in(near), track.rate, edge_hz) {
      at = near.start + offset
      if voiced.start <= at <= voiced.end - moment {
        in_word = min(in_word, energy)
      } else if at + moment <= voiced.start or at >= voiced.end {
        at_ends = min(at_ends, energy)
      }
    }

    at_ends > clearly_louder * in_word
  })
}

// Returns the energy above `edge_hz` in the moment that starts at each frame. The bands won't do,
// since a vowel leaks into them more than a breath fills them.
fn treble_by_moment(sound: [i16], rate: SampleRate, edge_hz: F64) -> List<F64> {
  var signal = sound.map(sample => F64(sample))
  for _ in 0..4 { bands.filter(edit signal, :above, edge_hz, rate) }

  energies = signal.chunks(bands.frame_size(rate)).map(frame => frame.sum(value => value * value))
  List.filled_by(energies.size - moment + 1, at => energies[at..at + moment].sum())
}
