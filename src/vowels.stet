// Finds the vowels in a recording. Positions here count frames.

import ./audio { Span, are_in_order, runs }
import ./bands { Powers, frame_ms, low_band }
import ./masks { reach_back, reach_forward }
import ./room { loudest_echoes }
import ./thresholds { is_loud_as_vowel }
import ./track { Track }

// A vowel is no more than 30 dB below the session's loud sounds. This keeps a breath or a rustle in
// a very quiet room from being a take.
const vowel_range = 1_000.0

// Beside a vowel like that, a softer one only has to stand out from the room. It can be 10 dB
// softer for lack of stress, and 10 dB more where it starts and stops.
const soft_vowel_range = 100.0

// A click or a pop is shorter than this, even after smoothing has spread it.
const shortest_vowel = 60 / frame_ms

// Returns each loud vowel, widened over the soft ones beside it. `Masks` describes the two masks.
pub fn find(track: Track, above_room: [Bool], above_heard_echo: [Bool]) -> List<Span> {
  claim are_in_order(result, track.frames.size)

  // Until the vowels are known, any sound may be a knock.
  echoes = loudest_echoes(track.frames, _ => true)
  loud_vowels = find_loud_vowels(track, echoes)
  add_soft_vowels(loud_vowels, track.frames, above_heard_echo, (span, weakest) => {
    is_audible = every at in span.start..span.end {
      above_room[at] and track.frames[at][low_band] >= max(weakest, echoes[at][low_band])
    }

    is_audible and track.has_pitch(span)
  })
}

// Returns the vowels that are loud enough to make a take.
fn find_loud_vowels(track: Track, echoes: [Powers]) -> List<Span> {
  claim are_in_order(result, track.frames.size)

  Track { frames, room, .. } = track
  var loud = List<F64>()
  for at, frame in frames {
    if is_loud_as_vowel(frame, room.noise_at(at)) { loud.push(frame[low_band]) }
  }

  if loud.is_empty() { return [] }

  // This takes a percentile and not the peak, so that one slammed door doesn't set it.
  loud.sort_by(power => power)
  weakest = loud[loud.size * 3 / 4] / vowel_range

  runs(Span { start: 0, end: frames.size }, shortest_vowel, at => {
    is_loud_as_vowel(frames[at], room.noise_at(at))
      and frames[at][low_band] >= max(weakest, echoes[at][low_band])
  })
}

// Widens each loud vowel over the soft ones that lead up to it and follow it, however many there
// are. `is_vowel` is given a span, and the least power that a vowel there can have.
fn add_soft_vowels(
  loud_vowels: [Span],
  frames: [Powers],
  above_heard_echo: [Bool],
  is_vowel: fn(Span, F64) -> Bool,
) -> List<Span> {
  proved require are_in_order(loud_vowels, frames.size)
  claim are_in_order(result, frames.size)

  var widened = List<Span>(), earliest = 0
  for at, vowel in loud_vowels {
    invariant are_in_order(widened, earliest)
    invariant earliest <= if at < loud_vowels.size { loud_vowels[at].start } else { frames.size }

    weakest = bands.loudest(frames[vowel.start..vowel.end])[low_band] / soft_vowel_range
    latest = loud_vowels.get(at + 1)?.start else frames.size
    start = follow_vowels_back(above_heard_echo, vowel, earliest, span => is_vowel(span, weakest))
    end = follow_vowels_forward(above_heard_echo, vowel, latest, span => is_vowel(span, weakest))
    widened.push(Span { start, end })
    earliest = end
  }

  widened
}

// Steps back from vowel to vowel, across their consonants, but not past `limit`.
fn follow_vowels_back(
  above_heard_echo: [Bool],
  loud: Span,
  limit: Size,
  is_vowel: fn(Span) -> Bool,
) -> Size {
  claim min(loud.start, limit) <= result <= loud.start

  var start = loud.start, reach = reach_back(above_heard_echo, start, limit)
  for at in reverse limit..=loud.start - shortest_vowel {
    span = Span { start: at, end: at + shortest_vowel }
    if span.end <= reach { break }
    if is_vowel(span) {
      start = span.start
      reach = reach_back(above_heard_echo, start, limit)
    }
  }

  start
}

// Steps forward in the same way.
fn follow_vowels_forward(
  above_heard_echo: [Bool],
  loud: Span,
  limit: Size,
  is_vowel: fn(Span) -> Bool,
) -> Size {
  claim loud.end <= result <= max(loud.end, limit)

  var end = loud.end, reach = reach_forward(above_heard_echo, end, limit)
  for at in loud.end..=limit - shortest_vowel {
    span = Span { start: at, end: at + shortest_vowel }
    if span.start >= reach { break }
    if is_vowel(span) {
      end = span.end
      reach = reach_forward(above_heard_echo, end, limit)
    }
  }

  end
}
