// Finds the speech in a recording. Positions here count frames.
//
// Vowels are loud and easy to find. Each take grows outward from its vowels to include any faint
// sound nearby, even across a short silence, since that's how an ejective's pop is joined to its
// word.

import ./audio { Span, are_in_order, runs }
import ./bands { Powers, band_count, frame_ms, low_band }
import ./room { Room, loudest_echoes }
import ./thresholds { is_loud_as_vowel, knock_margin }
import ./track { Track }

// How many times the room's power a sound must have in some band. Noise varies most in the low
// band, since it's the narrowest.
const sound_margins = [6.0, 2.5, 2.0]

// A vowel is no more than 30 dB below the session's loud sounds. This keeps a breath or a rustle in
// a very quiet room from being a take.
const vowel_range = 1_000.0

// Beside a vowel like that, a softer one only has to stand out from the room. It can be 10 dB
// softer for lack of stress, and 10 dB more where it starts and stops.
const soft_vowel_range = 100.0

// A click or a pop is shorter than this, even after smoothing has spread it.
const shortest_vowel = 60 / frame_ms

const longest_closure = thresholds.longest_closure_ms / frame_ms
const longest_consonants = thresholds.longest_consonants_ms / frame_ms
const longest_echo = thresholds.longest_echo_ms / frame_ms

// If no more than this of an opening is missed, it's in the part of the padding that isn't faded.
const harmless_loss = 40 / frame_ms

// One take's speech. `voiced` runs from its first vowel to its last. `heard_from` is where `whole`
// starts, unless its first consonants passed for the echo of an earlier sound, which starts there.
pub data Utterance { whole: Span, voiced: Span, heard_from: Size }

// Returns the utterances in order.
pub fn find(track: Track) -> List<Utterance> {
  claim every found in result {
    found.whole.holds(found.voiced) and found.whole.end <= track.frames.size
  }

  claim every i in 0..result.size {
    every j in i + 1..result.size { result[i].whole.end <= result[j].whole.start }
  }

  Track { frames, room, .. } = track
  is_sound = List.filled_by(frames.size, at => stands_out(frames[at], room.noise_at(at)))
  is_fresh_but_for_knocks = find_fresh(frames, room, _ => false)

  // Until the vowels are known, any sound may be a knock.
  echoes = loudest_echoes(frames, _ => true)
  loud_vowels = find_loud_vowels(frames, room, echoes)
  vowels = add_soft_vowels(loud_vowels, frames, is_fresh_but_for_knocks, (span, weakest) => {
    is_audible = every at in span.start..span.end {
      is_sound[at] and frames[at][low_band] >= max(weakest, echoes[at][low_band])
    }

    is_audible and track.has_pitch(span)
  })

  may_be_knock = find_louder_than_vowels(frames, vowels)

  // A sound that's dying away may be a word's last breath, so it stays with that word. But it may
  // be an echo, so it doesn't link that word to the next.
  is_fresh = find_fresh(frames, room, at => may_be_knock[at])
  voiced_spans = keep_pitched(track, join_vowels(vowels, is_fresh), is_fresh, is_sound)

  var utterances = List<Utterance>(), earliest = 0
  for at, voiced in voiced_spans {
    invariant every found in utterances {
      found.whole.holds(found.voiced) and found.whole.end <= earliest
    }

    invariant earliest <= if at < voiced_spans.size { voiced_spans[at].start } else { frames.size }

    latest = if voiced_spans.get(at + 1) is some(next) {
      dividing_point(is_fresh, voiced.end, next.start)
    } else {
      frames.size
    }

    start = reach_back(is_fresh, voiced.start, earliest)
    end = reach_forward(is_sound, voiced.end, latest)

    // A knock's echo can hide the opening from across a silence that's too long to reach over.
    last_vowel_end = utterances.last()?.voiced.end else 0
    opening = reach_back(is_fresh_but_for_knocks, voiced.start, last_vowel_end)
    knock = if start - opening > harmless_loss {
      first_marked(may_be_knock, max(opening - longest_echo, last_vowel_end), opening)
    } else {
      none
    }

    lead_in = min(reach_back(is_sound, voiced.start, last_vowel_end), knock else start)
    heard_from = first_marked(is_fresh, lead_in, start) else start
    utterances.push(Utterance { whole: Span { start, end }, voiced, heard_from })
    earliest = latest
  }

  utterances
}

// Returns, for each frame, whether it's too loud to be the room's noise or an echo.
fn find_fresh(frames: [Powers], room: Room, may_be_knock: fn(Size) -> Bool) -> List<Bool> {
  echoes = loudest_echoes(frames, may_be_knock)
  List.filled_by(frames.size, at => stands_out(frames[at], room.noise_at(at), echoes[at]))
}

fn first_marked(marks: [Bool], from: Size, to: Size) -> Size? {
  marks[from..to].find(true).map(offset => from + offset)
}

fn stands_out(frame: Powers, noise: Powers, echo: Powers = [0.0; band_count]) -> Bool {
  any band in 0..band_count {
    frame[band] > max(sound_margins[band] * noise[band], echo[band])
  }
}

// Returns the vowels that are loud enough to make a take.
fn find_loud_vowels(frames: [Powers], room: Room, echoes: [Powers]) -> List<Span> {
  claim are_in_order(result, frames.size)

  var loud = List<F64>()
  for at, frame in frames {
    if is_loud_as_vowel(frame, room.noise_at(at)) { loud.push(frame[low_band]) }
  }

  if loud.is_empty() { return [] }

  // This takes a percentile and not the peak, so that one slammed door doesn't set it.
  loud.sort_by(power => power)
  weakest = loud[loud.size * 3 / 4] / vowel_range

  runs(Span { start: 0, end: frames.size }, shortest_vowel, at => {
    is_loud_as_vowel(frames[at], room.noise_at(at))
      and frames[at][low_band] >= max(weakest, echoes[at][low_band])
  })
}

// Widens each loud vowel over the soft ones that lead up to it and follow it, however many there
// are. `is_vowel` is given a span, and the least power that a vowel there can have.
fn add_soft_vowels(
  loud_vowels: [Span],
  frames: [Powers],
  is_sound: [Bool],
  is_vowel: fn(Span, F64) -> Bool,
) -> List<Span> {
  proved require are_in_order(loud_vowels, frames.size)
  claim are_in_order(result, frames.size)

  var widened = List<Span>(), earliest = 0
  for at, vowel in loud_vowels {
    invariant are_in_order(widened, earliest)
    invariant earliest <= if at < loud_vowels.size { loud_vowels[at].start } else { frames.size }

    weakest = bands.loudest(frames[vowel.start..vowel.end])[low_band] / soft_vowel_range
    latest = loud_vowels.get(at + 1)?.start else frames.size
    start = follow_vowels_back(is_sound, vowel, earliest, span => is_vowel(span, weakest))
    end = follow_vowels_forward(is_sound, vowel, latest, span => is_vowel(span, weakest))
    widened.push(Span { start, end })
    earliest = end
  }

  widened
}

// Steps back from vowel to vowel, across their consonants, but not past `limit`.
fn follow_vowels_back(
  is_sound: [Bool],
  loud: Span,
  limit: Size,
  is_vowel: fn(Span) -> Bool,
) -> Size {
  claim min(loud.start, limit) <= result <= loud.start

  var start = loud.start, reach = reach_back(is_sound, start, limit)
  for at in reverse limit..=loud.start - shortest_vowel {
    span = Span { start: at, end: at + shortest_vowel }
    if span.end <= reach { break }
    if is_vowel(span) {
      start = span.start
      reach = reach_back(is_sound, start, limit)
    }
  }

  start
}

// Steps forward in the same way.
fn follow_vowels_forward(
  is_sound: [Bool],
  loud: Span,
  limit: Size,
  is_vowel: fn(Span) -> Bool,
) -> Size {
  claim loud.end <= result <= max(loud.end, limit)

  var end = loud.end, reach = reach_forward(is_sound, end, limit)
  for at in loud.end..=limit - shortest_vowel {
    span = Span { start: at, end: at + shortest_vowel }
    if span.start >= reach { break }
    if is_vowel(span) {
      end = span.end
      reach = reach_forward(is_sound, end, limit)
    }
  }

  end
}

// Returns, for each frame, whether it's loud enough beside the nearby vowels to be a knock.
fn find_louder_than_vowels(frames: [Powers], vowels: [Span]) -> List<Bool> {
  var nearby = List.filled(frames.size, 0.0)
  for vowel in vowels {
    peak = bands.peak(frames[vowel.start..vowel.end])
    for at in max(vowel.start - longest_echo, 0)..min(vowel.end + longest_echo, frames.size) {
      nearby[at] = max(nearby[at], peak)
    }
  }

  List.filled_by(frames.size, at => bands.total(frames[at]) > knock_margin * nearby[at])
}

// Joins the vowels that have only consonants and closures between them.
fn join_vowels(vowels: [Span], is_sound: [Bool]) -> List<Span> {
  proved require are_in_order(vowels, is_sound.size)
  claim are_in_order(result, is_sound.size)

  var joined = List<Span>()
  for vowel in vowels {
    if joined.last() is some(last)
        and reach_forward(is_sound, last.end, vowel.start + 1) > vowel.start {
      joined[joined.size - 1] = Span { start: last.start, end: vowel.end }
    } else {
      joined.push(vowel)
    }
  }

  joined
}

// A breath can be as loud as a vowel, but it's no take unless a voice goes with it. That may be
// outside the span, where it passed for the echo of a knock.
fn keep_pitched(track: Track, joined: [Span], is_fresh: [Bool], is_sound: [Bool]) -> List<Span> {
  proved require are_in_order(joined, is_sound.size)
  claim are_in_order(result, is_sound.size)

  var kept = List<Span>()
  for at, span in joined {
    reach = Span {
      start: reach_back(is_fresh, span.start, joined.get(at - 1)?.end else 0),
      end: reach_forward(is_sound, span.end, joined.get(at + 1)?.start else is_sound.size),
    }

    // The span by itself is tried first because that's quicker.
    if track.has_pitch(span) or track.has_pitch(reach) { kept.push(span) }
  }

  kept
}

// Returns where the sounds that follow on from a vowel end, which is no later than `limit`.
fn reach_forward(is_sound: [Bool], vowel_end: Size, limit: Size) -> Size {
  claim vowel_end <= result <= max(vowel_end, limit)

  var end = vowel_end
  for at in vowel_end..min(limit, vowel_end + longest_consonants) {
    if at - end > longest_closure { break }
    if is_sound[at] { end = at + 1 }
  }

  end
}

// Returns where the sounds that lead up to a vowel start, which is no earlier than `limit`.
fn reach_back(is_sound: [Bool], vowel_start: Size, limit: Size) -> Size {
  claim min(vowel_start, limit) <= result <= vowel_start

  var start = vowel_start
  for at in reverse max(limit, vowel_start - longest_consonants)..vowel_start {
    if start - (at + 1) > longest_closure { break }
    if is_sound[at] { start = at }
  }

  start
}

// Divides the frames between one take's last vowel and the next take's first. If noise lets both
// takes reach the same frames, each gets half. The quietest frame won't do, since it may be the
// closure after a pop.
fn dividing_point(is_sound: [Bool], from: Size, to: Size) -> Size {
  claim if from <= to { from <= result <= to }

  end = reach_forward(is_sound, from, to)
  start = reach_back(is_sound, to, from)
  if end <= start { start } else { (start + end) / 2 }
}
