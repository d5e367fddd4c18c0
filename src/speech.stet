// Finds the speech in a recording. Positions here count frames.
//
// Vowels are loud and easy to find. Each take grows outward from its vowels to include any faint
// sound nearby, even across a short silence, since that's how an ejective's pop is joined to its
// word.

import ./audio { Span, are_in_order }
import ./bands { Powers, frame_ms }
import ./masks { Masks, first_marked, reach_back, reach_forward }
import ./thresholds { knock_margin }
import ./track { Track }
import ./vowels

const longest_echo = thresholds.longest_echo_ms / frame_ms

// If no more than this of an opening is missed, it's in the part of the padding that isn't faded.
const harmless_loss = 40 / frame_ms

// One take's speech. `voiced` runs from its first vowel to its last. `heard_from` is where `whole`
// starts, unless its first consonants passed for the echo of an earlier sound, which starts there.
pub data Utterance { whole: Span, voiced: Span, heard_from: Size }

// Returns the utterances in order.
pub fn find(track: Track) -> List<Utterance> {
  claim every found in result {
    found.whole.holds(found.voiced) and found.whole.end <= track.frames.size
  }

  claim every i in 0..result.size {
    every j in i + 1..result.size { result[i].whole.end <= result[j].whole.start }
  }

  above_room = masks.above_room(track)
  above_heard_echo = masks.above_echo(track, may_be_knock: _ => false)
  vowel_spans = vowels.find(track, above_room, above_heard_echo)

  // A knock is only known by the vowels around it, so the last mask has to wait for them.
  may_be_knock = find_louder_than_vowels(track.frames, vowel_spans)
  above_knock_echo = masks.above_echo(track, at => may_be_knock[at])
  sounds = Masks { above_room, above_heard_echo, above_knock_echo }

  voiced_spans = keep_pitched(track, join_vowels(vowel_spans, sounds), sounds)
  whole_spans = add_consonants(voiced_spans, sounds, track.frames.size)
  List.filled_by(voiced_spans.size, at => {
    (whole, voiced) = (whole_spans[at], voiced_spans[at])
    gap = Span { start: voiced_spans.get(at - 1)?.end else 0, end: voiced.start }
    knock = find_hiding_knock(gap, whole.start, sounds, may_be_knock)
    Utterance { whole, voiced, heard_from: first_heard(gap, whole.start, sounds, knock) }
  })
}

// Returns, for each frame, whether it's loud enough to be a knock, beside every vowel that's within
// an echo's length of it.
fn find_louder_than_vowels(frames: [Powers], vowel_spans: [Span]) -> List<Bool> {
  var nearby = List.filled(frames.size, 0.0)
  for vowel in vowel_spans {
    peak = bands.peak(frames[vowel.start..vowel.end])
    for at in max(vowel.start - longest_echo, 0)..min(vowel.end + longest_echo, frames.size) {
      nearby[at] = max(nearby[at], peak)
    }
  }

  List.filled_by(frames.size, at => bands.total(frames[at]) > knock_margin * nearby[at])
}

// Joins the vowels that have only consonants and closures between them.
fn join_vowels(vowel_spans: [Span], sounds: Masks) -> List<Span> {
  proved require are_in_order(vowel_spans, sounds.above_knock_echo.size)
  claim are_in_order(result, sounds.above_knock_echo.size)

  var joined = List<Span>()
  for vowel in vowel_spans {
    if joined.last() is some(last)
        and reach_forward(sounds.above_knock_echo, last.end, vowel.start + 1) > vowel.start {
      joined[joined.size - 1] = Span { start: last.start, end: vowel.end }
    } else {
      joined.push(vowel)
    }
  }

  joined
}

// A breath can be as loud as a vowel, but it's no take unless a voice goes with it. That may be
// outside the span, where it passed for the echo of a knock.
fn keep_pitched(track: Track, joined: [Span], sounds: Masks) -> List<Span> {
  proved require are_in_order(joined, track.frames.size)
  claim are_in_order(result, track.frames.size)

  var kept = List<Span>()
  for at, span in joined {
    earliest = joined.get(at - 1)?.end else 0
    latest = joined.get(at + 1)?.start else track.frames.size
    reach = Span {
      start: reach_back(sounds.above_knock_echo, span.start, earliest),
      end: reach_forward(sounds.above_room, span.end, latest),
    }

    // The span by itself is tried first because that's quicker.
    if track.has_pitch(span) or track.has_pitch(reach) { kept.push(span) }
  }

  kept
}

// Widens each take's vowels over the faint sounds on either side. This sets the takes' boundaries.
fn add_consonants(voiced_spans: [Span], sounds: Masks, frame_count: Size) -> List<Span> {
  proved require are_in_order(voiced_spans, frame_count)
  claim result.size == voiced_spans.size
  claim every at, voiced in voiced_spans { result[at].holds(voiced) }
  claim are_in_order(result, frame_count)

  var widened = List<Span>(), earliest = 0
  for at, voiced in voiced_spans {
    invariant are_in_order(widened, earliest)
    invariant earliest <= if at < voiced_spans.size { voiced_spans[at].start } else { frame_count }

    latest = if voiced_spans.get(at + 1) is some(next) {
      dividing_point(sounds, voiced.end, next.start)
    } else {
      frame_count
    }

    widened.push(Span {
      start: reach_back(sounds.above_knock_echo, voiced.start, earliest),
      end: reach_forward(sounds.above_room, voiced.end, latest),
    })

    earliest = latest
  }

  widened
}

// Divides the frames between one take's last vowel and the next take's first. If noise lets both
// takes reach the same frames, each gets half. The quietest frame won't do, since it may be the
// closure after a pop.
fn dividing_point(sounds: Masks, from: Size, to: Size) -> Size {
  claim if from <= to { from <= result <= to }

  end = reach_forward(sounds.above_knock_echo, from, to)
  start = reach_back(sounds.above_knock_echo, to, from)
  if end <= start { start } else { (start + end) / 2 }
}

// Returns the start of a knock whose echo cost a take its opening, if there is one. It may lie
// across a silence that's too long to reach over. The take's speech begins at `start`, and `gap`
// runs from the vowel before the take to its own first.
fn find_hiding_knock(gap: Span, start: Size, sounds: Masks, may_be_knock: [Bool]) -> Size? {
  opening = reach_back(sounds.above_heard_echo, gap.end, gap.start)
  if start - opening <= harmless_loss { return none }
  first_marked(may_be_knock, max(opening - longest_echo, gap.start), opening)
}

// Returns where the sounds that lead up to a take start, counting any knock that hid its opening.
fn first_heard(gap: Span, start: Size, sounds: Masks, knock: Size?) -> Size {
  lead_in = min(reach_back(sounds.above_room, gap.end, gap.start), knock else start)
  first_marked(sounds.above_knock_echo, lead_in, start) else start
}
