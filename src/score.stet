// Measures how loud a take's vowels are, and how far they are above its noise. Positions here count
// frames.

import ./audio { Span, decibels }
import ./bands { Powers, frame_ms, low_band }
import ./knocks { Bursts }
import ./rustle
import ./speech { Utterance }
import ./track { Track }

// Every knock costs the same, so that noise still decides between takes that all have one.
const knock_penalty_db = 20.0

// A take's vowels are within 15 dB of each other.
const vowel_spread = 32.0

// The vowel that a burst may hide is a little under the vowels' peak.
const hidden_vowel_share = 0.7

// A sound is low, as a vowel is, if the low band has over half of its power.
const low_share = 0.5

// A loud consonant is told from a vowel over 60 ms, which is tried every 15 ms.
const consonant_window = 60 / frame_ms
const consonant_step = 15 / frame_ms

// A consonant has no pitch. Nor may a rough vowel, so it has to be 6 dB below the peak too.
const consonant_margin = 4.0

// Noise is measured for this long before and after the speech.
const surrounding_frames = 200 / frame_ms

// Where two takes meet, it's measured for only this long, to stay clear of their consonants.
const seam_frames = 50 / frame_ms

pub data Score {
  level_db: F64,
  signal_to_noise_db: F64,
  has_knock: Bool,
  // From the first vowel to the last that can't be part of a knock.
  sure_span: Span,
}

// Scores the utterance at this position. The others show where its pauses end.
pub fn measure(track: Track, utterances: [Utterance], at: Size) -> Score {
  utterance = utterances[at]

  // A knock just before the speech spoils it too, if a pop or a breath was lost in its echo.
  heard = Span { start: utterance.heard_from, end: utterance.whole.end }
  bursts = knocks.find(track, heard, track.room.noise_at(utterance.voiced.start))

  scored_span = without_consonants(track, utterance.voiced)
  noise = bands.total(rustle.noise_under(track, scored_span, noise_around(track, utterances, at)))
  if bursts.has_knock {
    score_knocked(track.frames, utterance, bursts, noise)
  } else if bursts.spans.is_empty() {
    score_plain(track.frames, utterance, scored_span, noise)
  } else {
    score_popped(track.frames, utterance, scored_span, bursts, noise)
  }
}

// Nothing in this take is clearly louder than its vowels.
fn score_plain(frames: [Powers], utterance: Utterance, scored_span: Span, noise: F64) -> Score {
  Score {
    level_db: decibels(vowel_power(frames, positions_in(utterance.voiced))),
    signal_to_noise_db: decibels(vowel_power(frames, positions_in(scored_span)) / noise),
    has_knock: false,
    sure_span: utterance.voiced,
  }
}

// This take has a very strong pop, which adds to neither its score nor its level.
fn score_popped(
  frames: [Powers],
  utterance: Utterance,
  scored_span: Span,
  pops: Bursts,
  noise: F64,
) -> Score {
  // The level also counts a vowel that passed for the pop's echo. That's a soft one, or one that
  // comes straight after the pop.
  found_power = vowel_power(frames, positions_in(utterance.voiced), pops)
  candidates = with_missed_vowels(frames, utterance, at => {
    not pops.covers(at) and (bands.total(frames[at]) < found_power or pops.may_ring_at(at))
  })

  Score {
    level_db: decibels(vowel_power(frames, candidates, pops)),
    signal_to_noise_db: decibels(vowel_power(frames, positions_in(scored_span), pops) / noise),
    has_knock: false,
    sure_span: utterance.voiced,
  }
}

// This take has a knock, which can pass for a vowel, and any vowel can pass for its echo.
fn score_knocked(frames: [Powers], utterance: Utterance, bursts: Bursts, noise: F64) -> Score {
  candidates = with_missed_vowels(frames, utterance, _ => true)
  power = vowel_power(frames, candidates, bursts)
  sure = candidates.filter(
    at => bands.total(frames[at]) * vowel_spread >= power and not bursts.may_ring_at(at)
  )

  Score {
    level_db: decibels(power),
    signal_to_noise_db: decibels(power / noise) - knock_penalty_db,
    has_knock: true,
    sure_span: span_of(sure),
  }
}

fn positions_in(span: Span) -> List<Size> {
  List.filled_by(span.size(), offset => span.start + offset)
}

// Returns the span from the first position to the last, which is empty if there are none.
fn span_of(positions: [Size]) -> Span {
  if positions.is_empty() { return Span { start: 0, end: 0 } }
  Span { start: positions[0], end: positions[positions.size - 1] + 1 }
}

// Returns the positions that a take's vowels may be at. A vowel that passed for a burst's echo is
// missing from `voiced`, so any low sound counts where one may have been missed.
fn with_missed_vowels(
  frames: [Powers],
  utterance: Utterance,
  may_be_missed: fn(Size) -> Bool,
) -> List<Size> {
  Utterance { whole, voiced, .. } = utterance
  positions_in(whole).filter(at => {
    is_low = frames[at][low_band] > low_share * bands.total(frames[at])
    voiced.start <= at < voiced.end or (is_low and may_be_missed(at))
  })
}

// Averages only the candidates near the loudest, so that a word with many closures doesn't seem
// soft.
fn vowel_power(frames: [Powers], candidates: [Size], bursts: Bursts = Bursts {}) -> F64 {
  clear = candidates.filter(at => not bursts.covers(at)).map(at => bands.total(frames[at]))
  covered = candidates.filter(at => bursts.covers(at)).map(at => bands.total(frames[at]))

  // A burst counts as no more than the vowel that it may hide. That goes for a pop too, since it
  // could be a brief knock.
  hidden = hidden_vowel_share * (clear.max_by(power => power) else F64.infinity())
  powers = clear + covered.map(power => min(power, hidden))
  loudest = powers.max_by(power => power) else panic("a take has a vowel")
  near_loudest = powers.filter(power => power * vowel_spread >= loudest)
  near_loudest.sum() / F64(near_loudest.size)
}

// A hiss or a breath at either end of a word is part of `voiced` if it's loud enough for a vowel.
// This leaves it out, or drawing it out would lower the score.
fn without_consonants(track: Track, voiced: Span) -> Span {
  peak = bands.peak(track.frames[voiced.start..voiced.end])
  var start = voiced.start, end = voiced.end
  for depth in consonant_window / 2..=voiced.size() - consonant_window by consonant_step {
    if not is_consonant_at(track, voiced.start + depth, peak) { break }
    start = voiced.start + depth
  }

  for depth in consonant_window / 2..=voiced.end - start - consonant_window by consonant_step {
    if not is_consonant_at(track, voiced.end - depth, peak) { break }
    end = voiced.end - depth
  }

  Span { start, end }
}

fn is_consonant_at(track: Track, at: Size, peak: F64) -> Bool {
  window = Span { start: at - consonant_window / 2, end: at + consonant_window / 2 }
  power = bands.total(bands.mean(track.frames[window.start..window.end]))
  consonant_margin * power < peak and not track.has_pitch(window)
}

// The consonants are never averaged in, or the take with the weakest ones would seem the cleanest.
fn noise_around(track: Track, utterances: [Utterance], at: Size) -> Powers {
  before = pause_before(track.frames, utterances, at).last_items(surrounding_frames)
  after = pause_before(track.frames, utterances, at + 1).first_items(surrounding_frames)

  // The room is still heard under the word if its pauses were silenced or cut off.
  under = track.room.noise_under_speech_at(utterances[at].voiced.start)
  bands.louder_of(bands.mean(before + after), under)
}

// Returns the pause before an utterance, or after the last. If noise filled it, and was kept as the
// speech on either side, this is the noise where the two meet.
fn pause_before(frames: [Powers], utterances: [Utterance], at: Size) -> [Powers] {
  start = utterances.get(at - 1)?.whole.end else 0
  end = utterances.get(at)?.whole.start else frames.size
  is_filled = start == end and 0 < at < utterances.size
  if is_filled { frames[..end].last_items(seam_frames) } else { frames[start..end] }
}
