// Splits a recording of dictionary words into takes, and trims the cleanest take of each word.
// Samples are one channel of 16-bit PCM, and positions count samples from the recording's start.

pub module

import ./src/arrangement
import ./src/audio { SampleRate }
import ./src/editor
import ./src/finish
import ./src/groups
import ./src/takes { ClipLevel }

pub type Gain = finish.Gain

pub type Span = audio.Span
pub type Take = takes.Take
pub type Group = groups.Group
pub type Survey = arrangement.Survey

pub type Action = editor.Action
pub type Correction = editor.Correction
pub type Reason = editor.Reason
pub type BadCorrection = editor.BadCorrection

// Start from `default_settings`, and change what you need.
pub data Settings {
  // A pause at least this long, which must be positive, starts a new word. If it's none, it's
  // learned from the speaker's pauses.
  word_pause_ms: Int? = none,
  // How much to keep on each side of the speech, from 0 to 10,000.
  padding_ms: Int = 100,
  // The level that each word's vowels are brought to, from -60 to 0.
  level_db: F64 = -23.0,
  // A sample of this magnitude or more counts as clipped, from 1 to 32,767. The default is a little
  // under full scale, which some recorders never quite reach.
  clip_level: Int = 32_700,
  // Whether to trim a session in which one group has a single take and another has five or more.
  // Listen to it first, since its words may have shifted. This never excuses a wrong count.
  accept_uneven: Bool = false,
  // The minimum length of a saved word, padding included, from 0 to 10,000. A take that would be
  // shorter gets more padding, as far as the middle of a pause or an end of the recording.
  min_length_ms: Int = 0,
}

export fn default_settings() -> Settings { Settings {} }

pub type Problem =
  // The sample rate isn't from 8,000 to 384,000.
  | bad_sample_rate
  // A setting is outside its range.
  | bad_settings
  // The recording has this many groups, which isn't the number of words. `survey` shows them.
  | wrong_group_count(Size)
  // The count matches, but one group has a single take and another has five or more, so words may
  // have shifted to the wrong entries. `accept_uneven` trims such a session anyway.
  | uneven_groups(UnevenGroups)
  // A correction can't be obeyed. This comes after a bad rate or setting, and before a wrong count.
  | bad_correction(BadCorrection)

// The positions, from 0, of the first group with one take and of the first with five or more.
pub data UnevenGroups { single: Size, crowded: Size }

// Finds, groups and scores the takes, with any corrections, and changes nothing.
export fn survey(
  samples: [i16],
  sample_rate: Int,
  settings: Settings,
  corrections: [Correction] = [],
) -> Survey fails Problem {
  claim (succeeds or fails :bad_correction(_))
    == (8_000 <= sample_rate <= 384_000 and settings.are_valid())
  claim if fails :bad_correction(bad) { bad.position < corrections.size }

  // No correction changes a take's boundaries or measurements.
  claim if succeeds {
    identical(
      result.takes,
      takes.find(
        samples,
        sample_rate,
        settings.padding_ms * sample_rate / 1_000,
        (settings.min_length_ms * sample_rate + 999) / 1_000,
        settings.clip_level,
      ),
    )
  }

  // Every correction is obeyed, and no take is dropped without one.
  claim if succeeds {
    every correction in corrections { result.obeys(correction) }
  }

  claim if succeeds { result.drops_just(corrections) }

  // Takes never overlap.
  claim if succeeds { takes.are_apart(result.takes, samples.size) }

  // Each take keeps `padding_ms` on either side of its speech, and just enough more to reach
  // `min_length_ms`, or as much as there's room for.
  claim if succeeds {
    takes.are_padded(
      result.takes,
      settings.padding_ms * sample_rate / 1_000,
      (settings.min_length_ms * sample_rate + 999) / 1_000,
      samples.size,
    )
  }

  // Each take's vowels lie inside its speech.
  claim if succeeds {
    every reading in result.takes { reading.speech.holds(reading.voiced) }
  }

  // Each group's best take is one of its own, and no two groups share a take.
  claim if succeeds { groups.are_apart(result.groups, result.takes.size) }

  // No kept take is left out of the groups, and no dropped one is counted or chosen.
  claim if succeeds { result.groups_the_kept_takes() }

  // A word pause that's given is the one that's used, and a learned one would be a valid setting.
  claim if succeeds and settings.word_pause_ms is not none {
    result.word_pause_ms == settings.word_pause_ms
  }

  claim if succeeds and result.word_pause_ms is some(ms) { ms > 0 }

  // Groups are divided at every split, at every pause of `word_pause_ms` or more that isn't joined,
  // and nowhere else.
  claim if succeeds { result.is_divided_by(corrections, sample_rate) }

  // Every clipped sample of a take is counted.
  claim if succeeds {
    every reading in result.takes {
      reading.clipped_samples == takes.clipped_count(samples, reading.bounds, settings.clip_level)
    }
  }

  // A clipped take is never preferred to a clean one of its group, even by a pick.
  claim if succeeds {
    every group in result.groups {
      if takes.is_clipped(samples, result.takes[group.best].bounds, settings.clip_level) {
        every other in group.takes.start..group.takes.end {
          result.is_dropped[other]
            or takes.is_clipped(samples, result.takes[other].bounds, settings.clip_level)
        }
      }
    }
  }

  rate = SampleRate.of(sample_rate) else fail :bad_sample_rate
  if not settings.are_valid() { fail :bad_settings }

  padding_size = settings.padding_ms * rate / 1_000
  min_size = (settings.min_length_ms * rate).ceil_div(1_000)
  found = takes.find(samples, rate, padding_size, min_size, settings.clip_level)
  arrangement.arrange(found, corrections, settings.word_pause_ms, rate, samples.size) catch bad {
    fail :bad_correction(bad)
  }
}

// Asking for a minimum length never costs a take a sample, changes its speech or overshoots.
pub proof fn min_length_only_widens(
  samples: [i16],
  sample_rate: Int,
  settings: Settings,
  corrections: [Correction],
) {
  claim if survey(samples, sample_rate, settings, corrections) returns found
      and survey(
        samples,
        sample_rate,
        Settings { ..settings, min_length_ms: 0 },
        corrections,
      ) returns plain {
    found.takes.size == plain.takes.size and every at, reading in found.takes {
      reading.speech == plain.takes[at].speech
        and reading.bounds.holds(plain.takes[at].bounds)
        and (reading.bounds == plain.takes[at].bounds
          or (reading.bounds.size() - 1) * 1_000 < settings.min_length_ms * sample_rate)
    }
  }
}

// The gain that leaves a sample as it is.
export const unity_gain = finish.unity

pub data Word {
  // The take that was chosen, with its measurements from before it was leveled.
  chosen: Take,
  // Which of the word's takes that is, from 0, and how many it had. Dropped ones don't count.
  take_number: Size,
  take_count: Size,
  // Each sample of its speech was multiplied by this over `unity_gain`.
  gain: Gain,
}

// Levels and fades the best take of each word in place, and returns the words in the order that
// they were spoken. If it fails, no sample is changed.
export fn trim(
  edit samples: [i16],
  sample_rate: Int,
  word_count: Int,
  settings: Settings,
  corrections: [Correction] = [],
) -> List<Word> fails Problem {
  // It succeeds exactly when the survey does, there's a group for each word, and the groups aren't
  // uneven or that's accepted. Otherwise it changes no sample.
  claim succeeds
    == (survey(old samples, sample_rate, settings, corrections) returns surveyed
      and surveyed.groups.size == word_count
      and (settings.accept_uneven or not surveyed.is_uneven()))
  claim if fails { samples == old samples }

  // A bad rate, setting or correction is reported ahead of a wrong count.
  claim if survey(old samples, sample_rate, settings, corrections) fails first {
    fails problem and problem == first
  }

  // Uneven groups are reported only if nothing else is wrong, and by the first of each kind.
  claim if fails :uneven_groups(uneven) {
    survey(old samples, sample_rate, settings, corrections) returns surveyed
      and surveyed.groups.size == word_count
      and uneven.are_first_in(surveyed.groups)
  }

  // Unless it's accepted, no word that was read once is returned with one read five times or more.
  claim if succeeds and not settings.accept_uneven {
    every word in result {
      every other in result { word.take_count != 1 or other.take_count < 5 }
    }
  }

  // The words are the survey's best takes, so its claims hold of them.
  claim if succeeds {
    result.size == word_count
      and every at, group in survey(old samples, sample_rate, settings, corrections).groups {
        identical(
          result[at].chosen,
          survey(old samples, sample_rate, settings, corrections).takes[group.best],
        )
      }
  }

  // `take_count` is the size of the word's group, and `take_number` is its best take's place there.
  claim if succeeds {
    survey(old samples, sample_rate, settings, corrections) returns surveyed
      and every at, group in surveyed.groups {
        earlier = surveyed.is_dropped[group.takes.start..group.best]
        result[at].take_count == group.take_count
          and result[at].take_number == earlier.count(is_dropped => not is_dropped)
          and result[at].take_number < result[at].take_count
      }
  }

  // Only the outer half of the padding is faded, no word clips, and nothing else changes.
  claim if succeeds {
    every word in result { word.is_finished(samples, old samples) }
  }

  claim if succeeds {
    every at in 0..samples.size {
      samples[at] == (old samples)[at] or any word in result { word.chosen.bounds.has(at) }
    }
  }

  // No sample of a dropped take is saved or changed.
  claim if succeeds {
    every reading in survey(old samples, sample_rate, settings, corrections).takes {
      if editor.asks(corrections, :drop, reading) {
        every at in reading.bounds.start..reading.bounds.end {
          samples[at] == (old samples)[at]
            and every word in result { not word.chosen.bounds.has(at) }
        }
      }
    }
  }

  found = survey(samples, sample_rate, settings, corrections)
  if found.groups.size != word_count { fail :wrong_group_count(found.groups.size) }
  if not settings.accept_uneven and find_uneven(found.groups) is some(uneven) {
    fail :uneven_groups(uneven)
  }

  var words = List<Word>()
  for done, group in found.groups {
    invariant words.size == done
      and every at, word in words { identical(word.chosen, found.takes[found.groups[at].best]) }

    // Leveling a later word leaves the earlier ones finished.
    invariant every word in words { word.is_finished(samples, old samples) }

    // Only the words so far have been changed.
    invariant every at in 0..samples.size {
      samples[at] == (old samples)[at] or any word in words { word.chosen.bounds.has(at) }
    }

    prove every word in words {
      word.chosen.bounds.end <= found.takes[group.best].bounds.start
    }

    chosen = found.takes[group.best]
    wanted_db = settings.level_db - chosen.level_db
    gain = finish.level_and_fade(edit samples, chosen.bounds, chosen.speech, wanted_db)
    words.push(Word {
      chosen,
      take_number: found.kept_count(group.takes.start, group.best),
      take_count: group.take_count,
      gain,
    })
  }

  words
}

// A long hesitation and a hurried word pause cancel out in the count, but leave these two groups.
fn find_uneven(grouped: [Group]) -> UnevenGroups? {
  UnevenGroups {
    single: try grouped.find_where(group => group.take_count == 1),
    crowded: try grouped.find_where(group => group.take_count >= 5),
  }
}

spec fn UnevenGroups.are_first_in(self, grouped: [Group]) -> Bool {
  @single < grouped.size
    and @crowded < grouped.size
    and (every at in 0..=@single { (grouped[at].take_count == 1) == (at == @single) })
    and (every at in 0..=@crowded { (grouped[at].take_count >= 5) == (at == @crowded) })
}

// All of the word's speech has the same gain. So does its padding, apart from the fades, and none
// of its samples is above -1 dB.
spec fn Word.is_finished(self, after: [i16], before: [i16]) -> Bool {
  Take { bounds, speech, .. } = @chosen
  bounds.holds(speech)
    and bounds.end <= after.size == before.size
    and (every at in speech.start..speech.end { finish.is_scaled(after[at], before[at], @gain) })
    and (every at in bounds.start..bounds.end {
      finish.is_finished(after[at], before[at], @gain, at, bounds, speech)
    })
    and (every at in bounds.start..bounds.end { -29_204 <= after[at] <= 29_204 })
}

fn Settings.are_valid(self) -> Bool {
  if @word_pause_ms is some(ms) and ms <= 0 { return false }
  0 <= @padding_ms <= 10_000
    and 0 <= @min_length_ms <= 10_000
    and -60.0 <= @level_db <= 0.0
    and ClipLevel.of(@clip_level) is not none
}
