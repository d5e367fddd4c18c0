// Picks the cleanest take of a word.

import ./audio { SampleRate }
import ./takes { Take }
import ./thresholds { longest_closure_ms }

// How many samples a recording has, and how many of those make a second.
pub data Recording { size: Size, rate: SampleRate }

// Returns the position of the best of one word's takes. Of equals, it's the first.
pub fn best(group: [Take], recording: Recording) -> Size {
  require not group.is_empty()
  claim result < group.size
  claim if group[result].clipped_samples > 0 {
    every other in group { other.clipped_samples > 0 }
  }

  most_preferred(group, find_odd_lengths(group, recording), recording)
}

fn most_preferred(group: [Take], has_odd_length: [Bool], recording: Recording) -> Size {
  require not group.is_empty(), has_odd_length.size == group.size
  claim result < group.size
  claim every at in 0..group.size {
    not is_preferred(group, has_odd_length, recording, at, over: result)
  }

  var winner = 0
  for at, candidate in group {
    invariant 0 <= winner < max(at, 1)

    // The winner is the best of the takes so far.
    invariant every earlier in 0..at {
      not is_preferred(group, has_odd_length, recording, earlier, over: winner)
    }

    rank = faults(candidate, has_odd_length[at], recording)
    winning_rank = faults(group[winner], has_odd_length[winner], recording)

    // The score is kept out of the tuple, where a NaN would override the faults.
    is_cleaner = candidate.signal_to_noise_db > group[winner].signal_to_noise_db
    if rank < winning_rank or (rank == winning_rank and is_cleaner) { winner = at }
  }

  winner
}

// The order of preference between two of a group's takes, as NOTES.md gives it.
spec fn is_preferred(
  group: [Take],
  has_odd_length: [Bool],
  recording: Recording,
  at: Int,
  over: Int,
) -> Bool {
  require 0 <= at < group.size, 0 <= over < group.size, has_odd_length.size == group.size

  (one, other) = (group[at], group[over])
  if (one.clipped_samples == 0) != (other.clipped_samples == 0) { return one.clipped_samples == 0 }

  is_whole = not has_odd_length[at] and is_clear_of_ends(one, recording)
  other_is_whole = not has_odd_length[over] and is_clear_of_ends(other, recording)
  if is_whole != other_is_whole { return is_whole }
  if one.clipped_samples != other.clipped_samples {
    return one.clipped_samples < other.clipped_samples
  }

  if one.signal_to_noise_db != other.signal_to_noise_db {
    return one.signal_to_noise_db > other.signal_to_noise_db
  }

  at < over
}

spec fn is_clear_of_ends(reading: Take, recording: Recording) -> Bool {
  1_000 * reading.speech.start > 250 * recording.rate
    and 1_000 * (recording.size - reading.speech.end) > 250 * recording.rate
}

// What's wrong with a take, with the worst fault first.
fn faults(candidate: Take, has_odd_length: Bool, recording: Recording) -> (Bool, Bool, Size) {
  is_doubtful = may_be_cut_off(candidate, recording) or has_odd_length
  (candidate.clipped_samples > 0, is_doubtful, candidate.clipped_samples)
}

// The silence at an end of the recording may be a closure, with the word's pop just beyond it.
fn may_be_cut_off(candidate: Take, recording: Recording) -> Bool {
  margin = longest_closure_ms * recording.rate / 1_000
  candidate.speech.start <= margin or recording.size - candidate.speech.end <= margin
}

// A cough, a false start or two readings that ran together can be loud and clean, but aren't the
// word.
fn find_odd_lengths(group: [Take], recording: Recording) -> List<Bool> {
  sure_lengths = group.map(reading => reading.least_voiced_size).sorted()

  // A knock can split a take in two, so knocked takes have no vote if three others can decide.
  unknocked = group.filter(reading => not reading.has_knock)
  voters = if unknocked.size >= 3 { unknocked[..] } else { group }

  // Three readings make two takes if two ran together, and four if one was split. So the usual
  // length is the shorter of two, but otherwise the longer of the middle pair.
  votes = voters.map(reading => length_of(reading, sure_lengths)).sorted()
  median = votes[if votes.size == 2 { 0 } else { votes.size / 2 }]

  // A take that's cut off doesn't show how short the word is.
  uncut = group.filter(reading => not may_be_cut_off(reading, recording))
  shortest_uncut = uncut.map(reading => length_of(reading, sure_lengths)).min()
  usual_length = max(median, shortest_uncut else median)
  group.map(reading => {
    length = length_of(reading, sure_lengths)
    3 * length < 2 * usual_length or 2 * length > 3 * usual_length
  })
}

// A knock hides how long a take's word is. It's taken to be the longest of the group's sorted
// `sure_lengths` that its speech isn't too short for, and its own is always one of those.
fn length_of(reading: Take, sure_lengths: [Size]) -> Size {
  if not reading.has_knock { return reading.voiced.size() }
  sure_lengths[sure_lengths.partition_point(length => 2 * length <= 3 * reading.speech.size()) - 1]
}
