// Picks the cleanest take of a word.

import ./takes { Take }

// Returns the position of the best of one word's takes. Of equals, it's the first.
pub fn best(group: [Take], recording_size: Size) -> Size {
  require not group.is_empty()
  claim result < group.size
  claim if group[result].clipped_samples > 0 {
    every other in group { other.clipped_samples > 0 }
  }

  // Of two takes, the shorter counts as usual, since the longer may be two that ran together.
  usual_length = group.map(reading => reading.voiced.size()).sorted()[(group.size - 1) / 2]
  var winner = 0
  for at, candidate in group {
    rank = faults(candidate, usual_length, recording_size)
    winning_rank = faults(group[winner], usual_length, recording_size)

    // The score is kept out of the tuple, where a NaN would override the faults.
    is_cleaner = candidate.signal_to_noise_db > group[winner].signal_to_noise_db
    if rank < winning_rank or (rank == winning_rank and is_cleaner) { winner = at }
  }

  winner
}

// What's wrong with a take, with the worst fault first.
fn faults(candidate: Take, usual_length: Size, recording_size: Size) -> (Bool, Bool, Size) {
  is_doubtful = is_cut_off(candidate, recording_size) or has_odd_length(candidate, usual_length)
  (candidate.clipped_samples > 0, is_doubtful, candidate.clipped_samples)
}

fn is_cut_off(candidate: Take, recording_size: Size) -> Bool {
  candidate.speech.start == 0 or candidate.speech.end == recording_size
}

// A cough, a false start or two readings that ran together can be loud and clean, but aren't the
// word.
fn has_odd_length(candidate: Take, usual_length: Size) -> Bool {
  length = candidate.voiced.size()
  3 * length < 2 * usual_length or 2 * length > 3 * usual_length
}
