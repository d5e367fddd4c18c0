// Checks an editor's corrections, and works out what they ask of each take.

import ./takes { Take }

pub type Action =
  // The take is no reading, so it's in no group.
  | drop

// It names a take by the position of any sample inside its speech.
pub data Correction { action: Action, sample: Int }

// If several of these apply, the first is reported.
pub type Reason =
  // It isn't inside any take's speech.
  | no_take

// `position` is that of the first correction with this reason, from 0.
pub data BadCorrection { reason: Reason, position: Size }

// What the corrections say about one take's place in the groups.
pub data Marks { is_dropped: Bool = false }

// Returns the position of the take that each correction names.
pub fn locate(corrections: [Correction], found: [Take]) -> List<Size> {
  var named = List<Size>()
  for position, correction in corrections {
    at = found.partition_point(reading => reading.speech.end <= correction.sample)
    if at == found.size or correction.sample < found[at].speech.start {
      fail BadCorrection { reason: :no_take, position }
    }

    named.push(at)
  }

  named
}

// Returns each take's marks, given the take that each correction names.
pub fn mark(corrections: [Correction], named: [Size], take_count: Size) -> List<Marks> {
  var marks = List.filled(take_count, Marks {})
  for position, correction in corrections {
    match correction.action {
      :drop => marks[named[position]].is_dropped = true
    }
  }

  marks
}
