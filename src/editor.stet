// Checks an editor's corrections, and works out what they ask of each take.

import ./groups { Group }
import ./takes { Take }

pub type Action =
  // The take is no reading, so it's in no group.
  | drop
  // The take starts a new word, whatever the pause.
  | split
  // The take is the same word as the kept take before it, whatever the pause.
  | join
  // The take is used for its word, even if it's noisier, doubtful or knocked.
  | pick

// It names a take by the position of any sample inside its speech.
pub data Correction { action: Action, sample: Int }

pub spec fn asks(corrections: [Correction], action: Action, reading: Take) -> Bool {
  any correction in corrections {
    correction.action == action and reading.speech.has(correction.sample)
  }
}

// If several of these apply, the first is reported.
pub type Reason =
  // It isn't inside any take's speech.
  | no_take
  // It splits, joins or picks a dropped take, joins a take that's also split, or joins the first
  // kept take.
  | conflict
  // An earlier pick names another take of the same group.
  | second_pick
  // It picks a clipped take, and its group has an unclipped one.
  | clipped_pick

// `position` is that of the first correction with this reason, from 0.
pub data BadCorrection { reason: Reason, position: Size }

// What the corrections say about one take's place in the groups.
pub data Marks { is_dropped: Bool = false, is_split: Bool = false, is_joined: Bool = false }

pub fn Marks.starts_word(self, follows_word_pause: Bool) -> Bool {
  @is_split or (follows_word_pause and not @is_joined)
}

// Returns the position of the take that each correction names.
pub fn locate(corrections: [Correction], found: [Take]) -> List<Size> {
  var named = List<Size>()
  for position, correction in corrections {
    at = found.partition_point(reading => reading.speech.end <= correction.sample)
    if at == found.size or correction.sample < found[at].speech.start {
      fail BadCorrection { reason: :no_take, position }
    }

    named.push(at)
  }

  named
}

// Returns each take's marks, given the take that each correction names.
pub fn mark(corrections: [Correction], named: [Size], take_count: Size) -> List<Marks> {
  var marks = List.filled(take_count, Marks {})
  for position, correction in corrections {
    match correction.action {
      :drop => marks[named[position]].is_dropped = true
      :split => marks[named[position]].is_split = true
      :join => marks[named[position]].is_joined = true
      :pick => {}
    }
  }

  first_kept = marks.find_where(marked => not marked.is_dropped)
  for position, correction in corrections {
    at = named[position]
    is_conflict = match correction.action {
      :drop => false
      :split | :pick => marks[at].is_dropped
      :join => marks[at].is_dropped or marks[at].is_split or first_kept == at
    }

    if is_conflict { fail BadCorrection { reason: :conflict, position } }
  }

  marks
}

// Makes each picked take its group's best, in place of the cleanest.
pub fn apply_picks(edit grouped: [Group], corrections: [Correction], named: [Size], found: [Take]) {
  var picks: List<Size?> = List.filled(grouped.size, none)
  for position, correction in corrections {
    if correction.action is not :pick { continue }
    word = find_group(grouped, named[position])
    if picks[word] is some(earlier) and earlier != named[position] {
      fail BadCorrection { reason: :second_pick, position }
    }

    picks[word] = named[position]
  }

  for position, correction in corrections {
    if correction.action is not :pick { continue }

    // If the group has an unclipped take, its cleanest is one.
    cleanest = grouped[find_group(grouped, named[position])].best
    if found[named[position]].clipped_samples > 0 and found[cleanest].clipped_samples == 0 {
      fail BadCorrection { reason: :clipped_pick, position }
    }
  }

  for word, pick in picks {
    if pick is some(at) { grouped[word].best = at }
  }
}

// Returns the position of a kept take's group.
fn find_group(grouped: [Group], at: Size) -> Size {
  grouped.partition_point(group => group.takes.end <= at)
}
