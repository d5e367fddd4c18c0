// Checks an editor's corrections, and works out what they ask of each take.

import ./groups { Group }
import ./takes { Take }

pub type Action =
  // The take is no reading, so it's in no group.
  | drop
  // The take starts a new word, whatever the pause.
  | split
  // The take is the same word as the kept take before it, whatever the pause.
  | join
  // The take is used for its word, even if it's noisier, doubtful or knocked.
  | pick

// It names a take by the position of any sample inside its speech.
pub data Correction { action: Action, sample: Int }

pub spec fn asks(corrections: [Correction], action: Action, reading: Take) -> Bool {
  any correction in corrections {
    correction.action == action and reading.speech.has(correction.sample)
  }
}

// If several of these apply, the first is reported.
pub type Reason =
  // It isn't inside any take's speech.
  | no_take
  // It splits, joins or picks a dropped take, joins a take that's also split, or joins the first
  // kept take.
  | conflict
  // An earlier pick names another take of the same group.
  | second_pick
  // It picks a clipped take, and its group has an unclipped one.
  | clipped_pick

// `position` is that of the first correction with this reason, from 0.
pub data BadCorrection { reason: Reason, position: Size }

// What the corrections say about one take's place in the groups.
pub data Marks { is_dropped: Bool = false, is_split: Bool = false, is_joined: Bool = false }

pub fn Marks.starts_word(self, follows_word_pause: Bool) -> Bool {
  @is_split or (follows_word_pause and not @is_joined)
}

// A correction, with the position of the take that it names.
pub data Request { action: Action, at: Size }

pub fn locate(corrections: [Correction], found: [Take]) -> List<Request> {
  var requests = List<Request>()
  for position, correction in corrections {
    at = found.partition_point(reading => reading.speech.end <= correction.sample)
    if at == found.size or correction.sample < found[at].speech.start {
      fail BadCorrection { reason: :no_take, position }
    }

    requests.push(Request { action: correction.action, at })
  }

  requests
}

// Returns each take's marks.
pub fn mark(requests: [Request], take_count: Size) -> List<Marks> {
  var marks = List.filled(take_count, Marks {})
  for request in requests {
    match request.action {
      :drop => marks[request.at].is_dropped = true
      :split => marks[request.at].is_split = true
      :join => marks[request.at].is_joined = true
      :pick => {}
    }
  }

  marks
}

pub fn refuse_conflicts(requests: [Request], marks: [Marks]) {
  first_kept = marks.find_where(marked => not marked.is_dropped)
  for position, request in requests {
    marked = marks[request.at]
    is_conflict = match request.action {
      :drop => false
      :split | :pick => marked.is_dropped
      :join => marked.is_dropped or marked.is_split or first_kept == request.at
    }

    if is_conflict { fail BadCorrection { reason: :conflict, position } }
  }
}

// Returns the groups with each picked take as its group's best, in place of the cleanest.
pub fn apply_picks(requests: [Request], grouped: [Group], found: [Take]) -> List<Group> {
  picks = find_picks(requests, grouped)
  for position, request in requests {
    if request.action is not :pick { continue }

    // If the group has an unclipped take, its cleanest is one.
    cleanest = grouped[find_group(grouped, request.at)].best
    if found[request.at].clipped_samples > 0 and found[cleanest].clipped_samples == 0 {
      fail BadCorrection { reason: :clipped_pick, position }
    }
  }

  List.filled_by(grouped.size, word => Group {
    ..grouped[word],
    best: picks[word] else grouped[word].best,
  })
}

// Returns the take that's picked in each group, if any.
fn find_picks(requests: [Request], grouped: [Group]) -> List<Size?> {
  var picks: List<Size?> = List.filled(grouped.size, none)
  for position, request in requests {
    if request.action is not :pick { continue }
    word = find_group(grouped, request.at)
    if picks[word] is some(earlier) and earlier != request.at {
      fail BadCorrection { reason: :second_pick, position }
    }

    picks[word] = request.at
  }

  picks
}

// Returns the position of a kept take's group.
fn find_group(grouped: [Group], at: Size) -> Size {
  grouped.partition_point(group => group.takes.end <= at)
}
