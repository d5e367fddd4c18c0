// Checks an editor's corrections, and works out what they ask of each take.

import ./groups { Group }
import ./takes { Take }

pub type Action =
  // The take is no reading, so it's in no group.
  | drop
  // The take starts a new word, whatever the pause.
  | split
  // The take is the same word as the kept take before it, whatever the pause.
  | join
  // The take is used for its word, even if it's noisier, doubtful or knocked.
  | pick

// It names a take by the position of any sample inside its speech.
pub data Correction { action: Action, sample: Int }

pub spec fn asks(corrections: [Correction], action: Action, reading: Take) -> Bool {
  any correction in corrections {
    correction.action == action and reading.speech.has(correction.sample)
  }
}

// If several of these apply, the first is reported.
pub type Reason =
  // It isn't inside any take's speech.
  | no_take
  // It splits, joins or picks a dropped take, joins a take that's also split, or joins the first
  // kept take.
  | conflict
  // An earlier pick names another take of the same group.
  | second_pick
  // It picks a clipped take, and its group has an unclipped one.
  | clipped_pick

// `position` is that of the first correction with this reason, from 0.
pub data BadCorrection { reason: Reason, position: Size }

// What the corrections say about one take's place in the groups.
pub data Marks { is_dropped: Bool = false, is_split: Bool = false, is_joined: Bool = false }

pub fn Marks.starts_word(self, follows_word_pause: Bool) -> Bool {
  @is_split or (follows_word_pause and not @is_joined)
}

// A correction, with the position of the take that it names.
pub data Request { action: Action, at: Size }

// Finds the take that each correction names.
pub fn locate(corrections: [Correction], found: [Take]) -> List<Request> {
  proved require takes.are_apart(found, Int.max_value())
  claim if succeeds {
    result.size == corrections.size and every position, request in result {
      request.action == corrections[position].action
        and request.at < found.size
        and found[request.at].speech.has(corrections[position].sample)
    }
  }

  claim if fails bad {
    bad.reason == :no_take
      and bad.position < corrections.size
      and every position in 0..=bad.position {
        names_a_take(corrections[position], found) == (position != bad.position)
      }
  }

  var requests = List<Request>()
  for position, correction in corrections {
    at = found.partition_point(reading => reading.speech.end <= correction.sample)
    if at == found.size or correction.sample < found[at].speech.start {
      fail BadCorrection { reason: :no_take, position }
    }

    requests.push(Request { action: correction.action, at })
  }

  requests
}

spec fn names_a_take(correction: Correction, found: [Take]) -> Bool {
  any reading in found { reading.speech.has(correction.sample) }
}

pub spec fn is_requested(requests: [Request], action: Action, at: Int) -> Bool {
  any request in requests { request.action == action and request.at == at }
}

// Returns each take's marks.
pub fn mark(requests: [Request], take_count: Size) -> List<Marks> {
  claim result.size == take_count
  claim every at, marked in result {
    marked.is_dropped == is_requested(requests, :drop, at)
      and marked.is_split == is_requested(requests, :split, at)
      and marked.is_joined == is_requested(requests, :join, at)
  }

  var marks = List.filled(take_count, Marks {})
  for request in requests {
    match request.action {
      :drop => marks[request.at].is_dropped = true
      :split => marks[request.at].is_split = true
      :join => marks[request.at].is_joined = true
      :pick => {}
    }
  }

  marks
}

pub fn refuse_conflicts(requests: [Request], marks: [Marks]) {
  proved require every request in requests { request.at < marks.size }
  claim if succeeds {
    every request in requests { not conflicts(request, marks) }
  }

  claim if fails bad {
    bad.reason == :conflict
      and bad.position < requests.size
      and every position in 0..=bad.position {
        conflicts(requests[position], marks) == (position == bad.position)
      }
  }

  first_kept = marks.find_where(marked => not marked.is_dropped)
  for position, request in requests {
    marked = marks[request.at]
    is_conflict = match request.action {
      :drop => false
      :split | :pick => marked.is_dropped
      :join => marked.is_dropped or marked.is_split or first_kept == request.at
    }

    if is_conflict { fail BadCorrection { reason: :conflict, position } }
  }
}

spec fn conflicts(request: Request, marks: [Marks]) -> Bool {
  require request.at < marks.size

  if marks[request.at].is_dropped { return request.action != :drop }
  request.action == :join
    and (marks[request.at].is_split or every earlier in 0..request.at { marks[earlier].is_dropped })
}

// Returns the groups with each picked take as its group's best, in place of the cleanest.
pub fn apply_picks(requests: [Request], grouped: [Group], found: [Take]) -> List<Group> {
  proved require groups.are_apart(grouped, found.size) and are_picks_in(requests, grouped)

  // Each pick is obeyed, and nothing else changes.
  claim if succeeds {
    result.size == grouped.size and every word, group in result {
      group.takes == grouped[word].takes
        and group.take_count == grouped[word].take_count
        and group.takes.has(group.best)
        and (group.best == grouped[word].best or is_requested(requests, :pick, group.best))
        and (every request in requests {
          if request.picks_from(group) { group.best == request.at }
        })
    }
  }

  claim if succeeds {
    every request in requests { not is_clipped_pick(request, grouped, found) }
  }

  claim if fails bad {
    (find_picks(requests, grouped) fails earlier and earlier == bad)
      or (find_picks(requests, grouped) succeeds
        and bad.reason == :clipped_pick
        and bad.position < requests.size
        and every position in 0..=bad.position {
          is_clipped_pick(requests[position], grouped, found) == (position == bad.position)
        })
  }

  picks = find_picks(requests, grouped)
  for position, request in requests {
    if request.action is not :pick { continue }

    // If the group has an unclipped take, its cleanest is one.
    cleanest = grouped[find_group(grouped, request.at)].best
    if found[request.at].clipped_samples > 0 and found[cleanest].clipped_samples == 0 {
      fail BadCorrection { reason: :clipped_pick, position }
    }
  }

  List.filled_by(grouped.size, word => Group {
    ..grouped[word],
    best: picks[word] else grouped[word].best,
  })
}

spec fn Request.picks_from(self, group: Group) -> Bool { @action == :pick and group.takes.has(@at) }

pub spec fn are_picks_in(requests: [Request], grouped: [Group]) -> Bool {
  every request in requests { request.action != :pick or groups.cover(grouped, request.at) }
}

spec fn is_clipped_pick(request: Request, grouped: [Group], found: [Take]) -> Bool {
  any group in grouped {
    request.picks_from(group)
      and group.best < group.takes.end <= found.size
      and found[request.at].clipped_samples > 0
      and found[group.best].clipped_samples == 0
  }
}

spec fn is_second_pick(requests: [Request], position: Int, grouped: [Group]) -> Bool {
  require 0 <= position < requests.size

  any group in grouped {
    requests[position].picks_from(group) and any earlier in 0..position {
      requests[earlier].picks_from(group) and requests[earlier].at != requests[position].at
    }
  }
}

// Returns the take that's picked in each group, if any.
fn find_picks(requests: [Request], grouped: [Group]) -> List<Size?> {
  proved require groups.are_apart(grouped, Int.max_value()) and are_picks_in(requests, grouped)
  claim if succeeds {
    result.size == grouped.size and every word, group in grouped {
      (every request in requests {
        if request.picks_from(group) { result[word] == request.at }
      })
        and if result[word] is some(at) {
          group.takes.has(at) and is_requested(requests, :pick, at)
        }
    }
  }

  claim if fails bad {
    bad.reason == :second_pick
      and bad.position < requests.size
      and every position in 0..=bad.position {
        is_second_pick(requests, position, grouped) == (position == bad.position)
      }
  }

  var picks: List<Size?> = List.filled(grouped.size, none)
  for position, request in requests {
    if request.action is not :pick { continue }
    word = find_group(grouped, request.at)
    if picks[word] is some(earlier) and earlier != request.at {
      fail BadCorrection { reason: :second_pick, position }
    }

    picks[word] = request.at
  }

  picks
}

// Returns the position of a kept take's group.
fn find_group(grouped: [Group], at: Size) -> Size {
  proved require groups.are_apart(grouped, Int.max_value()) and groups.cover(grouped, at)
  claim result < grouped.size
  claim every word, group in grouped { group.takes.has(at) == (word == result) }

  grouped.partition_point(group => group.takes.end <= at)
}
