// Arranges a session's takes into words, by their pauses and an editor's corrections.

part proofs/arrangement

import ./audio { SampleRate, Span }
import ./choice { Recording }
import ./editor { Action, Correction, Marks }
import ./groups { Group }
import ./takes { Take }

// What a recording holds, in the order that it was spoken.
pub data Survey {
  takes: List<Take>,
  // Whether each of those takes was dropped by a correction.
  is_dropped: List<Bool>,
  groups: List<Group>,
  // The shortest pause that was taken to start a new word, or none if no pauses stood out.
  word_pause_ms: Int?,
}

pub fn Survey.kept_count(self, from: Size, to: Size) -> Size {
  @is_dropped[from..to].count(is_dropped => not is_dropped)
}

// Groups the takes as corrected, and chooses one from each group.
pub fn arrange(
  take found: List<Take>,
  corrections: [Correction],
  given_pause_ms: Int?,
  rate: SampleRate,
  recording_size: Size,
) -> Survey {
  proved require takes.are_apart(found, recording_size)
  claim if fails bad { bad.position < corrections.size }
  claim if succeeds { result.is_grouping_of(old found, given_pause_ms) }
  claim if succeeds { result.drops_just(corrections) }
  claim if succeeds { result.is_divided_by(corrections, rate) }
  claim if succeeds {
    every correction in corrections { result.obeys(correction) }
  }

  requests = editor.locate(corrections, found)
  marks = editor.mark(requests, found.size)
  editor.refuse_conflicts(requests, marks)
  unpicked = group_takes(found, marks, given_pause_ms, rate, recording_size)
  picked = editor.apply_picks(requests, unpicked.groups, unpicked.takes)

  spec arranged = Survey { ..unpicked, groups: picked }
  proof splits_and_joins_hold(unpicked, marks, rate)
  prove every position, correction in corrections {
    arranged.obeys_at(correction.action, requests[position].at)
  }

  Survey { ..unpicked, groups: picked }
}

// Groups the kept takes, and chooses the cleanest of each group.
fn group_takes(
  take found: List<Take>,
  marks: [Marks],
  given_pause_ms: Int?,
  rate: SampleRate,
  recording_size: Size,
) -> Survey {
  proved require takes.are_apart(found, recording_size) and marks.size == found.size
  claim result.is_grouping_of(old found, given_pause_ms)
  claim every at, marked in marks { result.is_dropped[at] == marked.is_dropped }
  claim result.follows(marks, rate)

  is_dropped = marks.map(marked => marked.is_dropped)
  kept = kept_positions(is_dropped)
  if kept.is_empty() {
    return Survey { takes: found, is_dropped, groups: [], word_pause_ms: given_pause_ms }
  }

  pauses_ms: List<Size> = List.filled_by(kept.size - 1, at => {
    longest_pause(found, kept[at], kept[at + 1]) * 1_000 / rate
  })

  word_pause_ms = given_pause_ms else groups.learn_word_pause(pauses_ms)
  ends_word = List.filled_by(pauses_ms.size, at => {
    marks[kept[at + 1]].starts_word(groups.is_word_pause(pauses_ms[at], word_pause_ms))
  })

  spans = groups.divide(ends_word)
  recording = Recording { size: recording_size, rate }
  grouped = spans.map(span => group_of(span, kept, found, recording))

  spec surveyed = Survey { takes: found, is_dropped, groups: grouped, word_pause_ms }
  prove every order, is_last in ends_word {
    is_last == marks[kept[order + 1]].starts_word(
      surveyed.has_word_pause_between(kept[order], kept[order + 1], rate)
    )
  }

  proof groups_hold_the_kept_takes(surveyed, spans, kept)
  proof groups_follow_the_marks(surveyed, spans, kept, marks, rate)

  Survey { takes: found, is_dropped, groups: grouped, word_pause_ms }
}

fn kept_positions(is_dropped: [Bool]) -> List<Size> {
  claim lists_the_kept(result, is_dropped)

  var kept = List<Size>()
  for at in 0..is_dropped.size {
    if not is_dropped[at] { kept.push(at) }
  }

  kept
}

// The whole gap between two kept takes won't do, or a dropped cough would start a new word.
fn longest_pause(found: [Take], from: Size, to: Size) -> Size {
  proved require from < to < found.size and takes.are_apart(found, Int.max_value())
  claim every at in from..to { found[at + 1].speech.start - found[at].speech.end <= result }
  claim any at in from..to { found[at + 1].speech.start - found[at].speech.end == result }

  var longest = 0
  for at in from..to {
    invariant if at == from {
      longest == 0
    } else {
      any earlier in from..at {
        found[earlier + 1].speech.start - found[earlier].speech.end == longest
      }
    }

    longest = max(longest, found[at + 1].speech.start - found[at].speech.end)
  }

  longest
}

// Returns the group of a span of the kept takes.
fn group_of(span: Span, kept: [Size], found: [Take], recording: Recording) -> Group {
  claim is_group_of(result, span, kept, found)

  members = List.filled_by(span.size(), at => found[kept[span.start + at]])
  Group {
    takes: Span { start: kept[span.start], end: kept[span.end - 1] + 1 },
    take_count: members.size,
    best: kept[span.start + choice.best(members, recording)],
  }
}

pub spec fn Survey.obeys(self, correction: Correction) -> Bool {
  any at, reading in @takes {
    reading.speech.has(correction.sample) and @obeys_at(correction.action, at)
  }
}

spec fn Survey.obeys_at(self, action: Action, at: Int) -> Bool {
  0 <= at < @is_dropped.size and match action {
    :drop => @is_dropped[at]
    :split => any group in @groups { group.takes.start == at }
    :join => not @is_dropped[at]
      and any group in @groups { group.takes.start < at < group.takes.end }
    :pick => any group in @groups { group.best == at }
  }
}

pub spec fn Survey.drops_just(self, corrections: [Correction]) -> Bool {
  @is_dropped.size == @takes.size
    and every at, reading in @takes { @is_dropped[at] == editor.asks(corrections, :drop, reading) }
}

pub spec fn Survey.groups_the_kept_takes(self) -> Bool {
  @is_dropped.size == @takes.size
    and (every at in 0..@takes.size { @is_dropped[at] or groups.cover(@groups, at) })
    and every group in @groups {
      Span { start, end } = group.takes
      start <= group.best < end <= @takes.size
        and not (@is_dropped[start] or @is_dropped[group.best] or @is_dropped[end - 1])
        and group.take_count == @is_dropped[start..end].count(is_dropped => not is_dropped)
    }
}

pub spec fn Survey.is_divided_by(self, corrections: [Correction], sample_rate: Int) -> Bool {
  every group in @groups {
    every at in group.takes.start..group.takes.end {
      every before in 0..at {
        if @are_neighbors(before, at) {
          (at == group.takes.start)
            == (editor.asks(corrections, :split, @takes[at])
              or (@has_word_pause_between(before, at, sample_rate)
                and not editor.asks(corrections, :join, @takes[at])))
        }
      }
    }
  }
}

// Both takes are kept, and every take between them is dropped.
spec fn Survey.are_neighbors(self, before: Int, after: Int) -> Bool {
  0 <= before < after < @is_dropped.size == @takes.size
    and not @is_dropped[before]
    and not @is_dropped[after]
    and every at in before + 1..after { @is_dropped[at] }
}

// A pause runs from one take's speech to the next's, so padding doesn't shorten it.
spec fn Survey.has_word_pause_between(self, before: Int, after: Int, sample_rate: Int) -> Bool {
  0 <= before < after < @takes.size and @word_pause_ms is some(ms) and any at in before..after {
    (@takes[at + 1].speech.start - @takes[at].speech.end) * 1_000 >= ms * sample_rate
  }
}

pub spec fn Survey.is_uneven(self) -> Bool {
  (any group in @groups { group.take_count == 1 })
    and (any group in @groups { group.take_count >= 5 })
}
