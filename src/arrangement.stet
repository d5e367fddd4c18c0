// Arranges a session's takes into words, by their pauses and an editor's corrections.

import ./audio { SampleRate, Span }
import ./choice
import ./editor { Correction, Marks }
import ./groups { Group }
import ./takes { Take }

// What a recording holds, in the order that it was spoken.
pub data Survey {
  takes: List<Take>,
  // Whether each of those takes was dropped by a correction.
  is_dropped: List<Bool>,
  groups: List<Group>,
  // The shortest pause that was taken to start a new word, or none if no pauses stood out.
  word_pause_ms: Int?,
}

// Groups the takes as corrected, and chooses one from each group.
pub fn arrange(
  take found: List<Take>,
  corrections: [Correction],
  given_pause_ms: Int?,
  rate: SampleRate,
  recording_size: Size,
) -> Survey {
  proved require takes.are_apart(found, recording_size)

  requests = editor.locate(corrections, found)
  marks = editor.mark(requests, found.size)
  editor.refuse_conflicts(requests, marks)
  unpicked = group_takes(found, marks, given_pause_ms, rate, recording_size)
  picked = editor.apply_picks(requests, unpicked.groups, unpicked.takes)
  Survey { ..unpicked, groups: picked }
}

// Groups the kept takes, and chooses the cleanest of each group.
fn group_takes(
  take found: List<Take>,
  marks: [Marks],
  given_pause_ms: Int?,
  rate: SampleRate,
  recording_size: Size,
) -> Survey {
  is_dropped = marks.map(marked => marked.is_dropped)
  kept = kept_positions(is_dropped)
  if kept.is_empty() {
    return Survey { takes: found, is_dropped, groups: [], word_pause_ms: given_pause_ms }
  }

  pauses_ms: List<Size> = List.filled_by(kept.size - 1, at => {
    longest_pause(found, kept[at], kept[at + 1]) * 1_000 / rate
  })

  word_pause_ms = given_pause_ms else groups.learn_word_pause(pauses_ms)
  ends_word = List.filled_by(pauses_ms.size, at => {
    marks[kept[at + 1]].starts_word(groups.is_word_pause(pauses_ms[at], word_pause_ms))
  })

  spans = groups.divide(ends_word)
  grouped = spans.map(span => group_of(kept[span.start..span.end], found, recording_size))
  Survey { takes: found, is_dropped, groups: grouped, word_pause_ms }
}

fn kept_positions(is_dropped: [Bool]) -> List<Size> {
  var kept = List<Size>()
  for at in 0..is_dropped.size {
    if not is_dropped[at] { kept.push(at) }
  }

  kept
}

// The whole gap between two kept takes won't do, or a dropped cough would start a new word.
fn longest_pause(found: [Take], from: Size, to: Size) -> Size {
  var longest = 0
  for at in from..to {
    longest = max(longest, found[at + 1].speech.start - found[at].speech.end)
  }

  longest
}

fn group_of(members: [Size], found: [Take], recording_size: Size) -> Group {
  Group {
    takes: Span { start: members[0], end: members[members.size - 1] + 1 },
    take_count: members.size,
    best: members[choice.best(members.map(at => found[at]), recording_size)],
  }
}

pub fn Survey.kept_count(self, from: Size, to: Size) -> Size {
  @is_dropped[from..to].count(is_dropped => not is_dropped)
}

// Both takes are kept, and every take between them is dropped.
pub spec fn Survey.are_neighbors(self, before: Int, after: Int) -> Bool {
  0 <= before < after < @is_dropped.size
    and not @is_dropped[before]
    and not @is_dropped[after]
    and every at in before + 1..after { @is_dropped[at] }
}

// A pause runs from one take's speech to the next's, so padding doesn't shorten it.
pub spec fn Survey.has_word_pause_between(self, before: Int, after: Int, sample_rate: Int) -> Bool {
  0 <= before < after < @takes.size and @word_pause_ms is some(ms) and any at in before..after {
    (@takes[at + 1].speech.start - @takes[at].speech.end) * 1_000 >= ms * sample_rate
  }
}

pub spec fn Survey.is_uneven(self) -> Bool {
  (any group in @groups { group.take_count == 1 })
    and (any group in @groups { group.take_count >= 5 })
}
