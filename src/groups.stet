// Groups takes into words by the pauses between them.
//
// Nothing here is told how many words to expect. Forcing that many groups would hide a skipped
// word, and file every later recording under the wrong entry.

import ./audio { Span, are_in_order }

// The takes of one word, by their positions in the survey's `takes`.
pub data Group {
  // From its first take to its last. A dropped take between those isn't one of the group's.
  takes: Span,
  take_count: Size,
  // The take that the word would use.
  best: Size,
}

// The groups are in order without overlapping, and each one's best take is one of its own.
pub spec fn are_apart(grouped: [Group], take_count: Int) -> Bool {
  every i, group in grouped {
    group.takes.has(group.best)
      and group.takes.end <= take_count
      and every j in i + 1..grouped.size { group.takes.end <= grouped[j].takes.start }
  }
}

pub spec fn cover(grouped: [Group], at: Int) -> Bool {
  any group in grouped { group.takes.has(at) }
}

// How much longer the typical pause between words has to be than the one between takes.
const least_contrast = 1.5

// Returns the shortest pause that this speaker leaves between words, or none if no pauses stand
// out.
//
// It's at the widest step between two lengths of pause. Only the steps that give two to four takes
// a word on average are tried, so that a break for tea isn't mistaken for the only new word. If
// several of them are clear, it's at the one that comes nearest to three takes in every word.
pub fn learn_word_pause(pauses: [Size]) -> Int? {
  claim if result is some(shortest) { shortest > 0 }

  sorted = pauses.sorted()
  take_count = pauses.size + 1
  steps = List.filled_by(sorted.size, at => at).filter(first_long => {
    group_count = take_count - first_long
    2 * group_count <= take_count <= 4 * group_count
  })

  clear_steps = steps.filter(step => step_at(sorted, step) >= least_contrast)
  most_regular =
    clear_steps.min_by(step => (irregularity(pauses, sorted[step]), -step_at(sorted, step)))
  at = try (most_regular else steps.max_by(step => step_at(sorted, step)))
  contrast = ratio(sorted[(at + sorted.size) / 2], sorted[at / 2])
  if contrast >= least_contrast and sorted[at] > sorted[at - 1] { sorted[at] } else { none }
}

// Counts the takes that the words would have too many or too few.
fn irregularity(pauses: [Size], word_pause: Int) -> Int {
  split(pauses, word_pause).sum(group => (group.size() - 3).abs())
}

fn step_at(sorted: [Size], at: Size) -> F64 { ratio(sorted[at], sorted[at - 1]) }

// Noise can leave no pause at all between two takes, so this avoids dividing by zero.
fn ratio(longer: Size, shorter: Size) -> F64 { F64(longer) / F64(max(shorter, 1)) }

pub fn is_word_pause(pause: Size, word_pause: Int?) -> Bool {
  word_pause is some(shortest) and pause >= shortest
}

// Returns the groups that the pauses alone make, given the one after each take but the last.
fn split(pauses: [Size], word_pause: Int?) -> List<Span> {
  divide(pauses.map(pause => is_word_pause(pause, word_pause)))
}

// Returns each group as a span of takes, given whether each take but the last ends its word.
pub fn divide(ends_word: [Bool]) -> List<Span> {
  // Each take is in exactly one group.
  claim result.size > 0
    and result[0].start == 0
    and result[result.size - 1].end == ends_word.size + 1
  claim every at in 1..result.size { result[at].start == result[at - 1].end }
  claim every group in result { group.start < group.end }
  claim are_in_order(result, ends_word.size + 1)

  // A word ends before each group but the first, and none ends inside a group.
  claim every group in result { group.start == 0 or ends_word[group.start - 1] }
  claim every group in result {
    every at in group.start..group.end - 1 { not ends_word[at] }
  }

  var groups = List<Span>(), start = 0
  for at, is_last in ends_word {
    if is_last {
      groups.push(Span { start, end: at + 1 })
      start = at + 1
    }
  }

  groups.push(Span { start, end: ends_word.size + 1 })
  groups
}
