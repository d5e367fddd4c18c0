import random

fn group_sizes(pauses: [Size]) -> List<Size> {
  split(pauses, learn_word_pause(pauses)).map(group => group.size())
}

// One word.
expect group_sizes([]) == [1]
expect group_sizes([500, 900]) == [3]
expect group_sizes([500, 700, 500]) == [4]

// A quick speaker and a slow one.
expect group_sizes([300, 350, 700, 320, 300]) == [3, 3]
expect group_sizes([1_500, 1_800, 4_000, 1_600, 1_400]) == [3, 3]

// A retake, and a take that's missing.
expect group_sizes([500, 600, 550, 2_000, 500, 1_800, 450, 500]) == [4, 2, 3]

// A retake after a moment's thought.
expect group_sizes([500, 500, 900, 2_500, 500, 500, 2_500, 500, 500]) == [4, 3, 3]

// A break for tea.
expect group_sizes([500, 500, 1_500, 500, 500, 300_000, 500, 500]) == [3, 3, 3]

// Noise that fills a pause.
expect group_sizes([0, 500, 1_500, 500, 500, 1_500, 500, 500]) == [3, 3, 3]

// Noise or an echo that fills most of them.
expect group_sizes([0, 0, 900, 0, 40, 900, 0, 0]) == [3, 3, 3]

// A speaker who needs longer to find some words than others.
expect group_sizes([500, 500, 1_200, 500, 500, 3_000, 500, 500, 4_000, 500, 500]) == [3, 3, 3, 3]

// An even pace says nothing about where words end.
expect group_sizes([800, 800, 800, 800, 800]) == [6]
expect group_sizes([800, 850, 900, 780, 820]) == [6]

// Two to four takes a word.
expect group_sizes([500, 1_500, 500, 1_500, 500]) == [2, 2, 2]
expect group_sizes([500, 500, 500, 1_500, 500, 500, 500]) == [4, 4]
expect group_sizes([500, 500, 500, 500, 1_500, 500, 500, 500, 500]) == [10]

// The pause between words has to be 1.5 times the one between takes.
expect group_sizes([600, 600, 900, 600, 600]) == [3, 3]
expect group_sizes([600, 600, 899, 600, 600]) == [6]

// Equal pauses aren't told apart, and dividing at all of these would leave words with one take.
expect group_sizes([500, 900, 900, 500, 900]) == [6]

test "a given pause decides by itself" {
  expect split([999, 1_000, 5_000], 1_000).map(group => group.size()) == [2, 1, 1]
}

type WordCount = Int where 1 <= it <= 200

test "a speaker whose pauses vary is still understood" (seed: u64, words: WordCount) {
  var rng = random.new(seed), pauses = List<Size>()
  for at in 1..3 * words {
    pauses.push(if at % 3 == 0 { rng.between(1_500, 2_500) } else { rng.between(450, 800) })
  }

  expect group_sizes(pauses) == List.filled(words, 3)
}

test "a speaker who always pauses twice as long between words is understood" (seed: u64) {
  var rng = random.new(seed), pauses = List<Size>()
  (words, filled_share) = (rng.between(2, 12), rng.float())
  for at in 1..3 * words {
    between_takes = if rng.chance(filled_share) { 0 } else { rng.between(0, 600) }
    between_words = rng.between(1_200, 2_000) * [1, 1, 4, 100][rng.below(4)]
    pauses.push(if at % 3 == 0 { between_words } else { between_takes })
  }

  expect group_sizes(pauses) == List.filled(words, 3)
}
