// Sessions whose words may have shifted to the wrong entries.

import wordtrim { Settings, UnevenGroups, trim }
import ./helpers { paced, rate, session_of }

test "a session whose words have shifted is refused" {
  before = session_of([2, 1, 3, 6])
  var samples = copy before
  expect trim(edit samples, rate, 4, paced) fails :uneven_groups(UnevenGroups {
    single: 1,
    crowded: 3,
  })

  expect samples == before
}

test "the first group of one take is named, and the first of five or more" {
  var samples = session_of([3, 5, 1, 6, 1])
  expect trim(edit samples, rate, 5, paced) fails :uneven_groups(UnevenGroups {
    single: 2,
    crowded: 1,
  })
}

test "an uneven session that's accepted is trimmed like any other" {
  var samples = session_of([2, 1, 3, 6])
  words = trim(edit samples, rate, 4, Settings { ..paced, accept_uneven: true })
  expect words.map(word => (word.take_number, word.take_count, word.gain))
    == [(0, 2, 57_138), (0, 1, 57_600), (0, 3, 57_601), (1, 6, 56_885)]
}

test "any other problem is reported ahead of uneven groups, even if they're accepted" {
  before = session_of([2, 1, 3, 6])
  var samples = copy before
  settings = Settings { ..paced, accept_uneven: each(false, true) }
  expect trim(edit samples, 7_999, 4, settings) fails :bad_sample_rate
  expect trim(edit samples, rate, 4, Settings { ..settings, padding_ms: -1 }) fails :bad_settings
  expect trim(edit samples, rate, 5, settings) fails :wrong_group_count(4)
  expect samples == before
}

test "groups of other sizes are trimmed, and accepting uneven ones makes no difference" {
  take_counts = each([1, 3, 4], [2, 3, 6], [1, 1, 1], [5, 5, 5])
  var samples = session_of(take_counts), accepted = copy samples
  words = trim(edit samples, rate, 3, paced)
  expect words.map(word => word.take_count) == take_counts
  expect trim(edit accepted, rate, 3, Settings { ..paced, accept_uneven: true }) == words
  expect accepted == samples
}
